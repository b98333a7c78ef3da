// Simulated sorting gates, and the air between them and the gateway. The server knows none of these
// numbers, and sees only which of its fragments are acknowledged.
import random
import ./assembly { Assembly }
import ./changes { Changes }
import ./frames { Frame, GateId, Kind, Report, EntryCount }
import ./radio { Speed }
import ./tags { Tag, has_no_repeats }

// The share of frames that are lost to other radios, whatever their speed or size.
const interference = 0.02

pub type Kilometres = F64 where 0.0 < it <= 1_000.0

pub type Yard {
  pub readonly gate: GateId,
  pub distance: Kilometres,
  incoming: Assembly = Assembly(),
  kind: Kind = :whole,                      // What `incoming` holds.
  pub readonly sorting_by: List<Tag> = [],  // The last finished list stays in use until the next.
  pub readonly list_number: u32? = none,    // That list's number on the air.
  pub readonly lists_finished: Size = 0,
  rng: random.Rng,
}
  // Unfinished changes are always for the list that the gate sorts by.
  claim if @kind is :changes and @incoming.entries.size > 0 and @list_number != @incoming.list {
    changes.are_counted_from(@incoming.entries, @list_number)
  }

pub fn Yard.new(gate: GateId, distance: Kilometres, seed: u32) -> Yard {
  Yard { gate, distance, rng: random.new(u64(seed) * 256 + gate) }
}

// Large frames at sf7 carry about 6 km, and small ones at sf12 about 25.
fn Yard.survives(edit self, speed: Speed, size: Size) -> Bool {
  signal_db = 18.0 - 28.0 * @distance.log10() + @rng.normal()
  margin_db = signal_db - (10.0 - 2.5 * F64(speed.spreading))
  byte_error = 1.0 / (1.0 + 300.0 * F64(10).pow(0.4 * margin_db))
  @rng.chance((1.0 - interference) * (1.0 - byte_error).pow(F64(size + 8)))
}

// Returns the gate's report, if that reaches the gateway.
fn Yard.report(edit self, speed: Speed) -> Report? {
  if not @survives(speed, frames.size_of_report(@list_number)) { return none }
  Report {
    gate: @gate,
    list: @incoming.list,
    held: @incoming.entries.size,
    kind: @kind,
    sorts_by: @list_number,
  }
}

// A gate calls at the sturdiest speed, since it doesn't know which will get through.
pub fn Yard.call(edit self) -> Report? { @report(:sf12) }

fn Yard.accept(edit self, frame: Frame) {
  Frame { kind, fragment } = frame
  if @list_number == fragment.list { return }
  is_start = fragment.offset == 0
  if is_start
      and kind is :changes
      and not changes.are_counted_from(fragment.entries, @list_number) {
    return
  }

  // A list and its changes have the same number, so the assembly can't tell them apart.
  if kind != @kind {
    if not is_start { return }
    @incoming = Assembly()
    @kind = kind
  }

  @incoming.accept(fragment)
  if not @incoming.is_complete() or @list_number == @incoming.list { return }
  @sorting_by = match kind {
    :whole => @incoming.entries.sorted()
    :changes => changes.apply(@incoming.entries, @sorting_by)
  }

  @list_number = @incoming.list
  @lists_finished += 1
}

// Returns the gate's acknowledgment, if the frame is for this gate and neither of them is lost.
pub fn Yard.listen(edit self, speed: Speed, bytes: [u8]) -> Report? {
  // The gate never starts sorting by part of a list, or takes only some of the changes. It applies
  // those to no list but the one that they were counted from.
  claim @sorting_by == old @sorting_by
    or (@incoming.is_complete() and match @kind {
      :whole => @sorting_by == @incoming.entries.sorted()
      :changes => changes.are_counted_from(@incoming.entries, old @list_number)
        and @sorting_by == changes.apply(@incoming.entries, old @sorting_by)
    })

  frame = try frames.decode_frame(bytes)
  if frame.fragment.gate != @gate or not @survives(speed, bytes.size) { return none }
  @accept(frame)
  @report(speed)
}

// ## A gate sorts by exactly the tags of a list that it was sent

pub data Sent { tags: List<Tag>, changes: Changes? }

// Each list's changes lead to it from the list that they name, as `State.set_list` claims.
spec fn add_up(lists: Map<u32, Sent>) -> Bool {
  every _, list in lists {
    has_no_repeats(list.tags)
      and (list.changes is not some(it)
        or (has_no_repeats(it.tags) and lists.get(it.base) is some(base) and every tag: Tag {
          it.tags.has(tag) == (base.tags.has(tag) != list.tags.has(tag))
        }))
  }
}

// It's a piece of one of the lists or of its changes, of any size and from anywhere in them.
spec fn is_cut_from(frame: Frame, lists: Map<u32, Sent>) -> Bool {
  list = lists.get(frame.fragment.list) else return false
  match frame.kind {
    :whole => frame.fragment.is_part_of(list.tags)
    :changes => list.changes is some(it) and frame.fragment.is_part_of([Int(it.base)] + it.tags)
  }
}

// It has each tag of the list that it names once and no other, or else no list at all.
spec fn Yard.sorts_by_one_of(self, lists: Map<u32, Sent>) -> Bool {
  number = @list_number else return @sorting_by.is_empty()
  lists.get(number) is some(list)
    and has_no_repeats(@sorting_by)
    and every tag: Tag { @sorting_by.has(tag) == list.tags.has(tag) }
}

spec fn Yard.holds_the_start_of_one_of(self, lists: Map<u32, Sent>) -> Bool {
  fragment = frames.Fragment {
    gate: @gate,
    list: @incoming.list,
    total: @incoming.total,
    offset: 0,
    entries: @incoming.entries,
  }

  @incoming.total == 0 or is_cut_from(Frame { kind: @kind, fragment }, lists)
}

// The pieces may come in any order, any number of times or never. A gate that has lost its memory
// is a new one, and `lists` includes any that the server has forgotten.
pub fn sorts_only_by_a_sent_list(lists: Map<u32, Sent>, heard: [Frame]) -> ProofOnly<Bool> {
  proved require add_up(lists) and every frame in heard { is_cut_from(frame, lists) }
  claim result

  var yard = Yard(0, 1.0, 0)
  for frame in heard {
    invariant yard.sorts_by_one_of(lists)
    invariant yard.holds_the_start_of_one_of(lists)

    yard.accept(frame)
  }

  proof_only(yard.sorts_by_one_of(lists))
}
