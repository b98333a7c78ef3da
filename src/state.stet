// What the server saves. Nothing here waits, so it can be tested without a disk or a network.
import server/saved_state
import server/store
import ./changes { Changes }
import ./delivery { Delivery, Shortcut }
import ./forecast { Need }
import ./frames { Frame, GateId, Kind, Report, TagCount }
import ./history { History }
import ./ledger { Allowance, Booking, Ledger }
import ./link { Attempt, Link, Setting }
import ./radio { Time }
import ./reserves { reserved_for }
import ./schedule { Candidate }
import ./shares { SilentGate, Terms }
import ./tags { Tag, differences }

// How long a gate stays active after it was last heard.
pub const active_for = 15 * radio.minute

// How long after it was last heard a silent gate's share is kept, if it has a list coming.
const kept_for = 2 * radio.hour

// After this many unanswered fragments in a row, a gate gets no more until it's heard again.
const max_misses = 5

pub data Gate {
  heard_at: Time,
  active_since: Time,
  misses: Size = 0,
  link: Link = Link(),
  served_at: Time = 0,    // When it was last sent a frame, which the ledger forgets after an hour.
  sorts_by: u32? = none,  // The list that its last report named, if that was the longer form.
  assured: Size = 0,      // What it had spent or had reserved when another was last retired.
}

// A list's tags are kept apart from its Delivery, which is saved again at each acknowledgment.
//
// Its changes are kept even if there are too many to send. They stand for the gate's finished list,
// which the next changes are counted from if this one is never finished.
data TagList { number: u32, tags: List<Tag>, changes: Changes? = none }

spec fn TagList.has_just(self, tags: [Tag]) -> Bool {
  every tag: Tag { @tags.has(tag) == tags.has(tag) }
}

// Whether the tag is in the list that the changes are counted from.
spec fn TagList.base_has(self, tag: Tag) -> Bool {
  @changes is some(changes) and @tags.has(tag) != changes.tags.has(tag)
}

// The changes for the next list, which differs from this one by `step`.
fn TagList.changes_after(self, step: [Tag], is_finished: Bool) -> Changes? {
  if is_finished { return Changes { base: @number, tags: step } }
  earlier = try @changes
  Changes { base: earlier.base, tags: differences(earlier.tags, step) }
}

// Changes are only sent if there are fewer of them than the list has tags.
fn TagList.shortcut(self) -> Shortcut? {
  changes = try @changes
  if changes.tags.size >= @tags.size { return none }
  Shortcut { base: changes.base, changes: changes.tags.size }
}

fn TagList.cut(self, gate: GateId, kind: Kind, offset: TagCount, size: Size) -> Frame {
  fragment = match kind {
    :whole => frames.cut(gate, @number, @tags, offset, size)
    :changes => {
      changes = @changes else panic("a list with a shortcut has changes")
      frames.cut(gate, @number, changes.entries(), offset, size)
    }
  }

  Frame { kind, fragment }
}

pub type State {
  pub readonly now: Time = 0,  // The radio's clock resumes from here after a restart.
  pub readonly ledger: Ledger = Ledger(),
  pub readonly gates: store.Table<GateId, Gate> = store.Table(),
  pub readonly deliveries: store.Table<GateId, Delivery> = store.Table(),
  lists: store.Table<GateId, TagList> = store.Table(),
  histories: store.Table<GateId, History> = store.Table(),
}

pub State is store.Tables

pub const database = saved_state.Database<State>.new()

pub fn State.new() -> State { State {} }

// A gate has a delivery exactly when it has a list, and they agree on its number, its length
// and its shortcut.
fn State.is_in_step(self, gate: GateId) -> Bool {
  @lists.read(gate, list => (list.number, Int(list.tags.size), list.shortcut()))
    == @deliveries.read(gate, delivery => (delivery.list, Int(delivery.total), delivery.shortcut))
}

pub proof fn a_new_state_is_in_step(gate: GateId) { claim State().is_in_step(gate) }

// This tells apart the gates that have had the same number.
fn State.times_retired(self, gate: GateId) -> Size {
  @histories.read(gate, history => history.times_retired) else 0
}

// These cover any change that's added later, as well as today's.
pub State is saved_state.Stored {
  fn rules(before: State, after: State, edit tx: saved_state.Tx) {
    tx.guard_rule("the radio's clock never goes back", after.now >= before.now)

    remembered = after.ledger.spent(after.now) >= before.ledger.spent(after.now)
    kept_remembered = tx.keeps_rule("airtime that still counts is never forgotten", remembered)
    proved require kept_remembered

    renumbered = after.lists.all_changes(
      before.lists,
      (_, old_list, new_list) => old_list == new_list or old_list?.number != new_list?.number,
    )
    kept_renumbered = tx.keeps_rule("a list's tags never change under the same number", renumbered)
    proved require kept_renumbered

    replaced = after.lists.all_changes(before.lists, (gate, _, new_list) => {
      new_list is not none
        or (not after.gates.has(gate) and after.times_retired(gate) > before.times_retired(gate))
    })

    kept_replaced =
      tx.keeps_rule("a list is only ever replaced, or retired with its gate", replaced)
    proved require kept_replaced

    in_step = after.lists.all_changes(before.lists, (gate, _, _) => after.is_in_step(gate))
      and after.deliveries.all_changes(
        before.deliveries,
        (gate, _, _) => after.is_in_step(gate) or not before.is_in_step(gate),
      )
    kept_in_step = tx.keeps_rule("a delivery stays in step with its gate's list", in_step)
    proved require kept_in_step
  }
}

pub fn Gate.is_active(self, now: Time) -> Bool { now < @heard_at + active_for }

pub fn Gate.is_answering(self) -> Bool { @misses < max_misses }

// An unfinished list goes as changes just when the gate last said that it sorts by the list that
// they're counted from, and there are fewer of them than tags.
spec fn State.has_right_kind(self, gate: GateId) -> Bool {
  list = @lists.row(gate) else return true
  delivery = @deliveries.row(gate) else return false
  is_shorter = list.changes is some(changes)
    and @gates.row(gate)?.sorts_by == changes.base
    and changes.tags.size < list.tags.size
  delivery.is_complete() or (delivery.kind is :changes) == is_shorter
}

// When a gate that's heard now counts as having become active. Several are often heard in the same
// millisecond, and one that tied could rank ahead of an earlier one, and take its reserve.
fn State.end_of_line(self, now: Time) -> Time {
  claim result >= now
  claim every id: GateId {
    if @gates.row(id) is some(gate) { gate.active_since < result }
  }

  latest = @gates.all().to_list().map(((_, gate)) => gate.active_since).max() else return now
  max(now, latest + 1)
}

// Takes in a gate's call or acknowledgment.
pub fn State.hear(edit self, report: Report, now: Time) {
  // Its gate's list has got as far as the report says, and is complete only if that's all of it.
  claim match (old @deliveries).row(report.gate) {
    none => @deliveries.row(report.gate) is none
    some(was) => @deliveries.row(report.gate) is some(delivery)
      and (delivery.list, delivery.total, delivery.airtime) == (was.list, was.total, was.airtime)
      and delivery.is_complete()
        == (report.sorts_by == was.list
          or (report.sorts_by is none and report.list == was.list and report.held == was.total))
  }

  claim if @deliveries.row(report.gate) is some(it) and not it.is_complete() {
    is_progress = report.list == it.list and report.kind == it.kind and report.held < it.entries()
    it.held == if is_progress { report.held } else { 0 }
  }

  claim if (old self).is_in_step(report.gate) { @has_right_kind(report.gate) }

  // No other gate's delivery changes, nor any list or booking.
  claim @deliveries.differs_only_at(old @deliveries, report.gate)
  claim identical(@lists, old @lists) and identical(@ledger, old @ledger)

  // The gate is active and answering. It keeps its seniority if it was active, or else goes last.
  claim @now == now
    and @gates.row(report.gate) is some(heard)
    and heard.heard_at == now
    and heard.misses == 0
    and heard.sorts_by == report.sorts_by
  claim @gates.differs_only_at(old @gates, report.gate)
  claim if (old self).is_active(report.gate, now) {
    @gates.row(report.gate)?.active_since == (old @gates).row(report.gate)?.active_since
  } else {
    every other: GateId {
      if (old self).is_active(other, now) { @is_senior(other, report.gate) }
    }
  }

  // A gate that calls again or comes back reduces no reserve. One that has never called before
  // makes every share smaller, and that's all that another gate can lose.
  claim every id: GateId {
    every allowance: Allowance {
      had = reserved_for(old self, id, allowance, now)
      has = reserved_for(self, id, allowance, now)
      has >= had
        or (not (old @gates).has(report.gate) and has == reserves.unspent(self, id, allowance, now))
    }
  }

  @now = now
  var gate = @gates.get(report.gate) else Gate { heard_at: now, active_since: @end_of_line(now) }
  if not gate.is_active(now) {
    gate.active_since = @end_of_line(now)
    gate.assured = 0
  }

  gate.heard_at = now
  gate.misses = 0
  gate.sorts_by = report.sorts_by
  gate.link.hear()
  @gates.put(report.gate, gate)
  _ = @deliveries.update(report.gate, delivery => delivery.hear(report))
}

// Replaces a gate's list, unless it has the same tags. Lists aren't numbered in turn, since the
// gate may hold one that's newer than any here, if the data has been wiped or restored.
pub fn State.set_list(edit self, gate: GateId, tags: [Tag], random_number: u32) {
  require 0 < tags.size <= frames.max_list_size

  // A different list is saved under a different number, and its delivery starts from nothing.
  spec was = (old @lists).row(gate)
  claim if was is some(same) and same.has_just(tags) {
    identical(self, old self)
  } else {
    @lists.row(gate) is some(list)
      and list.tags == tags
      and was?.number != list.number
      and @deliveries.row(gate) is some(delivery)
      and delivery.list == list.number
      and delivery.total == tags.size
      and delivery.held == 0
      and not delivery.is_complete()
      and @has_right_kind(gate)
  }

  // Its changes lead from the list that it replaced if that was finished, and otherwise from the
  // same list as before.
  claim if @lists.row(gate) is some(list) and was != list {
    if was is some(last) and (old @deliveries).row(gate) is some(it) and it.is_complete() {
      list.changes?.base == last.number
        and every tag: Tag { list.base_has(tag) == last.tags.has(tag) }
    } else if was is some(last) {
      list.changes?.base == last.changes?.base
        and every tag: Tag { list.base_has(tag) == last.base_has(tag) }
    } else {
      list.changes is none
    }
  }

  // It can't be confirmed by a late report of that list, or of the one that the gate last named.
  claim if @lists.row(gate) is some(list) and was != list {
    list.changes?.base != list.number and @gates.row(gate)?.sorts_by != list.number
  }

  // No other gate's list or delivery changes, nor anything else.
  claim @lists.differs_only_at(old @lists, gate)
  claim @deliveries.differs_only_at(old @deliveries, gate)
  claim identical(self, State { ..old self, lists: @lists, deliveries: @deliveries })

  previous = @lists.get(gate)
  var changes: Changes? = none
  if previous is some(list) {
    step = differences(list.tags, tags)
    if step.is_empty() { return }
    changes = list.changes_after(step, @deliveries.get(gate)?.is_complete() == true)
  }

  sorts_by = @gates.get(gate)?.sorts_by
  in_use = [previous?.number, previous?.changes?.base, sorts_by]
  var number = random_number
  while in_use.has(number) { number = number +% 1 }

  next = TagList { number, tags, changes }
  @deliveries.put(gate, Delivery(number, tags.size, next.shortcut(), sorts_by))
  @lists.put(gate, next)
}

// Makes a finished upload its gate's list, unless it's a copy of an earlier upload.
pub fn State.take_upload(edit self, gate: GateId, upload: u32, tags: [Tag], random_number: u32) {
  require 0 < tags.size <= frames.max_list_size

  // Either it becomes the list, or its number has been used before and nothing changes.
  claim (@lists.row(gate) is some(list) and list.has_just(tags))
    or (identical(self, old self) and @histories.row(gate) is some(it) and it.has_number(upload))
  claim @lists.differs_only_at(old @lists, gate)
  claim @deliveries.differs_only_at(old @deliveries, gate)
  claim identical(@gates, old @gates) and identical(@ledger, old @ledger)

  var history = @histories.get(gate) else History()
  if not history.add(upload, tags) { return }
  @histories.put(gate, history)
  @set_list(gate, tags, random_number)
}

// The gate's row is as it was, apart from what it's assured of.
spec fn State.has_same_calls(self, before: State, id: GateId) -> Bool {
  was = before.gates.row(id) else return not @gates.has(id)
  @gates.row(id) is some(gate) and identical(gate, Gate { ..was, assured: gate.assured })
}

// Assures each active gate of the reserve that it has now, however much the shares then grow.
fn State.assure_reserves(edit self, allowance: Allowance, now: Time) {
  claim identical(self, State { ..old self, now, gates: @gates })
  claim reserves.all_fit(old self, allowance, now)
  claim @gates.count_in(:all) == (old @gates).count_in(:all)
  claim every id: GateId { @has_same_calls(old self, id) }
  claim every id: GateId {
    if @is_active(id, now) {
      @gates.row(id)?.assured
        == @ledger.spent_by(id, now) + reserved_for(old self, id, allowance, now)
    }
  }

  terms = @terms(allowance, now)
  proof reserves.terms_agree(self, terms, now)
  reserved = shares.budget(@ledger, terms, now).reserved
  proof reserves.a_budget_adds_up(self, terms, reserved, now)
  spending = @ledger.spending(now)
  @now = now
  for rank, id in terms.active {
    invariant identical(self, State { ..old self, now, gates: @gates })
    invariant @gates.count_in(:all) == (old @gates).count_in(:all)
    invariant every it: GateId { @has_same_calls(old self, it) }
    invariant every done in 0..rank {
      @gates.row(terms.active[done])?.assured == spending[terms.active[done]] + reserved[done]
    }

    _ = @gates.update(id, gate => gate.assured = spending[id] + reserved[rank])
  }
}

// Forgets a gate and its list, unless the request is a copy of an earlier one. Its airtime still
// counts, and its history stays so that a late copy of an upload can't bring the list back.
pub fn State.retire(edit self, gate: GateId, request: u32, allowance: Allowance, now: Time) {
  // Nothing is left that would give it a row in the status or a share, and a copy is known later.
  claim if (old @histories).row(gate) is some(it) and it.retirements.has(request) {
    identical(self, old self)
  } else {
    not @gates.has(gate)
      and not @deliveries.has(gate)
      and not @lists.has(gate)
      and @times_retired(gate) > (old self).times_retired(gate)
  }

  claim @histories.row(gate) is some(it) and it.retirements.has(request)

  // No airtime is given back, and no other gate's list, progress, calls or losses change.
  claim identical(@ledger, old @ledger)
  claim @lists.differs_only_at(old @lists, gate)
  claim @deliveries.differs_only_at(old @deliveries, gate)
  claim every other: GateId { other == gate or @has_same_calls(old self, other) }

  // The shares grow, but not at the expense of any other gate's reserve.
  claim every other: GateId {
    other == gate
      or reserved_for(self, other, allowance, now) >= reserved_for(old self, other, allowance, now)
  }

  var history = @histories.get(gate) else History()
  if not history.add_retirement(request) { return }
  @histories.put(gate, history)
  if @gates.has(gate) { @assure_reserves(allowance, now) }
  @gates.remove(gate)
  @deliveries.remove(gate)
  @lists.remove(gate)
  prove if (old @gates).has(gate) { @share(allowance) >= (old self).share(allowance) }
  prove every other: GateId {
    if (old @gates).has(gate) and @is_active(other, now) {
      reserved_for(self, other, allowance, now) >= reserved_for(old self, other, allowance, now)
    }
  } by {
    reserves.lasts_if_assured(old self, self, other, allowance, now)
  }
}

// ## Transmitting

// The 15 minutes are written out, so that a slip in the code's constant is caught.
pub spec fn State.is_active(self, id: GateId, now: Time) -> Bool {
  @gates.row(id) is some(gate) and now < gate.heard_at + 900_000
}

// The first has been active for longer than the second, or as long and has the lower number.
pub spec fn State.is_senior(self, first: GateId, second: GateId) -> Bool {
  since = @gates.row(first)?.active_since else return false
  other_since = @gates.row(second)?.active_since else return false
  since < other_since or (since == other_since and first < second)
}

// Half of the allowance, split among all the gates that have called and haven't been retired since.
pub spec fn State.share(self, allowance: Allowance) -> Int {
  allowance / (2 * max(@gates.count_in(:all), 1))
}

// The terms have that share, and every active gate and no other, in order of seniority.
pub spec fn State.has_terms(self, terms: Terms, now: Time) -> Bool {
  terms.share == @share(terms.allowance)
    and every id: GateId { terms.active.has(id) == @is_active(id, now) }
    and every id: GateId {
      terms.assured[id] == if @is_active(id, now) { @gates.row(id)?.assured else 0 } else { 0 }
    }
    and every rank, id in terms.active {
      every ahead in 0..rank { @is_senior(terms.active[ahead], id) }
    }
}

// The gate is silent, lacks some of its list, and was heard in the last two hours.
spec fn State.keeps_share_of(self, id: GateId, now: Time) -> Bool {
  @gates.row(id) is some(gate)
    and gate.heard_at + 900_000 <= now < gate.heard_at + 7_200_000
    and @deliveries.row(id) is some(delivery)
    and not delivery.is_complete()
}

pub fn State.terms(self, allowance: Allowance, now: Time) -> Terms {
  claim result.allowance == allowance and result.share > 0
  claim 2 * result.share * (result.active.size + result.silent.size) <= allowance
  claim @has_terms(result, now)
  claim every id: GateId { result.is_silent(id) == @keeps_share_of(id, now) }
  claim every it in result.silent { now < it.kept_until }

  gates = @gates.all().to_list()
  proof pigeonhole_in_range(gates, row => Int(row.0), 0, 256)
  active = gates.filter(((_, gate)) => gate.is_active(now))
  prove every id: GateId {
    if @is_active(id, now) {
      any row in gates { row.0 == id and row.1.is_active(now) }
    }
  }

  prove every id: GateId {
    if @is_active(id, now) {
      any row in active { row.0 == id }
    }
  }

  ranked = active.sorted_by(((id, gate)) => (gate.active_since, id))
  prove every id: GateId {
    if @is_active(id, now) {
      any row in ranked { row.0 == id }
    }
  }

  ids = ranked.map(((id, _)) => id)
  prove every id in ids { @is_active(id, now) }
  prove every id: GateId { ids.has(id) == @is_active(id, now) }
  silent = @silent_gates(gates, now)
  prove ids.size + gates.count(((_, gate)) => not gate.is_active(now)) == gates.size
  prove every id: GateId {
    if @keeps_share_of(id, now) {
      any row in gates { row.0 == id }
    }
  }

  Terms {
    allowance,
    share: shares.share_of(allowance, @gates.size()),
    active: ids,
    assured: @assured_to(ids),
    silent,
  }
}

// Picks out the gates whose shares are kept, from among these rows.
fn State.silent_gates(self, gates: [(GateId, Gate)], now: Time) -> List<SilentGate> {
  proved require every row in gates { @gates.row(row.0) == row.1 }
  claim result.size <= gates.count(((_, gate)) => not gate.is_active(now))
  claim every it in result { @keeps_share_of(it.gate, now) and now < it.kept_until }
  claim every row in gates {
    if @keeps_share_of(row.0, now) {
      any it in result { it.gate == row.0 }
    }
  }

  var silent = List<SilentGate>()
  for (id, gate) in gates {
    kept_until = gate.heard_at + kept_for
    if gate.is_active(now) or now >= kept_until { continue }
    if @deliveries.get(id)?.is_complete() == false {
      silent.push(SilentGate { gate: id, kept_until })
    }
  }

  silent
}

fn State.assured_to(self, active: [GateId]) -> [Size; 256] {
  claim every id: GateId {
    result[id] == if active.has(id) { @gates.row(id)?.assured else 0 } else { 0 }
  }

  var assured: [Size; 256] = [0; 256]
  for id in active {
    if @gates.read(id, gate => gate.assured) is some(amount) { assured[id] = amount }
  }

  assured
}

// The gate lacks some of its list, and hasn't left five fragments in a row unanswered.
spec fn State.is_waiting(self, id: GateId) -> Bool {
  @deliveries.row(id) is some(delivery)
    and not delivery.is_complete()
    and @gates.row(id) is some(gate)
    and gate.misses < 5
}

fn State.wanted_setting(self, id: GateId, allowance: Allowance) -> Setting? {
  claim (result is not none) == @is_waiting(id)

  gate = try @gates.get(id)
  left = (try @deliveries.get(id)).entries_left()
  if left == 0 or not gate.is_answering() { return none }
  setting = gate.link.next_setting(allowance)
  Setting { ..setting, tags: min(setting.tags, left) }
}

fn State.candidates(self, terms: Terms) -> List<Candidate> {
  claim every it in result {
    it.rank < terms.active.size
      and @wanted_setting(terms.active[it.rank], terms.allowance) == it.setting
  }

  claim every rank, id in terms.active {
    if @is_waiting(id) {
      any it in result { it.rank == rank }
    }
  }

  var candidates = List<Candidate>()
  for rank, id in terms.active {
    if @gates.get(id) is some(gate) and @wanted_setting(id, terms.allowance) is some(setting) {
      candidates.push(Candidate { rank, setting, served_at: gate.served_at })
    }
  }

  candidates
}

// A frame whose airtime has been booked. It's acknowledged once the gate holds `end` entries of
// this kind for `list`, or sorts by that list.
pub data Transmission {
  gate: GateId,
  times_retired: Size,  // How often that gate's number had been retired.
  list: u32,
  kind: Kind,
  end: TagCount,
  setting: Setting,
  // The gate may be heard while a frame is out, so this is noted as it's booked.
  is_comeback: Bool,
  frame: List<u8>,
  booked_at: Time,
}

pub fn Transmission.is_acknowledged_by(self, report: Report) -> Bool {
  holds_it = report.list == @list and report.kind == @kind and report.held >= @end
  report.gate == @gate and (holds_it or report.sorts_by == @list)
}

spec fn State.progress(self, gate: GateId) -> (u32, Kind, TagCount, TagCount, Shortcut?)? {
  delivery = @deliveries.row(gate) else return none
  (delivery.list, delivery.kind, delivery.held, delivery.total, delivery.shortcut)
}

// The frame is for this gate, and has at least one entry of its saved list or changes, from where
// it has got to.
spec fn State.is_next_for(self, gate: GateId, frame: Frame) -> Bool {
  list = @lists.row(gate) else return false
  delivery = @deliveries.row(gate) else return false
  Frame { kind, fragment } = frame
  fragment.gate == gate
    and fragment.list == list.number
    and kind == delivery.kind
    and delivery.held == fragment.offset < fragment.end()
    and match kind {
      :whole => fragment.is_part_of(list.tags)
      :changes =>
        list.changes is some(changes) and fragment.is_part_of([Int(changes.base)] + changes.tags)
    }
}

// Returns the next frame to send, if any gate is waiting and can afford one.
pub fn State.book_next(edit self, allowance: Allowance, now: Time) -> Transmission? {
  // The whole frame is paid for out of the allowance, with its header, even if it's a retry.
  claim if result is some(sent) {
    sent.frame.size <= radio.max_frame_size
      and (old @ledger).spent(now) + radio.airtime(sent.setting.speed, sent.frame.size)
        <= @ledger.spent(now)
      and @ledger.spent(now) <= allowance
  }

  // It's one booking, in that gate's name, of the kind that `ledger.no_hour_is_over` is about.
  claim if result is some(sent) {
    booking = Booking { gate: sent.gate, start: now, airtime: sent.setting.airtime() }
    sent.booked_at == now == @now and (old @ledger).with_booking(booking, allowance) == @ledger
  }

  claim if result is none { identical(self, old self) }
  claim if result is some(sent) {
    (old self).is_active(sent.gate, now) and (old self).is_waiting(sent.gate)
  }

  // The frame's bytes read back as that gate's next entries, and it's those that have to be
  // acknowledged.
  claim if result is some(sent) and (old self).is_in_step(sent.gate) {
    frames.decode_frame(sent.frame) is some(frame)
      and (old self).is_next_for(sent.gate, frame)
      and sent.list == frame.fragment.list
      and sent.kind == frame.kind
      and sent.end == frame.fragment.end()
  }

  // Sending a frame doesn't move any delivery on, or change any list or gate.
  claim identical(@lists, old @lists) and identical(@gates, old @gates)
  claim every gate: GateId { @progress(gate) == (old self).progress(gate) }

  // Every other gate keeps its reserve.
  claim if result is some(sent) {
    every other: GateId {
      other == sent.gate
        or reserved_for(self, other, allowance, now)
          >= reserved_for(old self, other, allowance, now)
    }
  }

  // What's kept for the silent gates isn't lent out.
  claim shares.kept(@ledger, (old self).terms(allowance, now), now)
    >= shares.kept(old @ledger, (old self).terms(allowance, now), now)

  // Once the radio is free, a frame is booked if an active gate is waiting, and either its reserve
  // covers its next fragment or nothing has been spent in the last hour.
  claim every id: GateId {
    if now >= old @ledger.idle_from
        and (old self).is_active(id, now)
        and (old self).wanted_setting(id, allowance) is some(wanted)
        and (wanted.airtime() <= reserved_for(old self, id, allowance, now)
          or (old @ledger).spent(now) == 0) {
      result is not none
    }
  }

  terms = @terms(allowance, now)
  proof shares.the_rest_is_spare(@ledger, terms, now)
  proof reserves.terms_agree(self, terms, now)
  candidates = @candidates(terms)
  Candidate { rank, setting, .. } = try schedule.book_turn(edit @ledger, terms, candidates, now)
  @now = now
  gate = terms.active[rank]
  var delivery = @deliveries.get(gate) else panic("a candidate has a delivery")
  delivery.charge(setting.airtime())
  @deliveries.put(gate, delivery)
  proof reserves.terms_agree(self, terms, now)
  frame = @lists.read(gate, list => list.cut(gate, delivery.kind, delivery.held, setting.tags))
    else panic("a delivery has a list")
  proof frames.a_frame_reads_back(frame)
  Transmission {
    gate,
    times_retired: @times_retired(gate),
    list: frame.fragment.list,
    kind: frame.kind,
    end: frame.fragment.end(),
    setting,
    is_comeback: @gates.read(gate, it => it.link.is_comeback_due()) == true,
    frame: frame.encode(),
    booked_at: now,
  }
}

// Learns from whether a frame was acknowledged in time.
pub fn State.settle(edit self, sent: Transmission, was_acknowledged: Bool, allowance: Allowance) {
  // Only a report moves a delivery on, and a lost frame's airtime isn't given back.
  claim identical(self, State { ..old self, gates: @gates })

  // The gate has had its turn, and is one miss nearer to stalling only if it didn't answer. If it
  // has been retired meanwhile, it isn't brought back, and no new gate takes the blame.
  claim if (old self).times_retired(sent.gate) != sent.times_retired {
    identical(self, old self)
  } else {
    (old @gates).row(sent.gate) is some(was)
      and @gates.row(sent.gate) is some(settled)
      and settled.served_at == sent.booked_at
      and settled.misses == was.misses + (if was_acknowledged { 0 } else { 1 })
      and (settled.heard_at, settled.active_since) == (was.heard_at, was.active_since)
  }

  // It counts only against that gate, and reduces no reserve.
  claim @gates.differs_only_at(old @gates, sent.gate)
  claim every id: GateId {
    every any_allowance: Allowance {
      every now: Time {
        reserved_for(self, id, any_allowance, now) >= reserved_for(old self, id, any_allowance, now)
      }
    }
  }

  if @times_retired(sent.gate) != sent.times_retired { return }
  var gate = @gates.get(sent.gate) else panic("only a gate that has called is sent a frame")
  gate.served_at = sent.booked_at
  attempt = Attempt { setting: sent.setting, was_acknowledged }
  if sent.is_comeback {
    gate.link.record_comeback(attempt)
  } else {
    gate.link.record(attempt, allowance)
  }

  if not was_acknowledged { gate.misses += 1 }
  @gates.put(sent.gate, gate)
}

// ## Forecasts

fn State.need_of(self, id: GateId, allowance: Allowance) -> Need? {
  gate = try @gates.get(id)
  tags = (try @deliveries.get(id)).entries_left()
  if tags == 0 { return none }
  Need {
    tags,
    best: gate.link.best(allowance),
    next: gate.link.next_setting(allowance),
    outlook: gate.link.outlook(allowance),
    served_at: gate.served_at,
    is_stalled: not gate.is_answering(),
    report_size: frames.size_of_report(gate.sorts_by),
  }
}

// The milliseconds until each list should be complete. A stalled gate may never call again, so it's
// promised nothing. Most soon do, so the others' forecasts still allow for its airtime.
pub fn State.forecast(
  self,
  allowance: Allowance,
  now: Time,
  busy_until: Time = 0,
) -> Map<GateId, Int> {
  // A time is promised for exactly the lists that `book_next` may send frames of.
  claim every id: GateId { result.has(id) == (@is_active(id, now) and @is_waiting(id)) }

  terms = @terms(allowance, now)
  needs = terms.active.map(id => @need_of(id, allowance))
  waits = forecast.time_to_finish(@ledger, terms, needs, now, busy_until)
  var by_gate = Map<GateId, Int>()
  for rank, id in terms.active {
    invariant every it: GateId {
      by_gate.has(it) == (terms.active[..rank].has(it) and @is_waiting(it))
    }

    if @wanted_setting(id, allowance) is not none { by_gate[id] = waits[id] }
  }

  by_gate
}
