// Puts a list together from its fragments. A gate does this with what it hears, and the server does
// with what the office uploads.
import ./frames { Fragment, GateId, EntryCount }
import ./tags { Tag }

pub type Assembly {
  pub readonly list: u32 = 0,
  pub readonly total: EntryCount = 0,
  pub readonly entries: List<Tag> = [],
} where entries.size <= total

pub fn Assembly.new() -> Assembly { Assembly {} }

pub fn Assembly.is_complete(self) -> Bool { 0 < @total == @entries.size }

// Adds whichever of the fragment's entries come next, and ignores one that would leave a gap. The
// start of a different list replaces what's held.
pub fn Assembly.accept(edit self, fragment: Fragment) {
  // A fragment that carries on from what's held is never wasted.
  claim if fragment.list == old @list
      and fragment.total == old @total
      and fragment.offset <= old @entries.size
      and fragment.end() <= fragment.total {
    @entries.size == max(old @entries.size, fragment.end())
  }

  // Nor is the start of another list, whatever was held.
  claim if fragment.list != old @list
      and fragment.offset == 0
      and fragment.end() <= fragment.total {
    @list == fragment.list and @total == fragment.total and @entries == fragment.entries
  }

  if fragment.end() > fragment.total { return }
  if fragment.list != @list or fragment.total != @total {
    if fragment.offset > 0 { return }
    self = Assembly { list: fragment.list, total: fragment.total }
  }

  if fragment.offset <= @entries.size < fragment.end() {
    @entries.extend(fragment.entries[@entries.size - fragment.offset..])
  }
}

// ## No tag is skipped or repeated

// What reaches a gate: a piece of the list, of any size and from anywhere in it, or something else.
pub type Arrival = piece(offset: EntryCount, size: Size) | other(Fragment)

// Whatever pieces of a list come over the air, in whatever order and among whatever other lists, a
// gate that has that list holds the start of it, and all of it once it's complete.
pub fn list_arrives_intact(gate: GateId, list: u32, tags: [Tag], arrivals: [Arrival]) -> Bool {
  require 0 < tags.size <= frames.max_list_size
  claim result

  var held = Assembly {}
  for arrival in arrivals {
    // Why it works: what's held is always the start of the list, so the next tag has one place.
    invariant if held.list == list and held.total > 0 {
      held.total == tags.size and held.entries == tags[..held.entries.size]
    }

    match arrival {
      :piece(offset, size) => if offset <= tags.size {
        sent = frames.cut(gate, list, tags, offset, size)
        held.accept(frames.decode_fragment(sent.encode()) else return false)
      }
      :other(fragment) => if fragment.list != list { held.accept(fragment) }
    }
  }

  held.list != list
    or (held.entries == tags.first_items(held.entries.size)
      and (not held.is_complete() or held.entries == tags))
}
