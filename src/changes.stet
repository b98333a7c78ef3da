// What turns one list into another. A change is just a tag, which a gate removes if it has it, and
// otherwise adds.
//
// On the air, the first entry is the number of the list that they're counted from. So it's paid for
// only once, and there's a fragment for the gate to confirm even if there are no changes.
import ./tags { Tag, differences }

pub data Changes { base: u32, tags: List<Tag> }

pub fn Changes.entries(self) -> List<Tag> {
  first: List<Tag> = [@base]
  first + @tags
}

// How many changes there are in so many entries, from the start.
pub fn count_in(entries: Size) -> Size { max(entries - 1, 0) }

pub fn are_counted_from(entries: [Tag], list: u32?) -> Bool {
  entries is [base, ..] and list is some(number) and base == number
}

pub fn apply(entries: [Tag], list: [Tag]) -> List<Tag> {
  require entries.size > 0

  differences(list, entries[1..])
}

expect apply(Changes { base: 5, tags: [4, 6] }.entries(), [5, 6, 7]) == [4, 5, 7]
expect not are_counted_from([], each(none, some(0))) and not are_counted_from([0], none)
