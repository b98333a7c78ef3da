// Electronic ear tags, numbered as in ISO 11784: a 3-digit code for the country or the maker, and
// then a 12-digit serial number that fits in 38 bits.

const serials = 1 << 38
pub const tag_limit = 1_000 * serials

// The code is above the serial number, so a tag fits in six bytes.
pub type Tag = Int where 0 <= it < tag_limit

// Reads 15 digits. Tag readers often print a space after the third, so that's allowed.
pub fn parse_tag(text: Str) -> Tag? {
  digits = text.bytes
  if not (digits.size == 15 or (digits.size == 16 and digits[3] == ' ')) { return none }
  code = try digits[..3].parse_digits(10)
  serial = try digits.last_items(12).parse_digits(10)
  if serial >= serials { return none }
  Tag.of(code * serials + serial)
}

pub fn tag_text(tag: Tag) -> Text { (tag / serials).zero_pad(3) + (tag % serials).zero_pad(12) }

pub fn first_repeat(tags: [Tag]) -> Tag? {
  var seen = Set<Tag>()
  for tag in tags {
    if not seen.add(tag) { return tag }
  }

  none
}

pub spec fn has_no_repeats(tags: [Tag]) -> Bool {
  every tag: Tag { tags.count(it => it == tag) <= 1 }
}

// The tags that are in just one of two lists, in ascending order.
pub fn differences(first: [Tag], second: [Tag]) -> List<Tag> {
  claim every tag: Tag { result.has(tag) == (first.has(tag) != second.has(tag)) }
  claim result.is_sorted()
  claim if has_no_repeats(first) and has_no_repeats(second) { has_no_repeats(result) }

  in_first = Set.of(first)
  in_second = Set.of(second)
  only_first = first.filter(tag => not in_second.has(tag))
  only_second = second.filter(tag => not in_first.has(tag))
  (only_first + only_second).sorted()
}

expect differences([5, 1, 3], [4, 3, 2]) == [1, 2, 4, 5] and differences([2, 1], [1, 2]).is_empty()

expect first_repeat([3, 1, 2]) is none and first_repeat([3, 1, 2, 1, 3]) == 1

expect parse_tag("982 000123456789") == 982 * serials + 123_456_789
expect parse_tag("999274877906943") == 1_000 * serials - 1
expect parse_tag(each("982274877906944", "98200012345678", "9820001234567890", "")) is none

expect parse_tag(each("+82000123456789", "982-00123456789", "982  00123456789", "é2000123456789"))
  is none

test "a tag reads back" (tag: Tag) { expect parse_tag(tag_text(tag)) == tag }
