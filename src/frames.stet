// What goes over the air. README.md gives the layouts.
import ./tags { Tag, tag_limit }

pub const max_list_size = 100_000

pub type GateId = u8

// An entry is a tag, or the number of a list at the start of changes. So a whole list's entries are
// just its tags.
pub type EntryCount = Int where 0 <= it <= max_list_size

// How a list goes to its gate. Either kind is cut into fragments in the same way.
pub type Kind = whole | changes

// A gate's call, and its acknowledgment too: "I hold the first `held` entries of this list." A gate
// that takes changes also says which list it sorts by, once it has one.
pub data Report {
  gate: GateId,
  list: u32,
  held: EntryCount,
  kind: Kind = :whole,
  sorts_by: u32? = none,
} where kind is :whole or sorts_by is not none

// Some of a list's `total` entries, which start at `offset`. A fragment says where its entries
// belong, and has no number of its own, so the next one may be any size.
pub data Fragment {
  gate: GateId,
  list: u32,
  total: EntryCount,
  offset: EntryCount,
  entries: List<Tag>,
}

pub data Frame { kind: Kind, fragment: Fragment }

pub const short_report_size = 8
pub const long_report_size = 12
const header_size = 11
const entry_size = 6

// The most entries that fit in one of the radio's frames.
pub const max_fragment_entries = 40

pub type FragmentEntries = Int where 1 <= it <= max_fragment_entries

pub fn fragment_size(entries: FragmentEntries) -> Int { header_size + entry_size * entries }

pub fn size_of_report(sorts_by: u32?) -> Int {
  if sorts_by is none { short_report_size } else { long_report_size }
}

// Where the next fragment would start.
pub fn Fragment.end(self) -> Int { @offset + @entries.size }

pub spec fn Fragment.is_part_of(self, entries: [Tag]) -> Bool {
  @end() <= @total == entries.size and @entries == entries[@offset..@end()]
}

// Cuts out `size` entries, or as many as are left.
pub fn cut(gate: GateId, list: u32, entries: [Tag], offset: EntryCount, size: Size) -> Fragment {
  require offset <= entries.size <= max_list_size

  Fragment { gate, list, total: entries.size, offset, entries: entries[offset..].first_items(size) }
}

// ## Bytes

fn put_count(edit bytes: List<u8>, count: EntryCount) {
  bytes.push(u8(count / 65_536))
  bytes.put_be16(u16(count % 65_536))
}

fn count_at(bytes: [u8], at: Size) -> EntryCount? {
  high = try bytes.get(at)
  EntryCount.of(Int(high) * 65_536 + try bytes.be16(at + 1))
}

// Changes set the top bit of the first count. That puts it out of range, so a gate that doesn't
// take changes can't mistake them for a list.
const kind_at = 5
const changes_mark = 128

fn mark(edit bytes: [u8], kind: Kind) {
  require kind_at < bytes.size and bytes[kind_at] < changes_mark

  if kind is :changes { bytes[kind_at] += changes_mark }
}

fn unmark(edit bytes: [u8]) -> Kind {
  require kind_at < bytes.size

  if bytes[kind_at] < changes_mark { return :whole }
  bytes[kind_at] -= changes_mark
  :changes
}

pub fn Report.encode(self) -> List<u8> {
  claim result.size == size_of_report(@sorts_by)

  var bytes: List<u8> = [@gate]
  bytes.put_be32(@list)
  put_count(edit bytes, @held)
  if @sorts_by is some(number) { bytes.put_be32(number) }
  mark(edit bytes, @kind)
  bytes
}

pub fn decode_report(marked: [u8]) -> Report? {
  sorts_by = marked.be32(short_report_size)
  if marked.size != size_of_report(sorts_by) { return none }
  var bytes = copy marked
  kind = if sorts_by is none { Kind.whole } else { unmark(edit bytes) }
  Report { gate: bytes[0], list: try bytes.be32(1), held: try count_at(bytes, 5), kind, sorts_by }
}

// The number in the six bytes where a fragment's entry at `index` belongs.
spec fn number_at(bytes: [u8], index: Int) -> Int {
  at = header_size + entry_size * index
  (bytes.be16(at) else 0) * (1 << 32) + (bytes.be32(at + 2) else 0)
}

pub fn Fragment.encode(self) -> List<u8> {
  claim result.size == header_size + entry_size * @entries.size
  claim result[0] == @gate and result.be32(1) == @list
  claim count_at(result, 5) == @total and count_at(result, 8) == @offset
  claim every index, entry in @entries { number_at(result, index) == entry }

  var bytes: List<u8> = [@gate]
  bytes.put_be32(@list)
  put_count(edit bytes, @total)
  put_count(edit bytes, @offset)
  spec header = bytes
  for done, entry in @entries {
    invariant bytes.size == header_size + entry_size * done and bytes[..header_size] == header
    invariant every index in 0..done { number_at(bytes, index) == @entries[index] }

    bytes.put_be16(u16(entry / (1 << 32)))
    bytes.put_be32(u32(entry % (1 << 32)))
  }

  bytes
}

fn decode_entries(bytes: [u8], count: Size) -> List<Tag>? {
  require bytes.size == header_size + entry_size * count
  claim if result is some(entries) {
    entries.size == count and every index, entry in entries { number_at(bytes, index) == entry }
  } else {
    any index in 0..count { number_at(bytes, index) >= tag_limit }
  }

  var entries = List<Tag>()
  for index in 0..count {
    at = header_size + entry_size * index
    number = Int(try bytes.be16(at)) * (1 << 32) + try bytes.be32(at + 2)
    entries.push(try Tag.of(number))
  }

  entries
}

pub fn decode_fragment(bytes: [u8]) -> Fragment? {
  if bytes.size < header_size or (bytes.size - header_size) % entry_size != 0 { return none }
  Fragment {
    gate: bytes[0],
    list: try bytes.be32(1),
    total: try count_at(bytes, 5),
    offset: try count_at(bytes, 8),
    entries: try decode_entries(bytes, (bytes.size - header_size) / entry_size),
  }
}

pub fn Frame.encode(self) -> List<u8> {
  claim result.size == header_size + entry_size * @fragment.entries.size

  var bytes = @fragment.encode()
  mark(edit bytes, @kind)
  bytes
}

pub fn decode_frame(marked: [u8]) -> Frame? {
  if marked.size < header_size { return none }
  var bytes = copy marked
  kind = unmark(edit bytes)
  Frame { kind, fragment: try decode_fragment(bytes) }
}

pub proof fn a_frame_reads_back(frame: Frame) { claim decode_frame(frame.encode()) == frame }

// A gate that knows only whole lists reads those as it always has, and reads nothing in changes.
pub proof fn changes_never_read_as_a_list(frame: Frame) {
  claim decode_fragment(frame.encode())
    == if frame.kind is :whole { some(frame.fragment) } else { none }
}

pub proof fn a_fragment_reads_back(fragment: Fragment) {
  claim decode_fragment(fragment.encode()) == fragment
}

pub proof fn a_report_reads_back(report: Report) { claim decode_report(report.encode()) == report }
