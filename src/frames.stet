// What goes over the air. README.md gives the layouts.

pub const max_list_size = 100_000

pub type GateId = u8
pub type TagCount = Int where 0 <= it <= max_list_size

// A gate's call, and its acknowledgment too: "I hold the first `held` tags of this list."
pub data Report { gate: GateId, list: u32, held: TagCount }

const report_size = 8

fn put_count(edit bytes: List<u8>, count: TagCount) {
  bytes.push(u8(count / 65_536))
  bytes.put_be16(u16(count % 65_536))
}

fn count_at(bytes: [u8], at: Size) -> TagCount? {
  high = try bytes.get(at)
  TagCount.of(Int(high) * 65_536 + try bytes.be16(at + 1))
}

pub fn Report.encode(self) -> List<u8> {
  var bytes: List<u8> = [@gate]
  bytes.put_be32(@list)
  put_count(edit bytes, @held)
  bytes
}

pub fn decode_report(bytes: [u8]) -> Report? {
  if bytes.size != report_size { return none }
  Report { gate: bytes[0], list: try bytes.be32(1), held: try count_at(bytes, 5) }
}

pub proof fn a_report_reads_back(report: Report) { claim decode_report(report.encode()) == report }

expect Report { gate: 7, list: 258, held: 65_539 }.encode() == [7, 0, 0, 1, 2, 1, 0, 3]
expect decode_report([7, 0, 0, 1, 2, 255, 0, 3]) is none
expect decode_report([7, 0, 0, 1, 2, 0, 0]) is none
