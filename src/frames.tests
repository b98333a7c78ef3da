import ./radio

expect Report { gate: 7, list: 258, held: 65_539 }.encode() == [7, 0, 0, 1, 2, 1, 0, 3]
expect decode_report([7, 0, 0, 1, 2, 255, 0, 3]) is none
expect decode_report([7, 0, 0, 1, 2, 0, 0]) is none

expect cut(7, 258, [1, 2, 0x0a0b_0c0d_0e0f], 2, 40).encode()
  == [7, 0, 0, 1, 2, 0, 0, 3, 0, 0, 2, 10, 11, 12, 13, 14, 15]

expect fragment_size(max_fragment_entries) <= radio.max_frame_size
expect fragment_size(max_fragment_entries) + entry_size > radio.max_frame_size

test "a changed byte is refused, or read as it stands" (fragment: Fragment, at: Size, byte: u8) {
  var bytes = fragment.encode()
  bytes[at % bytes.size] = byte
  if decode_fragment(bytes) is some(changed) { expect changed.encode() == bytes }
}

test "a fragment that's cut off inside a tag or its header isn't read" {
  expect decode_fragment(cut(7, 1, [1, 2], 0, 2).encode()[..each(0, 10, 12, 22)]) is none
}

// ## Changes

expect Report { gate: 7, list: 258, held: 3, sorts_by: 0 }.encode()
  == [7, 0, 0, 1, 2, 0, 0, 3, 0, 0, 0, 0]

expect Report { gate: 7, list: 258, held: 65_539, kind: :changes, sorts_by: 260 }.encode()
  == [7, 0, 0, 1, 2, 129, 0, 3, 0, 0, 1, 4]

expect decode_report([7, 0, 0, 1, 2, 128, 0, 3]) is none
expect decode_report(List.filled(each(0, 9, 11, 13), u8(0))) is none

expect Frame { kind: :changes, fragment: cut(7, 258, [260, 9, 10], 0, 2) }.encode()
  == [7, 0, 0, 1, 2, 128, 0, 3, 0, 0, 0, 0, 0, 0, 0, 1, 4, 0, 0, 0, 0, 0, 9]

expect decode_frame(List.filled(each(0, 5, 10, 12), u8(0))) is none

test "a changed byte of a report is refused, or read as it stands" (
  report: Report,
  at: Size,
  byte: u8,
) {
  var bytes = report.encode()
  bytes[at % bytes.size] = byte
  if decode_report(bytes) is some(changed) { expect changed.encode() == bytes }
}
