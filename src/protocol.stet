// The datagrams that the server takes and sends. Each is text, and README.md lists them.
import codec
import ./frames { GateId, Report, EntryCount }
import ./radio { Speed }
import ./tags { Tag, parse_tag, tag_text }
import ./uploads { Piece }

pub const host: Host = "127.0.0.1"
pub const max_datagram_size = 65_507

// The office picks a number for each upload and each retirement, and a receipt gives it back.
pub type Request = heard(Report) | upload(Piece) | retire(gate: GateId, number: u32) | status

// The answer to a piece of an upload, or to a retirement, which is only ever `saved` or `unsure`.
pub type Receipt = held(EntryCount) | saved | repeated(Tag) | unsure

// Tells the gateway to put a frame on the air. The network may deliver an order twice, and only one
// was paid for, so the gateway has to ignore a `number` that it has seen.
pub data Order { number: Int, speed: Speed, frame: List<u8> }

// The gateway has to drop an order that it can't start within this many milliseconds of its coming.
pub const transmit_within = 5_000

fn parse_count(word: Str) -> EntryCount? { EntryCount.of(try word.parse_digits(10)) }

fn parse_gate(word: Str) -> GateId? { GateId.of(try word.parse_digits(10)) }

fn parse_number(word: Str) -> u32? { u32.of(try word.parse_digits(10)) }

fn parse_piece(words: [Str]) -> Piece? {
  [gate, upload, total, offset, _, ..] = words else return none
  var tags = List<Tag>()
  for word in words[4..] { tags.push(try parse_tag(word)) }

  Piece {
    gate: try parse_gate(gate),
    upload: try parse_number(upload),
    total: try parse_count(total),
    offset: try parse_count(offset),
    tags,
  }
}

pub fn parse_request(datagram: [u8]) -> Request? {
  words = (try datagram.utf8()).words().list()
  match words {
    ["HEARD", frame] => :heard(try frames.decode_report(try codec.from_hex(frame)))
    ["LIST", ..] => :upload(try parse_piece(words[1..]))
    ["RETIRE", gate, number] => :retire(try parse_gate(gate), try parse_number(number))
    ["STATUS"] => :status
    else => none
  }
}

pub fn Request.line(self) -> Text {
  match self {
    :heard(report) => "HEARD {codec.hex(report.encode())}\n"
    :upload(Piece { gate, upload, total, offset, tags }) =>
      "LIST {gate} {upload} {total} {offset} {tags.map(tag => tag_text(tag)).join(" ")}\n"
    :retire(gate, number) => "RETIRE {gate} {number}\n"
    :status => "STATUS\n"
  }
}

pub fn Receipt.line(self, number: u32) -> Text {
  match self {
    :held(count) => "HELD {number} {count}\n"
    :saved => "SAVED {number}\n"
    :repeated(tag) => "REPEATED {number} {tag_text(tag)}\n"
    :unsure => "UNSURE {number}\n"
  }
}

// Returns none if it's the receipt for another upload or retirement.
pub fn parse_receipt(datagram: [u8], number: u32) -> Receipt? {
  words = (try datagram.utf8()).words().list()
  if words.get(1) != "{number}" { return none }
  match words {
    ["HELD", _, count] => :held(try parse_count(count))
    ["SAVED", _] => :saved
    ["REPEATED", _, tag] => :repeated(try parse_tag(tag))
    ["UNSURE", _] => :unsure
    else => none
  }
}

pub fn Order.line(self) -> Text { "SEND {@number} {@speed.name} {codec.hex(@frame)}\n" }

pub fn parse_order(datagram: [u8]) -> Order? {
  ["SEND", number, speed, hex] = (try datagram.utf8()).words().list()[..] else return none
  frame = try codec.from_hex(hex)
  if frame.size > radio.max_frame_size { return none }
  Order { number: try number.parse_digits(10), speed: try Speed.from_name(speed), frame }
}

test "a request reads back, unless it's an upload with no tags" (request: Request) {
  is_empty = request is :upload(piece) and piece.tags.is_empty()
  expect parse_request(request.line()) == if is_empty { none } else { request }
}

test "a receipt reads back, for its own number only" (receipt: Receipt, number: u32) {
  expect parse_receipt(receipt.line(number), number) == receipt
  expect parse_receipt(receipt.line(number), number +% 1) is none
}
