// The datagrams that the server takes and sends. Each is text, and README.md lists them.
import codec
import ./frames { Fragment, GateId, Report, TagCount }
import ./tags { Tag, parse_tag, tag_text }

pub const host: Host = "127.0.0.1"
pub const max_datagram_size = 65_507

// In an upload, the fragment's `list` is a number that the office picks for that upload.
pub type Request = heard(Report) | upload(Fragment) | status

// The answer to a piece of an upload.
pub type Receipt = held(TagCount) | saved | repeated(Tag) | unsure

fn parse_count(word: Str) -> TagCount? { TagCount.of(try word.parse_digits(10)) }

fn parse_upload(words: [Str]) -> Fragment? {
  [gate, upload, total, offset, _, ..] = words else return none
  var tags = List<Tag>()
  for word in words[4..] { tags.push(try parse_tag(word)) }

  Fragment {
    gate: try GateId.of(try gate.parse_digits(10)),
    list: try u32.of(try upload.parse_digits(10)),
    total: try parse_count(total),
    offset: try parse_count(offset),
    tags,
  }
}

pub fn parse_request(datagram: [u8]) -> Request? {
  words = (try datagram.utf8()).words().list()
  match words {
    ["HEARD", frame] => :heard(try frames.decode_report(try codec.from_hex(frame)))
    ["LIST", ..] => :upload(try parse_upload(words[1..]))
    ["STATUS"] => :status
    else => none
  }
}

pub fn Request.line(self) -> Text {
  match self {
    :heard(report) => "HEARD {codec.hex(report.encode())}\n"
    :upload(Fragment { gate, list, total, offset, tags }) =>
      "LIST {gate} {list} {total} {offset} {tags.map(tag => tag_text(tag)).join(" ")}\n"
    :status => "STATUS\n"
  }
}

pub fn Receipt.line(self, upload: u32) -> Text {
  match self {
    :held(count) => "HELD {upload} {count}\n"
    :saved => "SAVED {upload}\n"
    :repeated(tag) => "REPEATED {upload} {tag_text(tag)}\n"
    :unsure => "UNSURE {upload}\n"
  }
}

test "a request reads back, unless it's an upload with no tags" (request: Request) {
  is_empty = request is :upload(piece) and piece.tags.is_empty()
  expect parse_request(request.line()) == if is_empty { none } else { request }
}
