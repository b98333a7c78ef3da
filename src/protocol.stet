// The datagrams that the server takes. Each is one line of text, and README.md lists them.
import codec
import ./frames { Report }

pub const host: Host = "127.0.0.1"
pub const max_datagram_size = 65_507

pub type Request = heard(Report) | status

pub fn parse_request(datagram: [u8]) -> Request? {
  match (try datagram.utf8()).words().list() {
    ["HEARD", frame] => :heard(try frames.decode_report(try codec.from_hex(frame)))
    ["STATUS"] => :status
    else => none
  }
}

pub fn Request.line(self) -> Text {
  match self {
    :heard(report) => "HEARD {codec.hex(report.encode())}\n"
    :status => "STATUS\n"
  }
}

test "a request reads back" (request: Request) { expect parse_request(request.line()) == request }
