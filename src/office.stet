// The commands that the station's office runs against the server.
import io
import net
import tasks
import ./frames { GateId, EntryCount }
import ./protocol { Request }
import ./tags { Tag, parse_tag, tag_text }
import ./uploads

const tags_per_datagram = 500
const max_tries = 10
const reply_timeout = 1s

// A server that restarts forgets an unfinished upload, which then has to start again.
const max_fresh_starts = 5

pub type Problem =
  | bad_line(Int)
  | empty
  | too_long
  | repeated(Tag)
  | no_answer
  | unsure
  | unsure_if_retired

pub Problem is Shown {
  fn text(self) -> LogLine {
    match self {
      :bad_line(number) => "line {number} isn't a 15-digit ear tag"
      :empty => "the list has no tags"
      :too_long => "a list may have at most {frames.max_list_size} tags"
      :repeated(tag) => "tag {tag_text(tag)} is in the list twice"
      :no_answer => "the server didn't answer"
      :unsure => "the list may not have been saved, so send it again"
      :unsure_if_retired => "the change may not have been saved, so retire the gate again"
    }
  }
}

// Reads one tag from each line that isn't blank.
fn parse_list(text: Str) -> List<Tag> {
  var tags = List<Tag>()
  for index, line in text.trim_prefix("\u{feff}").lines() {
    if line.is_blank() { continue }
    tags.push(parse_tag(line.trim()) else fail Problem.bad_line(index + 1))
  }

  if tags.is_empty() { fail Problem.empty }
  if tags.size > frames.max_list_size { fail Problem.too_long }
  tags
}

// Sends a request until it gets a reply that `is_answer` accepts.
fn ask(socket: net.Socket, request: Request, is_answer: fn([u8]) -> Bool) -> List<u8>? {
  for _ in 0..max_tries {
    _ = Udp.write(socket, request.line())
    deadline = Clock.monotonic() + reply_timeout
    loop {
      time_left = deadline - Clock.monotonic()
      if time_left <= 0s { break }
      var reply = List<u8>()
      match tasks.limit_waits(
        time_left,
        () => Udp.receive(socket, edit reply, protocol.max_datagram_size),
      ) {
        :ok(_, _) => if is_answer(reply) { return reply }
        :refused | :timed_out => {}
        :closed | :canceled | :malformed => return none
      }
    }
  }

  none
}

fn connect(port: net.Port) -> net.Socket {
  :ok(socket) = Udp.connect(protocol.host, port) else fail Problem.no_answer
  socket
}

pub fn print_status(port: net.Port) {
  reply = ask(connect(port), :status, _ => true) else fail Problem.no_answer
  Console.print(reply.utf8_lossy().trim_end())
}

// Returns once the server has saved the list.
pub fn send_list(port: net.Port, gate: GateId, file: Path) {
  tags = parse_list(io.read_text(file))
  socket = connect(port)
  upload = u32(Random.below(1 << 32))
  var offset: EntryCount = 0, fresh_starts = 0
  while fresh_starts <= max_fresh_starts {
    piece = uploads.cut(gate, upload, tags, offset, tags_per_datagram)

    // A receipt for just what's before this piece is a late copy of the last one.
    reply = ask(socket, :upload(piece), bytes => {
      protocol.parse_receipt(bytes, upload) is some(it) and (offset == 0 or it != :held(offset))
    })

    match protocol.parse_receipt(reply else fail Problem.no_answer, upload) {
      some(:saved) =>
        return Console.print("saved {tags.size.with_noun("tag", "tags")} for gate {gate}")
      some(:repeated(tag)) => fail Problem.repeated(tag)
      some(:held(count)) if count < tags.size => {
        if count <= offset { fresh_starts += 1 }
        offset = count
      }
      else => fail Problem.unsure
    }
  }

  fail Problem.unsure
}

// Returns once the server has saved that the gate is retired.
pub fn retire(port: net.Port, gate: GateId) {
  number = u32(Random.below(1 << 32))
  reply = ask(connect(port), :retire(gate, number), bytes => {
    protocol.parse_receipt(bytes, number) is not none
  }) else fail Problem.no_answer

  if protocol.parse_receipt(reply, number) != :saved { fail Problem.unsure_if_retired }
  Console.print("gate {gate} is retired")
}

expect parse_list("\u{feff}982 000000000001\r\n\r\n  982000000000002 \r\n").size == 2
expect parse_list("982000000000001\n\n98200000000002\n") fails :bad_line(3)
expect parse_list(" \n") fails :empty
