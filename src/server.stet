// Answers the datagrams that the gateway and the office send.
import net
import tasks
import server/rules
import ./frames { Fragment }
import ./protocol { Receipt }
import ./radio { Time }
import ./state { database }
import ./status
import ./tags { first_repeat }
import ./uploads { Uploading }

const max_requests_at_once = 256

data Datagram { sender: net.Peer, bytes: List<u8> }

type Server { socket: net.Socket, started: MonotonicTime, resumed_from: Time }

fn Server.now(self) -> Time { @resumed_from + (Clock.monotonic() - @started).ms() }

// If a reply is lost, the sender asks again.
fn Server.reply(self, to: net.Peer, text: Str) { _ = Udp.reply(@socket, to, text) }

fn accept_upload(piece: Fragment) -> Receipt {
  tags = match Uploading.accept(piece) {
    :partial(count) => return :held(count)
    :whole(whole) => whole
  }

  if first_repeat(tags) is some(tag) { return :repeated(tag) }
  number = u32(Random.below(1 << 32))
  database.change(
    rules.no_caller(),
    (state, _) => state.set_list(piece.gate, tags, number),
  ) catch e {
    Log.line("couldn't save gate {piece.gate}'s list: {e}")
    return :unsure
  }

  :saved
}

fn Server.handle(self, datagram: Datagram) {
  // Anything else gets no reply, so that two servers can't keep each other talking.
  request = protocol.parse_request(datagram.bytes) else return
  match request {
    :heard(report) => {
      database.change(rules.no_caller(), (state, _) => state.hear(report, @now())) catch e {
        Log.line("couldn't save gate {report.gate}'s report: {e}")
      }
    }
    :upload(piece) => @reply(datagram.sender, accept_upload(piece).line(piece.list))
    :status => @reply(datagram.sender, status.report(database.state(), @now()))
  }
}

fn Server.next_datagram(self) -> tasks.Next<Datagram> {
  var bytes = List<u8>()
  match Udp.receive(@socket, edit bytes, protocol.max_datagram_size) {
    :ok(_, sender) => :ok(Datagram { sender, bytes })
    :refused | :timed_out => :not_yet
    :closed | :canceled | :malformed => :done
  }
}

// Returns true if it was canceled, and false if the socket failed.
fn Server.answer_requests(self) -> Bool {
  tasks.workers<Datagram>(
    max_tasks: max_requests_at_once,
    limits: tasks.request_limits,
    () => @next_datagram(),
    datagram => @handle(datagram),
  )
  tasks.is_canceled()
}

// Returns true once it's told to stop, and false if the socket failed.
pub fn run(port: net.Port) -> Bool {
  server = Server {
    socket: net.listen_udp(protocol.host, port),
    started: Clock.monotonic(),
    resumed_from: database.state().now,
  }

  Console.line("listening on 127.0.0.1:{port}")
  with Uploading = uploads.new() {
    tasks.cancel_when(() => server.answer_requests(), () => { _ = Signal.wait_for_term() })
  }
}
