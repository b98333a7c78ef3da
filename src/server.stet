// Answers the datagrams that the gateway and the office send.
import net
import tasks
import server/rules
import ./frames { GateId, Report }
import ./ledger { Allowance }
import ./protocol { Receipt }
import ./state { State, database }
import ./status
import ./tags { first_repeat }
import ./transmitter { Hearing, RadioClock, Receiver, Transmitter, news }
import ./uploads { Piece, Uploading }

const max_requests_at_once = 256

data Datagram { sender: net.Peer, bytes: List<u8> }

type Server { socket: read net.Socket, clock: RadioClock, allowance: Allowance }

// If a reply is lost, the sender asks again.
fn Server.reply(self, to: net.Peer, text: Str) { _ = Udp.reply(@socket, to, text) }

// Saves a change that the office asked for. `what` names it in the log.
fn save_for_office(gate: GateId, what: Str, change: fn(edit State)) -> Receipt {
  database.change(rules.no_caller(), (state, _) => change(edit state)) catch e {
    Log.line("couldn't save gate {gate}'s {what}: {e}")
    return :unsure
  }

  news.wake_all()
  :saved
}

fn accept_upload(piece: Piece) -> Receipt {
  tags = match Uploading.accept(piece) {
    :partial(count) => return :held(count)
    :whole(whole) => whole
  }

  if first_repeat(tags) is some(tag) { return :repeated(tag) }
  number = u32(Random.below(1 << 32))
  save_for_office(
    piece.gate,
    "list",
    (edit state) => state.take_upload(piece.gate, piece.upload, tags, number),
  )
}

fn Server.retire(self, gate: GateId, number: u32) -> Receipt {
  save_for_office(
    gate,
    "retirement",
    (edit state) => state.retire(gate, number, @allowance, @clock.now()),
  )
}

fn Server.hear(self, report: Report, gateway: net.Peer) {
  // The transmitter may be waiting for this acknowledgment, and needn't wait for the disk too.
  Hearing.note(report, gateway)
  news.wake_all()

  database.change(rules.no_caller(), (state, _) => state.hear(report, @clock.now())) catch e {
    Log.line("couldn't save gate {report.gate}'s report: {e}")
  }

  // It books frames from the saved state, which may only now have a gate that's waiting.
  news.wake_all()
}

fn Server.handle(self, datagram: Datagram) {
  // Anything else gets no reply, so that two servers can't keep each other talking.
  request = protocol.parse_request(datagram.bytes) else return
  match request {
    :heard(report) => @hear(report, datagram.sender)
    :upload(piece) => @reply(datagram.sender, accept_upload(piece).line(piece.upload))
    :retire(gate, number) => @reply(datagram.sender, @retire(gate, number).line(number))
    :status => {
      has_gateway = Hearing.gateway() is not none
      report = status.report(
        database.state(),
        @allowance,
        @clock.now(),
        Clock.now(),
        has_gateway,
        Hearing.busy_until(),
      )
      @reply(datagram.sender, report)
    }
  }
}

fn Server.next_datagram(self) -> tasks.Next<Datagram> {
  var bytes = List<u8>()
  match Udp.receive(@socket, edit bytes, protocol.max_datagram_size) {
    :ok(_, sender) => :ok(Datagram { sender, bytes })
    :refused | :timed_out => :not_yet
    :closed | :canceled | :malformed => :done
  }
}

// Returns true if it was canceled, and false if the socket failed.
fn Server.answer_requests(self) -> Bool {
  tasks.workers<Datagram>(
    max_tasks: max_requests_at_once,
    limits: tasks.request_limits,
    () => @next_datagram(),
    datagram => @handle(datagram),
  )
  tasks.is_canceled()
}

// Returns true once it's told to stop, and false if the socket failed.
pub fn run(port: net.Port, allowance: Allowance) -> Bool {
  socket = net.listen_udp(protocol.host, port)
  clock = RadioClock(database.state().now)
  server = Server { socket, clock, allowance }
  transmitter = Transmitter { socket, clock, allowance }
  Console.line("listening on 127.0.0.1:{port}")
  with Uploading = uploads.new(), Hearing = Receiver() {
    tasks.cancel_when(
      () => server.answer_requests(),
      () => tasks.cancel_when(() => transmitter.run(), () => { _ = Signal.wait_for_term() }),
    )
  }
}
