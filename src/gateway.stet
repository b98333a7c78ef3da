// A simulated gateway, with simulated yards around it. Frames take as long as they would on the
// air.
import io
import net
import tasks
import ./changes
import ./frames { Frame, Report }
import ./protocol { Order, Request }
import ./tags { tag_text }
import ./yards { Yard }
import ./radio

const call_interval = 30s
const remembered_orders = 256

// The socket is looked at this often, so an order's age is known to within about this much.
const look_interval = 1s

pub type SocketFailed {}

pub SocketFailed is Shown {
  fn text(self) -> LogLine { "the gateway's socket failed" }
}

// A datagram doesn't say how long it lay in the socket, as it would while this process was paused.
// So its age is counted from when the socket was last seen empty.
data Waiting { order: Order, came_after: MonotonicTime }

type Gateway {
  socket: net.Socket,
  empty_at: MonotonicTime,  // Everything that came before this has been read.
  yards: List<Yard>,
  folder: Path?,  // Where each gate's finished list is written.
  latest_orders: List<Int> = [],
  waiting: Deque<Waiting> = Deque(),
}

// Like the air, this may lose a report, and the gate will call again.
fn Gateway.pass_on(self, report: Report) { _ = Udp.write(@socket, Request.heard(report).line()) }

fn Gateway.announce(self, yard: Yard) {
  if @folder is some(folder) {
    io.save(
      "{folder}/gate-{yard.gate}.txt",
      yard.sorting_by.map(tag => "{tag_text(tag)}\n").join(""),
    )
  }

  Console.print(
    "gate {yard.gate} has a new list of {yard.sorting_by.size.with_noun("tag", "tags")}"
  )
}

fn Gateway.queue(edit self, datagram: [u8]) {
  order = protocol.parse_order(datagram) else return
  if @latest_orders.has(order.number) { return }
  @latest_orders = @latest_orders.last_items(remembered_orders - 1) + [order.number]
  @waiting.push_back(Waiting { order, came_after: @empty_at })
}

// Reads one datagram, unless the deadline or the time for another look comes first.
fn Gateway.receive(edit self, deadline: MonotonicTime) {
  var bytes = List<u8>()
  now = Clock.monotonic()  // This is read first, since a pause could come between the two calls.
  match Udp.receive_now(@socket, edit bytes, protocol.max_datagram_size) {
    :ok(_, _) => return @queue(bytes)
    :empty => @empty_at = now
    :refused => return
    :closed => fail SocketFailed {}
  }

  match tasks.limit_waits(
    min(max(deadline - now, 1ms), look_interval),
    () => Udp.receive(@socket, edit bytes, protocol.max_datagram_size),
  ) {
    :ok(_, _) => @queue(bytes)
    :refused | :timed_out => {}  // The server may not be running yet.
    :closed | :canceled | :malformed => fail SocketFailed {}
  }
}

fn contents_of(frame: Frame) -> Text {
  Frame { kind, fragment } = frame
  if kind is :whole { return "tags {fragment.offset + 1} to {fragment.end()}" }
  first = changes.count_in(fragment.offset) + 1
  last = changes.count_in(fragment.end())
  if first > last { "no changes" } else { "changes {first} to {last}" }
}

// A late frame could fall in an hour that it wasn't booked for, so it's dropped.
fn Gateway.transmit(edit self, order: Order, came_after: MonotonicTime) {
  claim Yard.listen.calls.size <= 1
  claim before Yard.listen(_, speed, frame) {
    speed == order.speed
      and frame == order.frame
      and last Clock.monotonic returned now
      and now - came_after <= 5s
  }

  frame = frames.decode_frame(order.frame) else return
  at = @yards.find_where(yard => yard.gate == frame.fragment.gate) else return
  title = "gate {frame.fragment.gate}: {contents_of(frame)} at {order.speed.name}"
  if Clock.monotonic() - came_after > Duration.from_ms(protocol.transmit_within) {
    return Console.print("{title}, dropped as too late")
  }

  lists_before = @yards[at].lists_finished
  answer = @yards[at].listen(order.speed, order.frame)
  airtime = radio.airtime(order.speed, order.frame.size)
  report_size = frames.size_of_report(@yards[at].list_number)
  quiet_at = Clock.monotonic() + Duration.from_ms(airtime + radio.airtime(order.speed, report_size))
  while Clock.monotonic() < quiet_at { @receive(quiet_at) }

  Console.print("{title}, {airtime} ms, {if answer is none { "lost" } else { "acknowledged" }}")
  if @yards[at].lists_finished > lists_before { @announce(@yards[at]) }
  if answer is some(report) { @pass_on(report) }
}

fn Gateway.take_orders_until(edit self, deadline: MonotonicTime) {
  while Clock.monotonic() < deadline {
    match @waiting.pop_front() {
      some(next) => @transmit(next.order, next.came_after)
      none => @receive(deadline)
    }
  }
}

// Runs until the process is stopped.
pub fn run(port: net.Port, take yards: List<Yard>, take folder: Path?) {
  if folder is some(path) { io.make_folders(path) }
  empty_at = Clock.monotonic()
  :ok(socket) = Udp.connect(protocol.host, port) else fail SocketFailed {}
  var gateway = Gateway { socket, empty_at, yards, folder }
  loop {
    for at in 0..gateway.yards.size {
      if gateway.yards[at].call() is some(report) { gateway.pass_on(report) }
    }

    gateway.take_orders_until(Clock.monotonic() + call_interval)
  }
}
