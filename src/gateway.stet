// A simulated gateway, with simulated yards around it. Frames take as long as they would on the
// air.
import io
import net
import tasks
import ./frames { Report }
import ./protocol { Order, Request }
import ./tags { tag_text }
import ./yards { Yard }
import ./radio

const call_interval = 30s
const remembered_orders = 256

pub type SocketFailed {}

pub SocketFailed is Shown {
  fn text(self) -> LogLine { "the gateway's socket failed" }
}

type Gateway {
  socket: net.Socket,
  yards: List<Yard>,
  folder: Path?,  // Where each gate's finished list is written.
  latest_orders: List<Int> = [],
}

// Like the air, this may lose a report, and the gate will call again.
fn Gateway.pass_on(self, report: Report) { _ = Udp.write(@socket, Request.heard(report).line()) }

fn Gateway.announce(self, yard: Yard) {
  if @folder is some(folder) {
    io.save(
      "{folder}/gate-{yard.gate}.txt",
      yard.sorting_by.map(tag => "{tag_text(tag)}\n").join(""),
    )
  }

  Console.print(
    "gate {yard.gate} has a new list of {yard.sorting_by.size.with_noun("tag", "tags")}"
  )
}

fn Gateway.transmit(edit self, order: Order) {
  if @latest_orders.has(order.number) { return }
  @latest_orders = @latest_orders.last_items(remembered_orders - 1) + [order.number]
  fragment = frames.decode_fragment(order.frame) else return
  at = @yards.find_where(yard => yard.gate == fragment.gate) else return

  lists_before = @yards[at].lists_finished
  answer = @yards[at].listen(order.speed, order.frame)
  airtime = radio.airtime(order.speed, order.frame.size)
  _ = tasks.sleep(Duration.from_ms(airtime + radio.airtime(order.speed, frames.report_size)))
  Console.print(
    "gate {fragment.gate}: tags {fragment.offset + 1} to {fragment.end()} at {order.speed.name}, "
      + "{airtime} ms, {if answer is none { "lost" } else { "acknowledged" }}"
  )
  if @yards[at].lists_finished > lists_before { @announce(@yards[at]) }
  if answer is some(report) { @pass_on(report) }
}

fn Gateway.take_orders_until(edit self, deadline: MonotonicTime) {
  while Clock.monotonic() < deadline {
    var bytes = List<u8>()
    match tasks.limit_waits(
      deadline - Clock.monotonic(),
      () => Udp.receive(@socket, edit bytes, protocol.max_datagram_size),
    ) {
      :ok(_, _) => if protocol.parse_order(bytes) is some(order) { @transmit(order) }
      :refused | :timed_out => {}  // The server may not be running yet.
      :closed | :canceled | :malformed => fail SocketFailed {}
    }
  }
}

// Runs until the process is stopped.
pub fn run(port: net.Port, take yards: List<Yard>, take folder: Path?) {
  if folder is some(path) { io.make_folders(path) }
  :ok(socket) = Udp.connect(protocol.host, port) else fail SocketFailed {}
  var gateway = Gateway { socket, yards, folder }
  loop {
    for at in 0..gateway.yards.size {
      if gateway.yards[at].call() is some(report) { gateway.pass_on(report) }
    }

    gateway.take_orders_until(Clock.monotonic() + call_interval)
  }
}
