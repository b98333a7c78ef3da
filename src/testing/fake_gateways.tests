// Two ways for a scene to play the gateway.
// - A `Listener` runs by itself for a time, with several gates that take only whole lists. It suits
//   a test of how much airtime goes to whom.
// - A `Relay` moves one frame or report when it's told to, for one gate that takes changes too. It
//   suits a test of which fragments are sent, and in what order.
import server/scenarios { wait }
import ../assembly { Assembly }
import ../frames { Frame, GateId, Report }
import ../ledger { Booking }
import ../protocol { Request }
import ../radio { Speed }
import ../tags { Tag }
import ../yards { Yard }
import ./fixtures { flock }
import ./scene { fragment_in, office_sends, order_in, send, status_of, upload }
import ./status_table { Row }

// ## Listener

// It hears every frame at this speed or a sturdier one, and no other.
pub data FakeGate { fastest: Speed = :sf7, held: Assembly = Assembly() }

// It keeps its own record of what goes on the air.
pub data Listener {
  began: MonotonicTime,
  calling: List<GateId>,
  gates: List<FakeGate> = List.filled(8, FakeGate {}),
  delay: Duration = 0s,  // How long it takes to start each frame.
  calls: Size = 0,
  seen: Set<Int> = Set(),
  aired: List<Booking> = [],
}

// All of its gates are near.
pub fn Listener.new(calling: [GateId]) -> Listener {
  Listener { began: Clock.monotonic(), calling }
}

pub fn listener_with_gate_2_distant(calling: [GateId]) -> Listener {
  var listener = Listener(calling)
  listener.gates[2].fastest = :sf11
  listener
}

pub fn Listener.tags_at(self, gate: GateId) -> List<Tag> { @gates[gate].held.entries }

pub fn Listener.airtime_of(self, gate: GateId) -> Int {
  @aired.sum(it => if it.gate == gate { it.airtime } else { 0 })
}

// Returns the gate that heard the order's frame, if one did.
pub fn Listener.air(edit self, line: Str) -> GateId? {
  order = try protocol.parse_order(line)
  if not @seen.add(order.number) { return none }
  if @delay > 0s { wait(@delay) }
  fragment = fragment_in(line)
  airtime = radio.airtime(order.speed, order.frame.size)
  @aired.push(Booking { gate: fragment.gate, start: (Clock.monotonic() - @began).ms(), airtime })
  edit gate = @gates[fragment.gate]
  if not @calling.has(fragment.gate) or Int(order.speed) < Int(gate.fastest) { return none }
  gate.held.accept(fragment)
  fragment.gate
}

// A gate reports after each fragment that it hears. Otherwise they call in turn, every 20 seconds.
pub fn Listener.listen_for(edit self, time: Duration) {
  until = Clock.monotonic() + time
  var answering: GateId? = none
  while Clock.monotonic() < until {
    if answering is none { @calls += 1 }
    gate = answering.take() else @calling[@calls % @calling.size]
    report = Report { gate, list: @gates[gate].held.list, held: @gates[gate].held.entries.size }
    text = send("gateway", Request.heard(report).line(), 20s)
    for line in text.lines() { answering = @air(line) }
  }
}

pub fn Listener.listen_until(edit self, time: Duration) {
  @listen_for(@began + time - Clock.monotonic())
}

// ## Relay

// Its gate is a simulated gate 1, and it loses only what the test means it to.
pub data Relay {
  yard: Yard = Yard(1, 1.0, seed: 1),
  orders: List<Text> = [],  // Those that haven't been aired yet.
  aired: List<Frame> = [],
}

// Gate 1 has finished tags 1 to 100.
pub fn relay_with_100_tags() -> Relay {
  var relay = Relay {}
  office_sends(1, flock(100))
  relay.catch_up()
  expect status_of(1) is Row { tags: "100/100", changes: "whole", complete: "yes", .. }
  relay
}

pub fn Relay.next_speed(self) -> Speed? { protocol.parse_order(try @orders.first())?.speed }

// No tag was ordered twice or left out.
pub fn Relay.has_aired_once(self, tags: [Tag]) -> Bool {
  @aired.flat_map(frame => frame.fragment.entries) == tags
}

pub fn Relay.report(edit self) -> Report {
  loop {
    if @yard.call() is some(report) { return report }
  }
}

pub fn Relay.pass_on(edit self, report: Report) {
  for line in send("gateway", Request.heard(report).line(), 500ms).lines() { @orders.push(line) }
}

pub fn Relay.send_list(edit self, tags: [Tag]) {
  expect upload(1, tags, size: tags.size) == "SAVED 1\n"
  for line in send("gateway", "").lines() { @orders.push(line) }
}

// The gate calls if none comes.
pub fn Relay.wait_for_order(edit self) {
  for line in send("gateway", "", 20s).lines() { @orders.push(line) }
  if @orders.is_empty() { @pass_on(@report()) }
}

// Returns the gate's acknowledgment.
pub fn Relay.air_next(edit self) -> Report {
  order = order_in(@orders.remove(0))
  @aired.push(frames.decode_frame(order.frame) else panic("that isn't a frame"))
  wait(Duration.from_ms(radio.airtime(order.speed, order.frame.size)))
  loop {
    if @yard.listen(order.speed, order.frame) is some(report) { return report }
  }
}

// Returns the gate's acknowledgment when it's due, if the frame starts this long after its order.
// `send` took 100 ms to return the order.
pub fn Relay.air_late(edit self, delay: Duration) -> Report {
  order = order_in(@orders[0])
  report = @air_next()
  wait(max(delay + Duration.from_ms(radio.airtime(order.speed, report.encode().size)) - 100ms, 0s))
  report
}

pub fn Relay.air_all(edit self) {
  while not @orders.is_empty() { @pass_on(@air_next()) }
}

// The gate has missed any orders so far. It calls, and hears all that the server then sends.
pub fn Relay.catch_up(edit self) {
  @orders.clear()
  @pass_on(@report())
  if @orders.is_empty() { @orders.push(send("gateway", "", 10s)) }
  @air_all()
}
