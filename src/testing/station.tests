// A whole station for tests: the server's state and some simulated yards, with no disk or network.
import ../frames { GateId }
import ../ledger { Allowance, Booking }
import ../radio { Time, hour, minute }
import ../state { State }
import ../yards { Kilometres, Yard }

// A gate this far away hears nothing and is never heard, as if it were switched off.
pub const switched_off: Kilometres = 500.0

pub data Station {
  allowance: Allowance = 36_000,
  state: State = State(),
  yards: List<Yard> = [],
  quiet: List<GateId> = [],  // These gates hear and acknowledge, but don't call by themselves.
  now: Time = 0,
  next_calls: Time = 0,
  aired: List<Booking> = [],  // Every frame, timed from its bytes.
  losses: Size = 0,
}

// Gates are numbered from 0, in the order of these distances.
pub fn station_with(distances: [Kilometres], seed: u32 = 1) -> Station {
  Station { yards: List.filled_by(distances.size, i => Yard(u8(i), distances[i], seed)) }
}

// The gates call once a minute.
pub fn Station.hear_calls(edit self) {
  if @now < @next_calls { return }
  @next_calls = @now + minute
  for edit yard in @yards {
    if not @quiet.has(yard.gate) and yard.call() is some(report) { @state.hear(report, @now) }
  }
}

fn Station.step(edit self) {
  @hear_calls()
  sent = @state.book_next(@allowance, @now) else {
    // Like the server, it looks again as soon as any airtime comes back.
    later = @now + 5_000
    @now = min(@state.ledger.next_change(@now) else later, later)
    return
  }

  speed = sent.setting.speed
  airtime = radio.airtime(speed, sent.frame.size)
  @aired.push(Booking { gate: sent.gate, start: @now, airtime })
  answer = @yards[sent.gate].listen(speed, sent.frame)
  @now += if answer is none { sent.setting.timeout() } else { sent.setting.round_trip() }
  if answer is some(report) { @state.hear(report, @now) } else { @losses += 1 }
  @state.settle(sent, answer is some(report) and sent.is_acknowledged_by(report), @allowance)
}

pub fn Station.run_for(edit self, time: Int) {
  until = @now + time
  while @now < until { @step() }
}

// Returns how long the gate's list took.
pub fn Station.finish(edit self, gate: GateId) -> Int {
  began = @now
  while @state.deliveries.get(gate) is some(delivery) and not delivery.is_complete() {
    expect @now < began + 100 * hour
    @step()
  }

  @now - began
}
