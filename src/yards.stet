// Simulated sorting gates, and the air between them and the gateway. The server knows none of these
// numbers, and sees only which of its fragments are acknowledged.
import random
import ./assembly { Assembly }
import ./frames { GateId, Report }
import ./radio { Speed }
import ./tags { Tag }

// The share of frames that are lost to other radios, whatever their speed or size.
const interference = 0.02

pub type Kilometres = F64 where 0.0 < it <= 1_000.0

pub type Yard {
  pub readonly gate: GateId,
  pub distance: Kilometres,
  incoming: Assembly = Assembly(),
  pub readonly sorting_by: List<Tag> = [],  // The last finished list stays in use until the next.
  pub readonly lists_finished: Size = 0,
  rng: random.Rng,
}

pub fn Yard.new(gate: GateId, distance: Kilometres, seed: u32) -> Yard {
  Yard { gate, distance, rng: random.new(u64(seed) * 256 + gate) }
}

// Large frames at sf7 carry about 6 km, and small ones at sf12 about 25.
fn Yard.survives(edit self, speed: Speed, size: Size) -> Bool {
  signal_db = 18.0 - 28.0 * @distance.log10() + @rng.normal()
  margin_db = signal_db - (10.0 - 2.5 * F64(speed.spreading))
  byte_error = 1.0 / (1.0 + 300.0 * F64(10).pow(0.4 * margin_db))
  @rng.chance((1.0 - interference) * (1.0 - byte_error).pow(F64(size + 8)))
}

// Returns the gate's report, if that reaches the gateway.
fn Yard.report(edit self, speed: Speed) -> Report? {
  if not @survives(speed, frames.report_size) { return none }
  Report { gate: @gate, list: @incoming.list, held: @incoming.tags.size }
}

// A gate calls at the sturdiest speed, since it doesn't know which will get through.
pub fn Yard.call(edit self) -> Report? { @report(:sf12) }

// Returns the gate's acknowledgment, if the frame is for this gate and neither of them is lost.
pub fn Yard.listen(edit self, speed: Speed, frame: [u8]) -> Report? {
  // The gate never starts sorting by part of a list.
  claim @sorting_by == old @sorting_by
    or (@sorting_by == @incoming.tags.sorted() and @sorting_by.size == @incoming.total)

  fragment = try frames.decode_fragment(frame)
  if fragment.gate != @gate or not @survives(speed, frame.size) { return none }
  finished = if @incoming.is_complete() { some(@incoming.list) } else { none }
  @incoming.accept(fragment)
  if @incoming.is_complete() and finished != @incoming.list {
    @sorting_by = @incoming.tags.sorted()
    @lists_finished += 1
  }

  @report(speed)
}
