// What the server saves. Nothing here waits, so it can be tested without a disk or a network.
import server/saved_state
import server/store
import ./frames { GateId, Report }
import ./radio { Time }

// How long a gate stays active after it was last heard.
pub const active_for = 15 * radio.minute

pub data Gate { heard_at: Time, active_since: Time }

pub type State {
  pub readonly now: Time = 0,  // The radio's clock resumes from here after a restart.
  pub readonly gates: store.Table<GateId, Gate> = store.Table(),
}

pub State is store.Tables

pub const database = saved_state.Database<State>.new()

pub State is saved_state.Stored {
  fn rules(before: State, after: State, edit tx: saved_state.Tx) {
    tx.guard_rule("the radio's clock never goes back", after.now >= before.now)
  }
}

pub fn Gate.is_active(self, now: Time) -> Bool { now < @heard_at + active_for }

// Takes in a gate's call or acknowledgment.
pub fn State.hear(edit self, report: Report, now: Time) {
  @now = now
  var gate = @gates.get(report.gate) else Gate { heard_at: now, active_since: now }
  if not gate.is_active(now) { gate.active_since = now }
  gate.heard_at = now
  @gates.put(report.gate, gate)
}
