// What the server saves. Nothing here waits, so it can be tested without a disk or a network.
import server/saved_state
import server/store
import ./delivery { Delivery }
import ./frames { GateId, Report }
import ./radio { Time }
import ./tags { Tag }

// How long a gate stays active after it was last heard.
pub const active_for = 15 * radio.minute

pub data Gate { heard_at: Time, active_since: Time }

// A list's tags are kept apart from its Delivery, which is saved again at each acknowledgment.
data TagList { number: u32, tags: List<Tag> }

pub type State {
  pub readonly now: Time = 0,  // The radio's clock resumes from here after a restart.
  pub readonly gates: store.Table<GateId, Gate> = store.Table(),
  pub readonly deliveries: store.Table<GateId, Delivery> = store.Table(),
  lists: store.Table<GateId, TagList> = store.Table(),
}

pub State is store.Tables

pub const database = saved_state.Database<State>.new()

pub State is saved_state.Stored {
  fn rules(before: State, after: State, edit tx: saved_state.Tx) {
    tx.guard_rule("the radio's clock never goes back", after.now >= before.now)

    renumbered = after.lists.all_changes(
      before.lists,
      (_, old_list, new_list) => old_list == new_list or old_list?.number != new_list?.number,
    )
    tx.guard_rule("a list's tags never change under the same number", renumbered)
  }
}

pub fn Gate.is_active(self, now: Time) -> Bool { now < @heard_at + active_for }

// Takes in a gate's call or acknowledgment.
pub fn State.hear(edit self, report: Report, now: Time) {
  @now = now
  var gate = @gates.get(report.gate) else Gate { heard_at: now, active_since: now }
  if not gate.is_active(now) { gate.active_since = now }
  gate.heard_at = now
  @gates.put(report.gate, gate)
  _ = @deliveries.update(report.gate, delivery => delivery.hear(report))
}

// Replaces a gate's list, unless it's the same. Its lists are numbered in turn from `first_number`,
// which should be random, so that they aren't taken for one that it got before the data was wiped.
pub fn State.set_list(edit self, gate: GateId, tags: [Tag], first_number: u32) {
  require 0 < tags.size <= frames.max_list_size

  previous = @lists.get(gate)
  if previous is some(list) and list.tags == tags { return }
  number = previous.map(list => list.number +% 1) else first_number
  @lists.put(gate, TagList { number, tags })
  @deliveries.put(gate, Delivery(number, tags.size))
}
