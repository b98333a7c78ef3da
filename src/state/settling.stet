// What follows once a frame has been acknowledged or lost.
part of state

// After this many unanswered fragments in a row, a gate gets no more until it's heard again.
const max_misses = 5

pub fn Gate.is_answering(self) -> Bool { @misses < max_misses }

// Learns from whether a frame was acknowledged in time.
pub fn State.settle(edit self, sent: Transmission, was_acknowledged: Bool, allowance: Allowance) {
  // Only a report moves a delivery on, and a lost frame's airtime isn't given back.
  claim identical(self, State { ..old self, gates: @gates })

  // The gate has had its turn, and is one miss nearer to stalling only if it didn't answer. If it
  // has been retired meanwhile, it isn't brought back, and no new gate takes the blame.
  claim if (old self).times_retired(sent.gate) != sent.times_retired {
    identical(self, old self)
  } else {
    (old @gates).row(sent.gate) is some(was)
      and @gates.row(sent.gate) is some(settled)
      and settled.served_at == sent.booked_at
      and settled.misses == was.misses + (if was_acknowledged { 0 } else { 1 })
      and (settled.heard_at, settled.active_since) == (was.heard_at, was.active_since)
  }

  // It counts only against that gate, and reduces no reserve.
  claim @gates.differs_only_at(old @gates, sent.gate)
  claim every id: GateId {
    every any_allowance: Allowance {
      every now: Time {
        reserved_for(self, id, any_allowance, now) >= reserved_for(old self, id, any_allowance, now)
      }
    }
  }

  if @times_retired(sent.gate) != sent.times_retired { return }
  var gate = @gates.get(sent.gate) else panic("only a gate that has called is sent a frame")
  gate.served_at = sent.booked_at
  gate.link.record(sent.plan, Attempt { setting: sent.setting, was_acknowledged }, allowance)
  if not was_acknowledged { gate.misses += 1 }
  @gates.put(sent.gate, gate)
}
