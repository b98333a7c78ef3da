// What a gate's report changes, and which gates that makes active and senior.
part of state

// How long a gate stays active after it was last heard.
pub const active_for = 15 * radio.minute

pub fn Gate.is_active(self, now: Time) -> Bool { now < @heard_at + active_for }

// The 15 minutes are written out, so that a slip in the code's constant is caught.
pub spec fn State.is_active(self, id: GateId, now: Time) -> Bool {
  @gates.row(id) is some(gate) and now < gate.heard_at + 900_000
}

// The first has been active for longer than the second, or as long and has the lower number.
pub spec fn State.is_senior(self, first: GateId, second: GateId) -> Bool {
  since = @gates.row(first)?.active_since else return false
  other_since = @gates.row(second)?.active_since else return false
  since < other_since or (since == other_since and first < second)
}

// When a gate that's heard now counts as having become active. Several are often heard in the same
// millisecond, and one that tied could rank ahead of an earlier one, and take its reserve.
fn State.end_of_line(self, now: Time) -> Time {
  claim result >= now
  claim every id: GateId {
    if @gates.row(id) is some(gate) { gate.active_since < result }
  }

  latest = @gates.all().to_list().map(((_, gate)) => gate.active_since).max() else return now
  max(now, latest + 1)
}

// Takes in a gate's call or acknowledgment.
pub fn State.hear(edit self, report: Report, now: Time) {
  // Its gate's list has got as far as the report says, and is complete only if that's all of it.
  claim match (old @deliveries).row(report.gate) {
    none => @deliveries.row(report.gate) is none
    some(was) => @deliveries.row(report.gate) is some(delivery)
      and (delivery.list, delivery.total, delivery.airtime) == (was.list, was.total, was.airtime)
      and delivery.is_complete()
        == (report.sorts_by == was.list
          or (report.sorts_by is none and report.list == was.list and report.held == was.total))
  }

  claim if @deliveries.row(report.gate) is some(it) and not it.is_complete() {
    is_progress = report.list == it.list and report.kind == it.kind and report.held < it.entries()
    it.held == if is_progress { report.held } else { 0 }
  }

  claim if (old self).is_in_step(report.gate) { @has_right_kind(report.gate) }

  // No other gate's delivery changes, nor any list or booking.
  claim @deliveries.differs_only_at(old @deliveries, report.gate)
  claim identical(@lists, old @lists) and identical(@ledger, old @ledger)

  // The gate is active and answering. It keeps its seniority if it was active, or else goes last.
  claim @now == now
    and @gates.row(report.gate) is some(heard)
    and heard.heard_at == now
    and heard.misses == 0
    and heard.sorts_by == report.sorts_by
  claim @gates.differs_only_at(old @gates, report.gate)
  claim if (old self).is_active(report.gate, now) {
    @gates.row(report.gate)?.active_since == (old @gates).row(report.gate)?.active_since
  } else {
    every other: GateId {
      if (old self).is_active(other, now) { @is_senior(other, report.gate) }
    }
  }

  // A gate that calls again or comes back reduces no reserve. One that has never called before
  // makes every share smaller, and that's all that another gate can lose.
  claim every id: GateId {
    every allowance: Allowance {
      had = reserved_for(old self, id, allowance, now)
      has = reserved_for(self, id, allowance, now)
      has >= had
        or (not (old @gates).has(report.gate) and has == reserves.unspent(self, id, allowance, now))
    }
  }

  @now = now
  var gate = @gates.get(report.gate) else Gate { heard_at: now, active_since: @end_of_line(now) }
  if not gate.is_active(now) {
    gate.active_since = @end_of_line(now)
    gate.assured = 0
  }

  gate.heard_at = now
  gate.misses = 0
  gate.sorts_by = report.sorts_by
  gate.link.hear()
  @gates.put(report.gate, gate)
  _ = @deliveries.update(report.gate, delivery => delivery.hear(report))
}
