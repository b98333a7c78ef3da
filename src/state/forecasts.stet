// What forecast.stet is told of each list, and which lists are promised a time.
part of state

fn State.need_of(self, id: GateId, allowance: Allowance) -> Need? {
  gate = try @gates.get(id)
  entries = (try @deliveries.get(id)).entries_left()
  if entries == 0 { return none }
  Need {
    entries,
    best: gate.link.best(allowance),
    next: gate.link.plan(allowance).setting,
    outlook: gate.link.outlook(allowance),
    served_at: gate.served_at,
    is_stalled: not gate.is_answering(),
    report_size: frames.size_of_report(gate.sorts_by),
  }
}

// The milliseconds until each list should be complete. A stalled gate may never call again, so it's
// promised nothing. Most soon do, so the others' forecasts still allow for its airtime.
pub fn State.forecast(
  self,
  allowance: Allowance,
  now: Time,
  busy_until: Time = 0,
) -> Map<GateId, Int> {
  // A time is promised for exactly the lists that `book_next` may send frames of.
  claim every id: GateId { result.has(id) == (@is_active(id, now) and @is_waiting(id)) }

  terms = @terms(allowance, now)
  needs = terms.active.map(id => @need_of(id, allowance))
  waits = forecast.time_to_finish(@ledger, terms, needs, now, busy_until)
  var by_gate = Map<GateId, Int>()
  for rank, id in terms.active {
    invariant every it: GateId {
      by_gate.has(it) == (terms.active[..rank].has(it) and @is_waiting(it))
    }

    if @wanted_setting(id, allowance) is not none { by_gate[id] = waits[id] }
  }

  by_gate
}
