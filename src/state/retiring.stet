// Forgetting a gate that's no longer in use.
part of state

// This tells apart the gates that have had the same number.
fn State.times_retired(self, gate: GateId) -> Size {
  @histories.read(gate, history => history.times_retired) else 0
}

// The gate's row is as it was, apart from what it's assured of.
spec fn State.has_same_calls(self, before: State, id: GateId) -> Bool {
  was = before.gates.row(id) else return not @gates.has(id)
  @gates.row(id) is some(gate) and identical(gate, Gate { ..was, assured: gate.assured })
}

// Assures each active gate of the reserve that it has now, however much the shares then grow.
fn State.assure_reserves(edit self, allowance: Allowance, now: Time) {
  claim identical(self, State { ..old self, now, gates: @gates })
  claim reserves.all_fit(old self, allowance, now)
  claim @gates.count_in(:all) == (old @gates).count_in(:all)
  claim every id: GateId { @has_same_calls(old self, id) }
  claim every id: GateId {
    if @is_active(id, now) {
      @gates.row(id)?.assured
        == @ledger.spent_by(id, now) + reserved_for(old self, id, allowance, now)
    }
  }

  terms = @terms(allowance, now)
  proof reserves.terms_agree(self, terms, now)
  reserved = shares.budget(@ledger, terms, now).reserved
  proof reserves.a_budget_adds_up(self, terms, reserved, now)
  spending = @ledger.spending(now)
  @now = now
  for rank, id in terms.active {
    invariant identical(self, State { ..old self, now, gates: @gates })
    invariant @gates.count_in(:all) == (old @gates).count_in(:all)
    invariant every it: GateId { @has_same_calls(old self, it) }
    invariant every done in 0..rank {
      @gates.row(terms.active[done])?.assured == spending[terms.active[done]] + reserved[done]
    }

    _ = @gates.update(id, gate => gate.assured = spending[id] + reserved[rank])
  }
}

// Forgets a gate and its list, unless the request is a copy of an earlier one. Its airtime still
// counts, and its history stays so that a late copy of an upload can't bring the list back.
pub fn State.retire(edit self, gate: GateId, request: u32, allowance: Allowance, now: Time) {
  // Nothing is left that would give it a row in the status or a share, and a copy is known later.
  claim if (old @histories).row(gate) is some(it) and it.retirements.has(request) {
    identical(self, old self)
  } else {
    not @gates.has(gate)
      and not @deliveries.has(gate)
      and not @lists.has(gate)
      and @times_retired(gate) > (old self).times_retired(gate)
  }

  claim @histories.row(gate) is some(it) and it.retirements.has(request)

  // No airtime is given back, and no other gate's list, progress, calls or losses change.
  claim identical(@ledger, old @ledger)
  claim @lists.differs_only_at(old @lists, gate)
  claim @deliveries.differs_only_at(old @deliveries, gate)
  claim every other: GateId { other == gate or @has_same_calls(old self, other) }

  // The shares grow, but not at the expense of any other gate's reserve.
  claim every other: GateId {
    other == gate
      or reserved_for(self, other, allowance, now) >= reserved_for(old self, other, allowance, now)
  }

  var history = @histories.get(gate) else History()
  if not history.add_retirement(request) { return }
  @histories.put(gate, history)
  if @gates.has(gate) { @assure_reserves(allowance, now) }
  @gates.remove(gate)
  @deliveries.remove(gate)
  @lists.remove(gate)
  prove if (old @gates).has(gate) { @share(allowance) >= (old self).share(allowance) }
  prove every other: GateId {
    if (old @gates).has(gate) and @is_active(other, now) {
      reserved_for(self, other, allowance, now) >= reserved_for(old self, other, allowance, now)
    }
  } by {
    reserves.lasts_if_assured(old self, self, other, allowance, now)
  }
}
