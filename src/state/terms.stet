// The terms on which shares.stet divides the airtime: the share, and which gates are owed one.
part of state

// How long after it was last heard a silent gate's share is kept, if it has a list coming.
const kept_for = 2 * radio.hour

// Half of the allowance, split among all the gates that have called and haven't been retired since.
pub spec fn State.share(self, allowance: Allowance) -> Int {
  allowance / (2 * max(@gates.count_in(:all), 1))
}

// The terms have that share, and every active gate and no other, in order of seniority.
pub spec fn State.has_terms(self, terms: Terms, now: Time) -> Bool {
  terms.share == @share(terms.allowance)
    and every id: GateId { terms.active.has(id) == @is_active(id, now) }
    and every id: GateId {
      terms.assured[id] == if @is_active(id, now) { @gates.row(id)?.assured else 0 } else { 0 }
    }
    and every rank, id in terms.active {
      every ahead in 0..rank { @is_senior(terms.active[ahead], id) }
    }
}

// The gate is silent, lacks some of its list, and was heard in the last two hours.
spec fn State.keeps_share_of(self, id: GateId, now: Time) -> Bool {
  @gates.row(id) is some(gate)
    and gate.heard_at + 900_000 <= now < gate.heard_at + 7_200_000
    and @deliveries.row(id) is some(delivery)
    and not delivery.is_complete()
}

pub fn State.terms(self, allowance: Allowance, now: Time) -> Terms {
  claim result.allowance == allowance and result.share > 0
  claim 2 * result.share * (result.active.size + result.kept_shares.size) <= allowance
  claim @has_terms(result, now)
  claim every id: GateId { result.keeps_share_of(id) == @keeps_share_of(id, now) }
  claim every it in result.kept_shares { now < it.kept_until }

  gates = @gates.all().to_list()

  // There are at most 256 gates, so a share is never rounded down to 0.
  proof pigeonhole_in_range(gates, row => Int(row.0), 0, 256)
  active = @active_gates(gates, now)
  Terms {
    allowance,
    share: shares.share_of(allowance, @gates.size()),
    active,
    assured: @assured_to(active),
    kept_shares: @kept_shares(gates, now),
  }
}

// These are the rows of all the gates, in order of their numbers.
spec fn State.has_rows(self, gates: [(GateId, Gate)]) -> Bool {
  gates.all(row => @gates.row(row.0) == row.1)
    and every id: GateId {
      if @gates.has(id) {
        any row in gates { row.0 == id }
      }
    }
    and every at, row in gates {
      every earlier in 0..at { gates[earlier].0 < row.0 }
    }
}

// Returns the active gates, starting with the one that has been active for longest.
fn State.active_gates(self, gates: [(GateId, Gate)], now: Time) -> List<GateId> {
  proved require @has_rows(gates)
  claim result.size + gates.count(((_, gate)) => not gate.is_active(now)) == gates.size
  claim every id: GateId { result.has(id) == @is_active(id, now) }
  claim every rank, id in result {
    every ahead in 0..rank { @is_senior(result[ahead], id) }
  }

  active = gates.filter(((_, gate)) => gate.is_active(now))
  active.sorted_by(((id, gate)) => (gate.active_since, id)).map(((id, _)) => id)
}

// Picks out the gates whose shares are kept, from among these rows.
fn State.kept_shares(self, gates: [(GateId, Gate)], now: Time) -> List<KeptShare> {
  proved require @has_rows(gates)
  claim result.size <= gates.count(((_, gate)) => not gate.is_active(now))
  claim every it in result { @keeps_share_of(it.gate, now) and now < it.kept_until }
  claim every id: GateId {
    if @keeps_share_of(id, now) {
      any it in result { it.gate == id }
    }
  }

  var kept = List<KeptShare>()
  for (id, gate) in gates {
    kept_until = gate.heard_at + kept_for
    if gate.is_active(now) or now >= kept_until { continue }
    if @deliveries.get(id)?.is_complete() == false { kept.push(KeptShare { gate: id, kept_until }) }
  }

  kept
}

fn State.assured_to(self, active: [GateId]) -> [Size; 256] {
  claim every id: GateId {
    result[id] == if active.has(id) { @gates.row(id)?.assured else 0 } else { 0 }
  }

  var assured: [Size; 256] = [0; 256]
  for id in active {
    if @gates.read(id, gate => gate.assured) is some(amount) { assured[id] = amount }
  }

  assured
}
