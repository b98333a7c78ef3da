// What's reserved for a gate, in terms of the saved state alone. Only proofs use this. The claims
// of State's methods say what each change does to a reserve, and `lasts_while_active` what time
// does.
import ./frames { GateId }
import ./ledger { Allowance }
import ./radio { Time }
import ./shares { Terms }
import ./state { State }

type GateCount = Int where 0 <= it <= 256

pub spec fn unspent(state: State, gate: GateId, allowance: Allowance, now: Time) -> Int {
  max(state.share(allowance) - state.ledger.spent_by(gate, now), 0)
}

// The part of that which the gate had when another was last retired.
pub spec fn still_assured(state: State, gate: GateId, allowance: Allowance, now: Time) -> Int {
  level = min(state.gates.row(gate)?.assured else 0, state.share(allowance))
  max(level - state.ledger.spent_by(gate, now), 0)
}

// What a gate's active seniors are assured of, among the gates whose numbers are below `count`.
spec fn assured_ahead(
  state: State,
  gate: GateId,
  allowance: Allowance,
  now: Time,
  count: GateCount,
) -> Int {
  if count == 0 { return 0 }
  other = u8(count - 1)
  is_ahead = state.is_active(other, now) and state.is_senior(other, gate)
  assured_ahead(state, gate, allowance, now, count - 1)
    + if is_ahead { still_assured(state, other, allowance, now) } else { 0 }
}

// Those seniors' unspent shares, and what the gate's active juniors are assured of.
spec fn owed(state: State, gate: GateId, allowance: Allowance, now: Time, count: GateCount) -> Int {
  if count == 0 { return 0 }
  other = u8(count - 1)
  owed(state, gate, allowance, now, count - 1)
    + if other == gate or not state.is_active(other, now) {
      0
    } else if state.is_senior(other, gate) {
      unspent(state, other, allowance, now)
    } else {
      still_assured(state, other, allowance, now)
    }
}

// The rest of an active gate's share, as far as the allowance covers it after what's owed to
// others.
pub spec fn reserved_for(state: State, gate: GateId, allowance: Allowance, now: Time) -> Int {
  if not state.is_active(gate, now) { return 0 }
  left = allowance - state.ledger.spent(now)
  first = min(
    still_assured(state, gate, allowance, now),
    left - assured_ahead(state, gate, allowance, now, 256),
  )
  covered = max(first, left - owed(state, gate, allowance, now, 256))
  min(unspent(state, gate, allowance, now), max(covered, 0))
}

// ## It's the reserve that the code works out

pub proof fn terms_agree(state: State, terms: Terms, now: Time) {
  require state.has_terms(terms, now)
  claim every rank, gate in terms.active {
    shares.reserve(state.ledger, terms, rank, now)
      == reserved_for(state, gate, terms.allowance, now)
  } by {
    seniors_are_ahead(state, terms, rank, now, 256)
    prove every id in terms.active {
      still_assured(state, id, terms.allowance, now)
        == shares.still_assured(state.ledger, terms, id, now)
    }

    prove terms.active[..rank].sum(id => still_assured(state, id, terms.allowance, now))
      == shares.assured_ahead(state.ledger, terms, rank, now)
    prove terms.active[rank + 1..].sum(id => still_assured(state, id, terms.allowance, now))
      == shares.assured_from(state.ledger, terms, rank + 1, now)
  }
}

proof fn seniors_are_ahead(state: State, terms: Terms, rank: Size, now: Time, count: GateCount) {
  require state.has_terms(terms, now) and rank < terms.active.size
  claim owed(state, terms.active[rank], terms.allowance, now, count)
    == terms.active[..rank].sum(id => if id < count {
      unspent(state, id, terms.allowance, now)
    } else {
      0
    })
      + terms.active[rank + 1..].sum(id => if id < count {
        still_assured(state, id, terms.allowance, now)
      } else {
        0
      })

  claim assured_ahead(state, terms.active[rank], terms.allowance, now, count)
    == terms.active[..rank].sum(id => if id < count {
      still_assured(state, id, terms.allowance, now)
    } else {
      0
    })

  if count > 0 {
    other = u8(count - 1)
    seniors_are_ahead(state, terms, rank, now, count - 1)
    prove terms.active[..rank].has(other)
      == (state.is_active(other, now) and state.is_senior(other, terms.active[rank]))
    prove terms.active[rank + 1..].has(other)
      == (state.is_active(other, now) and state.is_senior(terms.active[rank], other))
  }
}

// ## As time passes, and other gates fall silent

pub proof fn lasts_while_active(
  state: State,
  gate: GateId,
  allowance: Allowance,
  now: Time,
  later: Time,
) {
  require now <= later and state.is_active(gate, later)
  claim reserved_for(state, gate, allowance, later) >= reserved_for(state, gate, allowance, now)

  seniors_gain_only_their_own(state, gate, allowance, now, later, 256)
}

proof fn seniors_gain_only_their_own(
  state: State,
  gate: GateId,
  allowance: Allowance,
  now: Time,
  later: Time,
  count: GateCount,
) {
  require now <= later

  spec freed = state.ledger.bookings.sum(it => if it.gate < count and now < it.expires() <= later {
    it.airtime
  } else {
    0
  })

  claim owed(state, gate, allowance, later, count) - owed(state, gate, allowance, now, count)
    <= freed
  claim assured_ahead(state, gate, allowance, later, count)
      - assured_ahead(state, gate, allowance, now, count)
    <= freed

  if count > 0 {
    seniors_gain_only_their_own(state, gate, allowance, now, later, count - 1)
  }
}

// ## When a gate is retired

// The reserves of the gates whose numbers are below `count`.
spec fn all_reserved(state: State, allowance: Allowance, now: Time, count: GateCount) -> Int {
  if count == 0 { return 0 }
  all_reserved(state, allowance, now, count - 1)
    + reserved_for(state, u8(count - 1), allowance, now)
}

proof fn reserves_add_up(state: State, terms: Terms, now: Time, count: GateCount) {
  require state.has_terms(terms, now)
  claim all_reserved(state, terms.allowance, now, count) == terms.active.sum(id => if id < count {
    reserved_for(state, id, terms.allowance, now)
  } else {
    0
  })

  if count > 0 { reserves_add_up(state, terms, now, count - 1) }
}

// The reserves together come to no more than is left of the allowance.
pub spec fn all_fit(state: State, allowance: Allowance, now: Time) -> Bool {
  all_reserved(state, allowance, now, 256) <= max(allowance - state.ledger.spent(now), 0)
}

pub proof fn a_budget_adds_up(state: State, terms: Terms, reserved: [Int], now: Time) {
  require state.has_terms(terms, now)
  require reserved == terms.active.map(id => reserved_for(state, id, terms.allowance, now))
  claim all_reserved(state, terms.allowance, now, 256) == reserved.sum()

  reserves_add_up(state, terms, now, 256)
}

// Each gate that's still active is assured of just the reserve that it had.
pub spec fn are_assured(before: State, after: State, allowance: Allowance, now: Time) -> Bool {
  identical(after.ledger, before.ledger) and every id: GateId {
    if after.is_active(id, now) {
      still_assured(after, id, allowance, now) == reserved_for(before, id, allowance, now)
    }
  }
}

pub proof fn lasts_if_assured(
  before: State,
  after: State,
  gate: GateId,
  allowance: Allowance,
  now: Time,
) {
  require all_fit(before, allowance, now) and are_assured(before, after, allowance, now)
  claim if after.is_active(gate, now) {
    reserved_for(after, gate, allowance, now) >= reserved_for(before, gate, allowance, now)
  }

  if after.is_active(gate, now) {
    seniors_take_what_they_had(before, after, gate, allowance, now, 256)
  }
}

proof fn seniors_take_what_they_had(
  before: State,
  after: State,
  gate: GateId,
  allowance: Allowance,
  now: Time,
  count: GateCount,
) {
  require are_assured(before, after, allowance, now)

  spec own = if gate < count { reserved_for(before, gate, allowance, now) } else { 0 }
  claim assured_ahead(after, gate, allowance, now, count) + own
    <= all_reserved(before, allowance, now, count)

  if count > 0 {
    seniors_take_what_they_had(before, after, gate, allowance, now, count - 1)
  }
}
