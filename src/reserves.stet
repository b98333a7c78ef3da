// What's reserved for a gate, in terms of the saved state alone. Only proofs use this. The claims
// of State's methods say what each change does to a reserve, and `lasts_while_active` what time
// does.
import ./frames { GateId }
import ./ledger { Allowance }
import ./radio { Time }
import ./shares { Terms }
import ./state { State }

type GateCount = Int where 0 <= it <= 256

pub spec fn unspent(state: State, gate: GateId, allowance: Allowance, now: Time) -> Int {
  max(state.share(allowance) - state.ledger.spent_by(gate, now), 0)
}

// The unspent shares of a gate's active seniors, among the gates whose numbers are below `count`.
spec fn owed(state: State, gate: GateId, allowance: Allowance, now: Time, count: GateCount) -> Int {
  if count == 0 { return 0 }
  other = u8(count - 1)
  is_ahead = state.is_active(other, now) and state.is_senior(other, gate)
  owed(state, gate, allowance, now, count - 1)
    + if is_ahead { unspent(state, other, allowance, now) } else { 0 }
}

// The rest of an active gate's share, as far as the allowance covers it after its seniors' shares.
pub spec fn reserved_for(state: State, gate: GateId, allowance: Allowance, now: Time) -> Int {
  if not state.is_active(gate, now) { return 0 }
  left = allowance - state.ledger.spent(now) - owed(state, gate, allowance, now, 256)
  min(unspent(state, gate, allowance, now), max(left, 0))
}

// ## It's the reserve that the code works out

pub proof fn terms_agree(state: State, terms: Terms, now: Time) {
  require state.has_terms(terms, now)
  claim every rank, gate in terms.active {
    shares.reserve(state.ledger, terms, rank, now)
      == reserved_for(state, gate, terms.allowance, now)
  } by {
    seniors_are_ahead(state, terms, rank, now, 256)
  }
}

proof fn seniors_are_ahead(state: State, terms: Terms, rank: Size, now: Time, count: GateCount) {
  require state.has_terms(terms, now) and rank < terms.active.size
  claim owed(state, terms.active[rank], terms.allowance, now, count)
    == terms.active[..rank].sum(id => if id < count {
      unspent(state, id, terms.allowance, now)
    } else {
      0
    })

  if count > 0 {
    other = u8(count - 1)
    seniors_are_ahead(state, terms, rank, now, count - 1)
    prove terms.active[..rank].has(other)
      == (state.is_active(other, now) and state.is_senior(other, terms.active[rank]))
  }
}

// ## As time passes, and other gates fall silent

pub proof fn lasts_while_active(
  state: State,
  gate: GateId,
  allowance: Allowance,
  now: Time,
  later: Time,
) {
  require now <= later and state.is_active(gate, later)
  claim reserved_for(state, gate, allowance, later) >= reserved_for(state, gate, allowance, now)

  seniors_gain_only_their_own(state, gate, allowance, now, later, 256)
}

proof fn seniors_gain_only_their_own(
  state: State,
  gate: GateId,
  allowance: Allowance,
  now: Time,
  later: Time,
  count: GateCount,
) {
  require now <= later
  claim owed(state, gate, allowance, later, count) - owed(state, gate, allowance, now, count)
    <= state.ledger.bookings.sum(it => if it.gate < count and now < it.expires() <= later {
      it.airtime
    } else {
      0
    })

  if count > 0 {
    seniors_gain_only_their_own(state, gate, allowance, now, later, count - 1)
  }
}
