// Divides the airtime that's left among the active gates. Each has the rest of its own share
// reserved, and whatever remains after that is spare, for any of them.
//
// A gate that has only just become active may find that its share was spent while it was silent.
// Reserves are filled in order of seniority, so it's the newcomer that waits.
//
// Shares grow when a gate is retired, and a senior's mustn't grow at a junior's expense. So each
// gate is assured of what it had by then, and that much is filled for all before the rest for any.
//
// A silent gate that has a list coming may call again. So for a time the rest of its share is kept
// from whatever the reserves leave, and isn't spare.
part shares/specs, shares/lemmas

import ./frames { GateId }
import ./ledger { Allowance, Booking, Ledger }
import ./radio { Airtime, Time }

pub data KeptShare { gate: GateId, kept_until: Int }

// `active` starts with the gate that has been active for longest. A gate's place in it is its rank.
pub data Terms {
  allowance: Allowance,
  share: Size,
  active: List<GateId>,
  assured: [Size; 256] = [0; 256],  // By id, including what's spent. It's 0 if not active.
  kept_shares: List<KeptShare> = [],
}
  where every i in 0..active.size {
    every j in 0..i { active[i] != active[j] }
  }

// What a gate is assured of and hasn't spent. That part of its reserve is filled first.
pub fn Terms.still_assured(self, gate: GateId, spent: Int) -> Int {
  max(min(@assured[gate], @share) - spent, 0)
}

pub fn Terms.all_still_assured(self, spending: [Int; 256]) -> Int {
  @active.sum(gate => @still_assured(gate, spending[gate]))
}

// The unspent parts of the kept shares. Less is kept if the reserves don't leave that much.
pub fn Terms.to_keep(self, spending: [Int; 256], now: Time) -> Int {
  @kept_shares.sum(it => if now < it.kept_until { max(@share - spending[it.gate], 0) } else { 0 })
}

// When a silent gate's share next stops being kept.
pub fn Terms.next_release(self, now: Time) -> Int? {
  @kept_shares.map(it => it.kept_until).filter(time => time > now).min()
}

// Silent gates are counted too. Otherwise one that fell silent would enlarge the senior gates'
// shares, and those would then be filled from what had been reserved for the others.
pub fn share_of(allowance: Allowance, known_gates: Size) -> Size {
  claim 2 * result * known_gates <= allowance
  claim 2 * (result + 1) * max(known_gates, 1) > allowance

  allowance / (2 * max(known_gates, 1))
}

// The airtime that's left, for the gates to take their reserves from in order of seniority.
pub data Pool { still_assured: Int, rest: Int }

pub fn Pool.new(terms: Terms, spent: Int, still_assured: Int) -> Pool {
  left = max(terms.allowance - spent, 0)
  Pool { still_assured: min(still_assured, left), rest: max(left - still_assured, 0) }
}

pub fn Pool.reserve(edit self, terms: Terms, gate: GateId, spent: Int) -> Int {
  // A forecast does this for every gate at every turn, and usually none is assured of any.
  var assured = 0
  if @still_assured > 0 {
    assured = min(terms.still_assured(gate, spent), @still_assured)
    @still_assured -= assured
  }

  rest = min(max(terms.share - spent, 0) - assured, @rest)
  @rest -= rest
  assured + rest
}

// What's spare, once every active gate has taken its reserve.
pub fn Pool.spare(self, terms: Terms, spending: [Int; 256], now: Time) -> Int {
  max(@rest - terms.to_keep(spending, now), 0)
}

pub data Budget { reserved: List<Int>, spare: Int }

pub fn budget(ledger: Ledger, terms: Terms, now: Time) -> Budget {
  claim result.reserved.size == terms.active.size
  claim every rank, amount in result.reserved { amount == reserve(ledger, terms, rank, now) }
  claim result.spare == spare(ledger, terms, now)
  claim result.reserved.sum() <= max(terms.allowance - ledger.spent(now), 0)

  spending = ledger.spending(now)
  var pool = Pool(terms, ledger.spent(now), terms.all_still_assured(spending))
  var reserved = List<Int>()
  spec left = max(terms.allowance - ledger.spent(now), 0)
  spec all_still_assured = assured_ahead(ledger, terms, terms.active.size, now)
  for rank, gate in terms.active {
    invariant pool.still_assured
      == max(min(all_still_assured, left) - assured_ahead(ledger, terms, rank, now), 0)
    invariant pool.rest == max(
      left - owed_ahead(ledger, terms, rank, now) - assured_from(ledger, terms, rank, now),
      0,
    )
    invariant reserved.sum() + pool.still_assured + pool.rest == left

    reserved.push(pool.reserve(terms, gate, spending[gate]))
  }

  Budget { reserved, spare: pool.spare(terms, spending, now) }
}

// Books a frame for the gate of this rank, if its own reserve and the spare airtime cover it.
pub fn spend(edit ledger: Ledger, terms: Terms, rank: Size, airtime: Airtime, now: Time) -> Bool {
  require rank < terms.active.size

  // No gate takes any of another's reserve.
  claim every other in 0..terms.active.size {
    other == rank or reserve(ledger, terms, other, now) >= reserve(old ledger, terms, other, now)
  }

  // Nor any of what's kept for the silent gates.
  claim terms.keeps_share_of(terms.active[rank])
    or kept(ledger, terms, now) >= kept(old ledger, terms, now)

  claim if result {
    ledger.spent(now) == (old ledger).spent(now) + airtime and ledger.spent(now) <= terms.allowance
  } else {
    identical(ledger, old ledger)
  }

  claim if result {
    (old ledger).with_booking(
      Booking { gate: terms.active[rank], start: now, airtime },
      terms.allowance,
    ) == ledger
  }

  // A gate can always use its own and what's spare, once the radio is free.
  claim if now >= old ledger.idle_from
      and airtime <= reserve(old ledger, terms, rank, now) + spare(old ledger, terms, now) {
    result
  }

  proof a_gate_can_afford_its_reserve(ledger, terms, rank, now)
  available = budget(ledger, terms, now)
  if airtime > available.reserved[rank] + available.spare { return false }
  is_booked =
    ledger.book(Booking { gate: terms.active[rank], start: now, airtime }, terms.allowance)
  prove if is_booked {
    every other in 0..terms.active.size {
      other == rank or reserve(ledger, terms, other, now) >= reserve(old ledger, terms, other, now)
    }
  } by {
    others_keep_theirs(old ledger, ledger, terms, rank, airtime, now)
  }

  prove if is_booked and not terms.keeps_share_of(terms.active[rank]) {
    kept(ledger, terms, now) >= kept(old ledger, terms, now)
  } by {
    kept_shares_stay_kept(old ledger, ledger, terms, rank, airtime, now)
  }

  is_booked
}
