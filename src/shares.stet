// Divides the airtime that's left among the active gates. Each has the rest of its own share
// reserved, and whatever remains after that is spare, for any of them.
//
// A gate that has only just become active may find that its share was spent while it was silent.
// Reserves are filled in order of seniority, so it's the newcomer that waits.
//
// Shares grow when a gate is retired, and a senior's mustn't grow at a junior's expense. So each
// gate is assured of what it had by then, and that much is filled for all before the rest for any.
import ./frames { GateId }
import ./ledger { Allowance, Booking, Ledger }
import ./radio { Airtime, Time }

// `active` starts with the gate that has been active for longest. A gate's place in it is its rank.
pub data Terms {
  allowance: Allowance,
  share: Size,
  active: List<GateId>,
  assured: [Size; 256] = [0; 256],  // By id, including what's spent. It's 0 if not active.
}
  where every i in 0..active.size {
    every j in 0..i { active[i] != active[j] }
  }

// The part of a gate's unspent share that's filled first.
pub fn Terms.first_part(self, gate: GateId, spent: Int) -> Int {
  max(min(@assured[gate], @share) - spent, 0)
}

pub fn Terms.first_parts(self, spending: [Int; 256]) -> Int {
  @active.sum(gate => @first_part(gate, spending[gate]))
}

// Silent gates are counted too. Otherwise one that fell silent would enlarge the senior gates'
// shares, and those would then be filled from what had been reserved for the others.
pub fn share_of(allowance: Allowance, known_gates: Size) -> Size {
  claim 2 * result * known_gates <= allowance
  claim 2 * (result + 1) * max(known_gates, 1) > allowance

  allowance / (2 * max(known_gates, 1))
}

spec fn unspent(ledger: Ledger, terms: Terms, gate: GateId, now: Time) -> Int {
  max(terms.share - ledger.spent_by(gate, now), 0)
}

// The unspent shares of the gates that are ahead of this rank.
spec fn owed_ahead(ledger: Ledger, terms: Terms, rank: Int, now: Time) -> Int {
  terms.active.first_items(max(rank, 0)).sum(gate => unspent(ledger, terms, gate, now))
}

spec fn assured(ledger: Ledger, terms: Terms, gate: GateId, now: Time) -> Int {
  max(min(terms.assured[gate], terms.share) - ledger.spent_by(gate, now), 0)
}

// What the gates that are ahead of this rank are still assured of.
spec fn assured_ahead(ledger: Ledger, terms: Terms, rank: Int, now: Time) -> Int {
  terms.active.first_items(max(rank, 0)).sum(gate => assured(ledger, terms, gate, now))
}

// The rest of a gate's share, as far as the allowance covers it after its seniors' shares and what
// its juniors are assured of. What it's assured of itself waits only for its seniors' assurances.
pub spec fn reserve(ledger: Ledger, terms: Terms, rank: Int, now: Time) -> Int {
  gate = terms.active.get(rank) else return 0
  left = terms.allowance - ledger.spent(now)
  first = min(assured(ledger, terms, gate, now), left - assured_ahead(ledger, terms, rank, now))
  behind = assured_ahead(ledger, terms, terms.active.size, now)
    - assured_ahead(ledger, terms, rank + 1, now)
  covered = max(first, left - owed_ahead(ledger, terms, rank, now) - behind)
  min(unspent(ledger, terms, gate, now), max(covered, 0))
}

pub spec fn spare(ledger: Ledger, terms: Terms, now: Time) -> Int {
  max(terms.allowance - ledger.spent(now) - owed_ahead(ledger, terms, terms.active.size, now), 0)
}

// The airtime that's left, for the gates to take their reserves from in order of seniority.
pub data Pool { first_parts: Int, rest: Int }

pub fn Pool.new(terms: Terms, spent: Int, first_parts: Int) -> Pool {
  left = max(terms.allowance - spent, 0)
  Pool { first_parts: min(first_parts, left), rest: max(left - first_parts, 0) }
}

pub fn Pool.reserve(edit self, terms: Terms, gate: GateId, spent: Int) -> Int {
  // A forecast does this for every gate at every turn, and usually there are no first parts.
  var first = 0
  if @first_parts > 0 {
    first = min(terms.first_part(gate, spent), @first_parts)
    @first_parts -= first
  }

  second = min(max(terms.share - spent, 0) - first, @rest)
  @rest -= second
  first + second
}

pub data Budget { reserved: List<Int>, spare: Int }

pub fn budget(ledger: Ledger, terms: Terms, now: Time) -> Budget {
  claim result.reserved.size == terms.active.size
  claim every rank, amount in result.reserved { amount == reserve(ledger, terms, rank, now) }
  claim result.spare == spare(ledger, terms, now)

  spending = ledger.spending(now)
  var pool = Pool(terms, ledger.spent(now), terms.first_parts(spending)), reserved = List<Int>()
  for gate in terms.active { reserved.push(pool.reserve(terms, gate, spending[gate])) }

  Budget { reserved, spare: pool.rest }
}

// Books a frame for the gate of this rank, if its own reserve and the spare airtime cover it.
pub fn spend(edit ledger: Ledger, terms: Terms, rank: Size, airtime: Airtime, now: Time) -> Bool {
  require rank < terms.active.size

  // No gate takes any of another's reserve.
  claim every other in 0..terms.active.size {
    other == rank or reserve(ledger, terms, other, now) >= reserve(old ledger, terms, other, now)
  }

  claim if result {
    ledger.spent(now) == (old ledger).spent(now) + airtime and ledger.spent(now) <= terms.allowance
  } else {
    identical(ledger, old ledger)
  }

  claim if result {
    (old ledger).with_booking(
      Booking { gate: terms.active[rank], start: now, airtime },
      terms.allowance,
    ) == ledger
  }

  // A gate can always use its own and what's spare, once the radio is free.
  claim if now >= old ledger.idle_from
      and airtime <= reserve(old ledger, terms, rank, now) + spare(old ledger, terms, now) {
    result
  }

  available = budget(ledger, terms, now)
  if airtime > available.reserved[rank] + available.spare { return false }
  ledger.book(Booking { gate: terms.active[rank], start: now, airtime }, terms.allowance)
}

pub proof fn the_rest_is_spare(ledger: Ledger, terms: Terms, now: Time) {
  claim spare(ledger, terms, now)
    >= terms.allowance - ledger.spent(now) - terms.share * terms.active.size
}

// A reserve doesn't shrink as time passes.
pub proof fn reserves_last(ledger: Ledger, terms: Terms, rank: Size, now: Time, later: Time) {
  require now <= later
  claim reserve(ledger, terms, rank, later) >= reserve(ledger, terms, rank, now)

  if rank < terms.active.size { seniors_gain_only_their_own(ledger, terms, rank, now, later) }
}

// The airtime that comes back from these gates' bookings between two times.
spec fn freed(ledger: Ledger, gates: [GateId], now: Time, later: Time) -> Int {
  ledger.bookings.sum(it => if gates.has(it.gate) and now < it.expires() <= later {
    it.airtime
  } else {
    0
  })
}

proof fn seniors_gain_only_their_own(
  ledger: Ledger,
  terms: Terms,
  rank: Size,
  now: Time,
  later: Time,
) {
  require now <= later and rank <= terms.active.size
  claim owed_ahead(ledger, terms, rank, later) - owed_ahead(ledger, terms, rank, now)
    <= freed(ledger, terms.active[..rank], now, later)

  if rank > 0 {
    seniors_gain_only_their_own(ledger, terms, rank - 1, now, later)
  }
}
