// Divides the airtime that's left among the active gates. Each has the rest of its own share
// reserved, and whatever remains after that is spare, for any of them.
//
// A gate that has only just become active may find that its share was spent while it was silent.
// Reserves are filled in order of seniority, so it's the newcomer that waits.
//
// Shares grow when a gate is retired, and a senior's mustn't grow at a junior's expense. So each
// gate is assured of what it had by then, and that much is filled for all before the rest for any.
//
// A silent gate that has a list coming may call again. So for a time the rest of its share is kept
// from whatever the reserves leave, and isn't spare.
import ./frames { GateId }
import ./ledger { Allowance, Booking, Ledger }
import ./radio { Airtime, Time }

pub data SilentGate { gate: GateId, kept_until: Int }

// `active` starts with the gate that has been active for longest. A gate's place in it is its rank.
pub data Terms {
  allowance: Allowance,
  share: Size,
  active: List<GateId>,
  assured: [Size; 256] = [0; 256],  // By id, including what's spent. It's 0 if not active.
  silent: List<SilentGate> = [],    // Only those whose shares are being kept.
}
  where every i in 0..active.size {
    every j in 0..i { active[i] != active[j] }
  }

// The part of a gate's unspent share that's filled first.
pub fn Terms.first_part(self, gate: GateId, spent: Int) -> Int {
  max(min(@assured[gate], @share) - spent, 0)
}

pub fn Terms.first_parts(self, spending: [Int; 256]) -> Int {
  @active.sum(gate => @first_part(gate, spending[gate]))
}

pub fn Terms.silent_shares(self, spending: [Int; 256], now: Time) -> Int {
  @silent.sum(it => if now < it.kept_until { max(@share - spending[it.gate], 0) } else { 0 })
}

// When a silent gate's share next stops being kept.
pub fn Terms.next_release(self, now: Time) -> Int? {
  @silent.map(it => it.kept_until).filter(time => time > now).min()
}

// Silent gates are counted too. Otherwise one that fell silent would enlarge the senior gates'
// shares, and those would then be filled from what had been reserved for the others.
pub fn share_of(allowance: Allowance, known_gates: Size) -> Size {
  claim 2 * result * known_gates <= allowance
  claim 2 * (result + 1) * max(known_gates, 1) > allowance

  allowance / (2 * max(known_gates, 1))
}

spec fn unspent(ledger: Ledger, terms: Terms, gate: GateId, now: Time) -> Int {
  max(terms.share - ledger.spent_by(gate, now), 0)
}

// The unspent shares of the gates that are ahead of this rank.
spec fn owed_ahead(ledger: Ledger, terms: Terms, rank: Int, now: Time) -> Int {
  terms.active.first_items(max(rank, 0)).sum(gate => unspent(ledger, terms, gate, now))
}

pub spec fn assured(ledger: Ledger, terms: Terms, gate: GateId, now: Time) -> Int {
  max(min(terms.assured[gate], terms.share) - ledger.spent_by(gate, now), 0)
}

// What the gates that are ahead of this rank are still assured of.
pub spec fn assured_ahead(ledger: Ledger, terms: Terms, rank: Int, now: Time) -> Int {
  terms.active.first_items(max(rank, 0)).sum(gate => assured(ledger, terms, gate, now))
}

pub spec fn assured_from(ledger: Ledger, terms: Terms, rank: Int, now: Time) -> Int {
  assured_ahead(ledger, terms, terms.active.size, now) - assured_ahead(ledger, terms, rank, now)
}

// The rest of a gate's share, as far as the allowance covers it after its seniors' shares and what
// its juniors are assured of. What it's assured of itself waits only for its seniors' assurances.
pub spec fn reserve(ledger: Ledger, terms: Terms, rank: Int, now: Time) -> Int {
  gate = terms.active.get(rank) else return 0
  left = terms.allowance - ledger.spent(now)
  first = min(assured(ledger, terms, gate, now), left - assured_ahead(ledger, terms, rank, now))
  behind = assured_from(ledger, terms, rank + 1, now)
  covered = max(first, left - owed_ahead(ledger, terms, rank, now) - behind)
  min(unspent(ledger, terms, gate, now), max(covered, 0))
}

spec fn unreserved(ledger: Ledger, terms: Terms, now: Time) -> Int {
  max(terms.allowance - ledger.spent(now) - owed_ahead(ledger, terms, terms.active.size, now), 0)
}

spec fn owed_to_silent(ledger: Ledger, terms: Terms, now: Time) -> Int {
  terms.silent.sum(it => if now < it.kept_until { unspent(ledger, terms, it.gate, now) } else { 0 })
}

// The silent gates' unspent shares, as far as the active gates' reserves leave that much.
pub spec fn kept(ledger: Ledger, terms: Terms, now: Time) -> Int {
  min(owed_to_silent(ledger, terms, now), unreserved(ledger, terms, now))
}

pub spec fn spare(ledger: Ledger, terms: Terms, now: Time) -> Int {
  unreserved(ledger, terms, now) - kept(ledger, terms, now)
}

pub spec fn Terms.is_silent(self, gate: GateId) -> Bool { @silent.any(it => it.gate == gate) }

// The airtime that's left, for the gates to take their reserves from in order of seniority.
pub data Pool { first_parts: Int, rest: Int }

pub fn Pool.new(terms: Terms, spent: Int, first_parts: Int) -> Pool {
  left = max(terms.allowance - spent, 0)
  Pool { first_parts: min(first_parts, left), rest: max(left - first_parts, 0) }
}

pub fn Pool.reserve(edit self, terms: Terms, gate: GateId, spent: Int) -> Int {
  // A forecast does this for every gate at every turn, and usually there are no first parts.
  var first = 0
  if @first_parts > 0 {
    first = min(terms.first_part(gate, spent), @first_parts)
    @first_parts -= first
  }

  second = min(max(terms.share - spent, 0) - first, @rest)
  @rest -= second
  first + second
}

// What's spare, once every active gate has taken its reserve.
pub fn Pool.spare(self, terms: Terms, spending: [Int; 256], now: Time) -> Int {
  max(@rest - terms.silent_shares(spending, now), 0)
}

pub data Budget { reserved: List<Int>, spare: Int }

pub fn budget(ledger: Ledger, terms: Terms, now: Time) -> Budget {
  claim result.reserved.size == terms.active.size
  claim every rank, amount in result.reserved { amount == reserve(ledger, terms, rank, now) }
  claim result.spare == spare(ledger, terms, now)
  claim result.reserved.sum() <= max(terms.allowance - ledger.spent(now), 0)

  spending = ledger.spending(now)
  var pool = Pool(terms, ledger.spent(now), terms.first_parts(spending)), reserved = List<Int>()
  spec left = max(terms.allowance - ledger.spent(now), 0)
  spec all_assured = assured_ahead(ledger, terms, terms.active.size, now)
  for rank, gate in terms.active {
    invariant pool.first_parts
      == max(min(all_assured, left) - assured_ahead(ledger, terms, rank, now), 0)
    invariant pool.rest == max(
      left - owed_ahead(ledger, terms, rank, now) - assured_from(ledger, terms, rank, now),
      0,
    )
    invariant reserved.sum() + pool.first_parts + pool.rest == left

    reserved.push(pool.reserve(terms, gate, spending[gate]))
  }

  Budget { reserved, spare: pool.spare(terms, spending, now) }
}

// Books a frame for the gate of this rank, if its own reserve and the spare airtime cover it.
pub fn spend(edit ledger: Ledger, terms: Terms, rank: Size, airtime: Airtime, now: Time) -> Bool {
  require rank < terms.active.size

  // No gate takes any of another's reserve.
  claim every other in 0..terms.active.size {
    other == rank or reserve(ledger, terms, other, now) >= reserve(old ledger, terms, other, now)
  }

  // Nor any of what's kept for the silent gates.
  claim terms.is_silent(terms.active[rank])
    or kept(ledger, terms, now) >= kept(old ledger, terms, now)

  claim if result {
    ledger.spent(now) == (old ledger).spent(now) + airtime and ledger.spent(now) <= terms.allowance
  } else {
    identical(ledger, old ledger)
  }

  claim if result {
    (old ledger).with_booking(
      Booking { gate: terms.active[rank], start: now, airtime },
      terms.allowance,
    ) == ledger
  }

  // A gate can always use its own and what's spare, once the radio is free.
  claim if now >= old ledger.idle_from
      and airtime <= reserve(old ledger, terms, rank, now) + spare(old ledger, terms, now) {
    result
  }

  proof a_gate_can_afford_its_reserve(ledger, terms, rank, now)
  available = budget(ledger, terms, now)
  if airtime > available.reserved[rank] + available.spare { return false }
  is_booked =
    ledger.book(Booking { gate: terms.active[rank], start: now, airtime }, terms.allowance)
  prove if is_booked {
    every other in 0..terms.active.size {
      other == rank or reserve(ledger, terms, other, now) >= reserve(old ledger, terms, other, now)
    }
  } by {
    others_keep_theirs(old ledger, ledger, terms, rank, airtime, now)
  }

  prove if is_booked and not terms.is_silent(terms.active[rank]) {
    kept(ledger, terms, now) >= kept(old ledger, terms, now)
  } by {
    the_silent_keep_theirs(old ledger, ledger, terms, rank, airtime, now)
  }

  is_booked
}

proof fn assured_is_part_of_owed(ledger: Ledger, terms: Terms, from: Size, to: Size, now: Time) {
  require from <= to <= terms.active.size
  claim 0
    <= assured_ahead(ledger, terms, to, now) - assured_ahead(ledger, terms, from, now)
    <= owed_ahead(ledger, terms, to, now) - owed_ahead(ledger, terms, from, now)

  if to > from { assured_is_part_of_owed(ledger, terms, from, to - 1, now) }
}

proof fn a_gate_can_afford_its_reserve(ledger: Ledger, terms: Terms, rank: Size, now: Time) {
  require rank < terms.active.size
  claim reserve(ledger, terms, rank, now) + spare(ledger, terms, now)
    <= max(terms.allowance - ledger.spent(now), 0)

  assured_is_part_of_owed(ledger, terms, rank + 1, terms.active.size, now)
}

spec fn is_charged(before: Ledger, after: Ledger, gate: GateId, airtime: Int, now: Time) -> Bool {
  after.spent(now) == before.spent(now) + airtime and every id: GateId {
    after.spent_by(id, now) == before.spent_by(id, now) + if id == gate { airtime } else { 0 }
  }
}

// A frame comes out of what its own gate is owed, and no other's.
proof fn only_the_spender_is_owed_less(
  before: Ledger,
  after: Ledger,
  terms: Terms,
  rank: Size,
  airtime: Airtime,
  to: Size,
  now: Time,
) {
  require rank < terms.active.size and to <= terms.active.size
  require is_charged(before, after, terms.active[rank], airtime, now)

  spec paid = if rank < to { Int(airtime) } else { 0 }
  claim owed_ahead(after, terms, to, now)
    == owed_ahead(before, terms, to, now)
      - min(paid, unspent(before, terms, terms.active[rank], now))
  claim assured_ahead(after, terms, to, now)
    == assured_ahead(before, terms, to, now)
      - min(paid, assured(before, terms, terms.active[rank], now))

  if to > 0 {
    only_the_spender_is_owed_less(before, after, terms, rank, airtime, to - 1, now)
  }
}

proof fn others_keep_theirs(
  before: Ledger,
  after: Ledger,
  terms: Terms,
  rank: Size,
  airtime: Airtime,
  now: Time,
) {
  require rank < terms.active.size and is_charged(before, after, terms.active[rank], airtime, now)
  require airtime <= reserve(before, terms, rank, now) + unreserved(before, terms, now)
  claim every other in 0..terms.active.size {
    other == rank or reserve(after, terms, other, now) >= reserve(before, terms, other, now)
  } by {
    only_the_spender_is_owed_less(before, after, terms, rank, airtime, other, now)
    only_the_spender_is_owed_less(before, after, terms, rank, airtime, other + 1, now)
    only_the_spender_is_owed_less(before, after, terms, rank, airtime, terms.active.size, now)
    assured_is_part_of_owed(before, terms, 0, min(rank, other), now)
    assured_is_part_of_owed(
      before,
      terms,
      min(min(rank, other) + 1, max(rank, other)),
      max(rank, other),
      now,
    )
    assured_is_part_of_owed(before, terms, max(rank, other) + 1, terms.active.size, now)
    one_more_gate(before, terms, rank, now)
    one_more_gate(before, terms, other, now)
  }
}

proof fn the_silent_keep_theirs(
  before: Ledger,
  after: Ledger,
  terms: Terms,
  rank: Size,
  airtime: Airtime,
  now: Time,
) {
  require rank < terms.active.size and is_charged(before, after, terms.active[rank], airtime, now)
  require airtime <= reserve(before, terms, rank, now) + spare(before, terms, now)
  require not terms.is_silent(terms.active[rank])
  claim kept(after, terms, now) >= kept(before, terms, now)
}

proof fn one_more_gate(ledger: Ledger, terms: Terms, rank: Size, now: Time) {
  require rank < terms.active.size
  claim owed_ahead(ledger, terms, rank + 1, now)
    == owed_ahead(ledger, terms, rank, now) + unspent(ledger, terms, terms.active[rank], now)
  claim assured_ahead(ledger, terms, rank + 1, now)
    == assured_ahead(ledger, terms, rank, now) + assured(ledger, terms, terms.active[rank], now)
}

pub proof fn the_rest_is_spare(ledger: Ledger, terms: Terms, now: Time) {
  claim spare(ledger, terms, now)
    >= terms.allowance - ledger.spent(now) - terms.share * (terms.active.size + terms.silent.size)

  prove owed_ahead(ledger, terms, terms.active.size, now) <= terms.share * terms.active.size
}

// A reserve doesn't shrink as time passes.
pub proof fn reserves_last(ledger: Ledger, terms: Terms, rank: Size, now: Time, later: Time) {
  require now <= later
  claim reserve(ledger, terms, rank, later) >= reserve(ledger, terms, rank, now)

  if rank < terms.active.size {
    gates_gain_only_their_own(ledger, terms, 0, rank, now, later)
    gates_gain_only_their_own(ledger, terms, rank, rank + 1, now, later)
    gates_gain_only_their_own(ledger, terms, rank + 1, terms.active.size, now, later)
    prove freed(ledger, terms.active[..terms.active.size], now, later)
      <= ledger.spent(now) - ledger.spent(later)
  }
}

// The airtime that comes back from these gates' bookings between two times.
spec fn freed(ledger: Ledger, gates: [GateId], now: Time, later: Time) -> Int {
  ledger.bookings.sum(it => if gates.has(it.gate) and now < it.expires() <= later {
    it.airtime
  } else {
    0
  })
}

// As time passes, the gates from one rank up to another are owed no more than their own airtime
// back.
proof fn gates_gain_only_their_own(
  ledger: Ledger,
  terms: Terms,
  from: Size,
  to: Size,
  now: Time,
  later: Time,
) {
  require now <= later and from <= to <= terms.active.size

  spec theirs =
    freed(ledger, terms.active[..to], now, later) - freed(ledger, terms.active[..from], now, later)
  claim theirs >= 0
  claim owed_ahead(ledger, terms, to, later) - owed_ahead(ledger, terms, from, later)
    <= owed_ahead(ledger, terms, to, now) - owed_ahead(ledger, terms, from, now) + theirs
  claim assured_ahead(ledger, terms, to, later) - assured_ahead(ledger, terms, from, later)
    <= assured_ahead(ledger, terms, to, now) - assured_ahead(ledger, terms, from, now) + theirs

  if to > from {
    gates_gain_only_their_own(ledger, terms, from, to - 1, now, later)
    prove freed(ledger, terms.active[..to], now, later)
        - freed(ledger, terms.active[..to - 1], now, later)
      == ledger.spent_by(terms.active[to - 1], now) - ledger.spent_by(terms.active[to - 1], later)
  }
}
