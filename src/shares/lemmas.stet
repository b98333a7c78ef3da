// Why the claims in shares.stet hold. Nothing here runs.
part of shares

// ## At one time

proof fn one_more_gate(ledger: Ledger, terms: Terms, rank: Size, now: Time) {
  require rank < terms.active.size
  claim owed_ahead(ledger, terms, rank + 1, now)
    == owed_ahead(ledger, terms, rank, now) + unspent(ledger, terms, terms.active[rank], now)
  claim assured_ahead(ledger, terms, rank + 1, now)
    == assured_ahead(ledger, terms, rank, now)
      + still_assured(ledger, terms, terms.active[rank], now)
}

proof fn assured_is_part_of_owed(ledger: Ledger, terms: Terms, from: Size, to: Size, now: Time) {
  require from <= to <= terms.active.size
  claim 0
    <= assured_ahead(ledger, terms, to, now) - assured_ahead(ledger, terms, from, now)
    <= owed_ahead(ledger, terms, to, now) - owed_ahead(ledger, terms, from, now)

  if to > from { assured_is_part_of_owed(ledger, terms, from, to - 1, now) }
}

proof fn a_gate_can_afford_its_reserve(ledger: Ledger, terms: Terms, rank: Size, now: Time) {
  require rank < terms.active.size
  claim reserve(ledger, terms, rank, now) + spare(ledger, terms, now)
    <= max(terms.allowance - ledger.spent(now), 0)

  assured_is_part_of_owed(ledger, terms, rank + 1, terms.active.size, now)
}

pub proof fn the_rest_is_spare(ledger: Ledger, terms: Terms, now: Time) {
  claim spare(ledger, terms, now)
    >= terms.allowance
      - ledger.spent(now)
      - terms.share * (terms.active.size + terms.kept_shares.size)

  prove owed_ahead(ledger, terms, terms.active.size, now) <= terms.share * terms.active.size
}

// ## When a frame is booked

spec fn is_charged(before: Ledger, after: Ledger, gate: GateId, airtime: Int, now: Time) -> Bool {
  after.spent(now) == before.spent(now) + airtime and every id: GateId {
    after.spent_by(id, now) == before.spent_by(id, now) + if id == gate { airtime } else { 0 }
  }
}

// A frame comes out of what its own gate is owed, and no other's.
proof fn only_the_spender_is_owed_less(
  before: Ledger,
  after: Ledger,
  terms: Terms,
  rank: Size,
  airtime: Airtime,
  to: Size,
  now: Time,
) {
  require rank < terms.active.size and to <= terms.active.size
  require is_charged(before, after, terms.active[rank], airtime, now)

  spec paid = if rank < to { Int(airtime) } else { 0 }
  claim owed_ahead(after, terms, to, now)
    == owed_ahead(before, terms, to, now)
      - min(paid, unspent(before, terms, terms.active[rank], now))
  claim assured_ahead(after, terms, to, now)
    == assured_ahead(before, terms, to, now)
      - min(paid, still_assured(before, terms, terms.active[rank], now))

  if to > 0 {
    only_the_spender_is_owed_less(before, after, terms, rank, airtime, to - 1, now)
  }
}

proof fn others_keep_theirs(
  before: Ledger,
  after: Ledger,
  terms: Terms,
  rank: Size,
  airtime: Airtime,
  now: Time,
) {
  require rank < terms.active.size and is_charged(before, after, terms.active[rank], airtime, now)
  require airtime <= reserve(before, terms, rank, now) + unreserved(before, terms, now)
  claim every other in 0..terms.active.size {
    other == rank or reserve(after, terms, other, now) >= reserve(before, terms, other, now)
  } by {
    only_the_spender_is_owed_less(before, after, terms, rank, airtime, other, now)
    only_the_spender_is_owed_less(before, after, terms, rank, airtime, other + 1, now)
    only_the_spender_is_owed_less(before, after, terms, rank, airtime, terms.active.size, now)
    assured_is_part_of_owed(before, terms, 0, min(rank, other), now)
    assured_is_part_of_owed(
      before,
      terms,
      min(min(rank, other) + 1, max(rank, other)),
      max(rank, other),
      now,
    )
    assured_is_part_of_owed(before, terms, max(rank, other) + 1, terms.active.size, now)
    one_more_gate(before, terms, rank, now)
    one_more_gate(before, terms, other, now)
  }
}

proof fn kept_shares_stay_kept(
  before: Ledger,
  after: Ledger,
  terms: Terms,
  rank: Size,
  airtime: Airtime,
  now: Time,
) {
  require rank < terms.active.size and is_charged(before, after, terms.active[rank], airtime, now)
  require airtime <= reserve(before, terms, rank, now) + spare(before, terms, now)
  require not terms.keeps_share_of(terms.active[rank])
  claim kept(after, terms, now) >= kept(before, terms, now)
}
