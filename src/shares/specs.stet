// What the claims in shares.stet mean. Nothing here runs. A spec that has the name of a method
// there says the same thing, and is written out again so that a slip in one is caught by the other.
part of shares

spec fn unspent(ledger: Ledger, terms: Terms, gate: GateId, now: Time) -> Int {
  max(terms.share - ledger.spent_by(gate, now), 0)
}

// The unspent shares of the gates that are ahead of this rank.
spec fn owed_ahead(ledger: Ledger, terms: Terms, rank: Int, now: Time) -> Int {
  terms.active.first_items(max(rank, 0)).sum(gate => unspent(ledger, terms, gate, now))
}

pub spec fn still_assured(ledger: Ledger, terms: Terms, gate: GateId, now: Time) -> Int {
  max(min(terms.assured[gate], terms.share) - ledger.spent_by(gate, now), 0)
}

// What the gates that are ahead of this rank are still assured of.
pub spec fn assured_ahead(ledger: Ledger, terms: Terms, rank: Int, now: Time) -> Int {
  terms.active.first_items(max(rank, 0)).sum(gate => still_assured(ledger, terms, gate, now))
}

pub spec fn assured_from(ledger: Ledger, terms: Terms, rank: Int, now: Time) -> Int {
  assured_ahead(ledger, terms, terms.active.size, now) - assured_ahead(ledger, terms, rank, now)
}

// The rest of a gate's share, as far as the allowance covers it after its seniors' shares and what
// its juniors are assured of. What it's assured of itself waits only for its seniors' assurances.
pub spec fn reserve(ledger: Ledger, terms: Terms, rank: Int, now: Time) -> Int {
  gate = terms.active.get(rank) else return 0
  left = terms.allowance - ledger.spent(now)
  first =
    min(still_assured(ledger, terms, gate, now), left - assured_ahead(ledger, terms, rank, now))
  behind = assured_from(ledger, terms, rank + 1, now)
  covered = max(first, left - owed_ahead(ledger, terms, rank, now) - behind)
  min(unspent(ledger, terms, gate, now), max(covered, 0))
}

spec fn unreserved(ledger: Ledger, terms: Terms, now: Time) -> Int {
  max(terms.allowance - ledger.spent(now) - owed_ahead(ledger, terms, terms.active.size, now), 0)
}

pub spec fn Terms.keeps_share_of(self, gate: GateId) -> Bool {
  @kept_shares.any(it => it.gate == gate)
}

spec fn to_keep(ledger: Ledger, terms: Terms, now: Time) -> Int {
  terms.kept_shares.sum(it => if now < it.kept_until {
    unspent(ledger, terms, it.gate, now)
  } else {
    0
  })
}

// The silent gates' unspent shares, as far as the active gates' reserves leave that much.
pub spec fn kept(ledger: Ledger, terms: Terms, now: Time) -> Int {
  min(to_keep(ledger, terms, now), unreserved(ledger, terms, now))
}

pub spec fn spare(ledger: Ledger, terms: Terms, now: Time) -> Int {
  unreserved(ledger, terms, now) - kept(ledger, terms, now)
}
