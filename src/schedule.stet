// Decides which gate's fragment goes next, and books its airtime. forecast.stet rehearses these
// rules, so a change to them belongs there too.
import ./ledger { Booking, Ledger }
import ./link { Setting }
import ./radio { Time }
import ./shares { Terms, reserve }

// An active gate that's ready for a fragment, the setting that it would like, and its last turn.
pub data Candidate { rank: Size, setting: Setting, served_at: Time = 0 }

// Shrinks a fragment that's too long for the allowance. A link's best setting and its probes always
// fit, so only the try after an outage needs this. That goes at a setting which was saved earlier,
// and the server may since have been restarted with a smaller allowance.
pub fn within_allowance(setting: Setting, terms: Terms) -> Setting {
  setting.trimmed(ledger.longest_frame(terms.allowance))
    else panic("one entry fits in half of any allowance")
}

// Books a fragment for the gate that has had the least airtime, among those that can afford one.
// In a tie, as between gates that have had none for an hour, the one that has waited longest is
// first.
//
// Only the first in line may use spare airtime. Otherwise a near gate's short frames would use it
// up as it came back, and there would never be enough for a distant gate's long one.
pub fn book_turn(
  edit ledger: Ledger,
  terms: Terms,
  candidates: [Candidate],
  now: Time,
) -> Candidate? {
  claim if result is none { identical(ledger, old ledger) }

  // What's booked is the airtime of the setting that's returned.
  claim if result is some(turn) {
    ledger.spent(now) == (old ledger).spent(now) + turn.setting.airtime()
      and ledger.spent(now) <= terms.allowance
  }

  claim if result is some(turn) {
    booking = Booking { gate: terms.active[turn.rank], start: now, airtime: turn.setting.airtime() }
    (old ledger).with_booking(booking, terms.allowance) == ledger
  }

  // The turn goes to a candidate, at its own speed, and for no more entries than it wanted.
  claim if result is some(turn) {
    any it in candidates {
      it.rank == turn.rank
        and it.setting.speed == turn.setting.speed
        and it.setting.entries >= turn.setting.entries
    }
  }

  // Spare airtime is never wasted on a fragment that has been shrunk.
  claim if result is some(turn) {
    turn.setting.airtime() <= reserve(old ledger, terms, turn.rank, now) or any it in candidates {
      it.rank == turn.rank and turn.setting == within_allowance(it.setting, terms)
    }
  }

  // Every other gate keeps its reserve.
  claim if result is some(turn) {
    every other in 0..terms.active.size {
      other == turn.rank
        or reserve(ledger, terms, other, now) >= reserve(old ledger, terms, other, now)
    }
  }

  // What's kept for the silent gates isn't lent out.
  claim if result is some(turn) and not terms.keeps_share_of(terms.active[turn.rank]) {
    shares.kept(ledger, terms, now) >= shares.kept(old ledger, terms, now)
  }

  // Once the radio is free, something is booked if any candidate's own reserve covers its fragment,
  // or if half of the allowance is spare.
  spec is_free = now >= old ledger.idle_from
  claim every it in candidates {
    if is_free and it.setting.airtime() <= reserve(old ledger, terms, it.rank, now) {
      result is not none
    }
  }

  claim if is_free
      and candidates.size > 0
      and shares.spare(old ledger, terms, now) >= terms.allowance / 2 {
    result is not none
  }

  budget = shares.budget(ledger, terms, now)
  spending = ledger.spending(now)
  line = candidates.sorted_by(it => (spending[terms.active[it.rank]], it.served_at))
  for place, Candidate { rank, setting: best, served_at } in line {
    invariant identical(ledger, old ledger)
    invariant if is_free {
      every it in line[..place] { it.setting.airtime() > reserve(ledger, terms, it.rank, now) }
    }

    invariant if is_free and place > 0 { budget.spare < terms.allowance / 2 }

    limit = budget.reserved[rank] + if place == 0 { budget.spare } else { 0 }
    wanted = within_allowance(best, terms)

    // A fragment isn't shrunk to fit what's left, since small ones waste airtime on headers. It's
    // only shrunk to the size of a whole share, which the gate couldn't use otherwise, and only its
    // own reserve may pay for that. Spare airtime would go on small ones as fast as it came back.
    setting = if wanted.airtime() <= limit {
      wanted
    } else {
      shrunk = wanted.trimmed(terms.share) else continue
      if shrunk.airtime() > budget.reserved[rank] { continue }
      shrunk
    }

    if shares.spend(edit ledger, terms, rank, setting.airtime(), now) {
      return Candidate { rank, setting, served_at }
    }
  }

  none
}
