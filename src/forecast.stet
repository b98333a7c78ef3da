// Estimates when each list will be complete, if the gates and their losses stay as they are.
//
// It treats airtime as a fluid. In each hour, a gate that has a list gets its share and an equal
// part of what's spare. Within the hour, airtime comes back in the pattern that the ledger has now,
// since whatever comes back is spent at once, and so comes back again an hour later.
import ./ledger { Ledger }
import ./link { Cost }
import ./radio { Time, hour }
import ./shares { Budget, Terms }

const period = hour + ledger.max_delay

// What the rest of an active gate's list should cost.
pub data Need { rank: Size, cost: Cost }

// The airtime that a gate still needs, at the start of some hour.
data Debt { rank: Size, airtime: Int }

// Gates take turns, so each of the others gets as much as this one does, or all that it needs.
fn is_covered(debt: Debt, debts: [Debt], budget: Budget) -> Bool {
  debt.airtime <= budget.reserved[debt.rank]
    or debts.sum(other => max(min(other.airtime, debt.airtime) - budget.reserved[other.rank], 0))
      <= budget.spare
}

// How long the radio is busy while this gate and the others each get up to `airtime`.
fn busy_time(needs: [Need], airtime: Int) -> Int {
  needs.sum(Need { cost, .. } => {
    min(cost.airtime, airtime).mul_div(cost.elapsed, cost.airtime, :floor)
      else panic("that's no more than cost.elapsed")
  })
}

// Returns the milliseconds from now until each need is met, by rank.
pub fn time_to_finish(ledger: Ledger, terms: Terms, needs: [Need], now: Time) -> Map<Size, Int> {
  returns = [now] + ledger.bookings.map(booking => booking.expires()).filter(time => time > now)
  whole_hour = shares.budget(Ledger(), terms, now)
  var debts = needs.map(need => Debt { rank: need.rank, airtime: need.cost.airtime })
  var hours = 0, waits = Map<Size, Int>()
  while debts.min_by(debt => debt.airtime)?.airtime is some(least) {
    // Skip to the next hour in which a list is finished.
    hourly = terms.share + whole_hour.spare / debts.size
    skipped = (least - 1) / hourly
    for edit debt in debts { debt.airtime -= skipped * hourly }

    hours += skipped
    var spare = whole_hour.spare, unfinished = List<Debt>()
    for debt in debts {
      if not is_covered(debt, debts, whole_hour) {
        unfinished.push(debt)
        continue
      }

      spare -= max(debt.airtime - terms.share, 0)
      at = returns.partition_point(
        time => not is_covered(debt, debts, shares.budget(ledger, terms, time))
      )
      waits[debt.rank] = hours * period + max(returns[at] - now, busy_time(needs, debt.airtime))
    }

    count = unfinished.size
    for edit debt in unfinished { debt.airtime -= terms.share + spare / count }

    debts = unfinished
    hours += 1
  }

  // With a large allowance, the radio's own pace is the limit.
  for need in needs {
    waits[need.rank] = max(waits[need.rank], busy_time(needs, need.cost.airtime))
  }

  waits
}
