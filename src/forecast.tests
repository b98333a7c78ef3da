import ./ledger { Allowance, Booking }
import ./link
import ./radio { minute }
import ./station { flock, station_with }

const two_gates = Terms { allowance: 36_000, share: 9_000, active: [4, 5] }

fn need(rank: Size, airtime: link.Span) -> Need {
  Need { rank, cost: Cost { airtime, elapsed: airtime } }
}

test "a list waits for the hours that it needs, and speeds up once another is finished" {
  // Each gets 18 seconds an hour, and then the second gets 27.
  waits = time_to_finish(Ledger(), two_gates, [need(0, 36_000), need(1, 91_000)], 0)
  expect waits[0] == period + 36_000 and waits[1] == 4 * period + 2_000
}

test "a list that its reserve covers goes now, and any other waits for airtime to come back" {
  var ledger = Ledger()
  for i in 0..3 {
    expect ledger.book(Booking { gate: 5, start: 10 * minute * i, airtime: 9_000 }, 36_000)
  }

  now = 30 * minute
  expect time_to_finish(ledger, two_gates, [need(0, 9_000)], now)[0] == 9_000
  expect time_to_finish(ledger, two_gates, [need(1, 10_000)], now)[1] == 40 * minute + 19_000
}

type Milliseconds = Int where 1 <= it <= 1 << 40

test "no list is promised sooner than the allowance could carry it" (
  airtimes: [Milliseconds; 4],
  allowance: Allowance,
) {
  terms = Terms { allowance, share: shares.share_of(allowance, 6), active: [1, 2, 3, 4, 5] }
  waits = time_to_finish(Ledger(), terms, List.filled_by(4, i => need(i, airtimes[i])), 0)
  for rank, airtime in airtimes { expect waits[rank] >= (airtime - 1) / allowance * hour }
}

test "forecasts are within a third of how long the simulated lists take" {
  set_time_limit(120s)
  var station = station_with([2.0, 10.0, 19.0], seed: each(1, 2, 3))
  station.allowance = each(36_000, 360_000, hour)
  for id, size in [30_000, 12_000, 2_000] { station.state.set_list(u8(id), flock(size), 1) }

  // Most are within a tenth, but 20 attempts can misjudge what a tag costs by a quarter.
  while station.aired.count(it => it.gate == 2) < 20 { station.run_for(1_000) }

  // A gate that has just stalled has no forecast until its next call.
  while station.state.gates.all().to_list().any(((_, gate)) => not gate.is_answering()) {
    station.run_for(1_000)
  }

  began = station.now
  waits = station.state.forecast(station.allowance, began)
  for id in [0, 1, 2].sorted_by(id => waits[u8(id)]) {
    _ = station.finish(u8(id))
    expect 3 * (waits[u8(id)] - (station.now - began)).abs() <= station.now - began
  }
}
