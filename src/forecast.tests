import random
import ./frames { GateId, Report }
import ./ledger { Allowance, Booking }
import ./link
import ./radio { minute }
import ./station { Station, flock, station_with }
import ./yards { Kilometres }

const two_gates = Terms { allowance: 36_000, share: 9_000, active: [4, 5] }

fn need(rank: Size, airtime: link.Span) -> Need {
  Need { rank, cost: Cost { airtime, elapsed: airtime } }
}

test "a list waits for the hours that it needs, and speeds up once another is finished" {
  // Each gets 18 seconds an hour, and then the second gets 27.
  waits = time_to_finish(Ledger(), two_gates, [need(0, 36_000), need(1, 91_000)], 0)
  expect waits[0] == period + 36_000 and waits[1] == 4 * period + 2_000
}

test "a list that its reserve covers goes now, and any other waits for airtime to come back" {
  var ledger = Ledger()
  for i in 0..3 {
    expect ledger.book(Booking { gate: 5, start: 10 * minute * i, airtime: 9_000 }, 36_000)
  }

  now = 30 * minute
  expect time_to_finish(ledger, two_gates, [need(0, 9_000)], now)[0] == 9_000
  expect time_to_finish(ledger, two_gates, [need(1, 10_000)], now)[1] == 40 * minute + 19_000
}

type Milliseconds = Int where 1 <= it <= 1 << 40

test "no list is promised sooner than the allowance could carry it" (
  airtimes: [Milliseconds; 4],
  allowance: Allowance,
) {
  terms = Terms { allowance, share: shares.share_of(allowance, 6), active: [1, 2, 3, 4, 5] }
  waits = time_to_finish(Ledger(), terms, List.filled_by(4, i => need(i, airtimes[i])), 0)
  for rank, airtime in airtimes { expect waits[rank] >= (airtime - 1) / allowance * hour }
}

test "forecasts are within a third of how long the simulated lists take" {
  set_time_limit(120s)
  var station = station_with([2.0, 10.0, 19.0], seed: each(1, 2, 3))
  station.allowance = each(36_000, 360_000, hour)
  for id, size in [30_000, 12_000, 2_000] { station.state.set_list(u8(id), flock(size), 1) }

  // Most are within a tenth, but 20 attempts can misjudge what a tag costs by a quarter.
  while station.aired.count(it => it.gate == 2) < 20 { station.run_for(1_000) }

  // A gate that has just stalled has no forecast until its next call.
  while station.state.gates.all().to_list().any(((_, gate)) => not gate.is_answering()) {
    station.run_for(1_000)
  }

  began = station.now
  waits = station.state.forecast(station.allowance, began)
  for id in [0, 1, 2].sorted_by(id => waits[u8(id)]) {
    _ = station.finish(u8(id))
    expect 3 * (waits[u8(id)] - (station.now - began)).abs() <= station.now - began
  }
}

// ## Whole fragments

type Distance = Int where 1 <= it <= 25
type FlockSize = Int where 1 <= it <= 3_000
type SmallAllowance = Int where 3_000 <= it <= 36_000

// Whether the server would send the gate a fragment at that time, if the same gates stayed active
// and none of the others needed any more airtime.
fn could_send(station: Station, gate: GateId, time: Time) -> Bool {
  var state = copy station.state
  for id in state.terms(station.allowance, station.now).active {
    delivery = state.deliveries.get(id)
    held = (if id == gate { delivery?.held } else { delivery?.total }) else 0
    for heard_at in station.now..=time by 10 * minute {
      state.hear(Report { gate: id, list: delivery?.list else 0, held }, heard_at)
    }
  }

  state.book_next(station.allowance, time)?.gate == gate
}

fn expect_no_early_forecast(station: Station) {
  for gate, wait in station.state.forecast(station.allowance, station.now) {
    // After two hours, all of the airtime has come back.
    expect could_send(station, gate, station.now + min(wait, 2 * hour))
  }
}

test "no list is forecast to be complete before its next fragment could be sent" (
  gates: [(Distance, FlockSize); 4],
  allowance: SmallAllowance,
  seed: u32,
) {
  set_time_limit(120s)
  var station = station_with(gates.map(((distance, _)) => F64(distance)), seed)
  station.allowance = allowance
  for id, (_, size) in gates {
    station.state.set_list(u8(id), flock(size), 1)
    for pause in [1_000, minute, 25 * minute] {
      station.run_for(pause)
      expect_no_early_forecast(station)

      // A short list is the likeliest to seem to fit in what's left.
      for gate in 0..4 {
        for tags in [1, 2, 5, 11, 40] {
          var changed = copy station
          changed.state.set_list(u8(gate), flock(tags), 2)
          expect_no_early_forecast(changed)
        }
      }
    }
  }
}

type FewTags = Int where 1 <= it <= 300

test "a lone list isn't forecast sooner than it would be complete with no more losses" (
  distance: Distance,
  size: FewTags,
  idle_gates: u8,
  allowance: SmallAllowance,
  seed: u32,
) {
  set_time_limit(120s)
  var station = station_with([F64(distance)], seed)
  station.state.set_list(0, flock(300), 1)
  station.allowance = hour
  while station.aired.size < 8 { station.run_for(1) }

  // No frame is settled from here on, so the gate's setting stays as it is.
  var state = station.state, now: Time = 2 * hour, due: Int? = none
  state.set_list(0, flock(size, first: 1), 2)
  var held: frames.TagCount = 0
  while held < size {
    for id in 0..=idle_gates % 4 { state.hear(Report { gate: id, list: 2, held }, now) }

    if due is none { due = now + state.forecast(allowance, now)[0] }
    expect due is some(time) and now <= time
    match state.book_next(allowance, now) {
      some(sent) => held = sent.end
      none => now = state.ledger.next_change(now) else panic("something has been spent")
    }
  }
}
