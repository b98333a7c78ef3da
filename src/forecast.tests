import random
import ./frames { GateId, Report }
import ./ledger { Allowance, Booking }
import ./link
import ./radio { minute }
import ./schedule { Candidate }
import ./state { State }
import ./testing/fixtures { Distance, SmallAllowance, bare_call, flock }
import ./testing/station { Station, station_with }
import ./yards { Kilometres }

const two_gates = Terms { allowance: 36_000, share: 9_000, active: [4, 5] }

// These take 0.985 and 8.692 seconds.
const near = Setting { speed: :sf9, entries: 31 }
const distant = Setting { speed: :sf12, entries: 39 }

fn need(entries: EntryCount, setting: Setting, success_rate: F64 = 1.0) -> Need {
  outlook = Outlook { success_rate, waiting: 0.0 }
  Need { entries: entries, best: setting, next: setting, outlook, served_at: 0, is_stalled: false }
}

test "a list waits for the hours that it needs, and speeds up once another is finished" {
  // Each gets 18 fragments an hour, and then the second gets 27.
  waits = time_to_finish(
    Ledger(),
    two_gates,
    [need(36 * near.entries, near), need(91 * near.entries, near)],
    0,
  )
  expect waits[4] == period + near.airtime() + 35 * near.round_trip()
  expect waits[5] == 4 * (period + near.airtime()) + near.round_trip()
}

// Gate 5 has had 9 seconds at each of so many times, ten minutes apart.
fn ledger_with(bookings: Size) -> Ledger {
  var ledger = Ledger()
  for i in 0..bookings {
    expect ledger.book(Booking { gate: 5, start: 10 * minute * i, airtime: 9_000 }, 36_000)
  }

  ledger
}

test "a list that its reserve covers goes now, and any other waits for airtime to come back" {
  ledger = ledger_with(3)
  now = 30 * minute
  expect time_to_finish(ledger, two_gates, [need(9 * near.entries, near), none], now)[4]
    == 9 * near.round_trip()
  expect time_to_finish(ledger, two_gates, [none, need(10 * near.entries, near)], now)[5]
    == 40 * minute + 19_000 + near.round_trip()
}

test "a lost fragment or a probe costs a whole fragment's airtime" {
  // A gate that's alone in sending gets three of these an hour.
  entries = 3 * distant.entries
  (list, hours) = each(
    (need(entries, distant, success_rate: 0.9), 0),
    (need(entries, distant, success_rate: 0.5), 1),
    (need(entries, distant, success_rate: 0.2), 4),
    (need(distant.entries, distant, success_rate: 0.25), 1),
    (Need { ..need(entries, distant), next: Setting { ..distant, speed: :sf11 } }, 1),
  )
  expect time_to_finish(Ledger(), two_gates, [list, none], 0)[4] / period == hours
}

test "a stalled gate holds up no list that can go now, but is allowed for in later hours" {
  stalled = Need { ..need(10_000, near), is_stalled: true }
  (fragments, hours) = each((18, 0), (18 + 5 * 18, 5))
  waits = time_to_finish(
    ledger_with(1),
    two_gates,
    [stalled, need(fragments * near.entries, near)],
    minute,
  )
  expect waits[5] / period == hours
}

type ListSize = Int where 1 <= it <= frames.max_list_size

test "no list is promised sooner than the allowance could carry it" (
  lists: [(ListSize, Setting); 4],
  allowance: Allowance,
) {
  terms = Terms { allowance, share: shares.share_of(allowance, 6), active: [0, 1, 2, 3, 4] }
  needs = List.filled_by(5, i => lists.get(i).map(((entries, setting)) => need(entries, setting)))
  waits = time_to_finish(Ledger(), terms, needs, 0)
  for gate, (entries, setting) in lists {
    airtime = entries / setting.entries * setting.airtime()
    expect waits[u8(gate)] > min((airtime - 1) / allowance * hour, horizon)
  }
}

// ## Against the server's own scheduler

data Sender { entries: EntryCount, setting: Setting, served_at: Time = 0 }

// Sends the lists with no losses, and returns when each one was finished.
fn send_until(
  edit ledger: Ledger,
  terms: Terms,
  edit senders: [Sender],
  from: Time,
  until: Time,
) -> Map<GateId, Int> {
  var now = from, finished = Map<GateId, Int>()
  while now < until and senders.any(it => it.entries > 0) {
    var candidates = List<Candidate>()
    for rank, Sender { entries, setting, served_at } in senders {
      if entries == 0 { continue }
      candidates.push(Candidate {
        rank,
        setting: Setting { ..setting, entries: min(setting.entries, entries) },
        served_at,
      })
    }

    turn = schedule.book_turn(edit ledger, terms, candidates, now) else {
      now = [ledger.next_change(now), terms.next_release(now)].filter_map(it => it).min()
        else panic("something has been spent")
      continue
    }

    edit sender = senders[turn.rank]
    sender.served_at = now
    sender.entries -= turn.setting.entries
    now += turn.setting.round_trip()
    if sender.entries == 0 { finished[terms.active[turn.rank]] = now - from }
  }

  finished
}

fn needs_of(senders: [Sender]) -> List<Need?> {
  senders.map(it => if it.entries > 0 {
    some(Need { ..need(it.entries, it.setting), served_at: it.served_at })
  } else {
    none
  })
}

type KeptMinutes = Int where 0 <= it <= 105
type ShortList = Int where 0 <= it <= 400

test "with no losses, each list is forecast for just when the scheduler finishes it" (
  gates: [(Setting, ShortList, ShortList); 5],
  allowance: SmallAllowance,
  silent_gates: u8,
  minutes: u8,
  assured: [u16; 5]?,
  kept_minutes: [KeptMinutes; 3],
) {
  set_time_limit(120s)
  share = shares.share_of(allowance, 5 + silent_gates % 4)
  var ledger = Ledger(), senders = gates.map(((setting, entries, _)) => Sender { entries, setting })

  // The last two gates are silent at first, so their shares may have been lent out.
  now = Int(minutes) * minute
  _ = send_until(
    edit ledger,
    Terms { allowance, share, active: [9, 3, 5] },
    edit senders[..3],
    0,
    now,
  )
  for rank, (_, _, more) in gates { senders[rank].entries += more }

  var terms = Terms { allowance, share, active: [9, 3, 5, 0, 7] }
  if assured is some(amounts) {
    for rank, amount in amounts { terms.assured[terms.active[rank]] = amount }
  }

  terms.kept_shares = List.filled_by(silent_gates % 4, i => {
    shares.KeptShare { gate: u8(20 + i), kept_until: now + kept_minutes[i] * minute }
  })

  waits = time_to_finish(ledger, terms, needs_of(senders), now)
  expect waits == send_until(edit ledger, terms, edit senders, now, now + horizon)
}

test "lists that are too long to rehearse in full are forecast to within a twentieth" {
  set_time_limit(120s)
  allowance: Allowance = each(3_000, 12_000, 36_000, 100_000)
  terms = Terms { allowance, share: shares.share_of(allowance, 4), active: [0, 1, 2, 3] }
  var ledger = Ledger()
  var senders = [
    Sender { entries: 100_000, setting: Setting { speed: :sf7, entries: 5 } },
    Sender { entries: 40_000, setting: Setting { speed: :sf9, entries: 8 } },
    Sender { entries: 8_000, setting: Setting { speed: :sf12, entries: 2 } },
    Sender { entries: 0, setting: near },
  ]
  waits = time_to_finish(ledger, terms, needs_of(senders), 0)
  times = send_until(edit ledger, terms, edit senders, 0, horizon)
  for gate in terms.active[..3] { expect 20 * (waits[gate] - times[gate]).abs() <= times[gate] }
}

test "changes are forecast by those that are left, and the longer reports that answer them" {
  var state = State()
  state.set_list(1, flock(3_000), 1)
  state.hear(Report { gate: 1, list: 1, held: 3_000, sorts_by: 1 }, 0)
  state.set_list(1, flock(5_000), 2)
  gate = state.gates.get(1) else panic("it has called")
  held = each(0, 1_000, 2_000)
  state.hear(Report { gate: 1, list: 2, held, kind: :changes, sorts_by: 1 }, 0)

  rest = Need { ..need(2_001 - held, gate.link.best(hour)), outlook: gate.link.outlook(hour) }
  terms = state.terms(hour, 0)
  wait = state.forecast(hour, 0)[1]
  expect wait == time_to_finish(Ledger(), terms, [Need { ..rest, report_size: 12 }], 0)[1]
  expect wait > time_to_finish(Ledger(), terms, [rest], 0)[1]
}

// The gate is left with every other fragment lost, whatever their size.
test "a forecast allows 6 seconds for each fragment that it expects to be lost" (
  size: frames.FragmentEntries,
) {
  var state = State()
  for count in 0..40 {
    state.hear(bare_call(1), count * minute)
    state.set_list(1, flock(size), 1)
    sent = state.book_next(hour, count * minute) else panic("gate 1 is waiting")
    state.settle(sent, was_acknowledged: count % 2 == 1, hour)
  }

  state.set_list(1, flock(1, first: 1_001), 2)
  expect state.forecast(hour, 40 * minute)[1] > 5_000
}

// Sends gate 1 its next fragment, which is lost if it's every fourth. Returns when that's settled.
fn send_with_steady_losses(edit state: State, count: Size, now: Time) -> Time {
  sent = state.book_next(hour, now) else panic("gate 1 is waiting")
  is_lost = count % 4 == 3
  end = now + sent.setting.round_trip() + if is_lost { 6_000 } else { 0 }
  if not is_lost { state.hear(Report { gate: 1, list: 1, held: sent.end }, end) }
  state.settle(sent, not is_lost, hour)
  end
}

test "when most of the time goes in waiting for steady losses, a forecast is within a tenth" {
  var state = State(), now: Time = 0, count = 0
  state.hear(bare_call(1), now)
  state.set_list(1, flock(10_000), 1)
  var began = 0, wait = 0
  while state.deliveries.get(1)?.is_complete() == false {
    if count == 100 {
      began = now
      wait = state.forecast(hour, now)[1]
    }

    now = send_with_steady_losses(edit state, count, now)
    count += 1
  }

  expect 10 * (wait - (now - began)).abs() <= now - began
}

// ## Against the simulated station

data Outcome { forecast: Int, took: Int }

fn Outcome.is_within_a_third(self) -> Bool { 3 * (@forecast - @took).abs() <= @took }

fn Outcome.is_within_a_factor_of_two(self) -> Bool {
  @took <= 2 * @forecast and @forecast <= 2 * @took
}

// Forecasts three gates' long lists, and then sends them.
fn outcomes_of_run(allowance: Allowance, seed: u32) -> List<Outcome> {
  var station = station_with([2.0, 10.0, 19.0], seed)
  station.allowance = allowance
  for id, size in [30_000, 12_000, 2_000] { station.state.set_list(u8(id), flock(size), 1) }

  // Most are within a tenth, but 20 attempts can misjudge what a tag costs by a quarter.
  while station.aired.count(it => it.gate == 2) < 20 { station.run_for(1_000) }

  // A gate that has just stalled has no forecast until its next call.
  while station.state.gates.all().to_list().any(((_, gate)) => not gate.is_answering()) {
    station.run_for(1_000)
  }

  began = station.now
  waits = station.state.forecast(allowance, began)
  [0, 1, 2].sorted_by(id => waits[u8(id)]).map(id => {
    _ = station.finish(u8(id))
    Outcome { forecast: waits[u8(id)], took: station.now - began }
  })
}

// With no wait for airtime, most of the time goes on losses, which come in unforeseeable spells.
test "forecasts are within a third of the simulated times, or a factor of two with no limit" {
  set_time_limit(120s)
  allowance: Allowance = each(36_000, 360_000, hour)
  for outcome in outcomes_of_run(allowance, seed: each(1, 2, 3)) {
    expect if allowance == hour {
      outcome.is_within_a_factor_of_two()
    } else {
      outcome.is_within_a_third()
    }
  }
}

// README.md gives the figures.
test "even with no limit, most forecasts are within a third of the simulated times" {
  set_time_limit(480s)
  outcomes = List.filled_by(40, i => outcomes_of_run(hour, seed: u32(i + 1))).flat_map(it => it)
  expect outcomes.size == 120 and outcomes.count(it => it.is_within_a_third()) >= 84
  expect outcomes.count(it => it.is_within_a_factor_of_two()) >= 118
}

type UpTo3000Tags = Int where 1 <= it <= 3_000

// Whether the server would send the gate a fragment at that time, if the same gates stayed active
// and none of the others needed any more airtime.
fn could_send(station: Station, gate: GateId, time: Time) -> Bool {
  var state = copy station.state
  for id in state.terms(station.allowance, station.now).active {
    var report = bare_call(id)
    if state.deliveries.get(id) is some(it) {
      sorts_by = if id == gate { state.gates.get(id)?.sorts_by } else { some(it.list) }
      report = Report { gate: id, list: it.list, held: it.held, kind: it.kind, sorts_by }
    }

    for heard_at in station.now..=time by 10 * minute { state.hear(report, heard_at) }
  }

  state.book_next(station.allowance, time)?.gate == gate
}

fn expect_no_early_forecast(station: Station) {
  for gate, wait in station.state.forecast(station.allowance, station.now) {
    // After two hours, all of the airtime has come back.
    expect could_send(station, gate, station.now + min(wait, 2 * hour))
  }
}

test "no list is forecast to be complete before its next fragment could be sent" (
  gates: [(Distance, UpTo3000Tags); 4],
  allowance: SmallAllowance,
  seed: u32,
) {
  set_time_limit(120s)
  var station = station_with(gates.map(((distance, _)) => F64(distance)), seed)
  station.allowance = allowance
  for id, (_, size) in gates {
    station.state.set_list(u8(id), flock(size), 1)
    for pause in [1_000, minute, 25 * minute] {
      station.run_for(pause)
      expect_no_early_forecast(station)

      // A short list is the likeliest to seem to fit in what's left.
      for gate in 0..4 {
        for tags in [1, 2, 5, 11, 40] {
          var changed = copy station
          changed.state.set_list(u8(gate), flock(tags), 2)
          expect_no_early_forecast(changed)
        }
      }
    }
  }
}

type FewTags = Int where 1 <= it <= 300

test "a lone list isn't forecast sooner than it would be complete with no more losses" (
  distance: Distance,
  size: FewTags,
  idle_gates: u8,
  allowance: SmallAllowance,
  seed: u32,
) {
  set_time_limit(120s)
  var station = station_with([F64(distance)], seed)
  station.state.set_list(0, flock(300), 1)
  station.allowance = hour
  while station.aired.size < 8 { station.run_for(1) }

  // No frame is settled from here on, so the gate's setting stays as it is.
  var state = station.state, now: Time = 2 * hour, due: Int? = none
  state.set_list(0, flock(size, first: 1_001), 2)
  var held: frames.EntryCount = 0
  while held < size {
    for id in 0..=idle_gates % 4 { state.hear(Report { gate: id, list: 2, held }, now) }

    if due is none { due = now + state.forecast(allowance, now)[0] }
    expect due is some(time) and now <= time
    match state.book_next(allowance, now) {
      some(sent) => held = sent.end
      none => now = state.ledger.next_change(now) else panic("something has been spent")
    }
  }
}

// ## Lists that are forecast in under a minute and take over ten

// What a forecast takes to stay as it is.
data Conditions { losses: Size, lists: Size, terms: Terms, links: List<(Bool, radio.Speed)> }

fn conditions_at(station: Station) -> Conditions {
  gates = station.state.gates.all().to_list()
  Conditions {
    losses: station.losses,
    lists: station.state.deliveries.size(),
    terms: station.state.terms(station.allowance, station.now),
    links: gates.map(((_, gate)) => (gate.is_answering(), gate.link.best(station.allowance).speed)),
  }
}

type Promise = not_made | made(at: Time, conditions: Conditions) | broken

// Gives lists to two to six gates, ten minutes apart, and looks every ten seconds for six hours.
fn promises_in_run(allowance: Allowance, seed: u32) -> List<Promise> {
  var rng = random.new(seed)
  count = 2 + rng.below(5)
  var station = station_with(List.filled_by<Kilometres>(count, _ => F64(1 + rng.below(25))), seed)
  station.allowance = allowance
  var promises = List<Promise>()
  while station.now < 6 * hour {
    if promises.size < count and station.now >= promises.size * 10 * minute {
      station.state.set_list(u8(promises.size), flock(1 + rng.below(allowance / 30)), 1)
      promises.push(:not_made)
    }

    for gate, wait in station.state.forecast(allowance, station.now) {
      if wait < minute and promises[gate] is :not_made {
        promises[gate] = :made(station.now, conditions_at(station))
      }
    }

    for gate in 0..promises.size {
      if promises[gate] is :made(at, conditions)
          and station.now > at + 10 * minute
          and station.state.deliveries.get(u8(gate))?.is_complete() == false {
        expect conditions_at(station) != conditions
        promises[gate] = :broken
      }
    }

    station.run_for(10_000)
  }

  promises
}

// README.md gives the figure.
test "a list that's forecast in under a minute takes over ten only after a loss or a change" {
  set_time_limit(480s)
  allowance: Allowance = each(3_000, 12_000, 36_000)
  promises = List.filled_by(100, seed => promises_in_run(allowance, u32(seed))).flat_map(it => it)
  expect 100 * promises.count(it => it is :broken) <= 7 * promises.size
}
