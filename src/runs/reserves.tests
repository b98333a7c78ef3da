// Whole stations, in which a gate has to get its share while others come, go and are retired.
import ../frames { GateId, Report }
import ../radio { Time, hour, minute }
import ../shares
import ../state { State, delivery_to, setting_wanted_by }
import ../testing/fixtures { Distance, SmallAllowance, bare_call, busiest_hour, flock }
import ../testing/station { Station, station_with, switched_off }
import ../yards { Kilometres }

fn reserve_of(state: State, gate: GateId, now: Time) -> Int {
  terms = state.terms(36_000, now)
  rank = terms.active.find(gate) else panic("the gate isn't active")
  shares.budget(state.ledger, terms, now).reserved[rank]
}

test "a gate doesn't take the reserve of one that came back in the same millisecond" {
  var station = station_with([2.0])
  for gate in [9, 3] { station.state.hear(bare_call(u8(gate)), 0) }

  // While those two are silent, gate 0 leaves less than one share of the allowance.
  station.run_for(20 * minute)
  station.state.set_list(0, flock(3_200), 1)
  _ = station.finish(0)

  var state = station.state
  state.hear(bare_call(9), station.now)
  before = reserve_of(state, 9, station.now)
  state.hear(bare_call(3), station.now)
  expect 0 < before < 6_000 and reserve_of(state, 9, station.now) == before
}

test "a gate that first calls after the hour's airtime has gone waits an hour at most" {
  var station = station_with([24.0, switched_off])
  station.state.set_list(0, flock(10_000), 1)
  station.state.set_list(1, flock(800), 1)
  station.run_for(10 * minute)
  station.yards[1].distance = 2.0
  expect 45 * minute < station.finish(1) < hour
}

type FewGates = u8 where it < 5
type Minutes = Int where 1 <= it <= 40

// A gate starts or stops calling, and then some time passes.
type Moves = List<(FewGates, Minutes)> where it.size <= 8

fn come_and_go(edit station: Station, moves: Moves) {
  distances: [Kilometres; 5] = [24.0, 22.0, 20.0, 17.0, 13.0]
  for (gate, minutes) in moves {
    edit yard = station.yards[gate]
    yard.distance = if yard.distance == switched_off { distances[gate] } else { switched_off }
    station.run_for(minutes * minute)
  }
}

// A reserve is only as large as the allowance can cover, so the claims about reserves would hold
// even if gate 5 never had one. This looks at what goes on the air instead.
test "after an hour of being active, a gate gets its whole share at once, whoever comes and goes" (
  earlier: Moves,
  later: Moves,
  seed: u32,
) {
  var station = station_with(
    List.filled_by<Kilometres>(6, id => if id == 0 { 24.0 } else { switched_off }),
    seed,
  )
  for id in 0..5 { station.state.set_list(u8(id), flock(5_000), 1) }

  come_and_go(edit station, earlier)
  station.yards[5].distance = 1.0
  while not station.state.gates.has(5) { station.run_for(1) }

  due = station.now + hour + 20_000
  come_and_go(edit station, later)
  station.run_for(due - station.now)

  station.state.set_list(5, flock(5_000), 1)
  station.run_for(2 * minute)

  // With six gates a share is 3 seconds, and what's left of it may be too little for a frame.
  frame = setting_wanted_by(station.state, 5, 36_000) else panic("its list isn't finished")
  expect station.aired.sum(it => if it.gate == 5 { it.airtime } else { 0 }) + frame.airtime()
    > 3_000
  expect busiest_hour(station.aired) <= 36_000
}

test "distant gates' changes stay within the allowance, and out of a near gate's reserve" {
  var station = station_with([2.0, 22.0, 24.0], seed: each(1, 2, 3))
  for id in 0..3 { station.state.set_list(u8(id), flock(400), 1) }
  for id in 0..3 { _ = station.finish(u8(id)) }
  for id in 1..3 { station.state.set_list(u8(id), flock(1_000), 2) }

  began = station.now
  station.run_for(3 * hour)
  expect 18_000 < busiest_hour(station.aired.filter(it => it.start >= began)) <= 30_000

  station.state.set_list(0, flock(800), 2)
  expect station.finish(0) < minute
  for id, size in [800, 1_000, 1_000] {
    _ = station.finish(u8(id))
    expect station.yards[id].sorting_by == flock(size)
    expect delivery_to(station.state, u8(id)).total_changes() == size - 400
  }

  expect busiest_hour(station.aired) <= 36_000
}

// ## Retiring

// Gate 2 takes its share and all that's spare, so that just the others' shares are left.
fn station_with_nothing_spare(gates: Size) -> Station {
  var station = station_with(List.filled<Kilometres>(gates, 1.0))
  station.run_for(5 * minute)
  station.state.set_list(2, flock(10_000), 1)
  station.run_for(5 * minute)
  station
}

fn Station.retire(edit self, gate: GateId) {
  @yards[gate].distance = switched_off
  @state.retire(gate, u32(@now), @allowance, @now)
}

test "a share that grows when a gate is retired isn't filled from another gate's reserve" {
  var station = station_with_nothing_spare(3)
  station.retire(2)
  expect station.state.terms(36_000, station.now).share == 9_000
  station.state.set_list(0, flock(10_000), 1)
  station.run_for(5 * minute)

  // These take nearly all of the 6 seconds that it had.
  station.state.set_list(1, flock(560), 1)
  expect station.finish(1) < minute and busiest_hour(station.aired) <= 36_000
}

test "gates that are retired in turn reduce no reserve, and the larger shares come within an hour" {
  var station = station_with_nothing_spare(6)
  for gate in each<List<GateId>>([2, 0, 4, 3], [0, 3, 4, 2]) {
    had = [1, 5].map(id => reserve_of(station.state, u8(id), station.now))
    station.retire(gate)
    for at, id in [1, 5] {
      expect reserve_of(station.state, u8(id), station.now) >= had[at] >= 3_000
    }
  }

  station.run_for(hour)
  for id in [1, 5] {
    expect reserve_of(station.state, u8(id), station.now) == 9_000
  }
}

test "a gate that comes back is no longer assured of what it had at a retirement" {
  var station = station_with([1.0, 1.0, 1.0, 1.0])
  station.run_for(5 * minute)
  station.retire(3)
  station.yards[0].distance = switched_off
  station.run_for(20 * minute)
  station.state.set_list(2, flock(10_000), 1)
  station.run_for(5 * minute)

  station.state.hear(bare_call(0), station.now)
  expect reserve_of(station.state, 1, station.now) == 6_000
}

// ## Gates that seldom call

type Gap = Int where 16 <= it <= 115

// Gate 0 is near, and calls after each gap. The others would take all the airtime that there is.
test "a gate that calls within every two hours is sent its share, whoever else is waiting" (
  gaps: [Gap; 3],
  distances: [Distance; 2],
  allowance: SmallAllowance,
  seed: u32,
) {
  set_time_limit(120s)
  var station = station_with([1.0, F64(distances[0]), F64(distances[1])], seed)
  station.allowance = allowance
  station.quiet = [0]
  station.state.hear(bare_call(0), 0)
  for id in 1..3 { station.state.set_list(u8(id), flock(50_000), 1) }

  // Its share has been lent out by the time that it has a list, and that takes an hour to come
  // back.
  station.run_for(16 * minute)
  station.state.set_list(0, flock(50_000), 1)
  due = station.now + hour + 20_000
  var called_at = 0
  for gap in gaps {
    station.run_for(called_at + gap * minute - station.now)
    called_at = station.now
    held = station.state.deliveries.get(0)?.held else 0
    station.state.hear(Report { gate: 0, list: 1, held }, called_at)
    station.run_for(5 * minute)

    had = station.aired.sum(it => {
      if it.gate == 0 and it.start + hour + 20_000 > called_at { it.airtime } else { 0 }
    })

    if called_at >= due and setting_wanted_by(station.state, 0, allowance) is some(next) {
      expect had + next.airtime() > allowance / 6
    }
  }

  expect busiest_hour(station.aired) <= allowance
}

test "what's kept for a silent gate comes out of the spare airtime, and no active gate's reserve" {
  var station = station_with([1.0, 1.0, 1.0])
  station.run_for(5 * minute)
  station.quiet = [0]
  station.run_for(16 * minute)

  // That leaves all of the spare airtime, less than a share of it, or none.
  station.state.set_list(2, flock(each(1, 2_700, 10_000)), 1)
  station.run_for(5 * minute)
  before =
    shares.budget(station.state.ledger, station.state.terms(36_000, station.now), station.now)
  station.state.set_list(0, flock(100), 1)
  after = shares.budget(station.state.ledger, station.state.terms(36_000, station.now), station.now)
  expect after.reserved == before.reserved and after.spare == max(before.spare - 6_000, 0)
}
