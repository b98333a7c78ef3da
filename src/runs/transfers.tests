// Whole stations, in which every list has to arrive intact and in good time.
import ../radio { hour, minute }
import ../state { delivery_to, setting_wanted_by }
import ../testing/fixtures { Distance, SmallAllowance, busiest_hour, flock }
import ../testing/station { Station, station_with, switched_off }
import ../yards { Kilometres }

type UpTo150Tags = Int where 1 <= it <= 150

test "near and distant gates all get their lists intact, within the allowance" (
  gates: [(Distance, UpTo150Tags); 3],
  seed: u32,
) {
  var station = station_with(gates.map(((distance, _)) => F64(distance)), seed)
  station.allowance = 20_000
  for id, (_, size) in gates {
    station.state.set_list(u8(id), flock(size, first: 1_000 * id), seed)
  }

  for id, (_, size) in gates {
    _ = station.finish(u8(id))
    expect station.yards[id].sorting_by == flock(size, first: 1_000 * id)
  }

  expect busiest_hour(station.aired) <= 20_000
}

test "a distant gate's long list doesn't hold up a near gate's short one" {
  var station = station_with(each([2.0, 24.0], [2.0, 24.0, 26.0]))
  for id in 1..station.yards.size { station.state.set_list(u8(id), flock(10_000), 1) }

  station.run_for(each(20 * minute, 3 * hour))
  station.state.set_list(0, flock(400), 1)
  expect station.finish(0) < minute
  expect 24_000 < busiest_hour(station.aired) <= 36_000
}

test "gates that all have long lists get much the same airtime, and use nearly all of it" {
  var station = station_with([2.0, 12.0, 23.0])
  for id in 0..3 { station.state.set_list(u8(id), flock(50_000), 1) }

  station.run_for(8 * hour)
  for id in 0..3 {
    expect 80_000 < delivery_to(station.state, u8(id)).airtime < 112_000
  }

  expect busiest_hour(station.aired) <= 36_000
}

test "a distant gate isn't starved when the shares are too small for even one of its frames" {
  var station = station_with(List.filled_by<Kilometres>(20, i => if i == 0 { 22.0 } else { 2.0 }))
  station.state.set_list(0, flock(60), 1)
  station.state.set_list(1, flock(100_000), 1)
  expect station.finish(0) < 6 * hour
}

test "no distant gate goes for a day without a frame while the others get one each hour" {
  var station = station_with(List.filled_by<Kilometres>(14, i => if i < 10 { 22.0 } else { 2.0 }))
  for id in 0..10 { station.state.set_list(u8(id), flock(5_000), 1) }

  station.run_for(36 * hour)
  served = Set.of(station.aired.filter(it => it.start > 12 * hour).map(it => it.gate))
  expect served.size == 10
}

// At worst a gate's own airtime has to come back, and then each of the others takes an hour's
// spare.
test "however small the shares are, each of five gates gets a frame in every six hours" (
  distances: [Distance; 5],
  allowance: SmallAllowance,
  idle_gates: u8,
  seed: u32,
) {
  set_time_limit(120s)
  var station = station_with(
    List.filled_by<Kilometres>(5 + idle_gates % 16, i => F64(distances.get(i) else 1)),
    seed,
  )
  station.allowance = allowance
  for id in 0..5 { station.state.set_list(u8(id), flock(50_000), 1) }

  station.run_for(9 * hour)
  for id in 0..5 {
    times = [0] + station.aired.filter(it => it.gate == id).map(it => Int(it.start)) + [9 * hour]
    for i in 1..times.size { expect times[i] - times[i - 1] < 6 * hour }
  }
}

test "a list that's replaced partway is never mixed with the new one" {
  var station = station_with([17.0])
  station.state.set_list(0, flock(300), 1)
  station.run_for(minute)
  expect 0 < delivery_to(station.state, 0).held < 300

  station.state.set_list(0, flock(300, first: 1_001), 1)
  _ = station.finish(0)
  expect station.yards[0].sorting_by == flock(300, first: 1_001)
}

test "a gate that stops answering costs five frames, and its list goes on when it's back" {
  var station = station_with([2.0])
  station.run_for(10_000)
  station.yards[0].distance = switched_off
  station.state.set_list(0, flock(100), 1)
  station.run_for(hour)
  expect station.aired.size == 5

  station.yards[0].distance = 2.0
  _ = station.finish(0)
  expect station.yards[0].sorting_by == flock(100)
}

// ## The size of a distant gate's fragments

// Gate 1 is so far away, and the others are at 1 km.
fn station_with_distant_gate(distance: Kilometres, gates: Size, seed: u32) -> Station {
  station_with(List.filled_by<Kilometres>(gates, id => if id == 1 { distance } else { 1.0 }), seed)
}

test "1,000 tags reach a gate at 22 km within 36 hours, among 6 to 14 gates that have no lists" {
  set_time_limit(120s)
  var station = station_with_distant_gate(22.0, gates: each(6, 10, 12, 13, 14), seed: each(1, 2, 3))
  station.state.set_list(1, flock(1_000), 1)
  expect station.finish(1) < 36 * hour and delivery_to(station.state, 1).airtime < 550_000
}

test "a gate that waits alone is sent fragments of the size that it needs, whatever its share" (
  distance: Distance,
  idle_gates: u8,
  allowance: SmallAllowance,
  seed: u32,
) {
  set_time_limit(120s)
  var station = station_with_distant_gate(F64(distance), gates: 2 + idle_gates % 16, seed)
  station.allowance = allowance
  station.state.set_list(1, flock(50_000), 1)
  while station.now < 4 * hour {
    station.hear_calls()  // A call can make a try at the gate's old speed due.
    wanted = setting_wanted_by(station.state, 1, allowance)
    frames_before = station.aired.size
    station.run_for(1)
    if station.aired.get(frames_before) is some(frame) and wanted is some(setting) {
      expect frame.airtime == setting.airtime()
    }
  }
}
