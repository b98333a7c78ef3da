import ./frames { Report }
import ./link { Setting }
import ./radio { hour }
import ./testing/fixtures { bare_call, flock }
import ./testing/station { Station, station_with, switched_off }
import ./testing/status_table { Row, parse_status }

const noon = Moment.from_seconds(1_799_323_200)

test "the report has a line for each gate, whatever state it's in" {
  var state = State()
  now = 20 * minute
  state.hear(bare_call(4), 0)
  for gate in [1, 2, 30] { state.hear(bare_call(u8(gate)), now) }

  state.set_list(1, flock(20), 1)
  sent = state.book_next(36_000, now) else panic("gate 1 is waiting")
  state.hear(Report { gate: 1, list: 1, held: 20 }, now)
  state.settle(sent, true, 36_000)
  for gate in [2, 4, 5] { state.set_list(u8(gate), flock(5_000), 1) }

  expect report(state, 36_000, now, noon, has_gateway: true) == """
    spent 0.216s of 36.000s in the last hour, share 4.500s, spare 18.000s
    gate  state    speed  size  lost  hour    reserved  tags    changes  airtime  complete
    1     active   sf7    34    0/1   0.216s  4.284s    20/20   whole    0.216s   yes
    2     active   sf7    27    0/0   0.000s  4.500s    0/5000  whole    0.000s   in 7h03m, at 2027-01-07T19:02:41Z
    4     silent   sf7    27    0/0   0.000s  -         0/5000  whole    0.000s   not until it calls
    5     unheard  -      -     -     0.000s  -         0/5000  whole    0.000s   not until it calls
    30    active   sf7    27    0/0   0.000s  4.500s    -       -        -        -

    """
}

test "changes are counted as they arrive, and the list's tags only once they all have" {
  var state = State()
  state.set_list(1, flock(100), 1)
  state.hear(Report { gate: 1, list: 1, held: 100, sorts_by: 1 }, 0)
  state.set_list(1, flock(165), 2)
  (held, sorts_by, tags_shown, changes_shown) = each(
    (0, 1, "0/165", "0/65"),
    (1, 1, "0/165", "0/65"),
    (28, 1, "0/165", "27/65"),
    (66, 2, "165/165", "65/65"),
  )
  state.hear(Report { gate: 1, list: 2, held, kind: :changes, sorts_by: u32(sorts_by) }, 0)
  row = parse_status(report(state, 36_000, 0, noon, has_gateway: true)).row(1)
  expect row.tags == tags_shown and row.changes == changes_shown
}

test "a stalled gate's list isn't said to be seconds from complete" {
  var station = station_with([2.0])
  station.state.set_list(0, flock(1_000), 1)
  station.run_for(10_000)
  station.yards[0].distance = switched_off
  station.run_for(10 * minute)

  text = report(station.state, 36_000, station.now, noon, has_gateway: true)
  expect parse_status(text).row(0) is Row { state: "stalled", complete: "not until it calls", .. }
}

expect forecast_text(1_500, noon) == "in 2s, at 2027-01-07T12:00:02Z"
expect forecast_text(26 * hour + 1, noon) == "in 26h01m, at 2027-01-08T14:00:01Z"
expect forecast_text(1 << 60, noon) == "in over a year"

// ## Small allowances

fn setting_shown(station: Station) -> Setting {
  text = report(station.state, station.allowance, station.now, noon, has_gateway: false)
  row = parse_status(text).row(1)
  Setting {
    speed: radio.Speed.from_name(row.speed) else panic("that isn't a speed"),
    entries: row.size.to_int() else panic("that isn't a size"),
  }
}

test "with 3 seconds an hour, a gate at 20 km gets a setting that can be sent, and isn't wasteful" {
  set_time_limit(120s)
  var station = station_with([switched_off, 20.0], seed: each(1, 2, 3))
  station.allowance = 3_000
  station.state.set_list(1, flock(1_000), 1)
  while station.state.deliveries.get(1)?.is_complete() == false {
    station.run_for(20 * minute)
    expect setting_shown(station).airtime() <= 1_500
    expect station.aired.sum(it => it.airtime) < 550_000
  }
}
