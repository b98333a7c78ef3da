import random
import ./radio { hour, minute }
import ./testing/fixtures { Distance, SmallAllowance, bare_call, busiest_hour, flock }
import ./testing/station { Station, station_with, switched_off }
import ./yards

fn delivery_to(state: State, gate: GateId) -> Delivery {
  state.deliveries.get(gate) else panic("the gate has no list")
}

test "a list is complete only while its gate says that it holds all of that list" {
  var state = State {}
  state.set_list(1, [10, 11, 12], random_number: 50)
  state.hear(Report { gate: 2, list: 50, held: 3 }, 0)
  state.hear(each(Report { gate: 1, list: 49, held: 3 }, Report { gate: 1, list: 50, held: 4 }), 0)
  expect delivery_to(state, 1).held == 0

  state.hear(Report { gate: 1, list: 50, held: 3 }, 0)
  expect delivery_to(state, 1).is_complete()

  // The gate has lost its memory.
  state.hear(bare_call(1), 0)
  expect delivery_to(state, 1).entries_left() == 3
}

test "the same list keeps its progress, and a different one starts afresh under another number" {
  var state = State {}
  state.set_list(1, [10, 11, 12], random_number: 50)
  state.hear(Report { gate: 1, list: 50, held: 2 }, 0)
  state.set_list(1, [10, 11, 12], random_number: 90)
  expect delivery_to(state, 1).list == 50 and delivery_to(state, 1).held == 2

  state.set_list(1, [10, 11, 13], random_number: 50)
  expect delivery_to(state, 1) == Delivery(51, 3)
}

test "the same tags in another order change nothing, whether or not the list is finished" {
  var state = State {}
  state.set_list(1, [11, 12, 10], random_number: 50)
  state.hear(Report { gate: 1, list: 50, held: each(0, 2, 3) }, 0)
  before = copy state
  state.set_list(1, each([10, 11, 12], [12, 11, 10]), random_number: 90)
  expect state.lists.get(1) == before.lists.get(1)
  expect delivery_to(state, 1) == delivery_to(before, 1)
}

// Gate 1 has finished this as list 50.
fn state_with_list(tags: [Tag]) -> State {
  var state = State {}
  state.set_list(1, tags, random_number: 50)
  state.hear(Report { gate: 1, list: 50, held: tags.size, sorts_by: 50 }, 0)
  state
}

test "changes are counted from the finished list, however many unfinished ones follow it" {
  var state = state_with_list([12, 10, 11])
  expect state.lists.get(1)?.changes is none
  state.set_list(1, [10, 11, 12, 13], random_number: 60)
  state.set_list(1, [20], random_number: 70)
  state.set_list(1, [14, 12, 11], random_number: 80)
  expect state.lists.get(1)?.changes == Changes { base: 50, tags: [10, 14] }

  // Nothing is kept of the lists before that one.
  state.hear(Report { gate: 1, list: 80, held: 3, sorts_by: 80 }, 0)
  state.set_list(1, [11, 12], random_number: 90)
  expect state.lists.get(1)
    == TagList { number: 90, tags: [11, 12], changes: Changes { base: 80, tags: [14] } }
}

test "a new list doesn't get a number that its gate is known to have had" {
  var state = state_with_list([10])
  state.set_list(1, [11], random_number: 50)
  state.hear(Report { gate: 1, list: 52, held: 1, sorts_by: 52 }, 0)
  state.set_list(1, [10], random_number: 50)
  expect delivery_to(state, 1).list == 53
}

fn next_frame(edit state: State, now: Time, allowance: Allowance = 36_000) -> Frame? {
  frames.decode_frame((try state.book_next(allowance, now)).frame)
}

test "the gate's last report decides between changes and the whole list" {
  var state = state_with_list([10, 11, 12])
  state.set_list(1, [10, 11, 12, 13, 14], random_number: 60)
  steps: List<(Report, Kind, List<Tag>)> = [
    (Report { gate: 1, list: 50, held: 3, sorts_by: 50 }, :changes, [50, 13, 14]),
    (Report { gate: 1, list: 60, held: 2, kind: :changes, sorts_by: 50 }, :changes, [14]),
    (
      Report { gate: 1, list: 60, held: 2, kind: :changes, sorts_by: 49 },
      :whole,
      [10, 11, 12, 13, 14],
    ),
    (Report { gate: 1, list: 60, held: 3 }, :whole, [13, 14]),
    (Report { gate: 1, list: 60, held: 2, sorts_by: 50 }, :changes, [50, 13, 14]),
    // Holding all of the changes isn't enough, if the gate hasn't taken them.
    (Report { gate: 1, list: 60, held: 3, kind: :changes, sorts_by: 50 }, :changes, [50, 13, 14]),
  ]

  for index, (report, kind, entries) in steps {
    state.hear(report, index * minute)
    frame = next_frame(edit state, index * minute) else panic("the list isn't complete")
    expect frame.kind == kind and frame.fragment.tags == entries
  }
}

// These rows have only the fields that were saved before there were changes.
test "an older list carries on in its own order, or has changes counted from it once it's finished" {
  var state = State {}
  state.lists.put(1, TagList { number: 50, tags: [12, 11, 10] })
  state.deliveries.put(1, Delivery(50, 3))
  state.hear(Report { gate: 1, list: 50, held: 1 }, 0)
  state.set_list(1, [10, 11, 12], random_number: 60)
  expect next_frame(edit state, 0)?.fragment.tags == [11, 10]

  state.hear(Report { gate: 1, list: 50, held: 3 }, minute)
  state.set_list(1, [10, 11], random_number: 60)
  state.hear(Report { gate: 1, list: 50, held: 3, sorts_by: 50 }, minute)
  expect next_frame(edit state, minute)?.fragment.tags == [50, 12]
}

test "a fragment isn't acknowledged by as many entries of the other kind" {
  var state = state_with_list([10, 11, 12])
  state.set_list(1, [10, 11, 12, 13], random_number: 60)
  sent = state.book_next(36_000, 0) else panic("gate 1 is waiting")
  expect not sent.is_acknowledged_by(Report { gate: 1, list: 60, held: 2, sorts_by: 50 })
  expect sent.is_acknowledged_by(Report { gate: 1, list: 60, held: 4, sorts_by: 60 })
}

// ## Retiring

test "a retired gate's calls and list are forgotten, but not its airtime or another gate's list" {
  var state = state_with_list([10, 11, 12])
  state.set_list(2, flock(100), random_number: 60)
  state.hear(Report { gate: 2, list: 60, held: 5 }, 0)
  sent = state.book_next(36_000, 0) else panic("gate 2 is waiting")
  before = copy state
  state.retire(2, 7, 36_000, 0)

  expect state.gates.all().keys() == [1] and state.deliveries.all().keys() == [1]
  expect state.lists.all().to_list() == before.lists.all().to_list()[..1]
  expect delivery_to(state, 1) == delivery_to(before, 1)
  expect state.terms(36_000, 0).share == 18_000 and state.ledger.spent(0) == sent.setting.airtime()
  expect state.book_next(36_000, minute) is none
}

test "a frame that's on its way when its gate is retired counts for no gate" {
  var state = state_with_list([10])
  state.set_list(1, [11], random_number: 60)
  sent = state.book_next(36_000, 0) else panic("gate 1 is waiting")
  state.retire(1, 7, 36_000, 0)
  if each(false, true) { state.hear(bare_call(1), 0) }
  gate = state.gates.get(1)
  state.settle(sent, was_acknowledged: each(false, true), 36_000)
  expect state.gates.get(1) == gate
}

test "a new gate under a retired number has its own losses counted" {
  var state = state_with_list([10])
  state.retire(1, 7, 36_000, 0)
  state.hear(bare_call(1), 0)
  state.set_list(1, [11], random_number: 60)
  sent = state.book_next(36_000, 0) else panic("gate 1 is waiting")
  state.settle(sent, was_acknowledged: false, 36_000)
  expect state.gates.get(1)?.misses == 1
}

// ## The rules of every save

fn rule_broken_by(change: fn(edit State)) -> Text? {
  var before = State {}
  before.set_list(1, [10, 11, 12], random_number: 50)
  before.hear(bare_call(1), minute)
  expect before.book_next(36_000, minute) is not none

  var after = copy before, tx = saved_state.fake_tx("", Moment.epoch())
  change(edit after)
  saved_state.run_rules(before, after, edit tx)
  tx.broken_rule.map(rule => "{rule.text()}")
}

test "each rule refuses a change that breaks it" {
  expect rule_broken_by((edit state) => state.set_list(1, [10, 11], 0)) is none
  expect rule_broken_by((edit state) => state.now -= 1) == "the radio's clock never goes back"
  expect rule_broken_by((edit state) => state.ledger = Ledger())
    == "airtime that still counts is never forgotten"
  expect rule_broken_by((edit state) => state.lists.put(1, TagList { number: 50, tags: [7, 8, 9] }))
    == "a list's tags never change under the same number"
  expect rule_broken_by((edit state) => state.lists.remove(1))
    == "a list is only ever replaced, or retired with its gate"
  expect rule_broken_by((edit state) => state.retire(1, 7, 36_000, minute)) is none
  expect rule_broken_by((edit state) => {
    state.gates.remove(1)
    state.deliveries.remove(1)
    state.lists.remove(1)
  }) == "a list is only ever replaced, or retired with its gate"

  expect rule_broken_by((edit state) => state.lists.put(1, TagList { number: 51, tags: [7, 8, 9] }))
    == "a delivery stays in step with its gate's list"
  expect rule_broken_by((edit state) => state.deliveries.put(each(1, 2), Delivery(50, 2)))
    == "a delivery stays in step with its gate's list"
}

// ## Whole transfers

type UpTo150Tags = Int where 1 <= it <= 150

test "near and distant gates all get their lists intact, within the allowance" (
  gates: [(Distance, UpTo150Tags); 3],
  seed: u32,
) {
  var station = station_with(gates.map(((distance, _)) => F64(distance)), seed)
  station.allowance = 20_000
  for id, (_, size) in gates {
    station.state.set_list(u8(id), flock(size, first: 1_000 * id), seed)
  }

  for id, (_, size) in gates {
    _ = station.finish(u8(id))
    expect station.yards[id].sorting_by == flock(size, first: 1_000 * id)
  }

  expect busiest_hour(station.aired) <= 20_000
}

test "a distant gate's long list doesn't hold up a near gate's short one" {
  var station = station_with(each([2.0, 24.0], [2.0, 24.0, 26.0]))
  for id in 1..station.yards.size { station.state.set_list(u8(id), flock(10_000), 1) }

  station.run_for(each(20 * minute, 3 * hour))
  station.state.set_list(0, flock(400), 1)
  expect station.finish(0) < minute
  expect 24_000 < busiest_hour(station.aired) <= 36_000
}

test "gates that all have long lists get much the same airtime, and use nearly all of it" {
  var station = station_with([2.0, 12.0, 23.0])
  for id in 0..3 { station.state.set_list(u8(id), flock(50_000), 1) }

  station.run_for(8 * hour)
  for id in 0..3 {
    expect 80_000 < delivery_to(station.state, u8(id)).airtime < 112_000
  }

  expect busiest_hour(station.aired) <= 36_000
}

test "a distant gate isn't starved when the shares are too small for even one of its frames" {
  var station =
    station_with(List.filled_by<yards.Kilometres>(20, i => if i == 0 { 22.0 } else { 2.0 }))
  station.state.set_list(0, flock(60), 1)
  station.state.set_list(1, flock(100_000), 1)
  expect station.finish(0) < 6 * hour
}

test "no distant gate goes for a day without a frame while the others get one each hour" {
  var station =
    station_with(List.filled_by<yards.Kilometres>(14, i => if i < 10 { 22.0 } else { 2.0 }))
  for id in 0..10 { station.state.set_list(u8(id), flock(5_000), 1) }

  station.run_for(36 * hour)
  served = Set.of(station.aired.filter(it => it.start > 12 * hour).map(it => it.gate))
  expect served.size == 10
}

// At worst a gate's own airtime has to come back, and then each of the others takes an hour's
// spare.
test "however small the shares are, each of five gates gets a frame in every six hours" (
  distances: [Distance; 5],
  allowance: SmallAllowance,
  idle_gates: u8,
  seed: u32,
) {
  set_time_limit(120s)
  var station = station_with(
    List.filled_by<yards.Kilometres>(5 + idle_gates % 16, i => F64(distances.get(i) else 1)),
    seed,
  )
  station.allowance = allowance
  for id in 0..5 { station.state.set_list(u8(id), flock(50_000), 1) }

  station.run_for(9 * hour)
  for id in 0..5 {
    times = [0] + station.aired.filter(it => it.gate == id).map(it => Int(it.start)) + [9 * hour]
    for i in 1..times.size { expect times[i] - times[i - 1] < 6 * hour }
  }
}

test "a list that's replaced partway is never mixed with the new one" {
  var station = station_with([17.0])
  station.state.set_list(0, flock(300), 1)
  station.run_for(minute)
  expect 0 < delivery_to(station.state, 0).held < 300

  station.state.set_list(0, flock(300, first: 1_001), 1)
  _ = station.finish(0)
  expect station.yards[0].sorting_by == flock(300, first: 1_001)
}

test "after a backup is restored, a new list isn't taken for the one that its gate holds" {
  var station = station_with([2.0])
  station.state.set_list(0, flock(50), 100)
  backup = copy station.state
  station.state.set_list(0, flock(50, first: 1_001), 200)
  _ = station.finish(0)

  station.state = backup
  station.state.set_list(0, flock(50, first: 2_001), 300)
  _ = station.finish(0)
  expect station.yards[0].sorting_by == flock(50, first: 2_001)
}

// Lists come in just two lengths, since a gate can tell lists apart by their lengths too.
data Round { is_long: Bool, is_finished: Bool, ends_with: Mishap? }
type Mishap = restored(backup: u8) | wiped | gate_reset
type Rounds = List<Round> where it.size <= 8

test "a finished list is the one that was sent, whatever the server or its gate has forgotten" (
  rounds: Rounds,
  seed: u32,
) {
  var station = station_with([2.0], seed), rng = random.new(seed), backups = List<State>()
  for index, round in rounds {
    tags = flock(if round.is_long { 80 } else { 50 }, first: 100 * index)
    station.state.set_list(0, tags, u32(rng.below(1 << 32)))
    if round.is_finished {
      _ = station.finish(0)
      expect station.yards[0].sorting_by == tags
    } else {
      station.run_for(1)
    }

    backups.push(copy station.state)
    match round.ends_with {
      some(:restored(backup)) => station.state = copy backups[backup % backups.size]
      some(:wiped) => station.state = State()
      some(:gate_reset) => station.yards[0] = yards.Yard(0, 2.0, seed)
      none => {}
    }
  }
}

test "a gate that stops answering costs five frames, and its list goes on when it's back" {
  var station = station_with([2.0])
  station.run_for(10_000)
  station.yards[0].distance = switched_off
  station.state.set_list(0, flock(100), 1)
  station.run_for(hour)
  expect station.aired.size == 5

  station.yards[0].distance = 2.0
  _ = station.finish(0)
  expect station.yards[0].sorting_by == flock(100)
}

// ## Changes, whatever goes wrong

type Fate = arrives | frame_lost | answer_lost

// A list has each of eight mobs whose bit is set, so lists often overlap or come back.
type Event =
  | list(mobs: u8)
  | swap_mob(u8)
  | frame(Fate, entries: frames.FragmentTags)
  | late_report(u8)
  | calls
  | catches_up
  | mishap(Mishap)

type Events = List<Event> where it.size <= 24

fn tags_in(mobs: u8) -> List<Tag> {
  flock(90).filter(tag => tag % 9 == 8 or (mobs & (1 << (tag % 9))) != 0)
}

// One gate and its server, and the test's own record of what has passed between them.
data Trial {
  rng: random.Rng,
  state: State = State(),
  yard: yards.Yard = yards.Yard(0, 1.0, 1),
  now: Time = 0,
  mobs: u8 = 0,
  latest: List<Tag>? = none,
  lists: List<List<Tag>> = [[]],
  reports: List<(Report, List<Tag>)> = [],  // With what the gate sorted by then.
  reports_before_mishap: Size = 0,
  backups: List<(State, List<Tag>?)> = [],
  // The server's last word from the gate was said before one of them lost its memory.
  is_in_doubt: Bool = false,
}

fn Trial.send_list(edit self, mobs: u8) {
  @mobs = mobs
  var tags = tags_in(mobs)
  @latest = tags
  @lists.push(tags)
  @rng.shuffle(edit tags)
  @state.set_list(0, tags, u32(@rng.below(1 << 32)))
}

fn Trial.pass_on(edit self, report: Report?, is_lost: Bool = false) {
  sent = report else return
  @reports.push((sent, @yard.sorting_by))
  if is_lost { return }
  @state.hear(sent, @now)
  @is_in_doubt = false
}

// The frame is cut down to so many entries, as another setting would have it.
fn Trial.send_frame(edit self, fate: Fate, entries: Size) {
  @now += 1_000
  var frame = next_frame(edit @state, @now, allowance: hour) else return
  frame.fragment.tags.truncate(entries)
  if fate is not :frame_lost {
    @pass_on(@yard.listen(:sf7, frame.encode()), fate is :answer_lost)
  }
}

fn Trial.is_complete(self) -> Bool { @state.deliveries.get(0)?.is_complete() == true }

fn Trial.expect_rules(self) {
  expect @lists.has(@yard.sorting_by)
  if @is_complete() and not @is_in_doubt { expect @latest == @yard.sorting_by }
}

fn Trial.catch_up(edit self) {
  for _ in 0..10 {
    @pass_on(@yard.call())
    @send_frame(:arrives, 40)
    @expect_rules()
  }

  expect @is_complete() == (@latest is not none)
}

fn Trial.play(edit self, event: Event) {
  @backups.push((copy @state, copy @latest))
  match event {
    :list(mobs) => @send_list(mobs)
    :swap_mob(mob) => @send_list(@mobs ^ (1 << (mob % 8)))
    :frame(fate, entries) => @send_frame(fate, entries)
    :late_report(back) => if @reports.size > 0 {
      at = @reports.size - 1 - back % @reports.size
      (report, sorted_by) = @reports[at]
      @state.hear(report, @now)
      @is_in_doubt = at < @reports_before_mishap
      if @is_complete() { expect @latest == sorted_by }
    }
    :calls => @pass_on(@yard.call())
    :catches_up => @catch_up()
    :mishap(mishap) => {
      match mishap {
        :restored(backup) => {
          (state, latest) = @backups[backup % @backups.size]
          @state = copy state
          @latest = latest
        }
        :wiped => {
          @state = State()
          @latest = none
        }
        :gate_reset => @yard = yards.Yard(0, 1.0, 1)
      }

      @is_in_doubt = true
      @reports_before_mishap = @reports.size
    }
  }
}

test "a gate sorts only by a list that was sent, and is complete only with the latest" (
  events: Events,
  seed: u32,
) {
  set_time_limit(120s)
  var trial = Trial { rng: random.new(seed) }
  for event in [Event.list(255), :catches_up] + events + [:catches_up] {
    trial.play(event)
    trial.expect_rules()
  }
}

// The server hears the same three reports if the gate has its list, and it's the second that's
// late.
test "a late report from before a gate lost its memory is believed only until its next call" {
  var trial = Trial { rng: random.new(0) }
  for event in [Event.list(255), :catches_up, :mishap(:gate_reset), :calls, :late_report(1)] {
    trial.play(event)
  }

  expect trial.is_complete() and trial.yard.sorting_by.is_empty()
  trial.play(:calls)
  expect not trial.is_complete()
}

test "the longest list takes the most changes that it can be sent" {
  set_time_limit(120s)
  var trial = Trial { rng: random.new(0) }
  for number, tags in [flock(99_999), flock(100_000, first: 50_000)] {
    trial.state.set_list(0, tags, u32(number))
    trial.play(:calls)
    while not trial.is_complete() { trial.send_frame(:arrives, 40) }

    expect trial.yard.sorting_by == tags
  }

  expect delivery_to(trial.state, 0).total_changes() == 99_999
}

test "distant gates' changes stay within the allowance, and out of a near gate's reserve" {
  var station = station_with([2.0, 22.0, 24.0], seed: each(1, 2, 3))
  for id in 0..3 { station.state.set_list(u8(id), flock(400), 1) }
  for id in 0..3 { _ = station.finish(u8(id)) }
  for id in 1..3 { station.state.set_list(u8(id), flock(1_000), 2) }

  began = station.now
  station.run_for(3 * hour)
  expect 18_000 < busiest_hour(station.aired.filter(it => it.start >= began)) <= 30_000

  station.state.set_list(0, flock(800), 2)
  expect station.finish(0) < minute
  for id, size in [800, 1_000, 1_000] {
    _ = station.finish(u8(id))
    expect station.yards[id].sorting_by == flock(size)
    expect delivery_to(station.state, u8(id)).total_changes() == size - 400
  }

  expect busiest_hour(station.aired) <= 36_000
}

// ## Reserves

fn reserve_of(state: State, gate: GateId, now: Time) -> Int {
  terms = state.terms(36_000, now)
  rank = terms.active.find(gate) else panic("the gate isn't active")
  shares.budget(state.ledger, terms, now).reserved[rank]
}

test "gates rank by how long they've been active, and a silent one's share stays the same size" {
  var state = State {}
  for (gate, minutes) in [(9, 0), (3, 1), (5, 2), (9, 10), (5, 11)] {
    state.hear(bare_call(u8(gate)), minutes * minute)
  }

  expect state.terms(36_000, 15 * minute)
    == Terms { allowance: 36_000, share: 6_000, active: [9, 3, 5] }
  expect state.terms(36_000, 16 * minute)
    == Terms { allowance: 36_000, share: 6_000, active: [9, 5] }

  state.hear(bare_call(3), 17 * minute)
  expect state.terms(36_000, 17 * minute).active == [9, 5, 3]
}

test "a gate doesn't take the reserve of one that came back in the same millisecond" {
  var station = station_with([2.0])
  for gate in [9, 3] { station.state.hear(bare_call(u8(gate)), 0) }

  // While those two are silent, gate 0 leaves less than one share of the allowance.
  station.run_for(20 * minute)
  station.state.set_list(0, flock(3_200), 1)
  _ = station.finish(0)

  var state = station.state
  state.hear(bare_call(9), station.now)
  before = reserve_of(state, 9, station.now)
  state.hear(bare_call(3), station.now)
  expect 0 < before < 6_000 and reserve_of(state, 9, station.now) == before
}

test "a gate that first calls after the hour's airtime has gone waits an hour at most" {
  var station = station_with([24.0, switched_off])
  station.state.set_list(0, flock(10_000), 1)
  station.state.set_list(1, flock(800), 1)
  station.run_for(10 * minute)
  station.yards[1].distance = 2.0
  expect 45 * minute < station.finish(1) < hour
}

type FewGates = u8 where it < 5
type Minutes = Int where 1 <= it <= 40

// A gate starts or stops calling, and then some time passes.
type Moves = List<(FewGates, Minutes)> where it.size <= 8

fn come_and_go(edit station: Station, moves: Moves) {
  distances: [yards.Kilometres; 5] = [24.0, 22.0, 20.0, 17.0, 13.0]
  for (gate, minutes) in moves {
    edit yard = station.yards[gate]
    yard.distance = if yard.distance == switched_off { distances[gate] } else { switched_off }
    station.run_for(minutes * minute)
  }
}

// A reserve is only as large as the allowance can cover, so the claims about reserves would hold
// even if gate 5 never had one. This looks at what goes on the air instead.
test "after an hour of being active, a gate gets its whole share at once, whoever comes and goes" (
  earlier: Moves,
  later: Moves,
  seed: u32,
) {
  var station = station_with(
    List.filled_by<yards.Kilometres>(6, id => if id == 0 { 24.0 } else { switched_off }),
    seed,
  )
  for id in 0..5 { station.state.set_list(u8(id), flock(5_000), 1) }

  come_and_go(edit station, earlier)
  station.yards[5].distance = 1.0
  while not station.state.gates.has(5) { station.run_for(1) }

  due = station.now + hour + 20_000
  come_and_go(edit station, later)
  station.run_for(due - station.now)

  station.state.set_list(5, flock(5_000), 1)
  station.run_for(2 * minute)

  // With six gates a share is 3 seconds, and what's left of it may be too little for a frame.
  frame = station.state.wanted_setting(5, 36_000) else panic("its list isn't finished")
  expect station.aired.sum(it => if it.gate == 5 { it.airtime } else { 0 }) + frame.airtime()
    > 3_000
  expect busiest_hour(station.aired) <= 36_000
}

// Gate 2 takes its share and all that's spare, so that just the others' shares are left.
fn station_with_nothing_spare(gates: Size) -> Station {
  var station = station_with(List.filled<yards.Kilometres>(gates, 1.0))
  station.run_for(5 * minute)
  station.state.set_list(2, flock(10_000), 1)
  station.run_for(5 * minute)
  station
}

fn Station.retire(edit self, gate: GateId) {
  @yards[gate].distance = switched_off
  @state.retire(gate, u32(@now), @allowance, @now)
}

test "a share that grows when a gate is retired isn't filled from another gate's reserve" {
  var station = station_with_nothing_spare(3)
  station.retire(2)
  expect station.state.terms(36_000, station.now).share == 9_000
  station.state.set_list(0, flock(10_000), 1)
  station.run_for(5 * minute)

  // These take nearly all of the 6 seconds that it had.
  station.state.set_list(1, flock(560), 1)
  expect station.finish(1) < minute and busiest_hour(station.aired) <= 36_000
}

test "gates that are retired in turn reduce no reserve, and the larger shares come within an hour" {
  var station = station_with_nothing_spare(6)
  for gate in each<List<GateId>>([2, 0, 4, 3], [0, 3, 4, 2]) {
    had = [1, 5].map(id => reserve_of(station.state, u8(id), station.now))
    station.retire(gate)
    for at, id in [1, 5] {
      expect reserve_of(station.state, u8(id), station.now) >= had[at] >= 3_000
    }
  }

  station.run_for(hour)
  for id in [1, 5] {
    expect reserve_of(station.state, u8(id), station.now) == 9_000
  }
}

test "a gate that comes back is no longer assured of what it had at a retirement" {
  var station = station_with([1.0, 1.0, 1.0, 1.0])
  station.run_for(5 * minute)
  station.retire(3)
  station.yards[0].distance = switched_off
  station.run_for(20 * minute)
  station.state.set_list(2, flock(10_000), 1)
  station.run_for(5 * minute)

  station.state.hear(bare_call(0), station.now)
  expect reserve_of(station.state, 1, station.now) == 6_000
}

// ## The size of a distant gate's fragments

// Gate 1 is so far away, and the others are at 1 km.
fn station_with_distant_gate(distance: yards.Kilometres, gates: Size, seed: u32) -> Station {
  station_with(
    List.filled_by<yards.Kilometres>(gates, id => if id == 1 { distance } else { 1.0 }),
    seed,
  )
}

test "1,000 tags reach a gate at 22 km within 36 hours, among 6 to 14 gates that have no lists" {
  set_time_limit(120s)
  var station = station_with_distant_gate(22.0, gates: each(6, 10, 12, 13, 14), seed: each(1, 2, 3))
  station.state.set_list(1, flock(1_000), 1)
  expect station.finish(1) < 36 * hour and delivery_to(station.state, 1).airtime < 550_000
}

test "a gate that waits alone is sent fragments of the size that it needs, whatever its share" (
  distance: Distance,
  idle_gates: u8,
  allowance: SmallAllowance,
  seed: u32,
) {
  set_time_limit(120s)
  var station = station_with_distant_gate(F64(distance), gates: 2 + idle_gates % 16, seed)
  station.allowance = allowance
  station.state.set_list(1, flock(50_000), 1)
  while station.now < 4 * hour {
    station.hear_calls()  // A call can make a try at the gate's old speed due.
    wanted = station.state.wanted_setting(1, allowance)
    frames_before = station.aired.size
    station.run_for(1)
    if station.aired.get(frames_before) is some(frame) and wanted is some(setting) {
      expect frame.airtime == setting.airtime()
    }
  }
}

// ## Outages

// Gate 1 with a long list, and the fragments that should count towards its setting and forecast.
data Patchy {
  allowance: Allowance,
  state: State = State(),
  now: Time = 0,
  held: TagCount = 0,
  counted: List<Attempt> = [],
}

fn Patchy.call(edit self) { @state.hear(Report { gate: 1, list: 1, held: @held }, @now) }

fn Patchy.link(self) -> Link { @state.gates.get(1)?.link else panic("it has called") }

// Each fragment has an hour to itself. Only the clock moves, so the gate isn't heard meanwhile.
fn Patchy.book(edit self) -> Transmission {
  @now += hour + minute
  _ = @state.gates.update(1, gate => gate.heard_at = @now)
  @state.book_next(@allowance, @now) else panic("gate 1 is waiting")
}

fn Patchy.settle(edit self, sent: Transmission, was_acknowledged: Bool) -> radio.Speed {
  if was_acknowledged {
    @held = sent.end
    @call()
  }

  @state.settle(sent, was_acknowledged, @allowance)
  @counted.push(Attempt { setting: sent.setting, was_acknowledged })
  sent.setting.speed
}

fn Patchy.send(edit self, was_acknowledged: Bool) -> radio.Speed {
  @settle(@book(), was_acknowledged)
}

// It's as if the gate had only ever been sent the fragments that count.
fn Patchy.expect_counted(self) {
  var plain = Link()
  for attempt in @counted { plain.record(attempt, @allowance) }

  expect @link().best(@allowance) == plain.best(@allowance)
  expect @link().outlook(@allowance) == plain.outlook(@allowance)

  // No try is left over, though a probe at the next faster speed may be due.
  faster_by = Int(plain.best(@allowance).speed) - Int(@link().next_setting(@allowance).speed)
  expect faster_by == 0 or (faster_by == 1 and @counted.size >= 12)
}

type Ending = calls | acknowledges | calls_during_a_loss
data Outage { losses: Int, ending: Ending, is_over: Bool } where 1 <= losses <= 4
type Outages = List<Outage> where it.size <= 2

test "losses that slow a gate are forgotten just when its one try at the old speed gets through" (
  outages: Outages,
  allowance: SmallAllowance,
) {
  var patchy = Patchy { allowance }
  patchy.state.set_list(1, flock(2_000), 1)
  patchy.call()
  for Outage { losses, ending, is_over } in outages {
    old_speed = patchy.link().best(allowance).speed
    first = patchy.counted.size
    for _ in 0..losses { _ = patchy.send(false) }

    is_due = losses >= 3 and Int(patchy.link().best(allowance).speed) > Int(old_speed)
    match ending {
      :calls => patchy.call()
      :acknowledges => _ = patchy.send(true)
      :calls_during_a_loss => {
        sent = patchy.book()
        patchy.call()
        _ = patchy.settle(sent, false)
      }
    }

    if is_due {
      expect patchy.send(is_over) == old_speed
      if is_over {
        patchy.counted =
          patchy.counted[..first] + patchy.counted[first..].filter(it => it.was_acknowledged)
      }

      patchy.call()
    }

    patchy.expect_counted()

    // That last loss may make a try due at the next acknowledgment, which other cases cover.
    if not is_due and ending is :calls_during_a_loss { return }
    _ = patchy.send(true)
    patchy.expect_counted()
  }
}

// ## Gates that seldom call

type Gap = Int where 16 <= it <= 115

// Gate 0 is near, and calls after each gap. The others would take all the airtime that there is.
test "a gate that calls within every two hours is sent its share, whoever else is waiting" (
  gaps: [Gap; 3],
  distances: [Distance; 2],
  allowance: SmallAllowance,
  seed: u32,
) {
  set_time_limit(120s)
  var station = station_with([1.0, F64(distances[0]), F64(distances[1])], seed)
  station.allowance = allowance
  station.quiet = [0]
  station.state.hear(bare_call(0), 0)
  for id in 1..3 { station.state.set_list(u8(id), flock(50_000), 1) }

  // Its share has been lent out by the time that it has a list, and that takes an hour to come
  // back.
  station.run_for(16 * minute)
  station.state.set_list(0, flock(50_000), 1)
  due = station.now + hour + 20_000
  var called_at = 0
  for gap in gaps {
    station.run_for(called_at + gap * minute - station.now)
    called_at = station.now
    held = station.state.deliveries.get(0)?.held else 0
    station.state.hear(Report { gate: 0, list: 1, held }, called_at)
    station.run_for(5 * minute)

    had = station.aired.sum(it => {
      if it.gate == 0 and it.start + hour + 20_000 > called_at { it.airtime } else { 0 }
    })

    if called_at >= due and station.state.wanted_setting(0, allowance) is some(next) {
      expect had + next.airtime() > allowance / 6
    }
  }

  expect busiest_hour(station.aired) <= allowance
}

test "what's kept for a silent gate comes out of the spare airtime, and no active gate's reserve" {
  var station = station_with([1.0, 1.0, 1.0])
  station.run_for(5 * minute)
  station.quiet = [0]
  station.run_for(16 * minute)

  // That leaves all of the spare airtime, less than a share of it, or none.
  station.state.set_list(2, flock(each(1, 2_700, 10_000)), 1)
  station.run_for(5 * minute)
  before =
    shares.budget(station.state.ledger, station.state.terms(36_000, station.now), station.now)
  station.state.set_list(0, flock(100), 1)
  after = shares.budget(station.state.ledger, station.state.terms(36_000, station.now), station.now)
  expect after.reserved == before.reserved and after.spare == max(before.spare - 6_000, 0)
}
