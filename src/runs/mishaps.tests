// A gate and its server end up with the right list, whatever is lost, late or forgotten.
import random
import ../frames { Report }
import ../radio { Time, hour }
import ../state { State, delivery_to, next_frame }
import ../tags { Tag }
import ../testing/fixtures { flock }
import ../testing/station { station_with }
import ../yards { Yard }

type Mishap = restored(backup: u8) | wiped | gate_reset

// ## Lost memory

test "after a backup is restored, a new list isn't taken for the one that its gate holds" {
  var station = station_with([2.0])
  station.state.set_list(0, flock(50), 100)
  backup = copy station.state
  station.state.set_list(0, flock(50, first: 1_001), 200)
  _ = station.finish(0)

  station.state = backup
  station.state.set_list(0, flock(50, first: 2_001), 300)
  _ = station.finish(0)
  expect station.yards[0].sorting_by == flock(50, first: 2_001)
}

// Lists come in just two lengths, since a gate can tell lists apart by their lengths too.
data Round { is_long: Bool, is_finished: Bool, ends_with: Mishap? }
type Rounds = List<Round> where it.size <= 8

test "a finished list is the one that was sent, whatever the server or its gate has forgotten" (
  rounds: Rounds,
  seed: u32,
) {
  var station = station_with([2.0], seed), rng = random.new(seed), backups = List<State>()
  for index, round in rounds {
    tags = flock(if round.is_long { 80 } else { 50 }, first: 100 * index)
    station.state.set_list(0, tags, u32(rng.below(1 << 32)))
    if round.is_finished {
      _ = station.finish(0)
      expect station.yards[0].sorting_by == tags
    } else {
      station.run_for(1)
    }

    backups.push(copy station.state)
    match round.ends_with {
      some(:restored(backup)) => station.state = copy backups[backup % backups.size]
      some(:wiped) => station.state = State()
      some(:gate_reset) => station.yards[0] = Yard(0, 2.0, seed)
      none => {}
    }
  }
}

// ## Changes, one frame or report at a time

type Fate = arrives | frame_lost | answer_lost

// A list has each of eight mobs whose bit is set, so lists often overlap or come back.
type Event =
  | list(mobs: u8)
  | swap_mob(u8)
  | frame(Fate, entries: frames.FragmentEntries)
  | late_report(u8)
  | calls
  | catches_up
  | mishap(Mishap)

type Events = List<Event> where it.size <= 24

fn tags_in(mobs: u8) -> List<Tag> {
  flock(90).filter(tag => tag % 9 == 8 or (mobs & (1 << (tag % 9))) != 0)
}

// One gate and its server, and the test's own record of what has passed between them.
data Trial {
  rng: random.Rng,
  state: State = State(),
  yard: Yard = Yard(0, 1.0, 1),
  now: Time = 0,
  mobs: u8 = 0,
  latest: List<Tag>? = none,
  lists: List<List<Tag>> = [[]],
  reports: List<(Report, List<Tag>)> = [],  // With what the gate sorted by then.
  reports_before_mishap: Size = 0,
  backups: List<(State, List<Tag>?)> = [],
  // The server's last word from the gate was said before one of them lost its memory.
  is_in_doubt: Bool = false,
}

fn Trial.send_list(edit self, mobs: u8) {
  @mobs = mobs
  var tags = tags_in(mobs)
  @latest = tags
  @lists.push(tags)
  @rng.shuffle(edit tags)
  @state.set_list(0, tags, u32(@rng.below(1 << 32)))
}

fn Trial.pass_on(edit self, report: Report?, is_lost: Bool = false) {
  sent = report else return
  @reports.push((sent, @yard.sorting_by))
  if is_lost { return }
  @state.hear(sent, @now)
  @is_in_doubt = false
}

// The frame is cut down to so many entries, as another setting would have it.
fn Trial.send_frame(edit self, fate: Fate, entries: Size) {
  @now += 1_000
  var frame = next_frame(edit @state, @now, allowance: hour) else return
  frame.fragment.entries.truncate(entries)
  if fate is not :frame_lost {
    @pass_on(@yard.listen(:sf7, frame.encode()), fate is :answer_lost)
  }
}

fn Trial.is_complete(self) -> Bool { @state.deliveries.get(0)?.is_complete() == true }

fn Trial.expect_rules(self) {
  expect @lists.has(@yard.sorting_by)
  if @is_complete() and not @is_in_doubt { expect @latest == @yard.sorting_by }
}

fn Trial.catch_up(edit self) {
  for _ in 0..10 {
    @pass_on(@yard.call())
    @send_frame(:arrives, 40)
    @expect_rules()
  }

  expect @is_complete() == (@latest is not none)
}

fn Trial.play(edit self, event: Event) {
  @backups.push((copy @state, copy @latest))
  match event {
    :list(mobs) => @send_list(mobs)
    :swap_mob(mob) => @send_list(@mobs ^ (1 << (mob % 8)))
    :frame(fate, entries) => @send_frame(fate, entries)
    :late_report(back) => if @reports.size > 0 {
      at = @reports.size - 1 - back % @reports.size
      (report, sorted_by) = @reports[at]
      @state.hear(report, @now)
      @is_in_doubt = at < @reports_before_mishap
      if @is_complete() { expect @latest == sorted_by }
    }
    :calls => @pass_on(@yard.call())
    :catches_up => @catch_up()
    :mishap(mishap) => {
      match mishap {
        :restored(backup) => {
          (state, latest) = @backups[backup % @backups.size]
          @state = copy state
          @latest = latest
        }
        :wiped => {
          @state = State()
          @latest = none
        }
        :gate_reset => @yard = Yard(0, 1.0, 1)
      }

      @is_in_doubt = true
      @reports_before_mishap = @reports.size
    }
  }
}

test "a gate sorts only by a list that was sent, and is complete only with the latest" (
  events: Events,
  seed: u32,
) {
  set_time_limit(120s)
  var trial = Trial { rng: random.new(seed) }
  for event in [Event.list(255), :catches_up] + events + [:catches_up] {
    trial.play(event)
    trial.expect_rules()
  }
}

// The server hears the same three reports if the gate has its list, and it's the second that's
// late.
test "a late report from before a gate lost its memory is believed only until its next call" {
  var trial = Trial { rng: random.new(0) }
  for event in [Event.list(255), :catches_up, :mishap(:gate_reset), :calls, :late_report(1)] {
    trial.play(event)
  }

  expect trial.is_complete() and trial.yard.sorting_by.is_empty()
  trial.play(:calls)
  expect not trial.is_complete()
}

test "the longest list takes the most changes that it can be sent" {
  set_time_limit(120s)
  var trial = Trial { rng: random.new(0) }
  for number, tags in [flock(99_999), flock(100_000, first: 50_000)] {
    trial.state.set_list(0, tags, u32(number))
    trial.play(:calls)
    while not trial.is_complete() { trial.send_frame(:arrives, 40) }

    expect trial.yard.sorting_by == tags
  }

  expect delivery_to(trial.state, 0).total_changes() == 99_999
}
