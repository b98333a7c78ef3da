import ../radio { Time, hour, minute }
import ../testing/fixtures { SmallAllowance, flock }

// Gate 1 with a long list, and the fragments that should count towards its setting and forecast.
data Patchy {
  allowance: Allowance,
  state: State = State(),
  now: Time = 0,
  held: EntryCount = 0,
  counted: List<Attempt> = [],
}

fn Patchy.call(edit self) { @state.hear(Report { gate: 1, list: 1, held: @held }, @now) }

fn Patchy.link(self) -> Link { @state.gates.get(1)?.link else panic("it has called") }

// Each fragment has an hour to itself. Only the clock moves, so the gate isn't heard meanwhile.
fn Patchy.book(edit self) -> Transmission {
  @now += hour + minute
  _ = @state.gates.update(1, gate => gate.heard_at = @now)
  @state.book_next(@allowance, @now) else panic("gate 1 is waiting")
}

fn Patchy.settle(edit self, sent: Transmission, was_acknowledged: Bool) -> radio.Speed {
  if was_acknowledged {
    @held = sent.end
    @call()
  }

  @state.settle(sent, was_acknowledged, @allowance)
  @counted.push(Attempt { setting: sent.setting, was_acknowledged })
  sent.setting.speed
}

fn Patchy.send(edit self, was_acknowledged: Bool) -> radio.Speed {
  @settle(@book(), was_acknowledged)
}

// It's as if the gate had only ever been sent the fragments that count.
fn Patchy.expect_counted(self) {
  var plain = Link()
  for attempt in @counted { plain.record(Plan(attempt.setting), attempt, @allowance) }

  expect @link().best(@allowance) == plain.best(@allowance)
  expect @link().outlook(@allowance) == plain.outlook(@allowance)

  // No try is left over, though a probe at the next faster speed may be due.
  faster_by = Int(plain.best(@allowance).speed) - Int(@link().plan(@allowance).setting.speed)
  expect faster_by == 0 or (faster_by == 1 and @counted.size >= 12)
}

type Ending = calls | acknowledges | calls_during_a_loss
data Outage { losses: Int, ending: Ending, is_over: Bool } where 1 <= losses <= 4
type Outages = List<Outage> where it.size <= 2

test "losses that slow a gate are forgotten just when its one try at the old speed gets through" (
  outages: Outages,
  allowance: SmallAllowance,
) {
  var patchy = Patchy { allowance }
  patchy.state.set_list(1, flock(2_000), 1)
  patchy.call()
  for Outage { losses, ending, is_over } in outages {
    old_speed = patchy.link().best(allowance).speed
    first = patchy.counted.size
    for _ in 0..losses { _ = patchy.send(false) }

    is_due = losses >= 3 and Int(patchy.link().best(allowance).speed) > Int(old_speed)
    match ending {
      :calls => patchy.call()
      :acknowledges => _ = patchy.send(true)
      :calls_during_a_loss => {
        sent = patchy.book()
        patchy.call()
        _ = patchy.settle(sent, false)
      }
    }

    if is_due {
      expect patchy.send(is_over) == old_speed
      if is_over {
        patchy.counted =
          patchy.counted[..first] + patchy.counted[first..].filter(it => it.was_acknowledged)
      }

      patchy.call()
    }

    patchy.expect_counted()

    // That last loss may make a try due at the next acknowledgment, which other cases cover.
    if not is_due and ending is :calls_during_a_loss { return }
    _ = patchy.send(true)
    patchy.expect_counted()
  }
}

test "the try after an outage is shrunk to fit an allowance that has been lowered since" {
  var patchy = Patchy { allowance: 36_000 }
  patchy.state.set_list(1, flock(2_000), 1)
  patchy.call()
  for _ in 0..7 {
    sent = patchy.book()
    _ = patchy.settle(sent, was_acknowledged: sent.setting.speed is :sf11 | :sf12)
  }

  before = patchy.link().best(36_000)
  for _ in 0..4 { _ = patchy.send(false) }

  patchy.call()
  patchy.allowance = 3_000
  sent = patchy.book()
  expect sent.plan.setting == before and before.airtime() > 1_500
  expect sent.setting == Setting { speed: :sf11, entries: 8 }
}
