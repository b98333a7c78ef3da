import bytes
import ./tags { Tag }
import ./yards { Kilometres, Yard }

fn try_setting(edit yard: Yard, setting: Setting) -> Attempt {
  frame = frames.cut(1, 5, List.filled_by<Tag>(40, i => i), 0, setting.entries).encode()
  Attempt { setting, was_acknowledged: yard.listen(setting.speed, frame) is not none }
}

fn tags_a_minute(attempts: [Attempt]) -> Int {
  delivered = attempts.sum(it => if it.was_acknowledged { it.setting.entries } else { 0 })
  60_000 * delivered / attempts.sum(it => it.setting.airtime())
}

fn adapt(edit link: Link, edit yard: Yard, count: Size) -> List<Attempt> {
  List.filled_by(count, _ => {
    plan = link.plan(36_000)
    attempt = try_setting(edit yard, plan.setting)
    link.record(plan, attempt, 36_000)
    attempt
  })
}

// What the best fixed setting delivers, found by trying them on the simulated air.
fn best_in_hindsight(distance: Kilometres) -> Int {
  var yard = Yard(1, distance, seed: 2), best = 0
  for speed in Speed.all {
    for entries in 4..=40 by 6 {
      attempts = List.filled_by(300, _ => try_setting(edit yard, Setting { speed, entries }))
      best = max(best, tags_a_minute(attempts))
    }
  }

  best
}

test "at any distance, it delivers at least 80% of what the best fixed setting would" {
  distance: Kilometres = each(1.0, 6.0, 7.5, 9.0, 11.0, 14.0, 17.0, 20.0, 23.0, 26.0)
  var link = Link(), yard = Yard(1, distance, seed: 1)
  expect 100 * tags_a_minute(adapt(edit link, edit yard, 300)) >= 80 * best_in_hindsight(distance)
}

test "it slows down and shrinks fragments as the signal fades, and recovers when that clears" {
  var link = Link(), yard = Yard(1, 2.0, seed: 1)
  _ = adapt(edit link, edit yard, 100)

  // 38 tags fill their last symbols best.
  expect link.best(36_000) == Setting { speed: :sf7, entries: 38 }

  yard.distance = 26.0
  _ = adapt(edit link, edit yard, 60)
  expect link.best(36_000).speed == :sf12 and link.best(36_000).entries < 20

  yard.distance = 2.0
  _ = adapt(edit link, edit yard, 60)
  expect link.best(36_000) == Setting { speed: :sf7, entries: 38 }
}

test "losses that no setting would cure don't drive a near gate to a slow speed" {
  var link = Link(), attempts = List<Attempt>()
  for count in 0..200 {
    plan = link.plan(36_000)
    attempts.push(Attempt { setting: plan.setting, was_acknowledged: count % 3 != 0 })
    link.record(plan, attempts[count], 36_000)
  }

  expect tags_a_minute(attempts) >= 3_400  // The fastest setting would deliver 4,000.
}

test "whatever has happened, a chance is above 0 and below 1" (attempts: [Attempt], next: Setting) {
  link = Link { attempts: attempts.last_items(remembered_attempts), choices: [next] }
  expect 0.0 < link.chance(next) < 1.0
  expect 0.0 < link.outlook(36_000).success_rate <= 1.0 and link.outlook(36_000).waiting > 0.0
}

type FewAttempts = List<Attempt> where it.size <= 12

// Any larger allowance permits every setting.
type LimitingAllowance = Int where 3_000 <= it <= 20_000

fn Link.tags_for_airtime(self, setting: Setting) -> F64 {
  @chance(setting) * F64(setting.entries) / F64(setting.airtime())
}

test "whatever has happened, no setting that the allowance permits is better than the chosen one" (
  attempts: FewAttempts,
  allowance: LimitingAllowance,
) {
  set_time_limit(120s)
  var link = Link()
  for attempt in attempts { link.record(Plan(attempt.setting), attempt, allowance) }

  chosen = link.best(allowance)
  best = link.tags_for_airtime(chosen)
  expect 2 * chosen.airtime() <= allowance
  for speed in Speed.all {
    for entries in 1..=frames.max_fragment_entries {
      other = Setting { speed, entries }
      expect 2 * other.airtime() > allowance or link.tags_for_airtime(other) <= best
    }
  }
}

test "a link that was saved with just one best setting gets the best for any allowance" {
  var link = Link(), yard = Yard(1, 20.0, seed: 1)
  _ = adapt(edit link, edit yard, 30)
  var saved = List<u8>()
  bytes.write_row(LinkV1 { attempts: link.attempts, best: link.best(36_000) }, edit saved)
  opened = bytes.read_row<Link>(saved) else panic("it doesn't open")
  expect opened.attempts == link.attempts
  for allowance in [3_000, 36_000] { expect opened.best(allowance) == link.best(allowance) }
}

expect Setting { speed: :sf12, entries: 40 }.trimmed(2_794) == Setting { speed: :sf12, entries: 9 }
expect Setting { speed: :sf12, entries: 40 }.trimmed(1_000) is none
