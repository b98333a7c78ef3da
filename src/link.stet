// Chooses a gate's speed and fragment size from its losses.
//
// The gate's conditions are unknown, so this weighs many guesses at them by how well each explains
// the latest attempts. It then takes the setting that should deliver the most tags for its airtime.
//
// An outage looks like a fade, and would leave a near gate at a slow speed. So once enough losses
// in a row have slowed a gate and it's heard again, it gets one try at the setting from before
// them. If that gets through, they're put down to an outage and no longer count.
import bytes { Bytes }
import ./frames { FragmentEntries }
import ./ledger { Allowance }
import ./protocol
import ./radio { Airtime, Speed }

const remembered_attempts = 64
const fading = 0.95  // What an attempt counts for, compared with the one after it.
const attempts_between_probes = 12
const losses_in_outage = 3

pub data Setting { speed: Speed, entries: FragmentEntries }

pub Setting is Bytes { entries as "tags" }

pub fn Setting.airtime(self) -> Airtime { radio.airtime(@speed, frames.fragment_size(@entries)) }

// From the start of a fragment to the end of its acknowledgment.
pub fn Setting.round_trip(self, report_size: radio.FrameSize = frames.short_report_size) -> Int {
  @airtime() + radio.airtime(@speed, report_size)
}

// How long after its order a fragment counts as lost. The gateway may take its time to start the
// frame, and has another second to pass on the report. Any gate's next report may be a long one.
pub fn Setting.timeout(self) -> Int {
  protocol.transmit_within + @round_trip(frames.long_report_size) + 1_000
}

// Returns the largest fragment that's no larger than this one, and takes no longer than `limit`.
pub fn Setting.trimmed(self, limit: Int) -> Setting? {
  claim if result is some(setting) { setting.airtime() <= limit and setting.entries <= @entries }
  claim if result is some(setting) { setting.speed == @speed }
  claim if @airtime() <= limit { result == self }

  for entries in reverse 1..=@entries {
    setting = Setting { speed: @speed, entries }
    if setting.airtime() <= limit { return setting }
  }

  none
}

// A loss in an outage says nothing of the gate's signal.
pub data Attempt { setting: Setting, was_acknowledged: Bool, was_in_outage: Bool = false }

pub Attempt is Bytes { was_in_outage as "is_excused" }

// ## Guesses

// - `noise`: the rate of errors in each byte at the fastest speed.
// - `clear`: the chance that nothing else, which no setting could help with, spoils an attempt.
data Guess { noise: F64, clear: F64, weight: F64 }

const noise_steps: [F64; 6] = [1.0, 8.0, 64.0, 512.0, 4_096.0, 32_768.0]  // By speed.

// Errors can also hit the acknowledgment, and the radio's own header on each of the two frames.
const exposed_bytes = frames.short_report_size + 2 * 8

// From a gate that never loses a fragment at sf7, to one that rarely gets one at sf12.
const first_guesses: List<Guess> = [(0.98, 0.7), (0.85, 0.2), (0.65, 0.07), (0.4, 0.03)].flat_map(
  ((clear, weight)) => {
    List.filled_by(29, step => Guess { noise: 1e-5 * F64(2).powi(step), clear, weight })
  }
)

fn Guess.chance(self, setting: Setting) -> F64 {
  size = F64(frames.fragment_size(setting.entries) + exposed_bytes)
  @clear * (-size * @noise / noise_steps[Int(setting.speed)]).exp()
}

fn weigh_guesses(attempts: [Attempt]) -> List<Guess> {
  first_guesses.map(guess => {
    var evidence = 0.0
    for attempt in attempts {
      // Even a hopeless setting may get lucky, so one success doesn't rule a guess out for good.
      chance = guess.chance(attempt.setting) + 1e-4
      evidence =
        fading * evidence + (if attempt.was_acknowledged { chance } else { 1.0 - chance }).ln()
    }

    Guess { ..guess, weight: guess.weight * evidence.exp() }
  })
}

fn expected_chance(guesses: [Guess], setting: Setting) -> F64 {
  var chance = 0.0, weight = 0.0
  for guess in guesses {
    chance += guess.weight * guess.chance(setting)
    weight += guess.weight
  }

  chance / weight
}

// ## A gate's link

const shortest_first: List<Setting> = Speed.all
  .flat_map(speed => {
    List.filled_by(frames.max_fragment_entries, i => Setting { speed, entries: i + 1 })
  })
  .sorted_by(it => it.airtime())

// Each setting that's better than every shorter one, with the best first.
fn choices_after(attempts: [Attempt]) -> List<Setting> {
  guesses = weigh_guesses(attempts)
  var choices = List<Setting>(), to_beat = 0.0
  for setting in shortest_first {
    rating = expected_chance(guesses, setting) * F64(setting.entries) / F64(setting.airtime())
    if choices.is_empty() or rating > to_beat {
      choices.push(setting)
      to_beat = rating
    }
  }

  choices.reversed()
}

// The latest losses in a row. Only the try after them shows whether they really were an outage.
data Outage {
  before: Setting,
  losses: Size = 0,
  has_slowed: Bool = false,
  is_try_due: Bool = false,
}

pub Outage is Bytes { is_try_due as "is_comeback_due" }

// How a gate's next fragment should go. It's handed back to `Link.record`, since a call can make a
// try due while an ordinary fragment is still out.
pub type Plan { pub readonly setting: Setting, try_after: Outage? = none }

pub fn Plan.new(setting: Setting) -> Plan { Plan { setting } }

// The choices are slow to work out, so they're saved. They serve for any allowance, since the
// server may be restarted with another.
pub type Link {
  pub readonly attempts: List<Attempt>,
  choices: List<Setting>,
  outage: Outage? = none,
}

pub Link is Bytes {
  outage as "setback"
  version = 2
  fn upgrade(take old: LinkV1) -> Link {
    Link { attempts: old.attempts, choices: choices_after(old.attempts) }
  }
}

data LinkV1 { attempts: List<Attempt>, best: Setting }

pub LinkV1 is Bytes

pub fn Link.new() -> Link { Link { attempts: [], choices: choices_after([]) } }

fn Link.counted(self) -> List<Attempt> { @attempts.filter(it => not it.was_in_outage) }

fn Link.remember(edit self, attempt: Attempt) {
  @attempts = @attempts.last_items(remembered_attempts - 1) + [attempt]
  @choices = choices_after(@counted())
}

fn Link.put_down_to_outage(edit self, latest_losses: Size) {
  var left = latest_losses
  for at in reverse 0..@attempts.size {
    if left > 0 and not @attempts[at].was_acknowledged {
      @attempts[at].was_in_outage = true
      left -= 1
    }
  }
}

// Learns from the attempt that followed a plan. Its fragment may have been smaller than planned.
pub fn Link.record(edit self, plan: Plan, attempt: Attempt, allowance: Allowance) {
  if plan.try_after is some(outage) {
    if attempt.was_acknowledged { @put_down_to_outage(outage.losses) }
    @outage = none  // There's only one try.
    return @remember(attempt)
  }

  var outage = @outage else Outage { before: @best(allowance) }
  @remember(attempt)
  if attempt.was_acknowledged {
    @hear()
    if @outage?.is_try_due == false { @outage = none }
  } else {
    outage.losses += 1
    outage.has_slowed = Int(@best(allowance).speed) > Int(outage.before.speed)
    @outage = outage
  }
}

// The gate has called or acknowledged, so whatever caused its losses may be over.
pub fn Link.hear(edit self) {
  if edit @outage is some(it) and it.losses >= losses_in_outage and it.has_slowed {
    it.is_try_due = true
  }
}

// The best of the settings that the allowance permits.
pub fn Link.best(self, allowance: Allowance) -> Setting {
  claim 2 * result.airtime() <= allowance

  @choices.first_where(it => it.airtime() <= ledger.longest_frame(allowance))
    else panic("the shortest setting is always a choice")
}

// The best setting, or now and then the next faster speed. Only trying that shows whether the
// signal has improved, or whether the losses at this speed have nothing to do with the signal.
fn Link.best_or_probe(self, allowance: Allowance) -> Setting {
  best = @best(allowance)
  faster = Speed.all.get(Int(best.speed) - 1) else return best
  attempts = @counted()
  is_probe_due = attempts.size >= attempts_between_probes
    and attempts.last_items(attempts_between_probes).all(it => it.setting.speed != faster)
  if is_probe_due { Setting { ..best, speed: faster } } else { best }
}

pub fn Link.plan(self, allowance: Allowance) -> Plan {
  if @outage is some(it) and it.is_try_due { return Plan { setting: it.before, try_after: it } }
  Plan(@best_or_probe(allowance))
}

// The chance that a fragment will be acknowledged.
fn Link.chance(self, setting: Setting) -> F64 {
  expected_chance(weigh_guesses(@counted()), setting)
}

// - `success_rate`: the share of fragments that get through at the best speed.
// - `waiting`: the time that goes in waiting for lost ones, for each millisecond on the air.
pub data Outlook { success_rate: F64, waiting: F64 }

// Judges by what the latest attempts took, with their retries and probes, against what the
// acknowledged ones would take at the best speed. One expected attempt is added in, so that there's
// an answer before any has succeeded.
pub fn Link.outlook(self, allowance: Allowance) -> Outlook {
  best = @best(allowance)
  outcomes = @counted().map(it => (it.setting, if it.was_acknowledged { 1.0 } else { 0.0 }))
  var useful = 0.0, airtime = 0.0, waited = 0.0
  for (setting, chance) in outcomes + [(best, @chance(best))] {
    useful += chance * F64(Setting { ..setting, speed: best.speed }.airtime())
    airtime += F64(setting.airtime())
    waited += (1.0 - chance) * F64(setting.timeout() - setting.round_trip())
  }

  // A gate that has just slowed down may have done better before than this speed can.
  Outlook { success_rate: min(useful / airtime, 1.0), waiting: waited / airtime }
}
