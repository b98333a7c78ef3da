// Estimates when each list will be complete, if the gates and their losses stay as they are.
//
// It rehearses the server's turns, one whole fragment at a time. `schedule.book_turn` reads the
// whole ledger for each turn, which is too slow for that, so this follows the same rules with
// running totals. A test holds the two to the same times.
import ./frames { GateId, EntryCount }
import ./ledger { Booking, Ledger }
import ./link { Outlook, Setting }
import ./radio { Time, hour, minute }
import ./schedule
import ./shares { Pool, Terms }

// A forecast that's further off than this says only that it is.
pub const horizon = 365 * 24 * hour

// How long airtime takes to come back.
const period = hour + ledger.max_delay

// A stalled gate is taken to call again after this long.
const stall_time = minute

// The rehearsal goes in stretches of whole periods, each with at least this many turns. So that the
// longest lists are quick to forecast, a stretch may stand for some that follow it.
const turns_in_stretch = 2_000

// The rest of an active gate's list, and how it's being sent.
pub data Need {
  entries: EntryCount,
  best: Setting,
  next: Setting,  // Any but the best is a probe or the try after an outage, and is taken as lost.
  outlook: Outlook,
  served_at: Time,
  is_stalled: Bool,
  report_size: radio.FrameSize = frames.short_report_size,
}

// A list as the rehearsal has it.
data Job {
  need: Need,
  longest: Int = 0,  // The airtime of its next fragment,
  shortest: Int = 0,  // and what that's shrunk to if it has to fit in a share.
  luck: F64,  // Each fragment adds the success rate, and arrives if that takes this to 1.
  entries_aired: Int = 0,  // In this stretch, with retries.
}

fn Job.new(need: Need, terms: Terms) -> Job {
  // This rounds the number of tries that a list should take to the nearest.
  var job = Job { need, luck: need.outlook.success_rate / 2.0 }
  job.deliver(0, terms)
  job
}

// The fragment that the gate is sent if it may use this much. It may be too long all the same.
fn Job.fragment(self, terms: Terms, limit: Int) -> Setting {
  wanted = schedule.within_allowance(
    Setting { ..@need.next, entries: min(@need.next.entries, @need.entries) },
    terms,
  )
  if wanted.airtime() <= limit { wanted } else { wanted.trimmed(terms.share) else wanted }
}

fn Job.deliver(edit self, entries: EntryCount, terms: Terms) {
  @need.entries -= entries
  if @need.entries == 0 { return }
  @longest = @fragment(terms, terms.allowance).airtime()
  @shortest = @fragment(terms, 0).airtime()
}

// Losses are spread evenly among the fragments, and so are the waits for them. Returns how long
// this one takes.
fn Job.send(edit self, fragment: Setting, terms: Terms, now: Time) -> Int {
  is_probe = @need.next != @need.best
  if not is_probe {
    @luck += @need.outlook.success_rate
    @entries_aired += fragment.entries
  }

  arrives = @luck >= 1.0
  if arrives { @luck -= 1.0 }
  @need.next = @need.best
  @need.served_at = now
  @deliver(if arrives { fragment.entries } else { 0 }, terms)
  if is_probe { return fragment.timeout() }

  // A short fragment's loss takes as long to notice as a full one's.
  waiting = F64(@need.best.airtime()) * @need.outlook.waiting
  fragment.round_trip(@need.report_size) + (waiting.to_int() else panic("a wait is finite"))
}

// How many entries would arrive in so many more stretches like this one.
fn Job.entries_in(self, repeats: Int) -> Int {
  (F64(repeats * @entries_aired) * @need.outlook.success_rate).to_int()
    else panic("a rate is from 0 to 1")
}

fn Job.repeats_before_end(self, limit: Int) -> Int {
  entries = @entries_in(limit)
  if entries < @need.entries { limit } else { limit * @need.entries / (entries + 1) }
}

data Rehearsal {
  terms: Terms,
  began: Time,
  now: Time,
  skipped: Int = 0,  // The time in repeated stretches, which `now` and the bookings leave out.
  bookings: Deque<Booking>,
  spent: Int,
  spending: [Int; 256],
  still_assured: Int,
  jobs: List<Job?>,  // By rank.
  lists_left: Size,
  waits: Map<GateId, Int> = Map(),
}

fn Rehearsal.elapsed(self) -> Int { @now - @began + @skipped }

// The airtime is negative when it comes back.
fn Rehearsal.charge(edit self, gate: GateId, airtime: Int) {
  before = @terms.still_assured(gate, @spending[gate])
  @spent += airtime
  @spending[gate] += airtime
  @still_assured += @terms.still_assured(gate, @spending[gate]) - before
}

// A waiting gate's place in line, and the airtime that it may use.
data Turn { rank: Size, place: (Int, Int), limit: Int, longest: Int }

fn Rehearsal.next_turn(self) -> Turn? {
  var pool = Pool(@terms, @spent, @still_assured)
  var first: Turn? = none, first_covered: Turn? = none
  for rank, gate in @terms.active {
    reserved = pool.reserve(@terms, gate, @spending[gate])
    job = @jobs[rank] else continue
    if job.need.is_stalled and @now < @began + stall_time { continue }
    turn = Turn {
      rank,
      place: (@spending[gate], job.need.served_at),
      limit: reserved,
      longest: job.longest,
    }

    if turn.is_ahead_of(first) { first = turn }
    if job.shortest <= reserved and turn.is_ahead_of(first_covered) { first_covered = turn }
  }

  // Only the first in line may use spare airtime, and only for a fragment that isn't shrunk.
  var turn = try first
  turn.limit += pool.spare(@terms, @spending, @now)
  if turn.longest <= turn.limit { turn } else { first_covered }
}

fn Turn.is_ahead_of(self, other: Turn?) -> Bool { @place < (other else return true).place }

fn Rehearsal.finish(edit self, rank: Size, wait: Int) {
  @waits[@terms.active[rank]] = wait
  @jobs[rank] = none
  @lists_left -= 1
}

fn Rehearsal.take_turn(edit self, turn: Turn) {
  edit job = @jobs[turn.rank] else panic("only a gate with a list has a turn")
  fragment = job.fragment(@terms, turn.limit)
  booking = Booking { gate: @terms.active[turn.rank], start: @now, airtime: fragment.airtime() }
  @bookings.push_back(booking)
  @now += job.send(fragment, @terms, @now)
  if job.need.entries == 0 { @finish(turn.rank, @elapsed()) }
  @charge(booking.gate, booking.airtime)
}

// When some airtime next comes back or stops being kept, or the stalled gates call.
fn Rehearsal.next_change(self) -> Time {
  times: [Int?; 3] = [@bookings.first()?.expires(), @terms.next_release(@now), @began + stall_time]
  times.filter_map(it => it).filter(time => time > @now).min()
    else panic("with nothing spent, the first in line can go")
}

fn Rehearsal.is_over(self) -> Bool { @elapsed() > horizon or @lists_left == 0 }

// Returns the stretch's length.
fn Rehearsal.play_stretch(edit self) -> Int {
  start = @now
  var length = period, turns = 0
  while not @is_over() {
    if @now >= start + length {
      if turns >= turns_in_stretch { break }
      length += period
    } else if @bookings.first() is some(oldest) and oldest.expires() <= @now {
      @charge(oldest.gate, -oldest.airtime)
      @bookings.pop_front()
    } else if @next_turn() is some(turn) {
      @take_turn(turn)
      turns += 1
    } else {
      @now = @next_change()
    }
  }

  length
}

// How many times the last stretch, which began with so many lists, can stand for another. The first
// may be unlike the rest, and none stands for more time than came before it. A list that ends
// changes the others' pace, so only one in eight may, in the stretch or its repeats.
fn Rehearsal.safe_repeats(self, length: Int, lists: Size) -> Int {
  may_end = lists / 8 - (lists - @lists_left)
  if may_end < 0 { return 0 }
  limit = @elapsed() / length - 1
  @jobs.filter_map(job => job?.repeats_before_end(limit)).sorted()[may_end]
}

// Moves each list on as if the last stretch came so many more times.
fn Rehearsal.repeat_stretch(edit self, length: Int, repeats: Int) {
  for rank in 0..@jobs.size {
    edit job = @jobs[rank] else continue
    entries = job.entries_in(repeats)
    job.entries_aired = 0
    if entries < job.need.entries {
      job.deliver(entries, @terms)
    } else {
      rest = repeats * length * job.need.entries / entries
      @finish(rank, @elapsed() + rest)
    }
  }

  @skipped += repeats * length
}

// Returns the milliseconds from now until each need is met. `needs` are by rank. Nothing is sent
// before `busy_until`, when a fragment that hasn't been acknowledged will count as lost.
pub fn time_to_finish(
  ledger: Ledger,
  terms: Terms,
  needs: [Need?],
  now: Time,
  busy_until: Time = 0,
) -> Map<GateId, Int> {
  require needs.size == terms.active.size

  spending = ledger.spending(now)
  var rehearsal = Rehearsal {
    terms,
    began: now,
    now: max(now, max(ledger.idle_from, busy_until)),
    bookings: Deque.of(ledger.bookings.filter(booking => now < booking.expires())),
    spent: ledger.spent(now),
    spending,
    still_assured: terms.all_still_assured(spending),
    jobs: needs.map(it => it.map(need => Job(need, terms))),
    lists_left: needs.count(it => it is not none),
  }

  loop {
    lists = rehearsal.lists_left
    is_passing = terms.next_release(rehearsal.now) is not none  // A share is only kept for a time.
    length = rehearsal.play_stretch()
    if rehearsal.is_over() { break }
    repeats = if is_passing { 0 } else { rehearsal.safe_repeats(length, lists) }
    rehearsal.repeat_stretch(length, repeats)
  }

  for rank in 0..needs.size {
    if rehearsal.jobs[rank] is not none { rehearsal.finish(rank, rehearsal.elapsed()) }
  }

  rehearsal.waits
}
