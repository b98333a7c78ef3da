// Sends one frame at a time through the gateway, and waits for each to be acknowledged.
import net
import tasks
import server/rules
import server/saved_state
import ./frames { Report }
import ./ledger { Allowance }
import ./protocol { Order }
import ./radio { Time }
import ./state { State, Transmission, database }

// Of the delay that a booking allows for, the server may use what the gateway doesn't.
const hand_over_within = ledger.max_delay - protocol.transmit_within

// If the server was busy or paused as a wait ran out, an acknowledgment that came in time may still
// be in the socket. A second wait, which only starts then, lets it be read.
const time_to_catch_up = 50ms

// ## The radio's clock

pub type RadioClock { started: MonotonicTime, resumed_from: Time }

pub fn RadioClock.new(resumed_from: Time) -> RadioClock {
  RadioClock { started: Clock.monotonic(), resumed_from }
}

pub fn RadioClock.now(self) -> Time {
  // It keeps to the steady clock. If it ran fast, an hour would seem to be over early.
  claim last Clock.monotonic returned steady
    and ((result - @resumed_from) * 1_000 - (steady - @started).micros()).abs() < 1_000

  @resumed_from + (Clock.monotonic() - @started).ms()
}

// ## What has been heard

// Wake this after anything that may give the transmitter something to do.
pub const news: tasks.Notify = tasks.Notify.new()

pub shared port Hearing = Receiver { note, gateway, listen_for, was_acknowledged, busy_until }

// The gateway is whoever last passed on a report.
pub type Receiver { peer: net.Peer? = none, awaited: Transmission? = none }

pub fn Receiver.new() -> Receiver { Receiver {} }

pub fn Receiver.note(edit self, report: Report, peer: net.Peer) {
  @peer = peer
  if @awaited is some(sent) and sent.is_acknowledged_by(report) { @awaited = none }
}

pub fn Receiver.gateway(self) -> net.Peer? { @peer }

pub fn Receiver.listen_for(edit self, sent: Transmission) { @awaited = sent }

pub fn Receiver.was_acknowledged(self) -> Bool { @awaited is none }

// When the transmitter will give up on the last frame, if that hasn't been acknowledged.
pub fn Receiver.busy_until(self) -> Time {
  sent = @awaited else return 0
  sent.booked_at + sent.setting.timeout()
}

// ## Sending

pub data Transmitter { socket: read net.Socket, clock: RadioClock, allowance: Allowance }

// Returns false if the frame didn't go. Its airtime stays booked all the same.
fn Transmitter.hand_over(self, sent: Transmission, gateway: net.Peer) -> Bool {
  // It's sent once at most, and only if the clock has just shown that it's within 5 seconds.
  claim Udp.reply.calls.size <= 1
  claim before Udp.reply(_, _, datagram) {
    last RadioClock.now returned now
      and now < sent.booked_at + 5_000
      and datagram
        == Order {
          number: sent.booked_at,
          speed: sent.setting.speed,
          frame: sent.frame,
        }.line().bytes
  }

  time_left = sent.booked_at + hand_over_within - @clock.now()
  if time_left <= 0 { return false }

  // No two bookings start at the same time, even across a restart.
  line = Order { number: sent.booked_at, speed: sent.setting.speed, frame: sent.frame }.line()
  tasks.limit_waits(Duration.from_ms(time_left), () => Udp.reply(@socket, gateway, line)) is :sent
}

// Returns false if there was nothing to send. The booking is on disk before the frame goes, so a
// crash can waste airtime but never hide it.
fn Transmitter.send_next(self) -> Bool {
  // The only frame that goes is the one whose booking has just been saved.
  claim Transmitter.hand_over.calls.size <= 1
  claim before Transmitter.hand_over(_, frame, _) {
    last saved_state.Database<State>.change<Transmission?> returned saved and saved == frame
  }

  gateway = Hearing.gateway() else return false
  sent = database.change(rules.no_caller(), (state, _) => state.book_next(@allowance, @clock.now()))
    else return false

  Hearing.listen_for(sent)
  if not @hand_over(sent, gateway) {
    Log.line("a frame for gate {sent.gate} couldn't be sent in the time that was booked for it")
    return false
  }

  timeout = Duration.from_ms(sent.setting.timeout())
  was_acknowledged = news.wait_until(timeout, () => Hearing.was_acknowledged())
    or news.wait_until(time_to_catch_up, () => Hearing.was_acknowledged())
  if tasks.is_canceled() { return false }
  database.change(rules.no_caller(), (state, _) => state.settle(sent, was_acknowledged, @allowance))
  true
}

// A gate that falls silent frees its reserve too, so this is never longer than a minute.
fn Transmitter.time_to_next_chance(self) -> Duration {
  now = @clock.now()
  state = database.state()
  returns_at = state.ledger.next_change(now)
  release_at = state.terms(@allowance, now).next_release(now)
  next = [returns_at, release_at].filter_map(it => it).min() else return 1m
  min(Duration.from_ms(next - now), 1m)
}

// Runs until it's canceled.
pub fn Transmitter.run(self) {
  claim never uses Udp except [Transmitter.hand_over]
  claim never uses Transmitter.hand_over except [Transmitter.send_next]

  while not tasks.is_canceled() {
    news.watch(watch => {
      pause = @time_to_next_chance()
      has_sent = @send_next() catch e {
        if not tasks.is_canceled() { Log.line("couldn't save the airtime ledger: {e}") }
        _ = tasks.sleep(10s)
        return
      }

      if not has_sent { _ = watch.wait(pause) }
    })
  }
}
