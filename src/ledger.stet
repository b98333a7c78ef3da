// The airtime that still counts against the allowance. Every transmission is booked here first.
import bytes { Bytes }
import ./frames { GateId }
import ./radio { Airtime, Time, hour }

// A booking is saved before its frame is sent, so the frame may start up to this much later.
pub const max_delay = 10_000

// Milliseconds in each hour. With less than 3 seconds, the sturdiest speed couldn't be used.
pub type Allowance = Int where 3_000 <= it <= hour

// A longer frame could never be booked while the other gates keep their reserves.
pub fn longest_frame(allowance: Allowance) -> Int { allowance / 2 }

pub data Booking { gate: GateId, start: Time, airtime: Airtime }

// A booking counts in full until an hour after the latest that its frame can have ended.
pub fn Booking.expires(self) -> Int { @start + max_delay + @airtime + hour }

pub type Ledger { pub readonly bookings: List<Booking> = [], pub readonly idle_from: Int = 0 }

pub Ledger is Bytes

pub fn Ledger.new() -> Ledger { Ledger {} }

pub fn Ledger.spent(self, now: Time) -> Int {
  @bookings.sum(booking => if now < booking.expires() { booking.airtime } else { 0 })
}

pub spec fn Ledger.spent_by(self, gate: GateId, now: Time) -> Int {
  @bookings.sum(it => if it.gate == gate and now < it.expires() { it.airtime } else { 0 })
}

// Returns what each gate has spent, by its id.
pub fn Ledger.spending(self, now: Time) -> [Int; 256] {
  claim every gate: GateId { result[gate] == @spent_by(gate, now) }

  var totals = [0; 256]
  for booking in @bookings {
    if now < booking.expires() { totals[booking.gate] += booking.airtime }
  }

  totals
}

// When the radio is next free, or else when some airtime next comes back.
pub fn Ledger.next_change(self, now: Time) -> Int? {
  if now < @idle_from { return @idle_from }
  @bookings.map(booking => booking.expires()).filter(time => time > now).min()
}

// Returns false if the radio would still be busy, or the allowance has no room.
pub fn Ledger.book(edit self, booking: Booking, allowance: Allowance) -> Bool {
  claim result
    == (booking.start >= old @idle_from
      and (old self).spent(booking.start) + booking.airtime <= allowance)
  claim if not result { identical(self, old self) }
  claim if result {
    @bookings == (old @bookings).filter(earlier => booking.start < earlier.expires()) + [booking]
      and @idle_from == booking.start + booking.airtime
  }

  claim if result {
    @spent(booking.start) == (old self).spent(booking.start) + booking.airtime
  }

  claim if result {
    every gate: GateId {
      @spent_by(gate, booking.start)
        == (old self).spent_by(gate, booking.start)
          + if gate == booking.gate { booking.airtime } else { 0 }
    }
  }

  if booking.start < @idle_from { return false }
  if @spent(booking.start) + booking.airtime > allowance { return false }
  @bookings.retain(earlier => booking.start < earlier.expires())
  @bookings.push(booking)
  @idle_from = booking.start + booking.airtime
  true
}

// What `book` would leave, if it granted the booking. Claims use this, since they can't edit.
pub fn Ledger.with_booking(self, booking: Booking, allowance: Allowance) -> Ledger? {
  var ledger = copy self
  if ledger.book(booking, allowance) { ledger } else { none }
}

// ## The rolling hour

// Counts the whole of each frame that could be on the air at any point of the hour after `from`.
// The hour and the delay are written out, so that a slip in the code's constants is caught.
spec fn airtime_in_hour(bookings: [Booking], from: Int) -> Int {
  bookings.sum(booking => {
    if booking.start < from + 3_600_000 and from < booking.start + 10_000 + booking.airtime {
      booking.airtime
    } else {
      0
    }
  })
}

// Whatever is asked for, in whatever order, what's granted fits the allowance in every hour.
pub fn no_hour_is_over(requests: [Booking], allowance: Allowance, from: Int) -> ProofOnly<Bool> {
  claim result

  var ledger = Ledger {}, granted = List<Booking>()
  for request in requests {
    invariant airtime_in_hour(granted, from) <= allowance
    invariant if ledger.idle_from < from + hour {
      airtime_in_hour(granted, from) == airtime_in_hour(ledger.bookings, from)
    }

    if ledger.book(request, allowance) { granted.push(request) }
  }

  proof_only(airtime_in_hour(granted, from) <= allowance)
}
