// Values and measures that tests of every kind use.
import ../frames { GateId, Report }
import ../ledger { Booking }
import ../radio { hour }
import ../tags { Tag, parse_tag }

// Kilometres at which a gate can be reached.
pub type Distance = Int where 1 <= it <= 25

// Up to the usual allowance, at which lists have to wait for airtime.
pub type SmallAllowance = Int where 3_000 <= it <= 36_000

// So many tags in a row, from tag `first`. Tag n is 982000000000000 + n.
pub fn flock(size: Size, first: Size = 1) -> List<Tag> {
  zero = parse_tag("982000000000000") else panic("that's a tag")
  List.filled_by<Tag>(size, i => zero + first + i)
}

// The call of a gate that holds nothing.
pub fn bare_call(gate: GateId) -> Report { Report { gate, list: 0, held: 0 } }

// The busiest hour begins with one of the frames.
pub fn busiest_hour(aired: [Booking]) -> Int {
  totals = aired.map(first => {
    aired.sum(it => if first.start <= it.start < first.start + hour { it.airtime } else { 0 })
  })

  totals.max() else 0
}
