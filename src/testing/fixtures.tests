// Values and measures that tests of every kind use.
import ../ledger { Booking }
import ../radio { hour }
import ../tags { Tag, parse_tag }

// So many tags in a row, from tag `first`. Tag n is 982000000000000 + n.
pub fn flock(size: Size, first: Size = 1) -> List<Tag> {
  zero = parse_tag("982000000000000") else panic("that's a tag")
  List.filled_by<Tag>(size, i => zero + first + i)
}

// The busiest hour begins with one of the frames.
pub fn busiest_hour(aired: [Booking]) -> Int {
  totals = aired.map(first => {
    aired.sum(it => if first.start <= it.start < first.start + hour { it.airtime } else { 0 })
  })

  totals.max() else 0
}
