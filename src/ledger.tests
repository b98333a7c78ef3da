fn booking(start: Time, airtime: Airtime) -> Booking { Booking { gate: 1, start, airtime } }

test "the allowance can be spent to the millisecond, and no further" {
  var ledger = Ledger {}
  expect ledger.book(booking(0, 2_000), 3_000)
  expect not ledger.book(booking(2_000, 1_001), 3_000)
  expect ledger.book(booking(2_000, 1_000), 3_000)
  expect ledger.spent(5_000) == 3_000
}

test "airtime comes back an hour after each frame, and not on the hour" {
  var ledger = Ledger {}
  expect ledger.book(booking(hour - 3_000, 3_000), 3_000)
  expect not ledger.book(booking(hour, 1), 3_000)
  expect not ledger.book(booking(2 * hour + 9_999, 1), 3_000)
  expect ledger.book(booking(2 * hour + 10_000, 3_000), 3_000)
  expect ledger.bookings.size == 1
}

test "the radio sends one frame at a time" {
  var ledger = Ledger {}
  expect ledger.book(booking(500, 100), 3_000)
  expect not ledger.book(booking(each(0, 500, 599), 100), 3_000)
  expect ledger.book(booking(600, 100), 3_000)
}

test "after the allowance is lowered, what was spent still counts" {
  var ledger = Ledger {}
  expect ledger.book(booking(0, 9_000), 36_000)
  expect not ledger.book(booking(10_000, 1), 3_000)
}
