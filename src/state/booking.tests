test "a fragment isn't acknowledged by as many entries of the other kind" {
  var state = state_with_list([10, 11, 12])
  state.set_list(1, [10, 11, 12, 13], random_number: 60)
  sent = state.book_next(36_000, 0) else panic("gate 1 is waiting")
  expect not sent.is_acknowledged_by(Report { gate: 1, list: 60, held: 2, sorts_by: 50 })
  expect sent.is_acknowledged_by(Report { gate: 1, list: 60, held: 4, sorts_by: 60 })
}
