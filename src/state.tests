fn delivery_to(state: State, gate: GateId) -> Delivery {
  state.deliveries.get(gate) else panic("the gate has no list")
}

test "a list is complete only while its gate says that it holds all of that list" {
  var state = State {}
  state.set_list(1, [10, 11, 12], first_number: 50)
  state.hear(Report { gate: 2, list: 50, held: 3 }, 0)
  state.hear(each(Report { gate: 1, list: 49, held: 3 }, Report { gate: 1, list: 50, held: 4 }), 0)
  expect delivery_to(state, 1).held == 0

  state.hear(Report { gate: 1, list: 50, held: 3 }, 0)
  expect delivery_to(state, 1).is_complete()

  // The gate has lost its memory.
  state.hear(Report { gate: 1, list: 0, held: 0 }, 0)
  expect delivery_to(state, 1).tags_left() == 3
}

test "the same list keeps its progress, and a different one starts afresh under the next number" {
  var state = State {}
  state.set_list(1, [10, 11, 12], first_number: 50)
  state.hear(Report { gate: 1, list: 50, held: 2 }, 0)
  state.set_list(1, [10, 11, 12], first_number: 90)
  expect delivery_to(state, 1).list == 50 and delivery_to(state, 1).held == 2

  state.set_list(1, [10, 11, 13], first_number: 50)
  expect delivery_to(state, 1) == Delivery(51, 3)
}
