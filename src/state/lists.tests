import ../radio { minute }

test "the same list keeps its progress, and a different one starts afresh under another number" {
  var state = State {}
  state.set_list(1, [10, 11, 12], random_number: 50)
  state.hear(Report { gate: 1, list: 50, held: 2 }, 0)
  state.set_list(1, [10, 11, 12], random_number: 90)
  expect delivery_to(state, 1).list == 50 and delivery_to(state, 1).held == 2

  state.set_list(1, [10, 11, 13], random_number: 50)
  expect delivery_to(state, 1) == Delivery(51, 3)
}

test "the same tags in another order change nothing, whether or not the list is finished" {
  var state = State {}
  state.set_list(1, [11, 12, 10], random_number: 50)
  state.hear(Report { gate: 1, list: 50, held: each(0, 2, 3) }, 0)
  before = copy state
  state.set_list(1, each([10, 11, 12], [12, 11, 10]), random_number: 90)
  expect state.lists.get(1) == before.lists.get(1)
  expect delivery_to(state, 1) == delivery_to(before, 1)
}

test "changes are counted from the finished list, however many unfinished ones follow it" {
  var state = state_with_list([12, 10, 11])
  expect state.lists.get(1)?.changes is none
  state.set_list(1, [10, 11, 12, 13], random_number: 60)
  state.set_list(1, [20], random_number: 70)
  state.set_list(1, [14, 12, 11], random_number: 80)
  expect state.lists.get(1)?.changes == Changes { base: 50, tags: [10, 14] }

  // Nothing is kept of the lists before that one.
  state.hear(Report { gate: 1, list: 80, held: 3, sorts_by: 80 }, 0)
  state.set_list(1, [11, 12], random_number: 90)
  expect state.lists.get(1)
    == TagList { number: 90, tags: [11, 12], changes: Changes { base: 80, tags: [14] } }
}

test "a new list doesn't get a number that its gate is known to have had" {
  var state = state_with_list([10])
  state.set_list(1, [11], random_number: 50)
  state.hear(Report { gate: 1, list: 52, held: 1, sorts_by: 52 }, 0)
  state.set_list(1, [10], random_number: 50)
  expect delivery_to(state, 1).list == 53
}

// These rows have only the fields that were saved before there were changes.
test "an older list carries on in its own order, or has changes counted from it once it's finished" {
  var state = State {}
  state.lists.put(1, TagList { number: 50, tags: [12, 11, 10] })
  state.deliveries.put(1, Delivery(50, 3))
  state.hear(Report { gate: 1, list: 50, held: 1 }, 0)
  state.set_list(1, [10, 11, 12], random_number: 60)
  expect next_frame(edit state, 0)?.fragment.entries == [11, 10]

  state.hear(Report { gate: 1, list: 50, held: 3 }, minute)
  state.set_list(1, [10, 11], random_number: 60)
  state.hear(Report { gate: 1, list: 50, held: 3, sorts_by: 50 }, minute)
  expect next_frame(edit state, minute)?.fragment.entries == [50, 12]
}
