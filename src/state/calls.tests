import ../radio { minute }
import ../testing/fixtures { bare_call }

test "a list is complete only while its gate says that it holds all of that list" {
  var state = State {}
  state.set_list(1, [10, 11, 12], random_number: 50)
  state.hear(Report { gate: 2, list: 50, held: 3 }, 0)
  state.hear(each(Report { gate: 1, list: 49, held: 3 }, Report { gate: 1, list: 50, held: 4 }), 0)
  expect delivery_to(state, 1).held == 0

  state.hear(Report { gate: 1, list: 50, held: 3 }, 0)
  expect delivery_to(state, 1).is_complete()

  // The gate has lost its memory.
  state.hear(bare_call(1), 0)
  expect delivery_to(state, 1).entries_left() == 3
}

test "the gate's last report decides between changes and the whole list" {
  var state = state_with_list([10, 11, 12])
  state.set_list(1, [10, 11, 12, 13, 14], random_number: 60)
  steps: List<(Report, Kind, List<Tag>)> = [
    (Report { gate: 1, list: 50, held: 3, sorts_by: 50 }, :changes, [50, 13, 14]),
    (Report { gate: 1, list: 60, held: 2, kind: :changes, sorts_by: 50 }, :changes, [14]),
    (
      Report { gate: 1, list: 60, held: 2, kind: :changes, sorts_by: 49 },
      :whole,
      [10, 11, 12, 13, 14],
    ),
    (Report { gate: 1, list: 60, held: 3 }, :whole, [13, 14]),
    (Report { gate: 1, list: 60, held: 2, sorts_by: 50 }, :changes, [50, 13, 14]),
    // Holding all of the changes isn't enough, if the gate hasn't taken them.
    (Report { gate: 1, list: 60, held: 3, kind: :changes, sorts_by: 50 }, :changes, [50, 13, 14]),
  ]

  for index, (report, kind, entries) in steps {
    state.hear(report, index * minute)
    frame = next_frame(edit state, index * minute) else panic("the list isn't complete")
    expect frame.kind == kind and frame.fragment.entries == entries
  }
}
