import ../radio { minute }
import ../testing/fixtures { bare_call }

test "gates rank by how long they've been active, and a silent one's share stays the same size" {
  var state = State {}
  for (gate, minutes) in [(9, 0), (3, 1), (5, 2), (9, 10), (5, 11)] {
    state.hear(bare_call(u8(gate)), minutes * minute)
  }

  expect state.terms(36_000, 15 * minute)
    == Terms { allowance: 36_000, share: 6_000, active: [9, 3, 5] }
  expect state.terms(36_000, 16 * minute)
    == Terms { allowance: 36_000, share: 6_000, active: [9, 5] }

  state.hear(bare_call(3), 17 * minute)
  expect state.terms(36_000, 17 * minute).active == [9, 5, 3]
}
