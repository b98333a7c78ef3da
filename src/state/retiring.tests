import ../radio { minute }
import ../testing/fixtures { bare_call, flock }

test "a retired gate's calls and list are forgotten, but not its airtime or another gate's list" {
  var state = state_with_list([10, 11, 12])
  state.set_list(2, flock(100), random_number: 60)
  state.hear(Report { gate: 2, list: 60, held: 5 }, 0)
  sent = state.book_next(36_000, 0) else panic("gate 2 is waiting")
  before = copy state
  state.retire(2, 7, 36_000, 0)

  expect state.gates.all().keys() == [1] and state.deliveries.all().keys() == [1]
  expect state.lists.all().to_list() == before.lists.all().to_list()[..1]
  expect delivery_to(state, 1) == delivery_to(before, 1)
  expect state.terms(36_000, 0).share == 18_000 and state.ledger.spent(0) == sent.setting.airtime()
  expect state.book_next(36_000, minute) is none
}

test "a frame that's on its way when its gate is retired counts for no gate" {
  var state = state_with_list([10])
  state.set_list(1, [11], random_number: 60)
  sent = state.book_next(36_000, 0) else panic("gate 1 is waiting")
  state.retire(1, 7, 36_000, 0)
  if each(false, true) { state.hear(bare_call(1), 0) }
  gate = state.gates.get(1)
  state.settle(sent, was_acknowledged: each(false, true), 36_000)
  expect state.gates.get(1) == gate
}

test "a new gate under a retired number has its own losses counted" {
  var state = state_with_list([10])
  state.retire(1, 7, 36_000, 0)
  state.hear(bare_call(1), 0)
  state.set_list(1, [11], random_number: 60)
  sent = state.book_next(36_000, 0) else panic("gate 1 is waiting")
  state.settle(sent, was_acknowledged: false, 36_000)
  expect state.gates.get(1)?.misses == 1
}
