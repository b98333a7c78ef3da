import ../radio { minute }
import ../testing/fixtures { bare_call }

fn rule_broken_by(change: fn(edit State)) -> Text? {
  var before = State {}
  before.set_list(1, [10, 11, 12], random_number: 50)
  before.hear(bare_call(1), minute)
  expect before.book_next(36_000, minute) is not none

  var after = copy before, tx = saved_state.fake_tx("", Moment.epoch())
  change(edit after)
  saved_state.run_rules(before, after, edit tx)
  tx.broken_rule.map(rule => "{rule.text()}")
}

test "each rule refuses a change that breaks it" {
  expect rule_broken_by((edit state) => state.set_list(1, [10, 11], 0)) is none
  expect rule_broken_by((edit state) => state.now -= 1) == "the radio's clock never goes back"
  expect rule_broken_by((edit state) => state.ledger = Ledger())
    == "airtime that still counts is never forgotten"
  expect rule_broken_by((edit state) => state.lists.put(1, TagList { number: 50, tags: [7, 8, 9] }))
    == "a list's tags never change under the same number"
  expect rule_broken_by((edit state) => state.lists.remove(1))
    == "a list is only ever replaced, or retired with its gate"
  expect rule_broken_by((edit state) => state.retire(1, 7, 36_000, minute)) is none
  expect rule_broken_by((edit state) => {
    state.gates.remove(1)
    state.deliveries.remove(1)
    state.lists.remove(1)
  }) == "a list is only ever replaced, or retired with its gate"

  expect rule_broken_by((edit state) => state.lists.put(1, TagList { number: 51, tags: [7, 8, 9] }))
    == "a delivery stays in step with its gate's list"
  expect rule_broken_by((edit state) => state.deliveries.put(each(1, 2), Delivery(50, 2)))
    == "a delivery stays in step with its gate's list"
}
