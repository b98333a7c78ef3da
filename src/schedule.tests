import ./frames { GateId }
import ./ledger { Booking }

const near = Candidate { rank: 0, setting: Setting { speed: :sf7, entries: 40 } }      // 395 ms
const distant = Candidate { rank: 1, setting: Setting { speed: :sf12, entries: 40 } }  // 9,020 ms

fn terms_with(share: Size) -> Terms { Terms { allowance: 36_000, share, active: [4, 5] } }

fn ledger_with(spends: [(GateId, radio.Airtime)]) -> Ledger {
  var ledger = Ledger()
  for index, (gate, airtime) in spends {
    expect ledger.book(Booking { gate, start: 10_000 * index, airtime }, 36_000)
  }

  ledger
}

test "the gate that has had the least airtime goes next" {
  var ledger = ledger_with([(4, 500), (5, 600)])
  expect book_turn(edit ledger, terms_with(9_000), [distant, near], 60_000) == near
  expect book_turn(edit ledger, terms_with(9_000), [distant, near], 61_000) == distant
}

test "spare airtime is saved up for the first in line" {
  // The distant gate has spent its share, and 6 seconds are spare.
  var ledger = ledger_with([(4, 10_000), (4, 10_000), (4, 1_000), (5, 9_000)])
  expect book_turn(edit ledger, terms_with(9_000), [near, distant], 60_000) is none
  expect book_turn(edit ledger, terms_with(9_000), [near], 60_000) == near
}

test "a fragment is shrunk so that a small share can still be used" {
  var ledger = ledger_with([(4, 10_000), (4, 10_000), (4, 10_000), (4, 3_000)])
  expect book_turn(edit ledger, terms_with(3_000), [near, distant], 60_000)?.setting
    == Setting { speed: :sf12, entries: 9 }
}

test "the smallest allowance has room for the sturdiest speed" {
  var ledger = Ledger()
  terms = Terms { allowance: 3_000, share: 750, active: [4, 5] }
  expect book_turn(edit ledger, terms, [distant], 0)?.setting
    == Setting { speed: :sf12, entries: 2 }
}
