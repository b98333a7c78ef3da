import ./radio { hour }

fn terms_for(active: List<GateId>) -> Terms { Terms { allowance: 36_000, share: 6_000, active } }

// Sends one-second frames until one is refused, and returns how many went.
fn hog(edit ledger: Ledger, terms: Terms, rank: Size, from: Time) -> Int {
  var sent = 0
  while spend(edit ledger, terms, rank, 1_000, from + 1_000 * sent) { sent += 1 }

  sent
}

expect share_of(36_000, 3) == 6_000 and share_of(36_000, 0) == 18_000

test "a gate gets its own share and the spare airtime, and leaves the other shares" {
  var ledger = Ledger()
  terms = terms_for([4, 5, 6])
  expect hog(edit ledger, terms, 1, from: 0) == 24
  expect budget(ledger, terms, 60_000) == Budget { reserved: [6_000, 0, 6_000], spare: 0 }
  expect hog(edit ledger, terms, 2, from: 60_000) == 6
  expect hog(edit ledger, terms, 0, from: 120_000) == 6
}

test "a silent gate's share is lent out, and when it comes back it waits behind the others" {
  var ledger = Ledger()
  expect hog(edit ledger, terms_for([4, 5]), 0, from: 0) == 30

  terms = terms_for([4, 5, 6])
  expect hog(edit ledger, terms, 2, from: 60_000) == 0
  expect hog(edit ledger, terms, 1, from: 60_000) == 6
  expect budget(ledger, terms, hour + 16_000).reserved == [0, 0, 6_000]
}

test "what the gates are assured of is filled for all of them, before the rest for any" {
  var ledger = Ledger(), terms = terms_for([4, 5, 6])
  expect hog(edit ledger, terms, 2, from: 0) == 24
  terms.assured[5] = 5_000
  terms.assured[6] = 30_000
  terms.share = 9_000
  expect budget(ledger, terms, 60_000) == Budget { reserved: [7_000, 5_000, 0], spare: 0 }

  // The allowance may be smaller after a restart.
  terms.allowance = 27_000
  expect budget(ledger, terms, 60_000) == Budget { reserved: [0, 3_000, 0], spare: 0 }
}

type Rank = Int where 0 <= it < 3
data Ask { rank: Rank, airtime: Airtime, minutes_later: u8 }

// This keeps its own record of what was sent, and asks nothing of the ledger.
test "a gate that stays within its share is never refused, whatever the others ask" (asks: [Ask]) {
  var ledger = Ledger(), sent = List<(Rank, Int, Int)>(), now = 0
  for ask in asks {
    now += 10_000 + 60_000 * (Int(ask.minutes_later) % 20)
    own = sent.sum(((rank, at, airtime)) => {
      if rank == ask.rank and at + 3_620_000 > now { airtime } else { 0 }
    })

    was_granted = spend(edit ledger, terms_for([4, 5, 6]), ask.rank, ask.airtime, now)
    expect was_granted or own + ask.airtime > 6_000
    if was_granted { sent.push((ask.rank, now, ask.airtime)) }
  }
}
