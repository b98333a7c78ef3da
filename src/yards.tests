fn percent_acknowledged(distance: Kilometres, speed: Speed, tags: Size) -> Int {
  var yard = Yard(1, distance, seed: 1)
  frame = frames.cut(1, 5, List.filled_by<Tag>(40, i => i), 0, tags).encode()
  List.filled_by(1_000, _ => yard.listen(speed, frame)).count(report => report is not none) / 10
}

test "a distant gate needs a sturdier speed, or smaller fragments" {
  expect percent_acknowledged(2.0, :sf7, 40) > 90
  expect percent_acknowledged(16.0, :sf7, 1) == 0
  expect percent_acknowledged(16.0, :sf12, 40) > 90
  expect percent_acknowledged(16.0, :sf10, 4) > percent_acknowledged(16.0, :sf10, 40) + 20
}

test "a gate sorts by its old list until the new one is whole, and ignores other gates' frames" {
  var yard = Yard(1, 1.0, seed: 1)
  expect yard.listen(:sf7, frames.cut(1, 5, [10, 11], 0, 2).encode())
    == Report { gate: 1, list: 5, held: 2, sorts_by: 5 }
  expect yard.listen(:sf7, frames.cut(2, 6, [30], 0, 1).encode()) is none
  _ = yard.listen(:sf7, frames.cut(1, 6, [20, 21], 0, 1).encode())
  expect yard.sorting_by == [10, 11]
    and yard.call() == Report { gate: 1, list: 6, held: 1, sorts_by: 5 }
  _ = yard.listen(:sf7, frames.cut(1, 6, [20, 21], 1, 1).encode())
  expect yard.sorting_by == [20, 21]
}

// ## Changes

fn Yard.hear(
  edit self,
  kind: Kind,
  list: u32,
  entries: [Tag],
  offset: frames.EntryCount,
  size: Size,
) {
  @accept(Frame { kind, fragment: frames.cut(1, list, entries, offset, size) })
}

fn yard_with_list_5() -> Yard {
  var yard = Yard(1, 1.0, seed: 1)
  yard.hear(:whole, 5, [12, 10, 11], 0, 3)
  yard
}

test "a gate sorts by its old list until it holds all the changes, and takes them just once" {
  var yard = yard_with_list_5()
  yard.hear(:changes, 6, [5, 9, 11], 0, 2)
  expect yard.sorting_by == [10, 11, 12]
  expect yard.call() == Report { gate: 1, list: 6, held: 2, kind: :changes, sorts_by: 5 }

  for offset in [1, 0, 2] {
    yard.hear(:changes, 6, [5, 9, 11], offset, 3)
    expect yard.sorting_by == [9, 10, 12] and yard.lists_finished == 2
  }

  expect yard.call() == Report { gate: 1, list: 6, held: 3, kind: :changes, sorts_by: 6 }
}

test "a gate ignores changes that weren't counted from the list that it sorts by" {
  var yard = each(yard_with_list_5(), Yard(1, 1.0, seed: 1))
  before = (copy yard.sorting_by, yard.call())
  yard.hear(:changes, 6, [each(0, 4), 5, 11], each(0, 1), 3)
  expect (copy yard.sorting_by, yard.call()) == before
}

test "a list and its changes aren't mixed, even if they have as many entries" {
  var yard = yard_with_list_5()
  yard.hear(:changes, 6, [5, 9, 11], 0, 2)
  yard.hear(:whole, 6, [9, 10, 12], 2, 1)
  yard.hear(:whole, 6, [9, 10, 12], 0, 2)
  yard.hear(:changes, 6, [5, 9, 11], 2, 1)
  expect yard.sorting_by == [10, 11, 12]

  yard.hear(:whole, 6, [9, 10, 12], 2, 1)
  expect yard.sorting_by == [9, 10, 12]
}
