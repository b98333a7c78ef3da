fn percent_acknowledged(distance: Kilometres, speed: Speed, tags: Size) -> Int {
  var yard = Yard(1, distance, seed: 1)
  frame = frames.cut(1, 5, List.filled_by<Tag>(40, i => i), 0, tags).encode()
  List.filled_by(1_000, _ => yard.listen(speed, frame)).count(report => report is not none) / 10
}

test "a distant gate needs a sturdier speed, or smaller fragments" {
  expect percent_acknowledged(2.0, :sf7, 40) > 90
  expect percent_acknowledged(16.0, :sf7, 1) == 0
  expect percent_acknowledged(16.0, :sf12, 40) > 90
  expect percent_acknowledged(16.0, :sf10, 4) > percent_acknowledged(16.0, :sf10, 40) + 20
}

test "a gate sorts by its old list until the new one is whole, and ignores other gates' frames" {
  var yard = Yard(1, 1.0, seed: 1)
  expect yard.listen(:sf7, frames.cut(1, 5, [10, 11], 0, 2).encode())
    == Report { gate: 1, list: 5, held: 2 }
  expect yard.listen(:sf7, frames.cut(2, 6, [30], 0, 1).encode()) is none
  _ = yard.listen(:sf7, frames.cut(1, 6, [20, 21], 0, 1).encode())
  expect yard.sorting_by == [10, 11] and yard.call() == Report { gate: 1, list: 6, held: 1 }
  _ = yard.listen(:sf7, frames.cut(1, 6, [20, 21], 1, 1).encode())
  expect yard.sorting_by == [20, 21]
}
