const flock: List<Tag> = [10, 11, 12, 13, 14, 15, 16]

fn piece(offset: EntryCount, size: Size) -> Fragment { frames.cut(1, 5, flock, offset, size) }

test "a retry of another size overlaps what's held, and adds only what's new" {
  var held = Assembly {}
  held.accept(piece(0, 4))  // Its acknowledgment is lost.
  held.accept(piece(0, 2))
  expect held.entries == [10, 11, 12, 13]
  held.accept(piece(2, 3))
  expect held.entries == [10, 11, 12, 13, 14] and not held.is_complete()
  held.accept(piece(5, 40))
  expect held.entries == flock and held.is_complete()
}

test "a fragment that would leave a gap, or run past the end, is ignored" {
  var held = Assembly {}
  held.accept(piece(0, 2))
  held.accept(piece(3, 2))
  held.accept(Fragment { ..piece(2, 5), entries: flock })
  expect held.entries == [10, 11]
}

test "only the start of another list replaces what's held" {
  var held = Assembly {}
  expect not held.is_complete()
  held.accept(piece(0, 2))
  held.accept(frames.cut(1, 6, [20, 21, 22], 2, 1))
  expect held.list == 5 and held.entries == [10, 11]
  held.accept(frames.cut(1, 6, [20, 21, 22], 0, 1))
  expect held.list == 6 and held.entries == [20]
}
