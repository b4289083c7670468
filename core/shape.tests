fn tile(weight: Weight, width: Int, height: Int) -> Plot {
  Plot { weight, room: Room.of(Rect.sized(width, height)) }
}

// A tile that weighs under 10 is owed less than a square unit.
fn allows(before: [Plot], after: [Plot]) -> Bool {
  is_fair(before, after, Rect.sized(100, 100), 100_000, 2.0)
}

test "a tile may be made thin for one that weighs a twentieth as much, and no less" {
  before = [tile(50, 1, 9), tile(1000, 10, 10)]
  expect allows(before, [tile(1000, 5, 20)])
  expect not allows(before, [tile(1001, 5, 20)])
  expect allows(before, [tile(1001, 7, 14)])
}

test "a tile may be left as thin as one was before, and no thinner" {
  before = [tile(10, 1, 50), tile(100, 2, 10), tile(1000, 6, 18)]
  expect allows(before, [tile(1000, 20, 4), tile(5000, 13, 39)])
  expect not allows(before, [tile(1000, 21, 4)])
  expect not allows(before, [tile(5000, 13, 40)])
}

test "an empty tile that's owed less than a square unit needs no excuse, and isn't one" {
  expect allows([tile(100, 3, 3)], [tile(9, 0, 5)])
  expect not allows([tile(9, 0, 5)], [tile(100, 1, 10)])
  expect allows([tile(10, 0, 5)], [tile(100, 1, 10)])
}
