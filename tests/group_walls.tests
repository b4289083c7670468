// Walls slide and flip without breaking up a group.
import random
import treemap { Item, Layout, Options, Rect }
import ./helpers {
  Comparison, expect_sound, filed, grid, group_rect, median_ratio, no_flips, placed, random_weight,
  rect, rect_of, rows, screen,
}

test "the wall between two groups slides as one" {
  in_rows = filed([("top/a", 3), ("top/b", 1), ("bottom/c", 1), ("bottom/d", 3)])
  after = rows().update(in_rows, no_flips).layout
  expect rect_of(after, "a") == rect(0, 0, 300, 200)
  expect rect_of(after, "d") == rect(100, 200, 400, 400)

  in_columns = filed([("left/a", 3), ("right/b", 1), ("left/c", 1), ("right/d", 3)])
  columns = grid(["left/a", "right/b", "left/c", "right/d"]).update(in_columns, no_flips).layout
  expect rect_of(columns, "a") == rect(0, 0, 200, 300)
  expect rect_of(columns, "d") == rect(200, 100, 400, 400)
}

test "one limit on flips covers every group, and the thinnest tiles come first" {
  before = Layout.adopt(
    Rect.sized(1000, 100),
    placed([
      ("left/a", rect(0, 0, 400, 50)),
      ("left/b", rect(0, 50, 400, 100)),
      ("right/c", rect(400, 0, 1000, 50)),
      ("right/d", rect(400, 50, 1000, 100)),
    ]),
  )
  items = filed([("left/a", 2), ("left/b", 2), ("right/c", 3), ("right/d", 3)])
  right = [rect(400, 0, 700, 100), rect(700, 0, 1000, 100)]
  expect before.update(items, Options { max_flips: 1 }).moves.map(move => move.to)
    == [rect(0, 0, 400, 50), rect(0, 50, 400, 100), right[0], right[1]]
  expect before.update(items, Options { max_flips: 2 }).moves.map(move => move.to)
    == [rect(0, 0, 200, 100), rect(200, 0, 400, 100), right[0], right[1]]
}

test "a flip may carry whole groups" {
  before = Layout.adopt(
    Rect.sized(800, 100),
    placed([
      ("top/a", rect(0, 0, 400, 50)),
      ("top/b", rect(400, 0, 800, 50)),
      ("bottom/c", rect(0, 50, 400, 100)),
      ("bottom/d", rect(400, 50, 800, 100)),
    ]),
  )
  items = filed([("top/a", 1), ("top/b", 1), ("bottom/c", 1), ("bottom/d", 1)])
  after = before.update(items, Options { max_flips: 1 }).layout
  expect_sound(after, items)
  expect group_rect(after, "top") == rect(0, 0, 400, 100)
  expect group_rect(after, "bottom") == rect(400, 0, 800, 100)
  expect after.tiles().all(tile => tile.rect.width() == 200 and tile.rect.height() == 100)
}

test "a flip that would take a tile into a group isn't made" {
  (b, c, flips) = each(("b", "c", 1), ("g/b", "g/c", 0))
  before = Layout.adopt(
    Rect.sized(600, 400),
    placed([
      ("a", rect(0, 0, 267, 400)),
      (b, rect(267, 0, 600, 320)),
      (c, rect(267, 320, 600, 400)),
    ]),
  )
  update = before.update(filed([("a", 4), (b, 4), (c, 1)]))
  expect update.flips.size == flips
  expect update.moves.all(move => move.from == move.to) == (flips == 0)
}

fn random_file(edit rng: random.Rng, id: Int) -> Item {
  Item {
    id: "{id}",
    weight: 100 * random_weight(edit rng),
    group: ["{rng.below(6)}", "{rng.below(5)}"],
  }
}

test "over a long run, files in folders keep fair shapes, and move far less than if laid out afresh" {
  set_time_limit(120s)
  var rng = random.new(each(1, 2, 3))
  var files = List.filled_by(300, id => random_file(edit rng, id))
  var maps = Comparison(screen, files)
  for step in 0..120 {
    for edit file in files { file.weight = file.weight * (920 + rng.below(161)) / 1000 }
    for count in 0..6 {
      files[rng.below(300)] = random_file(edit rng, 300 + 6 * step + count)
    }

    maps.show(files)
  }

  expect_sound(maps.updated, files)
  expect median_ratio(maps.updated) <= 2.5
  expect maps.travel * 3.0 < maps.afresh_travel
}
