import random
import treemap { Layout, Options, Rect }
import ./helpers { expect_sound, items_of, no_flips, numbered, random_items, rect, rect_of }

// a is on the left, and b is above c on the right.
fn three_tiles() -> Layout {
  Layout.new(Rect.sized(120, 100), items_of([("a", 2), ("b", 1), ("c", 1)]))
}

test "walls slide to match the new weights" {
  layout = three_tiles().update(items_of([("a", 2), ("b", 1), ("c", 3)]), no_flips).layout
  expect rect_of(layout, "a") == rect(0, 0, 40, 100)
  expect rect_of(layout, "b") == rect(40, 0, 120, 25)
  expect rect_of(layout, "c") == rect(40, 25, 120, 100)
}

test "a departure's space goes to the other side of its wall" {
  layout = three_tiles().update(items_of([("b", 1), ("c", 1)]), no_flips).layout
  expect rect_of(layout, "b") == rect(0, 0, 120, 50)
  expect rect_of(layout, "c") == rect(0, 50, 120, 100)
}

test "everything can leave" { expect three_tiles().update([]).layout.tiles().is_empty() }

test "an item keeps its place while it weighs nothing" {
  hidden = three_tiles().update(items_of([("a", 2), ("b", 0), ("c", 0)])).layout
  expect rect_of(hidden, "a") == hidden.frame
  expect hidden.update(items_of([("a", 2), ("b", 1), ("c", 1)])).layout.tiles()
    == three_tiles().tiles()
}

test "a layout stretches to a new frame" {
  items = items_of([("a", 2), ("b", 1), ("c", 1)])
  layout = three_tiles().update(items, Options { ..no_flips, frame: rect(10, 10, 70, 210) }).layout
  expect layout.frame == rect(10, 10, 70, 210)
  expect rect_of(layout, "b") == rect(40, 10, 70, 110)
}

test "an update refuses bad items" {
  expect three_tiles().update(items_of([("a", 1), ("a", 2)])) fails :duplicate_id("a")
  expect three_tiles().update(items_of([("a", 0)])) fails :no_weight
}

test "any new weights give a sound layout" (frame: Rect, changes: List<(u16, u32?)>) {
  before = numbered(changes.map(((weight, _)) => Int(weight) + 1))
  after = numbered(changes.map(((_, weight)) => Int(weight else 0))).filter(item => item.weight > 0)
  expect_sound(Layout.new(frame, before).update(after).layout, after)
}

// This finds the walls from the rectangles alone.
test "tiles that face each other across a wall still do, whatever the new weights" (seed: u32) {
  var rng = random.new(seed)
  before = Layout.new(Rect.sized(1_000_000, 700_000), random_items(edit rng, 20))
  after = before.update(random_items(edit rng, 20), no_flips).layout
  now = Map.of(after.tiles(), tile => (tile.item.id, tile.rect))
  tiles = before.tiles()
  for a in tiles {
    for b in tiles {
      (p, q) = (a.rect, b.rect)
      if p.right == q.left and max(p.top, q.top) < min(p.bottom, q.bottom) {
        expect now[a.item.id].right == now[b.item.id].left
      }

      if p.bottom == q.top and max(p.left, q.left) < min(p.right, q.right) {
        expect now[a.item.id].bottom == now[b.item.id].top
      }
    }
  }
}

test "an item that weighs nothing has an empty tile, even where its edge is rounded" {
  // A wall between two equal weights is halfway between two units.
  before = Layout.new(Rect.sized(1001, 3), numbered([1, 1, 1, 1]))
  items = numbered(each([1, 0, 0, 1], [0, 1, 1, 0], [0, 0, 0, 1], [1, 0, 0, 0]))
  for tile in before.update(items, Options { frame: each(none, Rect.sized(3, 1000)) }).layout
      .tiles() {
    expect tile.rect.is_empty() == (tile.item.weight == 0)
  }
}
