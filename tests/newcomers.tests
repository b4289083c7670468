import random
import treemap { Item, Layout, Options, Rect }
import ./helpers {
  expect_sound, items_of, keep_sides, mean_ratio, median_ratio, no_flips, numbered, random_items,
  random_weight, ratio, rect, rect_of, squarified,
}

test "a newcomer splits the tile that suits it, and the others keep their places" {
  before = Layout.new(Rect.sized(100, 100), items_of([("big", 8), ("small", 1)]))
  after = before.update(items_of([("big", 8), ("small", 1), ("new", 1)]), no_flips).layout
  expect rect_of(after, "big") == rect(0, 0, 80, 100)
  expect rect_of(after, "new") == rect(80, 0, 100, 50)
  expect rect_of(after, "small") == rect(80, 50, 100, 100)
}

test "a newcomer isn't handed the tile of an item that leaves" {
  before = Layout.new(Rect.sized(120, 100), items_of([("gone", 2), ("b", 1), ("c", 1)]))
  after = before.update(items_of([("new", 2), ("b", 1), ("c", 1)]), no_flips).layout

  // The wall beside the old tile has gone, so the one between b and c crosses the whole frame.
  expect after.tiles().count(tile => tile.rect.width() == 120) == 1
  expect rect_of(after, "new") != rect_of(before, "gone")
}

test "if nothing stays, the newcomers get a first layout" {
  frame = Rect.sized(300, 200)
  items = numbered([5, 4, 3, 2, 1])
  expect Layout.new(frame, each([], items_of([("gone", 1)]))).update(items, no_flips).layout.tiles()
    == Layout.new(frame, items).tiles()
}

// Few ids, so that items often stay, leave and come back.
type Id = Int where 0 <= it < 12

test "any comings and goings give sound layouts" (frame: Rect, updates: List<Map<Id, u32>>) {
  var layout = Layout.new(frame, [])
  for weights in updates {
    items = weights.map((id, weight) => Item { id: "{id}", weight })
    if not items.is_empty() and items.all(item => item.weight == 0) {
      expect layout.update(items) fails :no_weight
      continue
    }

    // The order of the items makes no difference.
    expect layout.update(items.reversed()).layout.tiles() == layout.update(items).layout.tiles()
    layout = layout.update(items).layout
    expect_sound(layout, items)
  }
}

type Bits = Int where 0 <= it < 60

test "any weights that can be shown are, however lopsided" (
  frame: Rect,
  updates: List<Map<Id, Bits>>,
) {
  var layout = Layout.new(frame, [])
  for weights in updates {
    // Twelve of the largest weights still fit in an Int.
    items = weights.map((id, bits) => Item { id: "{id}", weight: 1 << bits })
    layout = layout.update(items, Options { max_flips: Size.largest(), good_enough: 1.0 }).layout
    expect_sound(layout, items)
  }
}

test "shapes stay fair however many newcomers there are" {
  var rng = random.new(2)
  items = random_items(edit rng, 400)
  before = Layout.new(Rect.sized(16_000, 9_000), items[..each(1, 10, 100, 390)])
  after = before.update(items, no_flips).layout
  expect_sound(after, items)
  expect mean_ratio(after) < 2.5
}

test "equal newcomers spread out" {
  items = numbered(List.filled(500, 7))
  before = Layout.new(Rect.sized(16_000, 9_000), items[..250])
  expect mean_ratio(before.update(items, no_flips).layout) < 2.5
}

test "newcomers that start light, and then catch up, don't turn the map into slivers" {
  var layout = Layout.new(Rect.sized(1_000_000, 600_000), [])
  for count in 0..1000 {
    layout = layout.update(numbered(List.filled(count, 1000) + [1])).layout
  }

  expect median_ratio(layout) < 2.0
}

test "a newcomer to a squarified map gets a fair shape, however deep its peers lie" {
  var rng = random.new(5)
  frame = Rect.sized(1_000_000, 600_000)
  items = random_items(edit rng, 1000).sorted_by(item => -item.weight)
  before = Layout.adopt(frame, squarified(frame, items))
  ratios = List.filled_by(40, _ => {
    newcomer = Item { id: "new", weight: random_weight(edit rng) }
    ratio(rect_of(before.update(items + [newcomer], no_flips).layout, "new"))
  })

  expect ratios.sum() / 40.0 < 2.0
}

test "neighbors who stay keep their sides while others come and go" (seed: u32) {
  var rng = random.new(seed)
  before = Layout.new(Rect.sized(1_000_000, 700_000), random_items(edit rng, 20))
  items = random_items(edit rng, 30).filter(_ => rng.below(4) > 0)
  moves = before.update(items, no_flips).moves
  for a in moves {
    for b in moves {
      (p, q) = (a.from, b.from)
      if p.right == q.left and max(p.top, q.top) < min(p.bottom, q.bottom) {
        expect a.to.right <= b.to.left
      }

      if p.bottom == q.top and max(p.left, q.left) < min(p.right, q.right) {
        expect a.to.bottom <= b.to.top
      }
    }
  }
}

test "tiles that stay keep their sides of each wall, even if they're far apart" (seed: u32) {
  var rng = random.new(seed)
  before = Layout.new(Rect.sized(1_000_000, 700_000), random_items(edit rng, 20))
  items = random_items(edit rng, 30).filter(_ => rng.below(4) > 0)
  expect keep_sides(before.tiles(), before.update(items, no_flips).layout.tiles())
}

test "the check on sides sees when two tiles have changed places" {
  (one, other) = (numbered([3, 2, 1]), numbered([3, 1, 2]))
  frame = Rect.sized(100, 100)
  expect not keep_sides(Layout.new(frame, one).tiles(), Layout.new(frame, other).tiles())
}
