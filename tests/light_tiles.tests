// No flip makes a tile thin for the sake of one under a twentieth of its weight.
import random
import treemap { Item, Layout, Options, Rect }
import ./helpers {
  Tenths, counted, from_tenths, items_of, numbered, placed, ratio, rect, rect_of, screen,
}

test "a small fee doesn't turn the rest of a budget into slivers" {
  items = items_of([("rent", 1500), ("food", 400), ("travel", 200), ("fee", 1)])
  layout = Layout.new(screen, items)
  expect ratio(rect_of(layout, each("rent", "food", "travel"))) <= 2.0
  expect layout.update(items).layout == layout
}

test "an item that has become very light doesn't turn its neighbor into a sliver" {
  before = Layout.adopt(screen, placed([
    ("b", rect(0, 0, 1290, 900)),
    ("a", rect(1290, 0, 1600, 750)),
    ("c", rect(1290, 750, 1500, 900)),
    ("z", rect(1500, 750, 1600, 900)),
  ]))
  after = before.update(items_of([("a", 10_000), ("b", 50_000), ("c", 2000), ("z", 1)])).layout
  expect ratio(rect_of(after, each("a", "b", "c"))) <= 2.5
}

test "a light tile still gets a flip that does no harm" {
  before = Layout.adopt(
    Rect.sized(1000, 1000),
    placed([("big", rect(0, 0, 1000, 500)), ("small", rect(0, 500, 1000, 1000))]),
  )
  update =
    before.update(items_of([("big", 25), ("small", 1)]), Options { frame: Rect.sized(1500, 1000) })
  expect update.flips.size == 1
  expect rect_of(update.layout, "big") == rect(0, 0, 1442, 1000)
  expect rect_of(update.layout, "small") == rect(1442, 0, 1500, 1000)
}

test "few first layouts with one light item have a large tile that's a sliver" {
  var rng = random.new(1), spoiled = 0
  for _ in 0..600 {
    large = numbered(List.filled_by(2 + rng.below(11), _ => 1000 + rng.below(49_001)))
    tiles = Layout.new(screen, large + [Item { id: "light", weight: 10 }]).tiles()
    if tiles.any(tile => tile.item.id != "light" and ratio(tile.rect) > 8.0) { spoiled += 1 }
  }

  expect spoiled < 30
}

// Weights that are up to 16,000 times apart.
fn lopsided(edit rng: random.Rng) -> List<Item> {
  numbered(List.filled_by(2 + rng.below(30), _ => (1 + rng.below(8)) << rng.below(12)))
}

test "a flip leaves a tile thin only if one that's not far lighter was at least as thin" (
  seed: u32,
  tenths: Tenths,
) {
  var rng = random.new(seed)
  frame = each(screen, Rect.sized(1 + rng.below(100), 1 + rng.below(100)))
  (before, items) = (Layout.new(frame, lopsided(edit rng)), lopsided(edit rng))
  options = Options { max_flips: 100, good_enough: from_tenths(tenths) }
  for flip in before.update(items, options).flips {
    for tile in counted(flip.after, frame, items) {
      expect ratio(tile.rect) <= options.good_enough
        or counted(flip.before, frame, items).any(
          other => ratio(other.rect) >= ratio(tile.rect)
            and 20 * other.item.weight >= tile.item.weight
        )
    }
  }
}
