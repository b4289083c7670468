import random
import treemap { Item, Layout, Options, Rect, Tile }
import ./helpers {
  Comparison, Tenths, counted, cut_after, expect_sound, from_tenths, items_of, keep_sides,
  mean_ratio, no_flips, numbered, random_items, random_weight, ratio, rect, rect_of, screen,
}

fn with_flips(max_flips: Size) -> Options { Options { max_flips } }

test "a tile that has become thin is flipped" {
  before = Layout.new(Rect.sized(120, 100), items_of([("a", 2), ("b", 1), ("c", 1)]))
  items = items_of([("b", 1), ("c", 1)])
  expect rect_of(before.update(items, no_flips).layout, "b") == rect(0, 0, 120, 50)

  update = before.update(items)
  expect update.flips.size == 1 and rect_of(update.layout, "b") == rect(0, 0, 60, 100)
  expect update.moves[0].to == rect(0, 0, 60, 100)
  expect before.update(items, Options { good_enough: 2.5 }).flips.is_empty()
}

test "an update spends the flips that the last one ran out of" {
  before = Layout.new(Rect.sized(100, 100), numbered([1, 1, 1, 1]))
  items = numbered([1, 1, 1, 1])
  first = before.update(items, Options { max_flips: 1, frame: Rect.sized(400, 100) })
  second = first.layout.update(items, with_flips(1))
  expect first.flips.size == 1 and second.flips.size == 1
  expect second.layout.tiles().all(tile => ratio(tile.rect) == 1.0)
}

test "a single flip goes to the thinnest tile" {
  // There are two columns of two tiles. In a wide frame, the heavier column's are the thinner.
  before = Layout.new(Rect.sized(100, 100), numbered([1, 1, 1, 1]))
  (left, right, thinnest) = each((30, 20, "0"), (20, 30, "2"))
  items = numbered([left, left, right, right])
  update = before.update(items, Options { max_flips: 1, frame: Rect.sized(400, 100) })
  expect update.flips.size == 1 and update.flips[0].before.any(tile => tile.item.id == thinnest)
}

fn worst_ratio(tiles: [Tile], frame: Rect, items: [Item]) -> F64 {
  counted(tiles, frame, items).map(tile => ratio(tile.rect)).max_by(each_ratio => each_ratio)
    else 0.0
}

// Small frames, so that rounding matters.
type Length = Int where 1 <= it <= 300

test "each flip improves the worst shape that it changes, and nothing else changes" (
  seed: u32,
  width: Length,
  height: Length,
  max_flips: u8,
) {
  var rng = random.new(seed)
  frame = Rect.sized(width, height)
  before = Layout.new(frame, random_items(edit rng, 5 + rng.below(30)))
  items = numbered([1] + List.filled_by(25, _ => random_weight(edit rng) >> rng.below(10)))
  update = before.update(items, with_flips(max_flips))
  expect_sound(update.layout, items)
  expect update.flips.size <= max_flips

  var tiles = before.update(items, no_flips).layout.tiles()
  for flip in update.flips {
    end = flip.start + flip.before.size
    expect tiles[flip.start..end] == flip.before
    if worst_ratio(flip.after, frame, items).is_finite() {
      expect worst_ratio(flip.after.filter(tile => not flip.before.has(tile)), frame, items)
        < worst_ratio(flip.before.filter(tile => not flip.after.has(tile)), frame, items)
    } else {
      // The rectangles can't show which of two empty tiles is worse. squeezed.tests checks that.
      expect not worst_ratio(flip.before, frame, items).is_finite()
    }

    tiles = tiles[..flip.start] + flip.after + tiles[end..]
  }

  expect tiles == update.layout.tiles()
}

test "a flip moves one block past another, and changes no sides within either" (seed: u32) {
  var rng = random.new(seed)
  before = Layout.new(Rect.sized(1_000_000, 700_000), random_items(edit rng, 25))
  update = before.update(random_items(edit rng, 25), Options { max_flips: 20, good_enough: 1.0 })
  for flip in update.flips {
    expect flip.before.any(at => [true, false].any(is_vertical => {
      (first, second) = cut_after(at, flip.before, is_vertical) else return false
      keep_sides(first, flip.after) and keep_sides(second, flip.after)
    }))
  }
}

test "no flip is spent on a tile that rounding has made good enough" {
  // Before rounding, the tile that's 71 by 24 is a little thinner than 3.
  before = Layout.new(Rect.sized(100, 100), numbered([1, 1, 4, 4, 2, 5]))
  items = numbered([3, 5, 1, 4, 5, 6])
  update = before.update(items, Options { good_enough: 3.0 })
  expect update.flips.all(flip => worst_ratio(flip.before, before.frame, items) > 3.0)
  expect update.layout.tiles().any(tile => ratio(tile.rect) == 71.0 / 24.0)
}

test "every flip touches a tile that isn't good enough" (
  seed: u32,
  width: Length,
  height: Length,
  tenths: Tenths,
) {
  var rng = random.new(seed)
  frame = Rect.sized(width, height)
  items = random_items(edit rng, 30)
  options = Options { max_flips: 100, good_enough: from_tenths(tenths) }
  for flip in Layout.new(frame, random_items(edit rng, 30)).update(items, options).flips {
    expect worst_ratio(flip.before, frame, items) > options.good_enough
  }
}

test "with no limit the flips run out, and then the map stands still" (seed: u32) {
  var rng = random.new(seed)
  before = Layout.new(Rect.sized(1600, 900), random_items(edit rng, 40))
  items = random_items(edit rng, 40)
  options = Options { max_flips: Size.largest(), good_enough: each(1.0, 2.0) }
  again = before.update(items, options).layout.update(items, options)
  expect again.flips.is_empty() and again.moves.all(move => move.distance() == 0.0)
}

test "weights that waver don't keep walls flipping" {
  var rng = random.new(3)
  items = random_items(edit rng, 100)
  var layout = Layout.new(Rect.sized(1600, 900), random_items(edit rng, 100)), late_flips = 0
  for step in 0..100 {
    wavering = items.map(item => Item { ..item, weight: item.weight * (990 + rng.below(21)) })
    update = layout.update(wavering, with_flips(100))
    if step >= 50 { late_flips += update.flips.size }
    layout = update.layout
  }

  expect late_flips <= 2
}

test "over a long run, flips keep shapes fair, and the map far steadier than starting afresh" {
  var rng = random.new(4)
  var items = random_items(edit rng, 60)
  var maps = Comparison(screen, items), unflipped = maps.updated
  for step in 0..200 {
    for edit item in items { item.weight = item.weight * (90 + rng.below(21)) / 100 + 1 }
    items[rng.below(60)] = Item { id: "new {step}", weight: random_weight(edit rng) }

    maps.show(items)
    unflipped = unflipped.update(items, no_flips).layout
  }

  expect mean_ratio(maps.updated) < 2.2 and mean_ratio(unflipped) > 3.0
  expect maps.travel * 5.0 < maps.afresh_travel
}
