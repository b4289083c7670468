// Tiles that are squeezed well under one unit wide are empty, and flips bring them back.
import json { Json }
import random
import treemap { Flip, Item, Layout, Options, Placement, Rect }
import ./helpers { counts, numbered, ratio, rect }

const opened = Options { max_flips: 1_000_000, frame: Rect.sized(1600, 900) }

fn expect_all_show(squeezed: Layout, items: [Item], options: Options) {
  layout = squeezed.update(items, options).layout
  expect layout.tiles().count(tile => tile.rect.is_empty()) == 0
  expect layout.update(items, options).flips.is_empty()
}

// Side by side, and each one unit wide.
fn strips(count: Size) -> Layout {
  Layout.adopt(
    Rect.sized(count, 900),
    List.filled_by(count, at => Placement { id: "{at}", rect: rect(at, 0, at + 1, 900) }),
  )
}

test "every tile shows once a panel that was one unit wide has opened" {
  items = numbered(List.filled(5000, 1))
  expect_all_show(Layout.new(Rect.sized(1, 900), items), items, opened)
}

test "every strip shows in a frame that's far too narrow for them side by side" {
  expect_all_show(strips(10_000), numbered(List.filled(10_000, 1)), opened)
}

test "tiles that are owed plenty all come back, however they were squeezed" (seed: u32) {
  set_time_limit(120s)
  var rng = random.new(seed)
  (count, spread, group_size) = (100 + rng.below(500), 1 + rng.below(4), 1 + rng.below(50))
  var items = numbered(List.filled_by(count, _ => 1 + rng.below(spread)))
  long = 1000 << rng.below(10)
  squeezed = match rng.below(4) {
    0 => strips(count)
    1 => Layout.new(Rect.sized(1, long), items)
    2 => Layout.new(Rect.sized(long, 1), items)
    else => {
      for at in 0..count { items[at].group = ["{at / group_size}"] }
      Layout.new(Rect.sized(1, long), items)
    }
  }

  // The lightest tile is owed 20 square units, in a frame that may be far from square.
  (area, width) = (20 * items.sum(item => item.weight), 10 + rng.below(300))
  expect_all_show(squeezed, items, Options {
    ..opened,
    frame: Rect.sized(width, area.ceil_div(width)),
  })
}

data Saved is Json { parts: List<Part> }
type Part = tile(Item) | wall(Axis)
type Axis = vertical | horizontal

// The weight of a block, and each of its tiles' width over height if the block is a square.
data Block { weight: F64, aspects: List<F64> }

// Each tile's long side over its short one before rounding, worked out from the save alone.
fn exact_ratios(layout: Layout) -> List<F64> {
  var blocks = List<Block>()
  for part in json.decode<Saved>(layout.to_json()).parts {
    match part {
      :tile(item) => blocks.push(Block { weight: F64(item.weight), aspects: [1.0] })
      :wall(axis) => {
        sides = blocks.split_off(blocks.size - 2)
        weight = sides.sum(side => side.weight)
        power = if axis == :vertical { 1.0 } else { -1.0 }
        aspects = sides.flat_map(
          side => side.aspects.map(aspect => aspect * (side.weight / weight).pow(power))
        )
        blocks.push(Block { weight, aspects })
      }
    }
  }

  frame = F64(layout.frame.width()) / F64(layout.frame.height())
  blocks[0].aspects.map(aspect => max(aspect * frame, 1.0 / (aspect * frame)))
}

data Shape { weight: Int, is_empty: Bool, thinness: F64 }

fn touched_by(flip: Flip, layout: Layout) -> List<Shape> {
  (tiles, exact) = (layout.tiles(), exact_ratios(layout))
  total = tiles.sum(tile => tile.item.weight)
  touched = List.filled_by(flip.before.size, at => flip.start + at)
  touched.filter(at => counts(tiles[at], layout.frame, total)).map(at => Shape {
    weight: tiles[at].item.weight,
    is_empty: tiles[at].rect.is_empty(),
    thinness: if tiles[at].rect.is_empty() { exact[at] } else { ratio(tiles[at].rect) },
  })
}

// It takes more than an error in the last digits.
fn Shape.is_worse_than(self, other: Shape) -> Bool {
  if @is_empty == other.is_empty { @thinness > other.thinness * (1.0 + 1.0e-12) } else { @is_empty }
}

// The weights are powers of two, of which there are `spread`.
fn expect_good_flips(seed: u32, spread: Int) {
  var rng = random.new(seed)
  items = numbered(List.filled_by(10 + rng.below(60), _ => 1 << rng.below(spread)))
  frame = Rect.sized(1 + rng.below(30), 5 + rng.below(60))
  var layout = strips(items.size).update(items, Options { max_flips: 0, frame }).layout
  loop {
    update = layout.update(items, Options { max_flips: 1 })
    flip = update.flips.first() else break
    (before, after) = (touched_by(flip, layout), touched_by(flip, update.layout))
    expect before.any(worst => after.all(shape => worst.is_worse_than(shape)))
    for shape in after {
      expect (not shape.is_empty and shape.thinness <= 2.0)
        or before.any(other => not shape.is_worse_than(other) and 20 * other.weight >= shape.weight)
    }

    layout = update.layout
  }
}

test "among empty tiles too, each flip improves the worst, and spares far heavier ones" (
  seed: u32,
) {
  set_time_limit(120s)
  expect_good_flips(seed, each(1, 3, 9))
}

test "an empty tile that keeps its shape isn't improved by an error in the last digits" {
  expect_good_flips(3_185_082_891, 9)
}

test "tiles come back even if that takes flips that stretch hundreds of them at once" {
  set_time_limit(120s)
  items = numbered(List.filled_by(10_000, at => 1 + at % 10))
  expect_all_show(Layout.new(Rect.sized(1, 900), items), items, opened)
}
