// What it means for a flip to improve the worst shape that it touches. Shapes are judged on the
// rounded tiles, since those are what a viewer sees.
import ../laws/improvement { counts, has_thin_tile, improves_worst, is_thinner }
import ./geometry { Rect, Weight, max_coordinate }
import ./tree { Tile }

// Thinness is a fixed-point number. This is more than the square of the longest side, so different
// ratios never get the same thinness.
const square = 1 << 40
const endlessly_thin = max_coordinate * square + 1

// Whether the worst shape in `after` is better than the worst in `before`. `frame` and `total` are
// those of the whole map.
pub fn improves(before: [Tile], after: [Tile], frame: Rect, total: Weight) -> Bool {
  claim if result { improves_worst(before, after, frame, total) }

  prove every a in before {
    every b in after {
      if thinness(b.rect) < thinness(a.rect) { is_thinner(a.rect, b.rect) }
    }
  } by {
    thinness_orders(a.rect, b.rect)
  }

  worst_thinness(after, frame, total) < worst_thinness(before, frame, total)
}

// Whether any of the tiles is thinner than `good_enough`.
pub fn needs_flip(tiles: [Tile], frame: Rect, total: Weight, good_enough: F64) -> Bool {
  claim result == has_thin_tile(tiles, frame, total, good_enough)

  tiles.any(tile => has_shape(tile, frame, total) and is_thin(tile.rect, good_enough))
}

fn is_thin(rect: Rect, good_enough: F64) -> Bool {
  (long, short) = (max(rect.width(), rect.height()), min(rect.width(), rect.height()))
  short == 0 or F64(long) / F64(short) > good_enough
}

fn worst_thinness(tiles: [Tile], frame: Rect, total: Weight) -> Int {
  claim result >= 0
  claim every tile in tiles {
    not counts(tile, frame, total) or thinness(tile.rect) <= result
  }

  claim result == 0
    or any tile in tiles { counts(tile, frame, total) and thinness(tile.rect) == result }

  var worst = 0
  for tile in tiles {
    if has_shape(tile, frame, total) { worst = max(worst, thinness(tile.rect)) }
  }

  worst
}

// An empty tile that's owed less than one square unit has no shape. If it counted as endlessly
// thin, it would prevent every flip around it.
fn has_shape(tile: Tile, frame: Rect, total: Weight) -> Bool {
  claim result == counts(tile, frame, total)

  not tile.rect.is_empty() or i128(tile.item.weight) * i128(frame.area()) >= i128(total)
}

// The long side over the short one.
fn thinness(rect: Rect) -> Int {
  if rect.is_empty() { return endlessly_thin }

  max(rect.width(), rect.height()) * square / min(rect.width(), rect.height())
}

proof fn thinness_orders(a: Rect, b: Rect) {
  claim if thinness(b) < thinness(a) { is_thinner(a, b) }

  if not a.is_empty() and not b.is_empty() and thinness(b) < thinness(a) {
    ratios_order(
      max(a.width(), a.height()),
      min(a.width(), a.height()),
      max(b.width(), b.height()),
      min(b.width(), b.height()),
    )
  }
}

proof fn ratios_order(long_a: Int, short_a: Int, long_b: Int, short_b: Int) {
  require long_a > 0, short_a > 0, long_b > 0, short_b > 0
  require long_b * square / short_b < long_a * square / short_a
  claim long_a * short_b > long_b * short_a

  between = long_a * square / short_a
  prove long_b * square < between * short_b
  prove between * short_a <= long_a * square
}
