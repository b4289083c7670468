// What it means for a flip to improve the worst shape that it touches. Shapes are judged on the
// rounded tiles, since those are what a viewer sees.
import ../laws/improvement {
  counts, has_thin_tile, improves_worst, is_thinner, is_too_thin, spares_heavy,
}
import ./geometry { Rect, Weight, max_coordinate }
import ./tree { Tile }

// Thinness is a fixed-point number. This is more than the square of the longest side, so different
// ratios never get the same thinness.
const square = 1 << 40
const endlessly_thin = max_coordinate * square + 1

// A tile may be made thin for the sake of one that's up to this many times lighter.
const most_times_lighter = 20

// Whether the worst shape in `after` is better than the worst in `before`. `frame` and `total` are
// those of the whole map.
pub fn improves(before: [Tile], after: [Tile], frame: Rect, total: Weight) -> Bool {
  claim if result { improves_worst(before, after, frame, total) }

  prove every a in before {
    every b in after {
      if thinness(b.rect) < thinness(a.rect) { is_thinner(a.rect, b.rect) }
    }
  } by {
    thinness_orders(a.rect, b.rect)
  }

  worst_thinness(after, frame, total) < worst_thinness(before, frame, total)
}

// Whether any of the tiles is thinner than `good_enough`.
pub fn needs_flip(tiles: [Tile], frame: Rect, total: Weight, good_enough: F64) -> Bool {
  claim result == has_thin_tile(tiles, frame, total, good_enough)

  tiles.any(tile => has_shape(tile, frame, total) and is_thin(tile.rect, good_enough))
}

// Whether each tile in `after` that's thinner than `good_enough` has an excuse, which is a tile in
// `before` that's at least as thin, and not far lighter.
pub fn is_fair(
  before: [Tile],
  after: [Tile],
  frame: Rect,
  total: Weight,
  good_enough: F64,
) -> Bool {
  claim if result { spares_heavy(before, after, frame, total, good_enough) }

  excuses = best_excuses(before.filter(tile => has_shape(tile, frame, total)))
  after.all(
    tile => not has_shape(tile, frame, total)
      or not is_thin(tile.rect, good_enough)
      or has_excuse(tile, excuses)
  )
}

// Heaviest first, and only those that are thinner than all before them.
fn best_excuses(tiles: [Tile]) -> List<Tile> {
  claim every tile in result { tiles.has(tile) }

  var excuses = List<Tile>()
  for tile in tiles.sorted_by(tile => -tile.item.weight) {
    if excuses.last() is some(last) and not is_worse(tile.rect, last.rect) { continue }

    excuses.push(tile)
  }

  excuses
}

fn has_excuse(tile: Tile, excuses: [Tile]) -> Bool {
  claim if result {
    any other in excuses {
      not is_thinner(tile.rect, other.rect) and 20 * other.item.weight >= tile.item.weight
    }
  }

  least = tile.item.weight.ceil_div(most_times_lighter)
  heavy_enough = excuses[..excuses.partition_point(other => other.item.weight >= least)]
  heavy_enough.last() is some(thinnest) and not is_worse(tile.rect, thinnest.rect)
}

fn is_worse(a: Rect, b: Rect) -> Bool {
  claim result == is_thinner(a, b)

  (long_a, short_a) = (max(a.width(), a.height()), min(a.width(), a.height()))
  (long_b, short_b) = (max(b.width(), b.height()), min(b.width(), b.height()))
  short_b > 0 and (short_a == 0 or long_a * short_b > long_b * short_a)
}

fn is_thin(rect: Rect, good_enough: F64) -> Bool {
  claim result == is_too_thin(rect, good_enough)

  (long, short) = (max(rect.width(), rect.height()), min(rect.width(), rect.height()))
  short == 0 or F64(long) / F64(short) > good_enough
}

fn worst_thinness(tiles: [Tile], frame: Rect, total: Weight) -> Int {
  claim result >= 0
  claim every tile in tiles {
    not counts(tile, frame, total) or thinness(tile.rect) <= result
  }

  claim result == 0
    or any tile in tiles { counts(tile, frame, total) and thinness(tile.rect) == result }

  var worst = 0
  for tile in tiles {
    if has_shape(tile, frame, total) { worst = max(worst, thinness(tile.rect)) }
  }

  worst
}

// An empty tile that's owed less than one square unit has no shape. If it counted as endlessly
// thin, it would prevent every flip around it.
fn has_shape(tile: Tile, frame: Rect, total: Weight) -> Bool {
  claim result == counts(tile, frame, total)

  not tile.rect.is_empty() or i128(tile.item.weight) * i128(frame.area()) >= i128(total)
}

// The long side over the short one.
fn thinness(rect: Rect) -> Int {
  if rect.is_empty() { return endlessly_thin }

  max(rect.width(), rect.height()) * square / min(rect.width(), rect.height())
}

proof fn thinness_orders(a: Rect, b: Rect) {
  claim if thinness(b) < thinness(a) { is_thinner(a, b) }

  if not a.is_empty() and not b.is_empty() and thinness(b) < thinness(a) {
    ratios_order(
      max(a.width(), a.height()),
      min(a.width(), a.height()),
      max(b.width(), b.height()),
      min(b.width(), b.height()),
    )
  }
}

proof fn ratios_order(long_a: Int, short_a: Int, long_b: Int, short_b: Int) {
  require long_a > 0, short_a > 0, long_b > 0, short_b > 0
  require long_b * square / short_b < long_a * square / short_a
  claim long_a * short_b > long_b * short_a

  between = long_a * square / short_a
  prove long_b * square < between * short_b
  prove between * short_a <= long_a * square
}
