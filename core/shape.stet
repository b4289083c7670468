// What it means for a flip to improve the worst shape that it touches, and to be fair to heavy
// tiles. Shapes are judged on the rounded tiles, since those are what a viewer sees. Only two empty
// tiles are compared before rounding, so that flips can bring one back a step at a time.
import ../laws/improvement {
  counts, has_thin_tile, improves_worst, is_thinner, is_too_thin, spares_heavy,
}
import ./geometry { Rect, Room, Weight }
import ./tree { Plot, deepest_map }

// A tile may be made thin for the sake of one that's up to this many times lighter.
const most_times_lighter = 20

// Each wall around a tile may put its sides out by a step of the fine grid. This is more than that
// adds up to, so an empty tile that keeps its shape can't pass for one that has improved.
const most_error = 2 * deepest_map

type Margin = Int where 0 <= it <= most_error

// Whether the worst shape in `after` is better than the worst in `before`. `frame` and `total` are
// those of the whole map.
pub fn improves(before: [Plot], after: [Plot], frame: Rect, total: Weight) -> Bool {
  claim if result { improves_worst(before, after, frame, total) }

  worst = worst_of(before, frame, total) else return false
  after.all(
    tile => not has_shape(tile, frame, total) or is_worse(worst.room, tile.room, most_error)
  )
}

// Whether any of the tiles is thinner than `good_enough`.
pub fn needs_flip(tiles: [Plot], frame: Rect, total: Weight, good_enough: F64) -> Bool {
  claim result == has_thin_tile(tiles, frame, total, good_enough)

  tiles.any(tile => has_shape(tile, frame, total) and is_thin(tile.room.rounded(), good_enough))
}

// Whether each tile in `after` that's thinner than `good_enough` has an excuse, which is a tile in
// `before` that's at least as thin, and not far lighter.
pub fn is_fair(
  before: [Plot],
  after: [Plot],
  frame: Rect,
  total: Weight,
  good_enough: F64,
) -> Bool {
  claim if result { spares_heavy(before, after, frame, total, good_enough) }

  excuses = best_excuses(before.filter(tile => has_shape(tile, frame, total)))
  after.all(
    tile => not has_shape(tile, frame, total)
      or not is_thin(tile.room.rounded(), good_enough)
      or has_excuse(tile, excuses)
  )
}

// Heaviest first, and only those that are thinner than all before them.
fn best_excuses(tiles: [Plot]) -> List<Plot> {
  claim every tile in result { tiles.has(tile) }

  var excuses = List<Plot>()
  for tile in tiles.sorted_by(tile => -tile.weight) {
    if excuses.last() is some(last) and not is_worse(tile.room, last.room) { continue }

    excuses.push(tile)
  }

  excuses
}

fn has_excuse(tile: Plot, excuses: [Plot]) -> Bool {
  claim if result {
    any other in excuses {
      not is_thinner(tile.room, other.room) and 20 * other.weight >= tile.weight
    }
  }

  least = tile.weight.ceil_div(most_times_lighter)
  heavy_enough = excuses[..excuses.partition_point(other => other.weight >= least)]
  heavy_enough.last() is some(thinnest) and not is_worse(tile.room, thinnest.room)
}

fn worst_of(tiles: [Plot], frame: Rect, total: Weight) -> Plot? {
  claim if result is some(tile) { tiles.has(tile) and counts(tile, frame, total) }

  var worst: Plot? = none
  for tile in tiles {
    if worst is some(other) and not is_worse(tile.room, other.room) { continue }
    if has_shape(tile, frame, total) { worst = tile }
  }

  worst
}

// If both are empty, `a` has to be thinner even with each short side out by `margin`.
fn is_worse(a: Room, b: Room, margin: Margin = 0) -> Bool {
  claim if result { is_thinner(a, b) }
  claim if margin == 0 { result == is_thinner(a, b) }

  (seen_a, seen_b) = (a.rounded(), b.rounded())
  if seen_a.is_empty() != seen_b.is_empty() { return seen_a.is_empty() }

  if seen_a.is_empty() {
    ((long_a, short_a), (long_b, short_b)) =
      (sides(a.width(), a.height()), sides(b.width(), b.height()))
    long_a * (short_b - margin) > long_b * (short_a + margin)
  } else {
    ((long_a, short_a), (long_b, short_b)) =
      (sides(seen_a.width(), seen_a.height()), sides(seen_b.width(), seen_b.height()))
    long_a * short_b > long_b * short_a
  }
}

// The long side, and then the short one.
fn sides(width: Int, height: Int) -> (i128, i128) { (max(width, height), min(width, height)) }

fn is_thin(rect: Rect, good_enough: F64) -> Bool {
  claim result == is_too_thin(rect, good_enough)

  (long, short) = (max(rect.width(), rect.height()), min(rect.width(), rect.height()))
  short == 0 or F64(long) / F64(short) > good_enough
}

// An empty tile that's owed less than one square unit has no shape. If it counted as thinner than
// any that can be seen, it would prevent every flip around it.
fn has_shape(tile: Plot, frame: Rect, total: Weight) -> Bool {
  claim result == counts(tile, frame, total)

  not tile.room.rounded().is_empty() or i128(tile.weight) * i128(frame.area()) >= i128(total)
}
