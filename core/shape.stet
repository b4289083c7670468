// What it means for a flip to improve the worst shape that it touches. Shapes are judged on the
// rounded tiles, since those are what a viewer sees.
import ./geometry { Rect, Weight, max_coordinate }
import ./tree { Tile }

// Thinness is a fixed-point number. This is more than the square of the longest side, so different
// ratios never get the same thinness.
const square = 1 << 40
const endlessly_thin = max_coordinate * square + 1

// Whether the worst shape in `after` is better than the worst in `before`. `frame` and `total` are
// those of the whole map.
pub fn improves(before: [Tile], after: [Tile], frame: Rect, total: Weight) -> Bool {
  worst_thinness(after, frame, total) < worst_thinness(before, frame, total)
}

fn worst_thinness(tiles: [Tile], frame: Rect, total: Weight) -> Int {
  var worst = 0
  for tile in tiles {
    if has_shape(tile, frame, total) { worst = max(worst, thinness(tile.rect)) }
  }

  worst
}

// An empty tile that's owed less than one square unit has no shape. If it counted as endlessly
// thin, it would prevent every flip around it.
fn has_shape(tile: Tile, frame: Rect, total: Weight) -> Bool {
  not tile.rect.is_empty() or i128(tile.item.weight) * i128(frame.area()) >= i128(total)
}

// The long side over the short one.
fn thinness(rect: Rect) -> Int {
  if rect.is_empty() { return endlessly_thin }

  max(rect.width(), rect.height()) * square / min(rect.width(), rect.height())
}
