// A flip is made only if the worst shape that it touches isn't good enough, and it improves that.
// It makes no tile thin for the sake of one under a twentieth of its weight.
import ../core/flip { Flip }
import ../core/geometry { Rect }
import ../core/tree { Tile }

// The flips are all that lies between `first` and `last`, and each of them was an improvement.
pub spec fn lead_to(flips: [Flip], first: [Tile], last: [Tile], frame: Rect) -> Bool {
  flip = flips.last() else return first == last
  end = flip.start + flip.after.size
  end <= last.size
    and last[flip.start..end] == flip.after
    and improves_worst(flip.before, flip.after, frame, first.sum(tile => tile.item.weight))
    and lead_to(
      flips[..flips.size - 1],
      first,
      last[..flip.start] + flip.before + last[end..],
      frame,
    )
}

// Each flip touched a tile that wasn't good enough. `map` is all the tiles, for their total weight.
pub spec fn are_needed(flips: [Flip], map: [Tile], frame: Rect, good_enough: F64) -> Bool {
  every flip in flips {
    has_thin_tile(flip.before, frame, map.sum(tile => tile.item.weight), good_enough)
  }
}

// No flip made a tile thin for the sake of a far lighter one.
pub spec fn are_fair(flips: [Flip], map: [Tile], frame: Rect, good_enough: F64) -> Bool {
  every flip in flips {
    spares_heavy(flip.before, flip.after, frame, map.sum(tile => tile.item.weight), good_enough)
  }
}

// The flip's tiles are the only difference between `was` and `now`, and start at position `at`.
pub spec fn is_only_change(flip: Flip, at: Int, was: [Tile], now: [Tile]) -> Bool {
  end = at + flip.after.size
  0 <= at
    and end <= now.size
    and now[at..end] == flip.after
    and was == now[..at] + flip.before + now[end..]
}

// Some tile before the flip was thinner than every tile after it.
pub spec fn improves_worst(before: [Tile], after: [Tile], frame: Rect, total: Int) -> Bool {
  any worst in before {
    counts(worst, frame, total) and every tile in after {
      not counts(tile, frame, total) or is_thinner(worst.rect, tile.rect)
    }
  }
}

// For each tile that isn't good enough after the flip, one was at least as thin before it, and
// weighs at least a twentieth as much.
pub spec fn spares_heavy(
  before: [Tile],
  after: [Tile],
  frame: Rect,
  total: Int,
  good_enough: F64,
) -> Bool {
  every tile in after {
    if counts(tile, frame, total) and is_too_thin(tile.rect, good_enough) {
      any other in before {
        counts(other, frame, total)
          and not is_thinner(tile.rect, other.rect)
          and 20 * other.item.weight >= tile.item.weight
      }
    }
  }
}

pub spec fn has_thin_tile(tiles: [Tile], frame: Rect, total: Int, good_enough: F64) -> Bool {
  any tile in tiles {
    counts(tile, frame, total) and is_too_thin(tile.rect, good_enough)
  }
}

// It's empty, or has a long side that's more than `good_enough` times its short one.
pub spec fn is_too_thin(rect: Rect, good_enough: F64) -> Bool {
  short_side(rect) == 0 or F64(long_side(rect)) / F64(short_side(rect)) > good_enough
}

// A tile counts if it can be seen, or is owed at least one square unit.
pub spec fn counts(tile: Tile, frame: Rect, total: Int) -> Bool {
  short_side(tile.rect) > 0 or tile.item.weight * long_side(frame) * short_side(frame) >= total
}

// An empty rectangle is thinner than any that isn't.
pub spec fn is_thinner(a: Rect, b: Rect) -> Bool {
  short_side(b) > 0
    and (short_side(a) == 0 or long_side(a) * short_side(b) > long_side(b) * short_side(a))
}

spec fn long_side(rect: Rect) -> Int { max(rect.right - rect.left, rect.bottom - rect.top) }
spec fn short_side(rect: Rect) -> Int { min(rect.right - rect.left, rect.bottom - rect.top) }
