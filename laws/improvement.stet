// A flip is made only if the worst shape that it touches isn't good enough, and it improves that.
// It makes no tile thin for the sake of one under a twentieth of its weight.
import ../core/flip { Flip }
import ../core/geometry { Rect, Room }
import ../core/tree { Node, Plot, Tile }
import ./locality { are_local, are_steps }

// The flips are all that lies between `first` and `last`.
pub spec fn lead_to(flips: [Flip], first: [Tile], last: [Tile]) -> Bool {
  flip = flips.last() else return first == last
  end = flip.start + flip.after.size
  end <= last.size
    and last[flip.start..end] == flip.after
    and lead_to(flips[..flips.size - 1], first, last[..flip.start] + flip.before + last[end..])
}

// The flip's tiles are the only difference between `was` and `now`, and start at position `at`.
pub spec fn is_only_change(flip: Flip, at: Int, was: [Tile], now: [Tile]) -> Bool {
  end = at + flip.after.size
  0 <= at
    and end <= now.size
    and now[at..end] == flip.after
    and was == now[..at] + flip.before + now[end..]
}

// The flips turn the map `first` into `last`, and each of them keeps the rules on shapes.
pub spec fn are_improvements(
  flips: [Flip],
  first: Node?,
  last: Node?,
  frame: Rect,
  good_enough: F64,
) -> Bool {
  start = first else return flips.size == 0
  last is some(end) and any maps: List<Node> {
    are_steps(flips, maps, start, end, frame)
      and each_improves(flips, maps, end, frame, good_enough)
  }
}

// `maps` has the map that each flip was made in.
pub spec fn each_improves(
  flips: [Flip],
  maps: [Node],
  last: Node,
  frame: Rect,
  good_enough: F64,
) -> Bool {
  flip = flips.last() else return true
  was = maps.last() else return false
  is_improvement(flip, was, last, frame, good_enough)
    and each_improves(flips[..flips.size - 1], maps[..maps.size - 1], was, frame, good_enough)
}

// A flip only lists its tiles as they're rounded, so these rules look them up in the two maps.
pub spec fn is_improvement(
  flip: Flip,
  was: Node,
  now: Node,
  frame: Rect,
  good_enough: F64,
) -> Bool {
  end = flip.start + flip.after.size
  if end > was.tile_count() or end > now.tile_count() { return false }

  before = was.plotted(Room.of(frame))[flip.start..end]
  after = now.plotted(Room.of(frame))[flip.start..end]
  is_only_change(flip, flip.start, was.laid_out(Room.of(frame)), now.laid_out(Room.of(frame)))
    and has_thin_tile(before, frame, was.weight(), good_enough)
    and improves_worst(before, after, frame, was.weight())
    and spares_heavy(before, after, frame, was.weight(), good_enough)
}

// Some tile before the flip was thinner than every tile after it.
pub spec fn improves_worst(before: [Plot], after: [Plot], frame: Rect, total: Int) -> Bool {
  any worst in before {
    counts(worst, frame, total) and every tile in after {
      not counts(tile, frame, total) or is_thinner(worst.room, tile.room)
    }
  }
}

// For each tile that isn't good enough after the flip, one was at least as thin before it, and
// weighs at least a twentieth as much.
pub spec fn spares_heavy(
  before: [Plot],
  after: [Plot],
  frame: Rect,
  total: Int,
  good_enough: F64,
) -> Bool {
  every tile in after {
    if counts(tile, frame, total) and is_too_thin(tile.room.rounded(), good_enough) {
      any other in before {
        counts(other, frame, total)
          and not is_thinner(tile.room, other.room)
          and 20 * other.weight >= tile.weight
      }
    }
  }
}

pub spec fn has_thin_tile(tiles: [Plot], frame: Rect, total: Int, good_enough: F64) -> Bool {
  any tile in tiles {
    counts(tile, frame, total) and is_too_thin(tile.room.rounded(), good_enough)
  }
}

// It's empty, or has a long side that's more than `good_enough` times its short one.
pub spec fn is_too_thin(rect: Rect, good_enough: F64) -> Bool {
  short_side(rect) == 0 or F64(long_side(rect)) / F64(short_side(rect)) > good_enough
}

// A tile counts if it can be seen, or is owed at least one square unit.
pub spec fn counts(tile: Plot, frame: Rect, total: Int) -> Bool {
  short_side(tile.room.rounded()) > 0 or tile.weight * long_side(frame) * short_side(frame) >= total
}

// Tiles are compared as they're seen, and an empty one is thinner than any that isn't. Two empty
// ones are compared before rounding.
pub spec fn is_thinner(a: Room, b: Room) -> Bool {
  (seen_a, seen_b) = (a.rounded(), b.rounded())
  if short_side(seen_b) > 0 {
    short_side(seen_a) == 0
      or long_side(seen_a) * short_side(seen_b) > long_side(seen_b) * short_side(seen_a)
  } else {
    short_side(seen_a) == 0
      and fine_long_side(a) * fine_short_side(b) > fine_long_side(b) * fine_short_side(a)
  }
}

spec fn long_side(rect: Rect) -> Int { max(rect.right - rect.left, rect.bottom - rect.top) }
spec fn short_side(rect: Rect) -> Int { min(rect.right - rect.left, rect.bottom - rect.top) }
spec fn fine_long_side(room: Room) -> Int { max(room.right - room.left, room.bottom - room.top) }
spec fn fine_short_side(room: Room) -> Int { min(room.right - room.left, room.bottom - room.top) }

pub proof fn no_flips_keep_rules(root: Node?, frame: Rect, good_enough: F64) {
  claim are_local([], root, root, frame) and are_improvements([], root, root, frame, good_enough)

  if root is some(node) {
    maps: List<Node> = []
    prove are_steps([], maps, node, node, frame)
      and each_improves([], maps, node, frame, good_enough)
  }
}
