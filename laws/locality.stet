// A flip is local. It takes out one wall and puts in one, and every other wall keeps its tiles.
import ../core/flip { Flip, Side }
import ../core/geometry { Axis, Rect, Room }
import ../core/tree { Node }
import ./grouping
import ./places { Place, holds, is_at }
import ./sides { separates }

// The flips turn the map `first` into `last`, one wall at a time.
pub spec fn are_local(flips: [Flip], first: Node?, last: Node?, frame: Rect) -> Bool {
  start = first else return last is none and flips.size == 0
  last is some(end) and any maps: List<Node> { are_steps(flips, maps, start, end, frame) }
}

pub spec fn touch_both(flips: [Flip], a: Place, b: Place) -> Bool {
  any flip in flips { touches(flip, a) and touches(flip, b) }
}

spec fn touches(flip: Flip, place: Place) -> Bool {
  any tile in flip.before { is_at(tile.item, place) }
}

// `maps` has the map that each flip was made in.
pub spec fn are_steps(flips: [Flip], maps: [Node], first: Node, last: Node, frame: Rect) -> Bool {
  claim if result { maps.size == flips.size }

  flip = flips.last() else return maps.size == 0 and identical(first, last)
  was = maps.last() else return false
  is_one_flip(flip, was, last, Room.of(frame))
    and are_steps(flips[..flips.size - 1], maps[..maps.size - 1], first, was, frame)
}

// The two maps differ only in one wall's room, which holds just the tiles that the flip lists. In
// that room, the block on one side of the wall has moved in with the other side.
pub spec fn is_one_flip(flip: Flip, was: Node, now: Node, room: Room) -> Bool {
  :wall(wall) = was else return false
  :wall(other) = now else return false
  (first_room, second_room) = wall.divide(room)
  (flip.before == was.laid_out(room)
      and flip.after == now.laid_out(room)
      and (moves_in(wall.first, :first, wall.axis, wall.second, now)
        or moves_in(wall.second, :second, wall.axis, wall.first, now)))
    or (other.axis == wall.axis
      and identical(other.second, wall.second)
      and is_one_flip(flip, wall.first, other.first, first_room))
    or (other.axis == wall.axis
      and identical(other.first, wall.first)
      and is_one_flip(flip, wall.second, other.second, second_room))
}

// `mover` was on one side of a wall on this axis, and `rest` on the other. `now` is `rest` with one
// more wall, between the mover and a block that touched the old wall. Neither block has changed.
// The mover may also have passed a block that weighs 0 and has a group in it.
pub spec fn moves_in(mover: Node, side: Side, axis: Axis, rest: Node, now: Node) -> Bool {
  :wall(other) = now else return false
  (near, far) = if side == :first {
    (other.first, other.second)
  } else {
    (other.second, other.first)
  }

  if identical(near, mover) and identical(far, rest) { return true }

  :wall(wall) = rest else return false
  between = if side == :first { wall.first } else { wall.second }
  is_open =
    wall.axis != axis or (between.weight() == 0 and between.longest_path() > wall.group.size)
  other.axis == wall.axis
    and (((is_open or side == :first)
        and identical(other.second, wall.second)
        and moves_in(mover, side, axis, wall.first, other.first))
      or ((is_open or side == :second)
        and identical(other.first, wall.first)
        and moves_in(mover, side, axis, wall.second, other.second)))
}

pub proof fn flips_keep_other_walls(flips: [Flip], first: Node?, last: Node?, frame: Rect) {
  require are_local(flips, first, last, frame)
  claim if first is some(start) and last is some(end) { keeps_other_walls(flips, start, end) }

  if first is some(start) and last is some(end) {
    prove every maps: List<Node> {
      if are_steps(flips, maps, start, end, frame) { keeps_other_walls(flips, start, end) }
    } by {
      steps_keep_walls(flips, maps, start, end, frame)
    }
  }
}

pub spec fn keeps_other_walls(flips: [Flip], was: Node, now: Node) -> Bool {
  (every place: Place { holds(now, place) == holds(was, place) }) and every a: Place {
    every b: Place {
      every axis: Axis {
        if separates(was, a, b, axis) { separates(now, a, b, axis) or touch_both(flips, a, b) }
      }
    }
  }
}

proof fn steps_keep_walls(flips: [Flip], maps: [Node], first: Node, last: Node, frame: Rect) {
  require are_steps(flips, maps, first, last, frame)
  claim keeps_other_walls(flips, first, last)

  if flips.last() is some(flip) and maps.last() is some(was) {
    steps_keep_walls(flips[..flips.size - 1], maps[..maps.size - 1], first, was, frame)
    flip_keeps_walls(flip, was, last, Room.of(frame))
  }
}

proof fn flip_keeps_walls(flip: Flip, was: Node, now: Node, room: Room) {
  claim if is_one_flip(flip, was, now, room) { keeps_other_walls([flip], was, now) }

  if was is :wall(wall) and now is :wall(other) {
    grouping.holds_tiles(was, room)
    keeps_tiles(wall.first, :first, wall.axis, wall.second, now)
    keeps_tiles(wall.second, :second, wall.axis, wall.first, now)
    flip_keeps_walls(flip, wall.first, other.first, wall.divide(room).0)
    flip_keeps_walls(flip, wall.second, other.second, wall.divide(room).1)
  }
}

proof fn keeps_tiles(mover: Node, side: Side, axis: Axis, rest: Node, now: Node) {
  claim if moves_in(mover, side, axis, rest, now) {
    every place: Place {
      holds(now, place) == (holds(mover, place) or holds(rest, place))
    }
  }

  if rest is :wall(wall) and now is :wall(other) {
    keeps_tiles(mover, side, axis, wall.first, other.first)
    keeps_tiles(mover, side, axis, wall.second, other.second)
  }
}
