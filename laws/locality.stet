// A flip is local. It takes out one wall and puts in one, and every other wall keeps its tiles.
import ../core/flip { Flip, Side }
import ../core/geometry { Axis, Rect, Room }
import ../core/tree { Node }

// The flips turn the map `first` into `last`, one wall at a time.
pub spec fn are_local(flips: [Flip], first: Node?, last: Node?, frame: Rect) -> Bool {
  start = first else return last is none and flips.size == 0
  last is some(end) and any maps: List<Node> { are_steps(flips, maps, start, end, frame) }
}

// `maps` has the map that each flip was made in.
pub spec fn are_steps(flips: [Flip], maps: [Node], first: Node, last: Node, frame: Rect) -> Bool {
  claim if result { maps.size == flips.size }

  flip = flips.last() else return maps.size == 0 and identical(first, last)
  was = maps.last() else return false
  is_one_flip(flip, was, last, Room.of(frame))
    and are_steps(flips[..flips.size - 1], maps[..maps.size - 1], first, was, frame)
}

// The two maps differ only in one wall's room, which holds just the tiles that the flip lists. In
// that room, the block on one side of the wall has moved in with the other side.
pub spec fn is_one_flip(flip: Flip, was: Node, now: Node, room: Room) -> Bool {
  :wall(wall) = was else return false
  :wall(other) = now else return false
  (first_room, second_room) = wall.divide(room)
  (flip.before == was.laid_out(room)
      and flip.after == now.laid_out(room)
      and (moves_in(wall.first, :first, wall.axis, wall.second, now)
        or moves_in(wall.second, :second, wall.axis, wall.first, now)))
    or (other.axis == wall.axis
      and identical(other.second, wall.second)
      and is_one_flip(flip, wall.first, other.first, first_room))
    or (other.axis == wall.axis
      and identical(other.first, wall.first)
      and is_one_flip(flip, wall.second, other.second, second_room))
}

// `mover` was on one side of a wall on this axis, and `rest` on the other. `now` is `rest` with one
// more wall, between the mover and a block that touched the old wall. Neither block has changed.
pub spec fn moves_in(mover: Node, side: Side, axis: Axis, rest: Node, now: Node) -> Bool {
  :wall(other) = now else return false
  (near, far) = if side == :first {
    (other.first, other.second)
  } else {
    (other.second, other.first)
  }

  if identical(near, mover) and identical(far, rest) { return true }

  :wall(wall) = rest else return false
  is_crosswise = wall.axis != axis
  other.axis == wall.axis
    and (((is_crosswise or side == :first)
        and identical(other.second, wall.second)
        and moves_in(mover, side, axis, wall.first, other.first))
      or ((is_crosswise or side == :second)
        and identical(other.first, wall.first)
        and moves_in(mover, side, axis, wall.second, other.second)))
}
