// The tiles that stay keep their sides while others come and go.
import ../core/geometry { Axis, Rect, Room }
import ../core/item_list { Item }
import ../core/moves { Move }
import ../core/tree { Node, Tile, count_in, tiles_of }
import ./cover
import ./reports { are_all_moves, are_true }
import ./sides { is_before, uses_of }
import ./soundness { is_sound, items_in }

// If a wall of the map `root` had two of the tiles on opposite sides, they're on those sides still.
// They needn't touch, and the tiles between them may have come or gone.
pub spec fn keep_sides(root: Node?, tiles: [Tile]) -> Bool {
  node = root else return true
  every a in tiles {
    every b in tiles {
      every axis: Axis {
        if separates(node, a.item.id, b.item.id, axis) { is_before(a.rect, b.rect, axis) }
      }
    }
  }
}

// Some wall on this axis has the tile `a` on its first side, and `b` on its second.
pub spec fn separates(node: Node, a: Text, b: Text, axis: Axis) -> Bool {
  claim if result { holds(node, a) and holds(node, b) }

  :wall(wall) = node else return false
  (wall.axis == axis and holds(wall.first, a) and holds(wall.second, b))
    or separates(wall.first, a, b, axis)
    or separates(wall.second, a, b, axis)
}

pub spec fn holds(node: Node, id: Text) -> Bool { uses_of(node, id) > 0 }

pub spec fn any_stays(before: Node?, after: Node?) -> Bool {
  before is some(was) and after is some(now) and any id: Text { holds(was, id) and holds(now, id) }
}

// The same rule with no mention of walls: of any two tiles that stayed, one was to the left of the
// other and still is, or was above it and still is.
pub spec fn never_cross(moves: [Move]) -> Bool {
  every a in moves {
    every b in moves { a.id == b.id or stays_before(a, b) or stays_before(b, a) }
  }
}

spec fn stays_before(a: Move, b: Move) -> Bool {
  (a.from.right <= b.from.left and a.to.right <= b.to.left)
    or (a.from.bottom <= b.from.top and a.to.bottom <= b.to.top)
}

// Any two tiles that are in both maps have a wall between them that faces the same way.
pub spec fn keeps_walls(before: Node?, after: Node?) -> Bool {
  was = before else return true
  now = after else return true
  every a: Text {
    every b: Text {
      every axis: Axis {
        if separates(was, a, b, axis) and holds(now, a) and holds(now, b) {
          separates(now, a, b, axis)
        }
      }
    }
  }
}

pub proof fn walls_keep_sides(before: Node?, after: Node?, frame: Rect) {
  require keeps_walls(before, after), is_sound(after)
  claim keep_sides(before, tiles_of(after, frame))

  if after is some(now) {
    tiles_are_held(now, Room.of(frame))
    own_walls_part_tiles(now, Room.of(frame))
  }
}

pub proof fn tiles_are_held(node: Node, room: Room) {
  claim every tile in node.laid_out(room) { holds(node, tile.item.id) }

  if node is :wall(wall) {
    tiles_are_held(wall.first, wall.divide(room).0)
    tiles_are_held(wall.second, wall.divide(room).1)
  }
}

pub proof fn own_walls_part_tiles(node: Node, room: Room) {
  require every id: Text { uses_of(node, id) <= 1 }
  claim keep_sides(node, node.laid_out(room))

  prove every a in node.laid_out(room) {
    every b in node.laid_out(room) {
      every axis: Axis {
        if separates(node, a.item.id, b.item.id, axis) { is_before(a.rect, b.rect, axis) }
      }
    }
  } by {
    wall_parts_pair(node, room, a, b, axis)
  }
}

proof fn wall_parts_pair(node: Node, room: Room, a: Tile, b: Tile, axis: Axis) {
  require uses_of(node, a.item.id) <= 1, uses_of(node, b.item.id) <= 1
  require node.laid_out(room).has(a), node.laid_out(room).has(b)
  require separates(node, a.item.id, b.item.id, axis)
  claim is_before(a.rect, b.rect, axis)

  if node is :wall(wall) {
    (first, second) = wall.divide(room)
    tiles_are_held(wall.first, first)
    tiles_are_held(wall.second, second)
    if separates(wall.first, a.item.id, b.item.id, axis) {
      wall_parts_pair(wall.first, first, a, b, axis)
    } else if separates(wall.second, a.item.id, b.item.id, axis) {
      wall_parts_pair(wall.second, second, a, b, axis)
    } else {
      cover.stays_inside(wall.first, first)
      cover.stays_inside(wall.second, second)
      prove wall.first.laid_out(first).has(a) and wall.second.laid_out(second).has(b)
    }
  }
}

proof fn has_wall_between(node: Node, a: Text, b: Text) {
  claim if a != b and holds(node, a) and holds(node, b) {
    separates(node, a, b, :vertical)
      or separates(node, a, b, :horizontal)
      or separates(node, b, a, :vertical)
      or separates(node, b, a, :horizontal)
  }

  if node is :wall(wall) {
    has_wall_between(wall.first, a, b)
    has_wall_between(wall.second, a, b)
  }
}

pub proof fn moves_never_cross(root: Node?, frame: Rect, after: [Tile], moves: [Move]) {
  require is_sound(root), are_true(moves, tiles_of(root, frame), after)
  claim if keep_sides(root, after) { never_cross(moves) }

  if root is some(node) and keep_sides(root, after) {
    tiles_are_held(node, Room.of(frame))
    own_walls_part_tiles(node, Room.of(frame))
    prove every a in moves {
      every b in moves { a.id == b.id or stays_before(a, b) or stays_before(b, a) }
    } by {
      has_wall_between(node, a.id, b.id)
    }
  }
}

pub proof fn stayers_have_moves(
  before: Node?,
  old_frame: Rect,
  unflipped: Node?,
  after: Node?,
  frame: Rect,
  moves: [Move],
) {
  require are_all_moves(moves, tiles_of(before, old_frame), tiles_of(after, frame))
  require every item: Item { count_in(unflipped, item) == count_in(after, item) }
  claim if any_stays(before, unflipped) { moves.size > 0 }

  if before is some(was) and unflipped is some(between) {
    soundness.has_just(after, items_in(between))
    sides.uses_are_tiles(was, Room.of(old_frame))
    if after is some(now) { sides.uses_are_tiles(now, Room.of(frame)) }
  }
}

pub proof fn holds_items(node: Node) {
  claim every item: Item {
    if node.count_of(item) > 0 { holds(node, item.id) }
  }

  if node is :wall(wall) {
    holds_items(wall.first)
    holds_items(wall.second)
  }
}
