// The tiles and groups that stay keep their sides while others come and go.
import ../core/geometry { Axis, Rect, Room }
import ../core/group_path { GroupPath }
import ../core/item_list { Item }
import ../core/moves { GroupMove, Move }
import ../core/tree { Node, Tile, count_in, tiles_of }
import ./cover
import ./grouping { are_whole, groups_of, listed }
import ./places { Place, are_apart, holds, place_of, uses_of }
import ./reports { are_all_moves, are_group_moves, are_true }
import ./sides { is_before }
import ./soundness { is_sound, items_in }

// If a wall of the map `root` had two of the tiles on opposite sides, they're on those sides still.
// They needn't touch, and the tiles between them may have come or gone. A tile that has changed
// group is in another place, which the map `root` doesn't have.
pub spec fn keep_sides(root: Node?, tiles: [Tile]) -> Bool {
  node = root else return true
  every a in tiles {
    every b in tiles {
      every axis: Axis {
        if separates(node, place_of(a.item), place_of(b.item), axis) {
          is_before(a.rect, b.rect, axis)
        }
      }
    }
  }
}

// Some wall on this axis has `a`, or a tile of it, on its first side, and `b` on its second.
pub spec fn separates(node: Node, a: Place, b: Place, axis: Axis) -> Bool {
  claim if result { holds(node, a) and holds(node, b) }

  :wall(wall) = node else return false
  (wall.axis == axis and holds(wall.first, a) and holds(wall.second, b))
    or separates(wall.first, a, b, axis)
    or separates(wall.second, a, b, axis)
}

pub spec fn any_stays(before: Node?, after: Node?) -> Bool {
  before is some(was) and after is some(now) and any place: Place {
    place != :group([]) and holds(was, place) and holds(now, place)
  }
}

// The same rule with no mention of walls: of any two tiles that stayed in their groups, one was to
// the left of the other and still is, or was above it and still is.
pub spec fn never_cross(moves: [Move]) -> Bool {
  every a in moves {
    every b in moves {
      a.id == b.id or a.changed_group or b.changed_group or stays_before(a, b) or stays_before(b, a)
    }
  }
}

spec fn stays_before(a: Move, b: Move) -> Bool {
  (a.from.right <= b.from.left and a.to.right <= b.to.left)
    or (a.from.bottom <= b.from.top and a.to.bottom <= b.to.top)
}

// Any two tiles or groups that are in both maps, and had a wall between them, have one that faces
// the same way.
pub spec fn keeps_walls(before: Node?, after: Node?) -> Bool {
  was = before else return true
  now = after else return true
  every a: Place {
    every b: Place {
      every axis: Axis {
        if separates(was, a, b, axis) and are_apart(a, b) and holds(now, a) and holds(now, b) {
          separates(now, a, b, axis)
        }
      }
    }
  }
}

pub proof fn walls_keep_sides(before: Node?, after: Node?, frame: Rect) {
  require keeps_walls(before, after), is_sound(after)
  claim keep_sides(before, tiles_of(after, frame))

  if after is some(now) {
    tiles_are_held(now, Room.of(frame))
    own_walls_part_tiles(now, Room.of(frame))
  }
}

pub proof fn tiles_are_held(node: Node, room: Room) {
  claim every tile in node.laid_out(room) { holds(node, place_of(tile.item)) }

  if node is :wall(wall) {
    tiles_are_held(wall.first, wall.divide(room).0)
    tiles_are_held(wall.second, wall.divide(room).1)
  }
}

pub proof fn own_walls_part_tiles(node: Node, room: Room) {
  require every id: Text { uses_of(node, id) <= 1 }
  claim keep_sides(node, node.laid_out(room))

  prove every a in node.laid_out(room) {
    every b in node.laid_out(room) {
      every axis: Axis {
        if separates(node, place_of(a.item), place_of(b.item), axis) {
          is_before(a.rect, b.rect, axis)
        }
      }
    }
  } by {
    wall_parts_pair(node, room, a, b, axis)
  }
}

proof fn wall_parts_pair(node: Node, room: Room, a: Tile, b: Tile, axis: Axis) {
  require uses_of(node, a.item.id) <= 1, uses_of(node, b.item.id) <= 1
  require node.laid_out(room).has(a), node.laid_out(room).has(b)
  require separates(node, place_of(a.item), place_of(b.item), axis)
  claim is_before(a.rect, b.rect, axis)

  if node is :wall(wall) {
    (first, second) = wall.divide(room)
    tiles_are_held(wall.first, first)
    tiles_are_held(wall.second, second)
    if separates(wall.first, place_of(a.item), place_of(b.item), axis) {
      wall_parts_pair(wall.first, first, a, b, axis)
    } else if separates(wall.second, place_of(a.item), place_of(b.item), axis) {
      wall_parts_pair(wall.second, second, a, b, axis)
    } else {
      cover.stays_inside(wall.first, first)
      cover.stays_inside(wall.second, second)
      prove wall.first.laid_out(first).has(a) and wall.second.laid_out(second).has(b)
    }
  }
}

pub proof fn has_wall_between(node: Node, a: Place, b: Place) {
  claim if a != b and are_apart(a, b) and holds(node, a) and holds(node, b) {
    separates(node, a, b, :vertical)
      or separates(node, a, b, :horizontal)
      or separates(node, b, a, :vertical)
      or separates(node, b, a, :horizontal)
  }

  if node is :wall(wall) {
    has_wall_between(wall.first, a, b)
    has_wall_between(wall.second, a, b)
  }
}

pub proof fn moves_never_cross(root: Node?, frame: Rect, after: [Tile], moves: [Move]) {
  require is_sound(root), are_true(moves, tiles_of(root, frame), after)
  claim if keep_sides(root, after) { never_cross(moves) }

  if root is some(node) and keep_sides(root, after) {
    tiles_are_held(node, Room.of(frame))
    own_walls_part_tiles(node, Room.of(frame))
    prove every a in moves {
      every b in moves {
        a.id == b.id
          or a.changed_group
          or b.changed_group
          or stays_before(a, b)
          or stays_before(b, a)
      }
    } by {
      if a.id != b.id and not a.changed_group and not b.changed_group {
        move_has_tiles(node, Room.of(frame), after, a)
        move_has_tiles(node, Room.of(frame), after, b)
        prove every one in node.laid_out(Room.of(frame)) {
          every other in node.laid_out(Room.of(frame)) {
            if is_start(one, a, after) and is_start(other, b, after) {
              stays_before(a, b) or stays_before(b, a)
            }
          }
        } by {
          has_wall_between(node, place_of(one.item), place_of(other.item))
        }
      }
    }
  }
}

// The move starts at this tile, and ends at one in the same place.
spec fn is_start(tile: Tile, move: Move, after: [Tile]) -> Bool {
  tile.item.id == move.id and tile.rect == move.from and any now in after {
    place_of(now.item) == place_of(tile.item) and now.rect == move.to
  }
}

proof fn move_has_tiles(node: Node, room: Room, after: [Tile], move: Move) {
  require are_true([move], node.laid_out(room), after), not move.changed_group
  claim any tile in node.laid_out(room) { is_start(tile, move, after) }
}

pub proof fn stayers_have_moves(
  before: Node?,
  old_frame: Rect,
  unflipped: Node?,
  after: Node?,
  frame: Rect,
  moves: [Move],
  group_moves: [GroupMove],
) {
  require are_all_moves(moves, tiles_of(before, old_frame), tiles_of(after, frame))
  require are_true(moves, tiles_of(before, old_frame), tiles_of(after, frame))
  require are_group_moves(group_moves, groups_of(before, old_frame), groups_of(after, frame))
  require is_sound(before), is_sound(after)
  require every item: Item { count_in(unflipped, item) == count_in(after, item) }
  claim if any_stays(before, unflipped) {
    group_moves.size > 0 or any move in moves { not move.changed_group }
  }

  if before is some(was) and unflipped is some(between) {
    soundness.has_just(after, items_in(between))
    if after is some(now) {
      places.same_tiles(between, now)
      prove every path: GroupPath {
        if path.size > 0 and holds(was, :group(path)) and holds(now, :group(path)) {
          group_moves.size > 0
        }
      } by {
        grouping.listed_once(was, Room.of(old_frame), 0)
        grouping.listed_once(now, Room.of(frame), 0)
      }

      prove every id: Text {
        every path: GroupPath {
          if holds(was, :tile(id, path)) and holds(now, :tile(id, path)) {
            any move in moves { not move.changed_group }
          }
        }
      } by {
        stayer_has_move(was, Room.of(old_frame), now, Room.of(frame), moves, id, path)
      }
    }
  }
}

proof fn stayer_has_move(
  was: Node,
  old_room: Room,
  now: Node,
  room: Room,
  moves: [Move],
  id: Text,
  path: GroupPath,
) {
  require are_all_moves(moves, was.laid_out(old_room), now.laid_out(room))
  require are_true(moves, was.laid_out(old_room), now.laid_out(room))
  require uses_of(was, id) <= 1, uses_of(now, id) <= 1
  require holds(was, :tile(id, path)), holds(now, :tile(id, path))
  claim any move in moves { not move.changed_group }

  places.uses_are_tiles(was, old_room)
  places.uses_are_tiles(now, room)
  has_one_group(was, old_room, id, path)
  has_one_group(now, room, id, path)
  prove moves.map(move => move.id).has(id)
}

proof fn has_one_group(node: Node, room: Room, id: Text, path: GroupPath) {
  require uses_of(node, id) <= 1
  claim if holds(node, :tile(id, path)) or uses_of(node, id) == 0 {
    every tile in node.laid_out(room) { tile.item.id != id or tile.item.group == path }
  }

  if node is :wall(wall) {
    has_one_group(wall.first, wall.divide(room).0, id, path)
    has_one_group(wall.second, wall.divide(room).1, id, path)
  }
}
