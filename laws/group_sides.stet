// The groups that stay keep their sides, as the tiles do.
import ../core/geometry { Axis, Rect, Room }
import ../core/groups { Group }
import ../core/moves { GroupMove }
import ../core/tree { Node, Tile, tiles_of }
import ./cover
import ./grouping { are_whole, groups_of, is_whole, listed }
import ./places { Place, are_apart, holds, place_of, surrounds, uses_of }
import ./reports { are_group_moves, has_group }
import ./sides { is_before }
import ./soundness { is_sound }
import ./stayers { keeps_walls, separates }

pub data Spot { place: Place, rect: Rect }

// If a wall of the map `root` had two things on opposite sides, they're on those sides still. Each
// may be a tile or a group, so long as neither is inside the other.
pub spec fn keep_sides(root: Node?, tiles: [Tile], groups: [Group]) -> Bool {
  node = root else return true
  every a: Spot {
    every b: Spot {
      every axis: Axis {
        if is_shown(a, tiles, groups)
            and is_shown(b, tiles, groups)
            and are_apart(a.place, b.place)
            and separates(node, a.place, b.place, axis) {
          is_before(a.rect, b.rect, axis)
        }
      }
    }
  }
}

spec fn is_shown(spot: Spot, tiles: [Tile], groups: [Group]) -> Bool {
  match spot.place {
    :tile(_, _) => any tile in tiles {
      place_of(tile.item) == spot.place and tile.rect == spot.rect
    }
    :group(path) => has_group(groups, path, spot.rect)
  }
}

// The same rule with no mention of walls: of any two groups that stayed, unless one is inside the
// other, one was to the left of the other and still is, or was above it and still is.
pub spec fn never_cross(moves: [GroupMove]) -> Bool {
  every a in moves {
    every b in moves {
      not are_apart(:group(a.path), :group(b.path)) or stays_before(a, b) or stays_before(b, a)
    }
  }
}

spec fn stays_before(a: GroupMove, b: GroupMove) -> Bool {
  (a.from.right <= b.from.left and a.to.right <= b.to.left)
    or (a.from.bottom <= b.from.top and a.to.bottom <= b.to.top)
}

pub proof fn walls_keep_sides(before: Node?, after: Node?, frame: Rect) {
  require keeps_walls(before, after), is_sound(after), are_whole(after)
  claim keep_sides(before, tiles_of(after, frame), groups_of(after, frame))

  if before is some(was) and after is some(now) {
    (tiles, groups) = (tiles_of(after, frame), groups_of(after, frame))
    prove every a: Spot {
      every b: Spot {
        every axis: Axis {
          if is_shown(a, tiles, groups)
              and is_shown(b, tiles, groups)
              and are_apart(a.place, b.place)
              and separates(was, a.place, b.place, axis) {
            is_before(a.rect, b.rect, axis)
          }
        }
      }
    } by {
      shown_is_held(now, Room.of(frame), 0, a)
      wall_parts_pair(now, Room.of(frame), 0, a, b, axis)
    }
  }
}

pub proof fn moves_never_cross(
  root: Node?,
  frame: Rect,
  tiles: [Tile],
  groups: [Group],
  moves: [GroupMove],
) {
  require is_sound(root), are_whole(root), are_group_moves(moves, groups_of(root, frame), groups)
  claim if keep_sides(root, tiles, groups) { never_cross(moves) }

  if root is some(node) and keep_sides(root, tiles, groups) {
    prove every a in moves {
      every b in moves {
        not are_apart(:group(a.path), :group(b.path)) or stays_before(a, b) or stays_before(b, a)
      }
    } by {
      (one, other) = (Place.group(a.path), Place.group(b.path))
      (a_from, b_from) = (Spot { place: one, rect: a.from }, Spot { place: other, rect: b.from })
      shown_is_held(node, Room.of(frame), 0, a_from)
      shown_is_held(node, Room.of(frame), 0, b_from)
      stayers.has_wall_between(node, one, other)
      wall_parts_pair(node, Room.of(frame), 0, a_from, b_from, :vertical)
      wall_parts_pair(node, Room.of(frame), 0, a_from, b_from, :horizontal)
      wall_parts_pair(node, Room.of(frame), 0, b_from, a_from, :vertical)
      wall_parts_pair(node, Room.of(frame), 0, b_from, a_from, :horizontal)
      prove is_shown(Spot { place: one, rect: a.to }, tiles, groups)
      prove is_shown(Spot { place: other, rect: b.to }, tiles, groups)
    }
  }
}

spec fn is_in(spot: Spot, node: Node, room: Room, level: Int) -> Bool {
  is_shown(spot, node.laid_out(room), listed(node, room, level))
}

proof fn shown_is_held(node: Node, room: Room, level: Int, spot: Spot) {
  claim if is_in(spot, node, room, level) {
    holds(node, spot.place) and cover.is_inside(spot.rect, room.rounded())
  }

  places.holds_within(node)
  if node is :wall(wall) {
    shown_is_held(wall.first, wall.divide(room).0, wall.group.size, spot)
    shown_is_held(wall.second, wall.divide(room).1, wall.group.size, spot)
  }
}

proof fn wall_parts_pair(node: Node, room: Room, level: Int, a: Spot, b: Spot, axis: Axis) {
  require is_whole(node), every id: Text { uses_of(node, id) <= 1 }
  claim if is_in(a, node, room, level)
      and is_in(b, node, room, level)
      and are_apart(a.place, b.place)
      and separates(node, a.place, b.place, axis) {
    is_before(a.rect, b.rect, axis)
  }

  if node is :wall(wall)
      and is_in(a, node, room, level)
      and is_in(b, node, room, level)
      and are_apart(a.place, b.place)
      and separates(node, a.place, b.place, axis) {
    (first, second) = wall.divide(room)
    places.apart_are_inside(node)
    is_on_one_side(node, room, level, a)
    is_on_one_side(node, room, level, b)
    wall_parts_pair(wall.first, first, wall.group.size, a, b, axis)
    wall_parts_pair(wall.second, second, wall.group.size, a, b, axis)
  }
}

proof fn is_on_one_side(node: Node, room: Room, level: Int, spot: Spot) {
  require is_whole(node), every id: Text { uses_of(node, id) <= 1 }
  require is_in(spot, node, room, level), not surrounds(spot.place, node.group())
  claim if node is :wall(wall) {
    (side, side_room) = if holds(wall.first, spot.place) {
      (wall.first, wall.divide(room).0)
    } else {
      (wall.second, wall.divide(room).1)
    }

    holds(wall.first, spot.place) != holds(wall.second, spot.place)
      and is_in(spot, side, side_room, wall.group.size)
      and cover.is_inside(spot.rect, side_room.rounded())
  }

  if node is :wall(wall) {
    shown_is_held(wall.first, wall.divide(room).0, wall.group.size, spot)
    shown_is_held(wall.second, wall.divide(room).1, wall.group.size, spot)
  }
}
