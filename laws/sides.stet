// The tiles and groups that stay keep their sides of each wall, whatever comes and goes, unless a
// flip touches them both.
import ../core/flip { Flip }
import ../core/geometry { Axis, Rect, Room }
import ../core/groups { Group }
import ../core/moves { GroupMove, Move }
import ../core/tree { Node, Tile, tiles_of }
import ./cover
import ./grouping { are_whole, groups_of, is_whole, listed }
import ./locality { are_local, touch_both }
import ./places { Place, are_apart, holds, place_of, surrounds, uses_of }
import ./reports { are_group_moves, are_true, has_group }
import ./soundness { is_sound }

// A tile or a group, and where it's shown.
pub data Spot { place: Place, rect: Rect }

// If a wall of the map `root` had two things on opposite sides, they're on those sides still,
// unless a flip touched them both. Each may be a tile or a group, so long as neither is inside the
// other. They needn't touch, and what was between them may have gone. A tile that has changed group
// is in another place, which the map `root` doesn't have.
pub spec fn keep_sides(root: Node?, tiles: [Tile], groups: [Group], flips: [Flip]) -> Bool {
  node = root else return true
  every a: Spot {
    every b: Spot {
      every axis: Axis {
        if is_shown(a, tiles, groups)
            and is_shown(b, tiles, groups)
            and are_apart(a.place, b.place)
            and separates(node, a.place, b.place, axis) {
          is_before(a.rect, b.rect, axis) or touch_both(flips, a.place, b.place)
        }
      }
    }
  }
}

spec fn is_shown(spot: Spot, tiles: [Tile], groups: [Group]) -> Bool {
  match spot.place {
    :tile(_, _) => any tile in tiles {
      place_of(tile.item) == spot.place and tile.rect == spot.rect
    }
    :group(path) => has_group(groups, path, spot.rect)
  }
}

// Some wall on this axis has `a`, or a tile of it, on its first side, and `b` on its second.
pub spec fn separates(node: Node, a: Place, b: Place, axis: Axis) -> Bool {
  claim if result { holds(node, a) and holds(node, b) }

  :wall(wall) = node else return false
  (wall.axis == axis and holds(wall.first, a) and holds(wall.second, b))
    or separates(wall.first, a, b, axis)
    or separates(wall.second, a, b, axis)
}

pub spec fn is_before(a: Rect, b: Rect, axis: Axis) -> Bool {
  match axis {
    :vertical => a.right <= b.left
    :horizontal => a.bottom <= b.top
  }
}

// What a viewer sees of that rule, with no mention of walls. It's about any two tiles that stayed
// in their groups, and any two groups that stayed, unless one is inside the other.
pub spec fn never_cross(moves: [Move], group_moves: [GroupMove]) -> Bool {
  (every a in moves {
    every b in moves {
      a.id == b.id or a.changed_group or b.changed_group or stay_apart(a.from, a.to, b.from, b.to)
    }
  })
    and every a in group_moves {
      every b in group_moves {
        not are_apart(:group(a.path), :group(b.path)) or stay_apart(a.from, a.to, b.from, b.to)
      }
    }
}

// One was to the left of the other and still is, or was above it and still is.
spec fn stay_apart(a_from: Rect, a_to: Rect, b_from: Rect, b_to: Rect) -> Bool {
  (a_from.right <= b_from.left and a_to.right <= b_to.left)
    or (b_from.right <= a_from.left and b_to.right <= a_to.left)
    or (a_from.bottom <= b_from.top and a_to.bottom <= b_to.top)
    or (b_from.bottom <= a_from.top and b_to.bottom <= a_to.top)
}

// Any two tiles or groups that are in both maps, and had a wall between them, have one that faces
// the same way.
pub spec fn keeps_walls(before: Node?, after: Node?) -> Bool {
  was = before else return true
  now = after else return true
  every a: Place {
    every b: Place {
      every axis: Axis {
        if separates(was, a, b, axis) and are_apart(a, b) and holds(now, a) and holds(now, b) {
          separates(now, a, b, axis)
        }
      }
    }
  }
}

// `first` is the map before an update's flips, and `last` the one after them.
pub proof fn walls_keep_sides(root: Node?, first: Node?, last: Node?, flips: [Flip], frame: Rect) {
  require keeps_walls(root, first), are_local(flips, first, last, frame)
  require is_sound(last), are_whole(last)
  claim keep_sides(root, tiles_of(last, frame), groups_of(last, frame), flips)

  keeps_own_sides(last, frame)
  locality.flips_keep_other_walls(flips, first, last, frame)
  if last is some(end) { all_shown_are_held(end, frame) }
}

pub proof fn keeps_own_sides(root: Node?, frame: Rect) {
  require is_sound(root), are_whole(root)
  claim keep_sides(root, tiles_of(root, frame), groups_of(root, frame), [])

  if root is some(node) {
    (tiles, groups) = (tiles_of(root, frame), groups_of(root, frame))
    prove every a: Spot {
      every b: Spot {
        every axis: Axis {
          if is_shown(a, tiles, groups)
              and is_shown(b, tiles, groups)
              and are_apart(a.place, b.place)
              and separates(node, a.place, b.place, axis) {
            is_before(a.rect, b.rect, axis)
          }
        }
      }
    } by {
      wall_parts_pair(node, Room.of(frame), 0, a, b, axis)
    }
  }
}

pub proof fn moves_never_cross(
  root: Node?,
  frame: Rect,
  tiles: [Tile],
  groups: [Group],
  moves: [Move],
  group_moves: [GroupMove],
) {
  require is_sound(root), are_whole(root), are_true(moves, tiles_of(root, frame), tiles)
  require are_group_moves(group_moves, groups_of(root, frame), groups)
  claim if keep_sides(root, tiles, groups, []) { never_cross(moves, group_moves) }

  if root is some(node) and keep_sides(root, tiles, groups, []) {
    prove every a in moves {
      every b in moves {
        a.id == b.id or a.changed_group or b.changed_group or stay_apart(a.from, a.to, b.from, b.to)
      }
    } by {
      if a.id != b.id and not a.changed_group and not b.changed_group {
        move_is_of_stayer(node, frame, tiles, groups, a)
        move_is_of_stayer(node, frame, tiles, groups, b)
        stayers_stay_apart(node, frame, tiles, groups, a.from, a.to, b.from, b.to)
      }
    }

    prove every a in group_moves {
      every b in group_moves {
        not are_apart(:group(a.path), :group(b.path)) or stay_apart(a.from, a.to, b.from, b.to)
      }
    } by {
      prove goes(:group(a.path), a.from, a.to, node, frame, tiles, groups)
      prove goes(:group(b.path), b.from, b.to, node, frame, tiles, groups)
      stayers_stay_apart(node, frame, tiles, groups, a.from, a.to, b.from, b.to)
    }
  }
}

// The place is at `from` in the map `node`, and at `to` among the tiles and groups.
spec fn goes(
  place: Place,
  from: Rect,
  to: Rect,
  node: Node,
  frame: Rect,
  tiles: [Tile],
  groups: [Group],
) -> Bool {
  is_in(Spot { place, rect: from }, node, Room.of(frame), 0)
    and is_shown(Spot { place, rect: to }, tiles, groups)
}

proof fn move_is_of_stayer(node: Node, frame: Rect, tiles: [Tile], groups: [Group], move: Move) {
  require are_true([move], tiles_of(node, frame), tiles), not move.changed_group
  claim any tile in tiles_of(node, frame) {
    tile.item.id == move.id
      and goes(place_of(tile.item), move.from, move.to, node, frame, tiles, groups)
  }
}

// Any two things that are apart had some wall between them, and they keep their sides of it.
proof fn stayers_stay_apart(
  node: Node,
  frame: Rect,
  tiles: [Tile],
  groups: [Group],
  a_from: Rect,
  a_to: Rect,
  b_from: Rect,
  b_to: Rect,
) {
  require is_sound(node), is_whole(node), keep_sides(node, tiles, groups, [])
  claim every a: Place {
    every b: Place {
      if a != b
          and are_apart(a, b)
          and goes(a, a_from, a_to, node, frame, tiles, groups)
          and goes(b, b_from, b_to, node, frame, tiles, groups) {
        stay_apart(a_from, a_to, b_from, b_to)
      }
    }
  } by {
    has_wall_between(node, a, b)
    all_shown_are_held(node, frame)
    keeps_own_sides(node, frame)
  }
}

proof fn has_wall_between(node: Node, a: Place, b: Place) {
  claim if a != b and are_apart(a, b) and holds(node, a) and holds(node, b) {
    separates(node, a, b, :vertical)
      or separates(node, a, b, :horizontal)
      or separates(node, b, a, :vertical)
      or separates(node, b, a, :horizontal)
  }

  if node is :wall(wall) {
    has_wall_between(wall.first, a, b)
    has_wall_between(wall.second, a, b)
  }
}

proof fn all_shown_are_held(node: Node, frame: Rect) {
  claim every spot: Spot {
    if is_in(spot, node, Room.of(frame), 0) { holds(node, spot.place) }
  } by {
    shown_is_held(node, Room.of(frame), 0, spot)
  }
}

spec fn is_in(spot: Spot, node: Node, room: Room, level: Int) -> Bool {
  is_shown(spot, node.laid_out(room), listed(node, room, level))
}

proof fn shown_is_held(node: Node, room: Room, level: Int, spot: Spot) {
  claim if is_in(spot, node, room, level) {
    holds(node, spot.place) and cover.is_inside(spot.rect, room.rounded())
  }

  places.holds_within(node)
  if node is :wall(wall) {
    shown_is_held(wall.first, wall.divide(room).0, wall.group.size, spot)
    shown_is_held(wall.second, wall.divide(room).1, wall.group.size, spot)
  }
}

proof fn wall_parts_pair(node: Node, room: Room, level: Int, a: Spot, b: Spot, axis: Axis) {
  require is_whole(node), every id: Text { uses_of(node, id) <= 1 }
  claim if is_in(a, node, room, level)
      and is_in(b, node, room, level)
      and are_apart(a.place, b.place)
      and separates(node, a.place, b.place, axis) {
    is_before(a.rect, b.rect, axis)
  }

  if node is :wall(wall)
      and is_in(a, node, room, level)
      and is_in(b, node, room, level)
      and are_apart(a.place, b.place)
      and separates(node, a.place, b.place, axis) {
    (first, second) = wall.divide(room)
    places.apart_are_inside(node)
    is_on_one_side(node, room, level, a)
    is_on_one_side(node, room, level, b)
    wall_parts_pair(wall.first, first, wall.group.size, a, b, axis)
    wall_parts_pair(wall.second, second, wall.group.size, a, b, axis)
  }
}

proof fn is_on_one_side(node: Node, room: Room, level: Int, spot: Spot) {
  require is_whole(node), every id: Text { uses_of(node, id) <= 1 }
  require is_in(spot, node, room, level), not surrounds(spot.place, node.group())
  claim if node is :wall(wall) {
    (side, side_room) = if holds(wall.first, spot.place) {
      (wall.first, wall.divide(room).0)
    } else {
      (wall.second, wall.divide(room).1)
    }

    holds(wall.first, spot.place) != holds(wall.second, spot.place)
      and is_in(spot, side, side_room, wall.group.size)
      and cover.is_inside(spot.rect, side_room.rounded())
  }

  if node is :wall(wall) {
    shown_is_held(wall.first, wall.divide(room).0, wall.group.size, spot)
    shown_is_held(wall.second, wall.divide(room).1, wall.group.size, spot)
  }
}
