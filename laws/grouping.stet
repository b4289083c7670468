// Each group is one block of the tree, so its tiles cover one rectangle.
import ../core/geometry { Rect, Room }
import ../core/group_path { GroupPath, is_within }
import ../core/groups { Group }
import ../core/tree { Node, Tile }
import ./area
import ./cover
import ./places { Place, holds }

// A wall has tiles of a group on both sides only if all the tiles in its room are in that group.
pub spec fn is_whole(node: Node) -> Bool {
  :wall(wall) = node else return true
  is_whole(wall.first) and is_whole(wall.second) and share_only(wall.first, wall.second, wall.group)
}

pub spec fn are_whole(root: Node?) -> Bool {
  if root is some(node) { is_whole(node) } else { true }
}

// No group has tiles in both blocks, but for the one at `path` and those around it.
pub spec fn share_only(a: Node, b: Node, path: [Text]) -> Bool {
  every other: GroupPath {
    if holds(a, :group(other)) and holds(b, :group(other)) { is_within(path, other) }
  }
}

// The group's tiles cover its rectangle exactly, no other tile overlaps it, and it weighs their
// total.
pub spec fn is_covered(group: Group, tiles: [Tile]) -> Bool {
  inside = tiles_in(tiles, group.path)
  cover.is_exact(inside, group.rect)
    and group.weight == inside.sum(tile => tile.item.weight)
    and every tile in tiles {
      is_within(tile.item.group, group.path) or is_clear(tile.rect, group.rect)
    }
}

pub spec fn tiles_in(tiles: [Tile], path: [Text]) -> [Tile] {
  tiles.filter(tile => is_within(tile.item.group, path))
}

spec fn is_clear(a: Rect, b: Rect) -> Bool {
  a.right <= b.left or b.right <= a.left or a.bottom <= b.top or b.bottom <= a.top
}

// Each group that a tile is in is listed once, and no other is.
pub spec fn are_all_groups(groups: [Group], tiles: [Tile]) -> Bool {
  every path: GroupPath {
    uses_of_path(groups, path)
      == Int(path.size > 0 and any tile in tiles { is_within(tile.item.group, path) })
  }
}

pub spec fn uses_of_path(groups: [Group], path: GroupPath) -> Int {
  groups.count(group => group.path == path)
}

// What `groups` returns, in the form that the proofs use. It leaves out the first `level` of the
// groups around the node.
pub spec fn listed(node: Node, room: Room, level: Int) -> [Group] {
  own = around(node, room, level, node.group().size)
  :wall(wall) = node else return own
  own
    + listed(wall.first, wall.divide(room).0, wall.group.size)
    + listed(wall.second, wall.divide(room).1, wall.group.size)
}

pub spec fn groups_of(root: Node?, frame: Rect) -> [Group] {
  if root is some(node) { listed(node, Room.of(frame), 0) } else { [] }
}

// The groups around the node whose paths have over `level` names, and at most `size`.
pub spec fn around(node: Node, room: Room, level: Int, size: Int) -> [Group] {
  claim every group in result {
    group.weight == node.weight()
      and group.rect == room.rounded()
      and is_within(node.group(), group.path)
      and level < group.path.size <= size
  }

  decreases max(size, 0)

  if size <= max(level, 0) or size > node.group().size { return [] }

  around(node, room, level, size - 1)
    + [Group { path: node.group()[..size], weight: node.weight(), rect: room.rounded() }]
}

proof fn around_once(node: Node, room: Room, level: Int, size: Int, path: GroupPath) {
  require 0 <= level, size <= node.group().size
  claim uses_of_path(around(node, room, level, size), path)
    == Int(is_within(node.group(), path) and level < path.size <= size)
  decreases max(size, 0)

  if size > level { around_once(node, room, level, size - 1, path) }
}

pub proof fn none_are_listed(node: Node, room: Room, level: Int) {
  require 0 <= level <= node.group().size
  claim if node.longest_path() <= level { listed(node, room, level) == [] }

  places.paths_of_tiles(node)
  if node is :wall(wall) {
    none_are_listed(wall.first, wall.divide(room).0, wall.group.size)
    none_are_listed(wall.second, wall.divide(room).1, wall.group.size)
  }
}

// A group is listed more than once just if it's broken up.
pub proof fn listed_once(node: Node, room: Room, level: Int) {
  require 0 <= level <= node.group().size
  claim every path: GroupPath {
    (uses_of_path(listed(node, room, level), path) > 0)
      == (holds(node, :group(path)) and path.size > level)
  } by {
    around_once(node, room, level, node.group().size, path)
  }

  claim is_whole(node)
    == every path: GroupPath { uses_of_path(listed(node, room, level), path) <= 1 }

  places.holds_within(node)
  prove every path: GroupPath {
    uses_of_path(around(node, room, level, node.group().size), path)
      == Int(is_within(node.group(), path) and level < path.size)
  } by {
    around_once(node, room, level, node.group().size, path)
  }

  if node is :wall(wall) {
    (first, second) = wall.divide(room)
    listed_once(wall.first, first, wall.group.size)
    listed_once(wall.second, second, wall.group.size)
    prove every path: GroupPath {
      uses_of_path(listed(node, room, level), path)
        == if is_within(wall.group, path) {
          Int(level < path.size)
        } else {
          uses_of_path(listed(wall.first, first, wall.group.size), path)
            + uses_of_path(listed(wall.second, second, wall.group.size), path)
        }
    }
  }
}

pub proof fn holds_tiles(node: Node, room: Room) {
  claim every place: Place {
    holds(node, place) == any tile in node.laid_out(room) { places.is_at(tile.item, place) }
  }

  if node is :wall(wall) {
    holds_tiles(wall.first, wall.divide(room).0)
    holds_tiles(wall.second, wall.divide(room).1)
  }
}

proof fn none_are_in(node: Node, room: Room, path: GroupPath) {
  require not holds(node, :group(path))
  claim tiles_in(node.laid_out(room), path) == []

  if node is :wall(wall) {
    none_are_in(wall.first, wall.divide(room).0, path)
    none_are_in(wall.second, wall.divide(room).1, path)
  }
}

pub proof fn groups_are_covered(node: Node, room: Room, level: Int, group: Group) {
  require is_whole(node), 0 <= level <= node.group().size, listed(node, room, level).has(group)
  claim is_covered(group, node.laid_out(room)) and cover.is_inside(group.rect, room.rounded())

  if around(node, room, level, node.group().size).has(group) {
    places.paths_of_tiles(node)
    prove every tile in node.laid_out(room) { node.count_of(tile.item) > 0 }
    prove tiles_in(node.laid_out(room), group.path) == node.laid_out(room)
    cover.covers_room(node, room)
    area.weights_add_up(node, room)
  } else if node is :wall(wall) {
    (first, second) = wall.divide(room)
    listed_once(wall.first, first, wall.group.size)
    listed_once(wall.second, second, wall.group.size)
    holds_tiles(wall.first, first)
    holds_tiles(wall.second, second)
    if listed(wall.first, first, wall.group.size).has(group) {
      groups_are_covered(wall.first, first, wall.group.size, group)
      prove uses_of_path(listed(wall.first, first, wall.group.size), group.path) > 0
      prove not holds(wall.second, :group(group.path))
      none_are_in(wall.second, second, group.path)
      prove tiles_in(node.laid_out(room), group.path)
        == tiles_in(wall.first.laid_out(first), group.path)
      cover.stays_inside(wall.second, second)
    } else {
      groups_are_covered(wall.second, second, wall.group.size, group)
      prove uses_of_path(listed(wall.second, second, wall.group.size), group.path) > 0
      prove not holds(wall.first, :group(group.path))
      none_are_in(wall.first, first, group.path)
      prove tiles_in(node.laid_out(room), group.path)
        == tiles_in(wall.second.laid_out(second), group.path)
      cover.stays_inside(wall.first, first)
    }
  }
}

pub proof fn lists_all_groups(root: Node, room: Room) {
  require is_whole(root)
  claim are_all_groups(listed(root, room, 0), root.laid_out(room))
  claim every group in listed(root, room, 0) { is_covered(group, root.laid_out(room)) } by {
    groups_are_covered(root, room, 0, group)
  }

  listed_once(root, room, 0)
  holds_tiles(root, room)
}

pub proof fn weightless_are_empty(node: Node, room: Room, level: Int) {
  require node.weight() > 0 or room.left == room.right or room.top == room.bottom
  claim every group in listed(node, room, level) { group.weight > 0 or group.rect.is_empty() }

  if node is :wall(wall) {
    weightless_are_empty(wall.first, wall.divide(room).0, wall.group.size)
    weightless_are_empty(wall.second, wall.divide(room).1, wall.group.size)
  }
}

// How many separate blocks of the node are in the group, if that's over `level` deep.
pub spec fn pieces(node: Node, level: Int, path: GroupPath) -> Int {
  claim result >= 0

  own = Int(is_within(node.group(), path) and level < path.size)
  :wall(wall) = node else return own
  if wall.longest_path <= wall.group.size { return own }

  own + pieces(wall.first, wall.group.size, path) + pieces(wall.second, wall.group.size, path)
}

pub proof fn whole_in_one_piece(root: Node) {
  claim is_whole(root) == every path: GroupPath { pieces(root, 0, path) <= 1 }

  room = Room { left: 0, top: 0, right: 0, bottom: 0 }
  listed_once(root, room, 0)
  prove every path: GroupPath {
    uses_of_path(listed(root, room, 0), path) == pieces(root, 0, path)
  } by {
    pieces_are_listed(root, room, 0, path)
  }
}

proof fn pieces_are_listed(node: Node, room: Room, level: Int, path: GroupPath) {
  require 0 <= level
  claim uses_of_path(listed(node, room, level), path) == pieces(node, level, path)

  around_once(node, room, level, node.group().size, path)
  if node is :wall(wall) {
    (first, second) = wall.divide(room)
    none_are_listed(wall.first, first, wall.group.size)
    pieces_are_listed(wall.first, first, wall.group.size, path)
    pieces_are_listed(wall.second, second, wall.group.size, path)
  }
}
