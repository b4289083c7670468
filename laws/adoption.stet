// An adopted map has exactly the tiles that it was given.
import ../core/adopt { Corners, MapError, Placement }
import ../core/geometry { Axis, Rect, Room, fine_per_unit }
import ../core/tree { Node, Tile }
import ./area
import ./cover
import ./places { uses_of }
import ./soundness { is_sound }

// Each placement has one tile, with its id, rectangle and group, and there are no other tiles. A
// tile's weight is its area.
pub spec fn reproduces(tiles: [Tile], placements: [Placement]) -> Bool {
  (every tile in tiles { tile.item.weight == area_of(tile.rect) }) and every placement: Placement {
    tiles.map(tile => placement_of(tile)).count_of(placement) == placements.count_of(placement)
  }
}

// An error that names a tile is right about it. Nothing is said here of the other errors.
pub spec fn is_deserved(error: MapError, frame: Rect, placements: [Placement]) -> Bool {
  match error {
    :duplicate_id(id) => placements.count(tile => tile.id == id) > 1
    :empty_tile(id) => any tile in placements { tile.id == id and not has_area(tile.rect) }
    :outside_frame(id) => any tile in placements {
      tile.id == id and not cover.is_inside(tile.rect, frame)
    }
    :long_path(id) => any tile in placements { tile.id == id and tile.group.size > 100 }
    :gap_or_overlap | :interlocked(_) | :too_deep | :broken_group(_) => true
  }
}

spec fn placement_of(tile: Tile) -> Placement {
  Placement { id: tile.item.id, rect: tile.rect, group: tile.item.group }
}

spec fn area_of(rect: Rect) -> Int { (rect.right - rect.left) * (rect.bottom - rect.top) }
pub spec fn has_area(rect: Rect) -> Bool { rect.left < rect.right and rect.top < rect.bottom }

pub spec fn total_area(placements: [Placement]) -> Int {
  placements.sum(placement => area_of(placement.rect))
}

// The placements have different ids, none is empty or has too long a path, and together they're as
// large as the frame.
pub spec fn could_cover(placements: [Placement], frame: Rect) -> Bool {
  (every id: Text { placements.count(placement => placement.id == id) <= 1 })
    and (every placement in placements { has_area(placement.rect) and placement.group.size <= 100 })
    and total_area(placements) == area_of(frame)
}

// Each tile is filed under its own top left corner, and isn't empty.
pub spec fn is_filed(corners: Corners) -> Bool {
  every corner, tile in corners {
    corner.0 == tile.rect.left and corner.1 == tile.rect.top and has_area(tile.rect)
  }
}

// Laid out in `room`, the node has only tiles that were given, and exactly where they were given.
pub spec fn fits(node: Node, room: Rect, corners: Corners) -> Bool {
  has_area(room)
    and node.tile_count() <= node.weight()
    and node.weight() == area_of(room)
    and every tile in node.laid_out(Room.of(room)) {
      corners.get((tile.rect.left, tile.rect.top)) == placement_of(tile)
        and tile.item.weight == area_of(tile.rect)
    }
}

// A wall on this axis divides `room` into `first` and `second`.
pub spec fn is_cut(room: Rect, axis: Axis, first: Rect, second: Rect) -> Bool {
  first.left == room.left
    and first.top == room.top
    and second.right == room.right
    and second.bottom == room.bottom
    and match axis {
      :vertical =>
        first.right == second.left and first.bottom == room.bottom and second.top == room.top
      :horizontal =>
        first.bottom == second.top and first.right == room.right and second.left == room.left
    }
}

// The strips lie side by side, with walls on this axis between them, and fill `room`.
pub spec fn is_row(strips: [Rect], room: Rect, axis: Axis) -> Bool {
  strips.size > 0
    and start_of(strips[0], axis) == start_of(room, axis)
    and end_of(strips[strips.size - 1], axis) == end_of(room, axis)
    and (every strip in strips { is_strip(strip, room, axis) })
    and every i in 1..strips.size { end_of(strips[i - 1], axis) == start_of(strips[i], axis) }
}

pub spec fn is_strip(strip: Rect, room: Rect, axis: Axis) -> Bool {
  has_area(strip) and match axis {
    :vertical => strip.top == room.top and strip.bottom == room.bottom
    :horizontal => strip.left == room.left and strip.right == room.right
  }
}

pub spec fn start_of(rect: Rect, axis: Axis) -> Int {
  if axis == :vertical { rect.left } else { rect.top }
}

pub spec fn end_of(rect: Rect, axis: Axis) -> Int {
  if axis == :vertical { rect.right } else { rect.bottom }
}

// The walls of `node` on this axis have just these nodes between them.
pub spec fn is_joined(node: Node, axis: Axis, nodes: [Node]) -> Bool {
  claim if result { node.weight() == nodes.sum(part => part.weight()) }
  claim if result { node.tile_count() == nodes.sum(part => part.tile_count()) }

  if nodes.size <= 1 { return nodes.size == 1 and identical(node, nodes[0]) }

  node is :wall(wall)
    and wall.axis == axis
    and is_joined(wall.first, axis, nodes[..nodes.size / 2])
    and is_joined(wall.second, axis, nodes[nodes.size / 2..])
}

pub proof fn row_fits(
  node: Node,
  axis: Axis,
  nodes: [Node],
  strips: [Rect],
  room: Rect,
  corners: Corners,
) {
  require is_joined(node, axis, nodes), is_row(strips, room, axis), nodes.size == strips.size
  require every i in 0..nodes.size { fits(nodes[i], strips[i], corners) }
  claim fits(node, room, corners)

  if nodes.size > 1 and node is :wall(wall) {
    middle = nodes.size / 2
    row_rises(strips, room, axis, middle)
    (first, second) = match axis {
      :vertical =>
        (Rect { ..room, right: strips[middle].left }, Rect { ..room, left: strips[middle].left })
      :horizontal =>
        (Rect { ..room, bottom: strips[middle].top }, Rect { ..room, top: strips[middle].top })
    }

    row_fits(wall.first, axis, nodes[..middle], strips[..middle], first, corners)
    row_fits(wall.second, axis, nodes[middle..], strips[middle..], second, corners)
    wall_is_exact(room, axis, first, second)
  }
}

pub proof fn row_adds_up(nodes: [Node], strips: [Rect], room: Rect, axis: Axis, corners: Corners) {
  require is_row(strips, room, axis), nodes.size == strips.size
  require every i in 0..nodes.size { fits(nodes[i], strips[i], corners) }
  claim nodes.sum(node => node.tile_count()) <= nodes.sum(node => node.weight())
  claim nodes.sum(node => node.weight()) == area_of(room)
  decreases nodes.size

  last = strips.size - 1
  if last > 0 {
    row_rises(strips, room, axis, last)
    first = match axis {
      :vertical => Rect { ..room, right: strips[last].left }
      :horizontal => Rect { ..room, bottom: strips[last].top }
    }

    row_adds_up(nodes[..last], strips[..last], first, axis, corners)
  }
}

proof fn row_rises(strips: [Rect], room: Rect, axis: Axis, at: Int) {
  require is_row(strips, room, axis), 0 <= at < strips.size
  claim start_of(room, axis) <= start_of(strips[at], axis) < end_of(room, axis)
}

// With areas for weights, a wall lands exactly where it was.
proof fn wall_is_exact(room: Rect, axis: Axis, first: Rect, second: Rect) {
  require is_cut(room, axis, first, second), has_area(first), has_area(second)
  claim area_of(first) + area_of(second) == area_of(room)
  claim Room.of(room).divide(axis, first.area(), room.area()) == (Room.of(first), Room.of(second))

  match axis {
    :vertical =>
      share_is_exact(room.right - room.left, first.right - first.left, room.bottom - room.top)
    :horizontal =>
      share_is_exact(room.bottom - room.top, first.bottom - first.top, room.right - room.left)
  }
}

proof fn share_is_exact(length: Int, part: Int, across: Int) {
  require 0 < part <= length, across > 0
  claim length * fine_per_unit * (part * across) / (length * across) == part * fine_per_unit
}

// The tiles don't overlap, so none is there twice, and they fill the frame, so none is missing.
pub proof fn all_are_placed(root: Node, frame: Rect, corners: Corners, placements: [Placement]) {
  require fits(root, frame, corners), could_cover(placements, frame)
  require every _, placement in corners { placements.has(placement) }
  claim reproduces(root.laid_out(Room.of(frame)), placements) and is_sound(root)

  tiles = root.laid_out(Room.of(frame))
  placed = tiles.map(tile => placement_of(tile))
  prove every placement in placed { placements.has(placement) }
  prove every placement: Placement {
    placed.count_of(placement) <= placements.count_of(placement)
  } by {
    if placed.has(placement) { placed_once(root, frame, placement) }
  }

  area.weights_add_up(root, Room.of(frame))
  prove total_area(placed) == tiles.sum(tile => tile.item.weight)
  none_is_missing(placed, placements)
  prove is_permutation(placed, placements)
  prove every tile in tiles { tile.item.group.size <= 100 }
  places.paths_of_tiles(root)
  places.uses_are_tiles(root, Room.of(frame))
  prove every id: Text {
    uses_of(root, id) == placed.count(placement => placement.id == id)
  }
}

proof fn placed_once(root: Node, frame: Rect, placement: Placement) {
  require has_area(placement.rect)

  spec tiles = root.laid_out(Room.of(frame))
  claim tiles.map(tile => placement_of(tile)).count_of(placement) <= 1

  (x, y) = (placement.rect.left, placement.rect.top)
  cover.covers_square(root, Room.of(frame), x, y)
  covers_own_corner(tiles, placement, x, y)
}

proof fn covers_own_corner(tiles: [Tile], placement: Placement, x: Int, y: Int) {
  require cover.has(placement.rect, x, y)
  claim tiles.map(tile => placement_of(tile)).count_of(placement)
    <= tiles.count(tile => cover.has(tile.rect, x, y))

  if tiles.size > 0 { covers_own_corner(tiles[..tiles.size - 1], placement, x, y) }
}

proof fn none_is_missing(some_of: [Placement], all: [Placement]) {
  require every placement: Placement { some_of.count_of(placement) <= all.count_of(placement) }
  require every placement in all { has_area(placement.rect) }
  claim total_area(some_of) <= total_area(all)
  claim if total_area(some_of) == total_area(all) {
    every placement: Placement { some_of.count_of(placement) == all.count_of(placement) }
  }

  decreases all.size

  if all.last() is some(last) {
    rest = if some_of.find(last) is some(at) { some_of.without(at) } else { some_of }
    none_is_missing(rest, all[..all.size - 1])
  }
}
