// Each tile's area matches its weight, within rounding.
//
// A wall is less than one fine step from its true place, which moves less than `sliver` of area
// from one side to the other. A tile's room is off by at most that much for each wall around it,
// which adds up to less than one square unit. The rest of the error comes from rounding its own
// edges.
import ../core/geometry { Axis, Rect, Room, fine_per_unit, max_coordinate }
import ../core/tree { Node, Tile, deepest_map }

const sliver = max_coordinate * fine_per_unit
const fine_square = i128(fine_per_unit) * i128(fine_per_unit)

// Each tile's area is within its width + its height + 2 of its weight's share of the frame. That's
// about what moving each edge by half a unit would add or take away.
pub spec fn matches_weights(tiles: [Tile], frame: Rect) -> Bool {
  every tile in tiles {
    has_its_share(tile, tiles.sum(other => other.item.weight), frame)
  }
}

// An item that weighs 0 gets no area at all, not even by rounding.
pub spec fn hides_weightless(tiles: [Tile]) -> Bool {
  every tile in tiles {
    tile.item.weight > 0 or tile.rect.left == tile.rect.right or tile.rect.top == tile.rect.bottom
  }
}

spec fn has_its_share(tile: Tile, total: Int, frame: Rect) -> Bool {
  (width, height) = (tile.rect.right - tile.rect.left, tile.rect.bottom - tile.rect.top)
  frame_area = (frame.right - frame.left) * (frame.bottom - frame.top)
  is_near(width * height * total, tile.item.weight * frame_area, (width + height + 2) * total)
}

spec fn is_near(a: Int, b: Int, tolerance: Int) -> Bool { -tolerance <= a - b <= tolerance }

spec fn area(room: Room) -> Int { (room.right - room.left) * (room.bottom - room.top) }

pub proof fn shares_frame(root: Node, frame: Rect) {
  require root.depth() <= deepest_map
  claim matches_weights(root.laid_out(Room.of(frame)), frame)

  weights_add_up(root, Room.of(frame))
  tiles_have_shares(root, Room.of(frame), root.weight(), frame, 0)
}

pub proof fn weightless_are_empty(node: Node, room: Room) {
  require node.weight() > 0 or room.left == room.right or room.top == room.bottom
  claim hides_weightless(node.laid_out(room))

  if node is :wall(wall) {
    weightless_are_empty(wall.first, wall.divide(room).0)
    weightless_are_empty(wall.second, wall.divide(room).1)
  }
}

pub proof fn weights_add_up(node: Node, room: Room) {
  claim node.laid_out(room).sum(tile => tile.item.weight) == node.weight()

  if node is :wall(wall) {
    weights_add_up(wall.first, wall.divide(room).0)
    weights_add_up(wall.second, wall.divide(room).1)
  }
}

// `error` is how far the room's area may already be from its share.
proof fn tiles_have_shares(node: Node, room: Room, total: Int, frame: Rect, error: Int) {
  require total >= 0, error >= 0
  require error + node.depth() * sliver <= fine_square
  require is_near(area(room) * total, node.weight() * area(Room.of(frame)), error * total)
  claim every tile in node.laid_out(room) { has_its_share(tile, total, frame) }

  match node {
    :leaf(item) =>
      rounding_keeps_share(Tile { item, rect: room.rounded() }, room, total, frame, error)
    :wall(wall) => {
      (first, second) = wall.divide(room)
      whole = area(Room.of(frame))
      wall_is_near(room, wall.axis, wall.first.weight(), wall.weight)
      error_grows(area(room), wall.weight, area(first), wall.first.weight(), total, whole, error)
      error_grows(area(room), wall.weight, area(second), wall.second.weight(), total, whole, error)
      tiles_have_shares(wall.first, first, total, frame, error + sliver)
      tiles_have_shares(wall.second, second, total, frame, error + sliver)
    }
  }
}

proof fn wall_is_near(room: Room, axis: Axis, part: geometry.Weight, weight: geometry.Weight) {
  require part <= weight

  spec first = area(room.divide(axis, part, weight).0)
  spec second = area(room.divide(axis, part, weight).1)
  claim first >= 0 and second >= 0 and first + second == area(room)
  claim is_near(first * weight, area(room) * part, sliver * weight)
  claim is_near(second * weight, area(room) * (weight - part), sliver * weight)

  (width, height) = (room.right - room.left, room.bottom - room.top)
  divided = room.divide(axis, part, weight).0
  match axis {
    :vertical => cut_is_near(width, height, divided.right - room.left, part, weight)
    :horizontal => cut_is_near(height, width, divided.bottom - room.top, part, weight)
  }
}

proof fn cut_is_near(length: Int, across: Int, cut: Int, part: Int, weight: Int) {
  require 0 <= across <= sliver, weight >= 0
  require is_near(cut * weight, length * part, weight)
  claim is_near(cut * across * weight, length * across * part, sliver * weight)
}

proof fn scale_near(a: Int, b: Int, tolerance: Int, factor: Int) {
  require is_near(a, b, tolerance), factor >= 0
  claim is_near(a * factor, b * factor, tolerance * factor)
}

proof fn error_grows(
  room: Int,
  weight: Int,
  part_room: Int,
  part: Int,
  total: Int,
  whole: Int,
  error: Int,
) {
  require 0 <= part <= weight, 0 <= part_room <= room, total >= 0, error >= 0
  require is_near(room * total, weight * whole, error * total)
  require is_near(part_room * weight, room * part, sliver * weight)
  claim is_near(part_room * total, part * whole, (error + sliver) * total)
}

proof fn rounding_keeps_share(tile: Tile, room: Room, total: Int, frame: Rect, error: Int) {
  require tile.rect == room.rounded(), total >= 0, error <= fine_square
  require is_near(area(room) * total, tile.item.weight * area(Room.of(frame)), error * total)
  claim has_its_share(tile, total, frame)

  (width, height) = (tile.rect.right - tile.rect.left, tile.rect.bottom - tile.rect.top)
  frame_area = (frame.right - frame.left) * (frame.bottom - frame.top)
  sides_are_near(width, height, room.right - room.left, room.bottom - room.top)
  errors_add_up(
    width * height,
    area(room),
    width + height + 1,
    tile.item.weight * frame_area,
    total,
    error,
  )
}

proof fn sides_are_near(width: Int, height: Int, fine_width: Int, fine_height: Int) {
  require width >= 0, height >= 0, fine_width >= 0, fine_height >= 0
  require is_near(width * fine_per_unit, fine_width, fine_per_unit)
  require is_near(height * fine_per_unit, fine_height, fine_per_unit)
  claim is_near(
    width * height * fine_square,
    fine_width * fine_height,
    (width + height + 1) * fine_square,
  )

  // Rounding the width changes the area by at most the height.
  scale_near(width * fine_per_unit, fine_width, fine_per_unit, fine_height)

  // Rounding the height changes it by at most the width.
  scale_near(height * fine_per_unit, fine_height, fine_per_unit, width * fine_per_unit)
}

proof fn errors_add_up(rounded: Int, fine: Int, rounding: Int, owed: Int, total: Int, error: Int) {
  require total >= 0, error <= fine_square
  require is_near(rounded * fine_square, fine, rounding * fine_square)
  require is_near(fine * total, owed * fine_square, error * total)
  claim is_near(rounded * total, owed, (rounding + 1) * total)
}
