// The tiles cover the frame exactly.
import ../core/geometry { Rect, Room }
import ../core/tree { Node, Tile }

// Each unit square of the frame is in exactly one tile, and no tile reaches outside, even if it's
// empty.
pub spec fn is_exact(tiles: [Tile], frame: Rect) -> Bool {
  (every x: Int {
    every y: Int {
      tiles.count(tile => has(tile.rect, x, y)) == Int(has(frame, x, y))
    }
  }) and every tile in tiles { is_inside(tile.rect, frame) }
}

pub spec fn has(rect: Rect, x: Int, y: Int) -> Bool {
  rect.left <= x < rect.right and rect.top <= y < rect.bottom
}

pub spec fn is_inside(inner: Rect, outer: Rect) -> Bool {
  outer.left <= inner.left
    and inner.right <= outer.right
    and outer.top <= inner.top
    and inner.bottom <= outer.bottom
}

pub proof fn covers_room(node: Node, room: Room) {
  claim is_exact(node.laid_out(room), room.rounded())

  // No tile reaches outside the room.
  stays_inside(node, room)

  // At each wall, a unit square of the room is on just one side.
  prove every x: Int {
    every y: Int {
      node.laid_out(room).count(tile => has(tile.rect, x, y)) == Int(has(room.rounded(), x, y))
    }
  } by {
    // By induction on the walls.
    covers_square(node, room, x, y)
  }
}

pub proof fn stays_inside(node: Node, room: Room) {
  claim every tile in node.laid_out(room) { is_inside(tile.rect, room.rounded()) }

  if node is :wall(wall) {
    stays_inside(wall.first, wall.divide(room).0)
    stays_inside(wall.second, wall.divide(room).1)
  }
}

pub proof fn covers_square(node: Node, room: Room, x: Int, y: Int) {
  claim node.laid_out(room).count(tile => has(tile.rect, x, y)) == Int(has(room.rounded(), x, y))

  if node is :wall(wall) {
    covers_square(wall.first, wall.divide(room).0, x, y)
    covers_square(wall.second, wall.divide(room).1, x, y)
  }
}
