// If only the weights change, every tile stays on the same side of each wall.
import ../core/geometry { Axis, Rect, Room }
import ../core/item_list { Item }
import ../core/tree { Node, Tile, tiles_of }
import ./cover
import ./places { place_of }
import ./sliding { has_same_walls, slides_if_it_can }

// No item has come, gone or changed group.
pub spec fn has_same_ids(tiles: [Tile], items: [Item]) -> Bool {
  (every id: Text {
    tiles.count(tile => tile.item.id == id) == items.count(item => item.id == id)
  })
    and every tile in tiles {
      any item in items { place_of(item) == place_of(tile.item) }
    }
}

// Each of the tiles is on the same side of each wall as it is in the map `root`.
pub spec fn keeps_all_sides(root: Node?, tiles: [Tile]) -> Bool {
  if root is some(node) { keeps_sides(node, tiles) } else { tiles.size == 0 }
}

// The tiles have the same ids as the node's, in the same order. For each wall of the node, all the
// tiles of its first side lie to the left of, or above, all those of its second.
spec fn keeps_sides(node: Node, tiles: [Tile]) -> Bool {
  if tiles.size != node.tile_count() { return false }

  match node {
    :leaf(item) => tiles[0].item.id == item.id
    :wall(wall) => {
      (first, second) = (tiles[..wall.first.tile_count()], tiles[wall.first.tile_count()..])
      (every a in first {
        every b in second { is_before(a.rect, b.rect, wall.axis) }
      })
        and keeps_sides(wall.first, first)
        and keeps_sides(wall.second, second)
    }
  }
}

pub spec fn is_before(a: Rect, b: Rect, axis: Axis) -> Bool {
  match axis {
    :vertical => a.right <= b.left
    :horizontal => a.bottom <= b.top
  }
}

pub proof fn same_ids_keep_sides(
  before: Node?,
  old_frame: Rect,
  after: Node?,
  frame: Rect,
  items: [Item],
) {
  require slides_if_it_can(before, after, items)
  claim if has_same_ids(tiles_of(before, old_frame), items) {
    keeps_all_sides(before, tiles_of(after, frame))
  }

  if before is some(was) {
    places.uses_are_tiles(was, Room.of(old_frame))
    if after is some(now) and has_same_walls(was, now) {
      same_walls_keep_sides(was, now, Room.of(frame))
    }
  } else if items.size > 0 {
    id = items[0].id
    prove items.count(item => item.id == id)
      != tiles_of(before, old_frame).count(tile => tile.item.id == id)
  }
}

proof fn same_walls_keep_sides(before: Node, after: Node, room: Room) {
  require has_same_walls(before, after)
  claim keeps_sides(before, after.laid_out(room))

  if before is :wall(was) and after is :wall(wall) {
    (first, second) = wall.divide(room)
    cover.stays_inside(wall.first, first)
    cover.stays_inside(wall.second, second)
    same_walls_keep_sides(was.first, wall.first, first)
    same_walls_keep_sides(was.second, wall.second, second)
  }
}

pub proof fn keeps_own_sides(node: Node, room: Room) {
  claim keeps_sides(node, node.laid_out(room))

  sliding.has_own_walls(node)

  same_walls_keep_sides(node, node, room)
}
