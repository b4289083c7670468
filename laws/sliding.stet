// If only the weights change, the walls only slide, and the tiles keep their order.
import ../core/geometry { Rect, Room }
import ../core/item_list { Item }
import ../core/tree { Node, Tile, tiles_of }
import ./grouping { is_whole }
import ./places { Place, holds, place_of, uses_of }
import ./soundness { items_in }
import ./splitting { keeps_places }

// No item has come, gone or changed group.
pub spec fn has_same_ids(tiles: [Tile], items: [Item]) -> Bool {
  (every id: Text {
    tiles.count(tile => tile.item.id == id) == items.count(item => item.id == id)
  })
    and every tile in tiles {
      any item in items { place_of(item) == place_of(tile.item) }
    }
}

// The tiles have the same ids and groups as those of the map `root`, in the same order.
pub spec fn keeps_order(root: Node?, tiles: [Tile]) -> Bool {
  node = root else return tiles.size == 0
  tiles.size == node.tile_count()
    and every at, item in items_in(node) { place_of(tiles[at].item) == place_of(item) }
}

// The two trees differ in nothing but their weights.
pub spec fn has_same_walls(a: Node, b: Node) -> Bool {
  claim if result { a.tile_count() == b.tile_count() }

  match a {
    :leaf(item) => b is :leaf(other) and other.id == item.id and other.group == item.group
    :wall(wall) => b is :wall(other)
      and other.axis == wall.axis
      and has_same_walls(wall.first, other.first)
      and has_same_walls(wall.second, other.second)
  }
}

// If the items have just the ids of `before`, in the same groups, then `after` has its walls.
pub spec fn slides_if_it_can(before: Node?, after: Node?, items: [Item]) -> Bool {
  was = before else return items.size > 0 or after is none
  (after is some(now) and has_same_walls(was, now))
    or not every id: Text { uses_of(was, id) == items.count(item => item.id == id) }
    or not every item: Item {
      if was.count_of(item) > 0 {
        any other in items { place_of(other) == place_of(item) }
      }
    }
}

pub proof fn same_ids_keep_order(
  before: Node?,
  old_frame: Rect,
  after: Node?,
  frame: Rect,
  items: [Item],
) {
  require slides_if_it_can(before, after, items)
  claim if has_same_ids(tiles_of(before, old_frame), items) {
    keeps_order(before, tiles_of(after, frame))
  }

  if before is some(was) {
    places.uses_are_tiles(was, Room.of(old_frame))
    if after is some(now) and has_same_walls(was, now) {
      same_walls_keep_order(was, now, Room.of(frame))
    }
  } else if items.size > 0 {
    id = items[0].id
    prove items.count(item => item.id == id)
      != tiles_of(before, old_frame).count(tile => tile.item.id == id)
  }
}

proof fn same_walls_keep_order(before: Node, after: Node, room: Room) {
  require has_same_walls(before, after)
  claim keeps_order(before, after.laid_out(room))

  if before is :wall(was) and after is :wall(wall) {
    same_walls_keep_order(was.first, wall.first, wall.divide(room).0)
    same_walls_keep_order(was.second, wall.second, wall.divide(room).1)
  }
}

pub proof fn keeps_own_order(node: Node, room: Room) {
  claim keeps_order(node, node.laid_out(room))
}

// Weights make no difference to the groups, or to which side of a wall anything is on.
pub proof fn same_walls_same_places(a: Node, b: Node) {
  require has_same_walls(a, b)
  claim a.group() == b.group() and a.longest_path() == b.longest_path() and a.depth() == b.depth()
  claim every place: Place { holds(a, place) == holds(b, place) }
  claim is_whole(a) == is_whole(b) and keeps_places(a, b)

  if a is :wall(one) and b is :wall(other) {
    same_walls_same_places(one.first, other.first)
    same_walls_same_places(one.second, other.second)
  }
}
