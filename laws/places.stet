// Words for what's in a block of tiles, which serve for tiles and groups alike.
import ../core/geometry { Room }
import ../core/group_path { GroupPath, is_within }
import ../core/item_list { Item }
import ../core/tree { Node }

// Something that can keep its place in a map. An item that changes group is another such thing.
pub type Place = tile(Text, GroupPath) | group(GroupPath)

pub spec fn place_of(item: Item) -> Place { :tile(item.id, item.group) }

pub spec fn is_at(item: Item, place: Place) -> Bool {
  match place {
    :tile(id, path) => item.id == id and item.group == path
    :group(path) => is_within(item.group, path)
  }
}

// Neither is a group that holds the other.
pub spec fn are_apart(a: Place, b: Place) -> Bool { not encloses(a, b) and not encloses(b, a) }

spec fn encloses(outer: Place, inner: Place) -> Bool {
  outer is :group(path) and is_within(path_of(inner), path)
}

pub spec fn path_of(place: Place) -> [Text] {
  match place {
    :tile(_, path) | :group(path) => path
  }
}

// How many of the node's tiles have this id.
pub spec fn uses_of(node: Node, id: Text) -> Int {
  claim result >= 0

  match node {
    :leaf(item) => Int(item.id == id)
    :wall(wall) => uses_of(wall.first, id) + uses_of(wall.second, id)
  }
}

// The node has the tile, or some tile of the group.
pub spec fn holds(node: Node, place: Place) -> Bool {
  claim if result and place is :tile(id, _) { uses_of(node, id) > 0 }

  match node {
    :leaf(item) => is_at(item, place)
    :wall(wall) => holds(wall.first, place) or holds(wall.second, place)
  }
}

pub proof fn uses_are_tiles(node: Node, room: Room) {
  claim every id: Text {
    node.laid_out(room).count(tile => tile.item.id == id) == uses_of(node, id)
  }

  if node is :wall(wall) {
    uses_are_tiles(wall.first, wall.divide(room).0)
    uses_are_tiles(wall.second, wall.divide(room).1)
  }
}

pub proof fn holds_items(node: Node) {
  claim every place: Place {
    holds(node, place) == any item: Item { node.count_of(item) > 0 and is_at(item, place) }
  }

  if node is :wall(wall) {
    holds_items(wall.first)
    holds_items(wall.second)
  }
}

// What a node's `group` and `longest_path` say about its tiles.
pub proof fn paths_of_tiles(node: Node) {
  claim every path: GroupPath {
    is_within(node.group(), path) == every item: Item {
      if node.count_of(item) > 0 { is_within(item.group, path) }
    }
  }

  claim every item: Item {
    if node.count_of(item) > 0 {
      is_within(item.group, node.group()) and item.group.size <= node.longest_path()
    }
  }

  claim any item: Item {
    node.count_of(item) > 0 and item.group.size == node.longest_path()
  }

  if node is :wall(wall) {
    paths_of_tiles(wall.first)
    paths_of_tiles(wall.second)
  }
}

// A node holds the groups around it, and otherwise only what's inside those.
pub proof fn holds_within(node: Node) {
  claim every path: GroupPath {
    if is_within(node.group(), path) { holds(node, :group(path)) }
  }

  claim every place: Place {
    if holds(node, place) {
      path_of(place).size <= node.longest_path()
        and if place is :group(path) and path.size <= node.group().size {
          is_within(node.group(), path)
        } else {
          is_within(path_of(place), node.group())
        }
    }
  }

  if node is :wall(wall) {
    holds_within(wall.first)
    holds_within(wall.second)
  }
}

// A node that holds something holds the groups around it.
pub proof fn holds_outer(node: Node, place: Place, path: GroupPath) {
  claim if holds(node, place) and is_within(path_of(place), path) { holds(node, :group(path)) }

  if node is :wall(wall) {
    holds_outer(wall.first, place, path)
    holds_outer(wall.second, place, path)
  }
}

// How the tiles are arranged makes no difference to what a node holds.
pub proof fn same_tiles(a: Node, b: Node) {
  require every item: Item { a.count_of(item) == b.count_of(item) }
  claim every place: Place { holds(a, place) == holds(b, place) }
  claim a.group() == b.group() and a.longest_path() == b.longest_path()

  holds_items(a)
  holds_items(b)
  paths_of_tiles(a)
  paths_of_tiles(b)
}

// It's a tile or a group that's directly in the group at `outer`.
pub spec fn is_member(place: Place, outer: [Text]) -> Bool {
  match place {
    :tile(_, path) => path == outer
    :group(path) => path.size == outer.size + 1 and is_within(path, outer)
  }
}

// The member of the group at `outer` that the place is, or is in.
pub spec fn member_around(place: Place, outer: [Text]) -> Place {
  if path_of(place).size > outer.size { :group(path_of(place)[..outer.size + 1]) } else { place }
}

pub spec fn surrounds(place: Place, path: [Text]) -> Bool {
  place is :group(outer) and is_within(path, outer)
}

pub proof fn holds_member(node: Node, outer: GroupPath) {
  require is_within(node.group(), outer)
  claim every place: Place {
    if holds(node, place) and not surrounds(place, outer) {
      holds(node, member_around(place, outer)) and is_member(member_around(place, outer), outer)
    }
  } by {
    holds_within(node)
    if path_of(place).size > outer.size {
      holds_outer(node, place, path_of(place)[..outer.size + 1])
    }
  }
}

// If a node holds two things that are apart, neither is around the whole node.
pub proof fn apart_are_inside(node: Node) {
  claim every a: Place {
    every b: Place {
      if holds(node, a) and holds(node, b) and are_apart(a, b) {
        not surrounds(a, node.group()) and not surrounds(b, node.group())
      }
    }
  }

  holds_within(node)
}
