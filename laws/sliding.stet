// If only the weights change, the walls only slide.
import ../core/item_list { Item }
import ../core/tree { Node }
import ./grouping { is_whole }
import ./places { Place, holds, place_of, uses_of }
import ./splitting { keeps_places }

// The two trees differ in nothing but their weights.
pub spec fn has_same_walls(a: Node, b: Node) -> Bool {
  claim if result { a.tile_count() == b.tile_count() }

  match a {
    :leaf(item) => b is :leaf(other) and other.id == item.id and other.group == item.group
    :wall(wall) => b is :wall(other)
      and other.axis == wall.axis
      and has_same_walls(wall.first, other.first)
      and has_same_walls(wall.second, other.second)
  }
}

// If the items have just the ids of `before`, in the same groups, then `after` has its walls.
pub spec fn slides_if_it_can(before: Node?, after: Node?, items: [Item]) -> Bool {
  was = before else return items.size > 0 or after is none
  (after is some(now) and has_same_walls(was, now))
    or not every id: Text { uses_of(was, id) == items.count(item => item.id == id) }
    or not every item: Item {
      if was.count_of(item) > 0 {
        any other in items { place_of(other) == place_of(item) }
      }
    }
}

// Weights make no difference to the groups, or to which side of a wall anything is on.
pub proof fn same_walls_same_places(a: Node, b: Node) {
  require has_same_walls(a, b)
  claim a.group() == b.group() and a.longest_path() == b.longest_path() and a.depth() == b.depth()
  claim every place: Place { holds(a, place) == holds(b, place) }
  claim is_whole(a) == is_whole(b) and keeps_places(a, b)

  if a is :wall(one) and b is :wall(other) {
    same_walls_same_places(one.first, other.first)
    same_walls_same_places(one.second, other.second)
  }
}

pub proof fn has_own_walls(node: Node) {
  claim has_same_walls(node, node)

  if node is :wall(wall) {
    has_own_walls(wall.first)
    has_own_walls(wall.second)
  }
}
