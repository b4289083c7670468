// Keeps places for newcomers that weigh 0, without changing anything that can be seen.
import ../laws/places { holds, place_of, uses_of }
import ../laws/reserving { look_alike }
import ../laws/sliding { has_same_walls }
import ../laws/splitting { splits_members }
import ./item_list { Item }
import ./tree { Node, join }

// `plan` is the map `node` with other weights, and with newcomers beside some of its tiles and
// groups. Returns the plan with the real weights, which for a newcomer is 0.
pub fn reserve(node: Node, plan: Node) -> Node {
  proved require splits_members(node, plan), every id: Text { uses_of(plan, id) <= 1 }
  claim look_alike(node, result)
  claim has_same_walls(plan, result) and result.weight() == node.weight()
  claim every item: Item {
    is_new = holds(plan, place_of(item)) and uses_of(node, item.id) == 0
    result.count_of(item) == node.count_of(item) + Int(is_new and item.weight == 0)
  }

  if plan.tile_count() == node.tile_count() {
    proof splitting.nothing_is_split(node, plan)
    proof sliding.same_walls_same_places(plan, node)
    return copy node
  }

  // A wall around a group, or around a tile, is a new one.
  :wall(planned) = plan else never
  if node is :wall(wall) and wall.group.size == planned.group.size {
    proof splitting.splits_keep_walls(wall.first, planned.first)
    proof splitting.splits_keep_walls(wall.second, planned.second)
    return join(wall.axis, reserve(wall.first, planned.first), reserve(wall.second, planned.second))
  }

  proof splitting.splits_keep_walls(node, planned.first)
  proof splitting.splits_keep_walls(node, planned.second)
  split = if planned.first.has_id(first_id(node)) {
    join(planned.axis, reserve(node, planned.first), emptied(planned.second))
  } else {
    join(planned.axis, emptied(planned.first), reserve(node, planned.second))
  }

  proof reserving.takes_nothing(node, split)
  split
}

fn emptied(node: Node) -> Node {
  proved require every id: Text { uses_of(node, id) <= 1 }
  claim has_same_walls(node, result) and result.weight() == 0
  claim every item: Item {
    result.count_of(item) == Int(item.weight == 0 and holds(node, place_of(item)))
  }

  match node {
    :leaf(item) => :leaf(Item { ..item, weight: 0 })
    :wall(wall) => join(wall.axis, emptied(wall.first), emptied(wall.second))
  }
}

fn first_id(node: Node) -> Str {
  claim uses_of(node, result) > 0

  match node {
    :leaf(item) => item.id
    :wall(wall) => first_id(wall.first)
  }
}
