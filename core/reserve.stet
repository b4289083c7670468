// Keeps places for newcomers that weigh 0, without changing anything that can be seen.
import ../laws/sides { uses_of }
import ../laws/splitting { only_splits }
import ../laws/weightless { look_alike, weighty_tiles }
import ./item_list { Item }
import ./tree { Node, Tile, join }

// `plan` is the map `node` with other weights, and with newcomers beside some of its tiles and
// groups. Returns the plan with the real weights, which for a newcomer is 0.
pub fn reserve(node: Node, plan: Node) -> Node {
  proved require only_splits(node, plan), every id: Text { uses_of(plan, id) <= 1 }
  claim look_alike(node, result)
  claim only_splits(node, result) and result.weight() == node.weight()
  claim result.tile_count() == plan.tile_count() and result.depth() == plan.depth()
  claim every item: Item {
    arrivals = uses_of(plan, item.id) - uses_of(node, item.id)
    result.count_of(item) == node.count_of(item) + if item.weight == 0 { arrivals } else { 0 }
  }

  if plan.tile_count() == node.tile_count() {
    proof splitting.nothing_is_split(node, plan)
    proof splitting.splits_itself(node)
    return copy node
  }

  // A wall around a group, or around a tile, is a new one.
  :wall(planned) = plan else never
  if node is :wall(wall) and wall.group.size == planned.group.size {
    join(wall.axis, reserve(wall.first, planned.first), reserve(wall.second, planned.second))
  } else if has_id(planned.first, first_id(node)) {
    join(planned.axis, reserve(node, planned.first), emptied(planned.second))
  } else {
    join(planned.axis, emptied(planned.first), reserve(node, planned.second))
  }
}

fn emptied(node: Node) -> Node {
  match node {
    :leaf(item) => :leaf(Item { ..item, weight: 0 })
    :wall(wall) => join(wall.axis, emptied(wall.first), emptied(wall.second))
  }
}

fn first_id(node: Node) -> Str {
  match node {
    :leaf(item) => item.id
    :wall(wall) => first_id(wall.first)
  }
}

fn has_id(node: Node, id: Str) -> Bool {
  match node {
    :leaf(item) => item.id == id
    :wall(wall) => has_id(wall.first, id) or has_id(wall.second, id)
  }
}
