// Keeps places for newcomers that weigh 0, without changing anything that can be seen.
import ./item_list { Item }
import ./tree { Node, join }

// `plan` is the map `node` with other weights, and with newcomers in some of its tiles. Returns the
// plan with the real weights, which for a newcomer is 0.
pub fn reserve(node: Node, plan: Node) -> Node {
  if plan.tile_count() == node.tile_count() { return node }

  match node {
    :leaf(host) => give_to(host, plan)
    :wall(wall) => {
      :wall(planned) = plan else never
      join(wall.axis, reserve(wall.first, planned.first), reserve(wall.second, planned.second))
    }
  }
}

// Gives the whole of a split tile back to its host.
fn give_to(host: Item, split: Node) -> Node {
  match split {
    :leaf(item) => :leaf(if item.id == host.id { host } else { Item { id: item.id, weight: 0 } })
    :wall(wall) => join(wall.axis, give_to(host, wall.first), give_to(host, wall.second))
  }
}
