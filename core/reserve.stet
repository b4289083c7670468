// Keeps places for newcomers that weigh 0, without changing anything that can be seen.
import ../laws/sides { uses_of }
import ../laws/splitting { only_splits }
import ../laws/weightless { look_alike, weighty_tiles }
import ./geometry { Room }
import ./item_list { Item }
import ./tree { Node, Tile, join }

// `plan` is the map `node` with other weights, and with newcomers in some of its tiles. Returns the
// plan with the real weights, which for a newcomer is 0.
pub fn reserve(node: Node, plan: Node) -> Node {
  proved require only_splits(node, plan), every id: Text { uses_of(plan, id) <= 1 }
  claim look_alike(node, result)
  claim only_splits(node, result) and result.weight() == node.weight()
  claim result.tile_count() == plan.tile_count() and result.depth() == plan.depth()
  claim every item: Item {
    arrivals = uses_of(plan, item.id) - uses_of(node, item.id)
    result.count_of(item) == node.count_of(item) + if item.weight == 0 { arrivals } else { 0 }
  }

  if plan.tile_count() == node.tile_count() {
    proof splitting.nothing_is_split(node, plan)
    proof splitting.splits_itself(node)
    return node
  }

  match node {
    :leaf(host) => give_to(host, plan)
    :wall(wall) => {
      :wall(planned) = plan else never
      join(wall.axis, reserve(wall.first, planned.first), reserve(wall.second, planned.second))
    }
  }
}

// Gives the whole of a split tile back to its host.
fn give_to(host: Item, split: Node) -> Node {
  proved require uses_of(split, host.id) <= 1
  claim result.weight() == if uses_of(split, host.id) == 1 { host.weight } else { 0 }
  claim result.tile_count() == split.tile_count() and result.depth() == split.depth()
  claim every room: Room {
    weighty_tiles(result.laid_out(room))
      == if result.weight() > 0 { [Tile { item: host, rect: room.rounded() }] } else { [] }
  }

  claim uses_of(result, host.id) == uses_of(split, host.id)
  claim every item: Item {
    weight = if item.id == host.id { host.weight } else { 0 }
    result.count_of(item) == if item.weight == weight { uses_of(split, item.id) } else { 0 }
  }

  match split {
    :leaf(item) => :leaf(if item.id == host.id { host } else { Item { id: item.id, weight: 0 } })
    :wall(wall) => join(wall.axis, give_to(host, wall.first), give_to(host, wall.second))
  }
}
