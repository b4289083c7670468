// Gives a map its new weights, and closes the spaces of the items that have left.
import ../laws/sides { has_same_walls, uses_of }
import ../laws/stayers { holds, keeps_walls }
import ./heirs { Heirs, take_heir }
import ./item_list { Item, Listings, listed_weight, times_listed }
import ./tree { Node, count_in, join_either }

// Takes each tile's new weight out of `unplaced`, so that only the newcomers are left there. A tile
// whose item has left, or changed group, goes, and so does its wall, which leaves the room to the
// other side. Returns none if no item or group keeps its place. `level` is how many groups the wall
// around the node is in.
pub fn reweigh(node: Node, heirs: Heirs, edit unplaced: Listings, level: Size = 0) -> Node? {
  proved require listed_weight(unplaced) <= Int.max_value()
  claim (result?.weight() else 0) + listed_weight(unplaced) == listed_weight(old unplaced)
  claim (result?.tile_count() else 0) + unplaced.size == (old unplaced).size
  claim (result?.depth() else 0) <= node.depth()
  claim every item: Item {
    count_in(result, item) + times_listed(unplaced, item) == times_listed(old unplaced, item)
  }

  claim if every id: Text { uses_of(node, id) <= Int((old unplaced).has(id)) } {
    result is some(kept) and has_same_walls(node, kept) and every id: Text {
      uses_of(node, id) + Int(unplaced.has(id)) == Int((old unplaced).has(id))
    }
  }

  claim every id: Text {
    (result is some(kept) and holds(kept, id)) == (holds(node, id) and (old unplaced).has(id))
  }

  claim every id: Text {
    unplaced.has(id) == ((old unplaced).has(id) and not holds(node, id))
  }

  claim if every id: Text { uses_of(node, id) <= 1 } { keeps_walls(node, result) }

  kept = match node {
    :leaf(item) => take_stayer(item, edit unplaced).map(stayer => Node.leaf(stayer))
    :wall(wall) => {
      first = reweigh(wall.first, heirs, edit unplaced, wall.group.size)
      second = reweigh(wall.second, heirs, edit unplaced, wall.group.size)
      join_either(wall.axis, first, second)
    }
  }

  kept else Node.leaf(try take_heir(node.group(), level, heirs, edit unplaced))
}

// Returns the item with its new weight, unless it has left or changed group.
fn take_stayer(item: Item, edit unplaced: Listings) -> Item? {
  listing = try unplaced.swap_remove(item.id)
  if listing.group != item.group {
    unplaced[item.id] = listing
    return none
  }

  Item { id: item.id, weight: listing.weight, group: listing.group }
}
