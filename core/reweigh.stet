// Gives a map its new weights, and closes the spaces of the items that have left.
import ../laws/grouping { are_whole, is_whole }
import ../laws/keeping { keeps_due, takes_only }
import ../laws/places { holds, place_of, uses_of }
import ../laws/sliding { has_same_walls }
import ../laws/soundness
import ./group_path { is_within }
import ./heirs { Heirs, are_in_groups, is_due, take_heir }
import ./item_list { Item, Listings, is_taken, listed_weight, times_listed }
import ./tree { Node, count_in, join_either }

// Takes each tile's new weight out of `unplaced`, so that only the newcomers are left there. A tile
// whose item has left, or changed group, goes, and so does its wall, which leaves the room to the
// other side. Returns none if no item or group keeps its place. `outer` is the group of the wall
// around the node.
pub fn reweigh(node: Node, heirs: Heirs, edit unplaced: Listings, outer: [Text] = []) -> Node? {
  proved require listed_weight(unplaced) <= Int.max_value(), are_in_groups(heirs, unplaced)
  proved require is_whole(node),
    is_within(node.group(), outer),
    every id: Text { uses_of(node, id) <= 1 }
  claim (result?.weight() else 0) + listed_weight(unplaced) == listed_weight(old unplaced)
  claim (result?.tile_count() else 0) + unplaced.size == (old unplaced).size
  claim (result?.depth() else 0) <= node.depth()
  claim every item: Item {
    count_in(result, item) + times_listed(unplaced, item) == times_listed(old unplaced, item)
  }

  claim if every item: Item {
    node.count_of(item) == 0 or is_due(place_of(item), heirs, old unplaced)
  } {
    result is some(kept) and has_same_walls(node, kept) and every id: Text {
      uses_of(node, id) + Int(unplaced.has(id)) == Int((old unplaced).has(id))
    }
  }

  claim takes_only(result, heirs, old unplaced, unplaced)
  claim keeps_due(node, result, outer, heirs, old unplaced)

  spec before = unplaced
  kept = match node {
    :leaf(item) => {
      stayer = leaf_of(take_stayer(item, edit unplaced))
      proof keeping.leaf_is_kept(node, stayer, heirs, before)
      stayer
    }
    :wall(wall) => {
      first = reweigh(wall.first, heirs, edit unplaced, wall.group)
      spec between = unplaced
      second = reweigh(wall.second, heirs, edit unplaced, wall.group)
      spec sides = (first, second)
      joined = join_either(wall.axis, first, second)
      proof keeping.wall_is_kept(node, sides.0, sides.1, joined, heirs, before, between)
      proof soundness.uses_items(wall.second)
      joined
    }
  }

  if kept is not none {
    proof keeping.groups_are_kept(node, kept, outer, heirs, before)
    return kept
  }

  heir = leaf_of(take_heir(node.group(), outer.size, heirs, edit unplaced))
  proof keeping.heir_is_kept(node, heir, outer, heirs, before)
  heir
}

// Returns the item with its new weight, unless it has left or changed group.
fn take_stayer(item: Item, edit unplaced: Listings) -> Item? {
  claim is_taken(result, old unplaced, unplaced)
  claim (result is not none) == ((old unplaced).get(item.id)?.group == item.group)
  claim if result is some(stayer) { place_of(stayer) == place_of(item) }

  listing = try unplaced.swap_remove(item.id)
  if listing.group != item.group {
    unplaced[item.id] = listing
    return none
  }

  Item { id: item.id, weight: listing.weight, group: listing.group }
}

// Unlike `map`, this doesn't copy the item.
fn leaf_of(take item: Item?) -> Node? { :leaf(try item) }
