// A group may stay only for newcomers that weigh 0. It keeps its place, but the other tiles have to
// be those that there would have been if it had gone.
import ../core/group_path { GroupPath }
import ../core/groups { all_keep_out }
import ../core/item_list { Item }
import ../core/tree { Node }
import ../laws/filling { stands_apart }
import ../laws/places { holds, place_of }

// The ids of an update's newcomers that weigh 0. It's none if none of them could keep a group.
pub type Unseen = Set<Text>?

pub fn unseen_among(items: [Item], previous: Node?) -> Unseen {
  claim if previous is some(node) and every item in items { holds(node, place_of(item)) } {
    result is none
  }

  root = try previous
  if root.longest_path() == 0 { return none }

  var newcomers = Map.of(items.filter(item => item.weight == 0), item => (item.id, item.group))
  if newcomers.is_empty() { return none }

  remove_stayers(root, edit newcomers)
  if newcomers.is_empty() { none } else { Set.of(newcomers.keys()) }
}

fn remove_stayers(node: Node, edit groups_by_id: Map<Text, GroupPath>) {
  claim every id, path in groups_by_id {
    (old groups_by_id).get(id) == path and not holds(node, :tile(id, path))
  }

  match node {
    :leaf(item) => if groups_by_id.get(item.id) == item.group { groups_by_id.swap_remove(item.id) }
    :wall(wall) => {
      remove_stayers(wall.first, edit groups_by_id)
      remove_stayers(wall.second, edit groups_by_id)
    }
  }
}

// Whether all that's kept of a map would have gone, if the unseen items hadn't been listed.
pub fn would_have_gone(kept: Node, unseen: Unseen, items: [Item]) -> Bool {
  claim if result { stands_apart(kept, items) }

  kept.longest_path() > 0
    and is_unseen(kept, unseen)
    and all_keep_out(items.filter(item => item.weight > 0), kept, 0)
}

pub fn is_unseen(node: Node, unseen: Unseen) -> Bool {
  claim if result { node.weight() == 0 }

  match node {
    :leaf(item) => item.weight == 0 and unseen is some(ids) and ids.has(item.id)
    :wall(wall) =>
      wall.weight == 0 and is_unseen(wall.first, unseen) and is_unseen(wall.second, unseen)
  }
}
