// What becomes of an item that weighs 0. Its tile is empty, but it has a place among the walls, for
// the day when it weighs something. An update gets there in four steps:
//
// 1. The walls slide, and an item that stays keeps its place whatever it weighs (core/reweigh).
// 2. The newcomers that weigh something split members of their groups. If all those that stay in a
//    group weigh 0, its newcomers are one block, which is lodged for later (fill.stet).
// 3. The newcomers that weigh 0 come last, so they have no say in where the others go. They're
//    placed as if every item that weighs 0 weighed the mean (`place_weightless` in place.stet), and
//    for now they take nothing from the members that they split (core/reserve).
// 4. Flips go by the real weights. A tile that weighs 0 has no shape to improve (core/shape), and
//    no flip carries a neighbor past it (core/flip).
//
// One case cuts across those steps. A group keeps its place even if all its members are replaced,
// so it may stay only for newcomers that weigh 0. For that one update it's a *placeholder*: it's in
// the map from step 1, yet the other tiles have to be those that there would have been if it had
// gone. The steps see to that by asking the three questions in this file:
//
// - `could_be_placeholder`: no newcomer splits such a group while there's another member to split
//   (search/hosts), and a flip is allowed to pass it (core/flip).
// - `is_placeholder`: a flip is only proposed past a real one (search/flips).
// - `has_only_placeholders`: if nothing else is kept, the newcomers get a first layout, which is
//   lodged beside the placeholders (`first_map_beside` in place.stet).
import ../laws/filling { stands_apart }
import ../laws/places { holds, place_of }
import ./group_path { GroupPath }
import ./groups { all_keep_out }
import ./item_list { Item }
import ./tree { Node }

// An update's placeholders are known by the ids of its newcomers that weigh 0. This is none if
// there can't be any.
pub type Placeholders = Set<Text>?

pub fn placeholders_among(items: [Item], previous: Node?) -> Placeholders {
  claim if previous is some(node) and every item in items { holds(node, place_of(item)) } {
    result is none
  }

  root = try previous
  if root.longest_path() == 0 { return none }

  var newcomers = Map.of(items.filter(item => item.weight == 0), item => (item.id, item.group))
  if newcomers.is_empty() { return none }

  remove_stayers(root, edit newcomers)
  if newcomers.is_empty() { none } else { Set.of(newcomers.keys()) }
}

fn remove_stayers(node: Node, edit groups_by_id: Map<Text, GroupPath>) {
  claim every id, path in groups_by_id {
    (old groups_by_id).get(id) == path and not holds(node, :tile(id, path))
  }

  match node {
    :leaf(item) => if groups_by_id.get(item.id) == item.group { groups_by_id.swap_remove(item.id) }
    :wall(wall) => {
      remove_stayers(wall.first, edit groups_by_id)
      remove_stayers(wall.second, edit groups_by_id)
    }
  }
}

// The block weighs 0, and has a group in it that's over `level` deep. It takes no more than the map
// to tell that, so it's also true of a group whose items were there already.
pub fn could_be_placeholder(block: Node, level: Size) -> Bool {
  block.weight() == 0 and block.longest_path() > level
}

// The block could be one, and all its tiles have just arrived.
pub fn is_placeholder(block: Node, level: Size, placeholders: Placeholders) -> Bool {
  could_be_placeholder(block, level) and placeholders is some(ids) and has_only(block, ids)
}

fn has_only(node: Node, ids: Set<Text>) -> Bool {
  match node {
    :leaf(item) => ids.has(item.id)
    :wall(wall) => has_only(wall.first, ids) and has_only(wall.second, ids)
  }
}

// Whether all that's kept of a map would have gone, if the newcomers that weigh 0 hadn't been
// listed.
pub fn has_only_placeholders(kept: Node, placeholders: Placeholders, items: [Item]) -> Bool {
  claim if result { stands_apart(kept, items) }

  is_placeholder(kept, 0, placeholders)
    and all_keep_out(items.filter(item => item.weight > 0), kept, 0)
}
