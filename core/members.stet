// Sorts what a group holds into its members, so that they can be placed as if each were one tile.
import ./item_list { Item }
import ./tree { Node, join }

// What a group holds, at any level: the block that stays, and the items that have no place yet.
pub data Contents { kept: Node?, newcomers: List<Item> }

pub fn Contents.weight(self) -> Int {
  (@kept?.weight() else 0) + @newcomers.sum(item => item.weight)
}

// The contents of each group that's directly inside another, by its name.
pub type InnerGroups = Map<Text, Contents>

// The members of one group, or of the frame. Among them each inner group is a stand-in, which is an
// item with that group's name and path, and the weight of all its contents.
pub data Members { kept: Node?, newcomers: List<Item>, groups: InnerGroups }

// All the contents have to be in the group at `path`.
pub fn members_of(take contents: Contents, path: [Text]) -> Members {
  Contents { kept: block, newcomers: items } = take contents
  var newcomers = List<Item>(), arriving = Map<Text, List<Item>>()
  for item in take items {
    if item.group.get(path.size) is some(name) {
      arriving.get_or_insert(name, []).push(item)
    } else {
      newcomers.push(item)
    }
  }

  var groups = InnerGroups()
  kept = if block is some(node) {
    some(outline(node, path, edit arriving, edit groups))
  } else {
    none
  }

  for name, inside in take arriving {
    newcomers.push(add_group(path, name, Contents { kept: none, newcomers: inside }, edit groups))
  }

  Members { kept, newcomers, groups }
}

// Returns the node with a stand-in for each inner group, whose newcomers it takes out of
// `arriving`.
fn outline(
  node: Node,
  path: [Text],
  edit arriving: Map<Text, List<Item>>,
  edit groups: InnerGroups,
) -> Node {
  if node.group().get(path.size) is some(name) {
    contents = Contents { kept: node, newcomers: arriving.swap_remove(name) else [] }
    return :leaf(add_group(path, name, contents, edit groups))
  }

  :wall(wall) = node else return node
  if wall.longest_path <= path.size { return node }

  first = outline(wall.first, path, edit arriving, edit groups)
  second = outline(wall.second, path, edit arriving, edit groups)
  join(wall.axis, first, second)
}

// Returns the group's stand-in.
fn add_group(path: [Text], name: Text, take contents: Contents, edit groups: InnerGroups) -> Item {
  stand_in = Item { id: name, weight: contents.weight(), group: path + [name] }
  groups[name] = contents
  stand_in
}
