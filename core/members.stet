// Sorts what a group holds into its members, so that they can be placed as if each were one tile.
import ./geometry { Weight }
import ./item_list { Item }

// The members of one group, or of the frame. Each inner group has a stand-in among them, which is
// an item with that group's name, weight and path. What it holds is in `groups`, under its name.
pub data Members { newcomers: List<Item>, groups: Map<Text, List<Item>> }

// All the items have to be in the group at `path`.
pub fn members_of(take items: List<Item>, path: [Text]) -> Members {
  var newcomers = List<Item>(), groups = Map<Text, List<Item>>()
  for item in take items {
    if item.group.get(path.size) is some(name) {
      groups.get_or_insert(name, []).push(item)
    } else {
      newcomers.push(item)
    }
  }

  for name, inside in groups {
    newcomers.push(stand_in(path, name, inside.sum(item => item.weight)))
  }

  Members { newcomers, groups }
}

fn stand_in(path: [Text], name: Text, weight: Weight) -> Item {
  Item { id: name, weight, group: path + [name] }
}
