// A group keeps its place even if all its members are replaced. One of its new items, the heir, is
// put in that place, and the others then split the heir's tile, which arranges them all afresh.
import ./group_path { GroupPath }
import ./item_list { Item, Listings }

// Each group's heir, in case it needs one.
pub type Heirs = Map<GroupPath, Heir>

pub data Heir { id: Text, weight: Int }

// The heaviest item is the heir, so that one which weighs 0 has no say in where the others go.
pub fn heirs_of(items: [Item]) -> Heirs {
  var heirs = Heirs()
  for item in items {
    for last in 0..item.group.size {
      path = item.group[..last + 1]
      if heirs.get(path) is some(heir) and not comes_before(item, heir) { continue }

      heirs[path] = Heir { id: item.id, weight: item.weight }
    }
  }

  heirs
}

fn comes_before(item: Item, heir: Heir) -> Bool {
  item.weight > heir.weight or (item.weight == heir.weight and item.id < heir.id)
}

// Nothing is left of the group at `path`, or of those around it that are over `level` groups deep.
// Takes the heir of the innermost one that stays out of `unplaced`.
pub fn take_heir(path: [Text], level: Size, heirs: Heirs, edit unplaced: Listings) -> Item? {
  for last in reverse level..path.size {
    heir = heirs.get(path[..last + 1]) else continue
    listing = unplaced.swap_remove(heir.id) else continue
    return Item { id: heir.id, weight: listing.weight, group: listing.group }
  }

  none
}
