// A group keeps its place even if all its members are replaced. One of its new items, the heir, is
// put in that place, and the others then split the heir's tile, which arranges them all afresh.
import ../laws/places { Place }
import ./group_path { GroupPath, is_within }
import ./item_list { Item, Listings, is_taken }

// Each group's heir, in case it needs one.
pub type Heirs = Map<GroupPath, Heir>

pub data Heir { id: Text, weight: Int }

// Each heir that has no place yet is in its group.
pub spec fn are_in_groups(heirs: Heirs, unplaced: Listings) -> Bool {
  every path, heir in heirs {
    if unplaced.get(heir.id) is some(listing) { is_within(listing.group, path) }
  }
}

// There's an item that has no place yet, and would keep this one.
pub spec fn is_due(place: Place, heirs: Heirs, unplaced: Listings) -> Bool {
  match place {
    :tile(id, path) => unplaced.get(id) is some(listing) and listing.group == path
    :group(path) => heirs.get(path) is some(heir) and unplaced.has(heir.id)
  }
}

// The heaviest item is the heir, so that one which weighs 0 has no say in where the others go.
pub fn heirs_of(items: [Item]) -> Heirs {
  claim are_among(result, items)
    and every item in items { has_heirs(result, item, item.group.size) }

  var heirs = Heirs()
  for done, item in items {
    invariant are_nested(heirs)

    // An item that loses in its own group would lose in those around it too.
    if item.group.is_empty() or is_outranked(item, heirs.get(item.group)) { continue }

    for last in 0..item.group.size {
      invariant are_among(heirs, items)
        and every other in items[..done] { has_heirs(heirs, other, other.group.size) }
      invariant has_heirs(heirs, item, last) and are_nested(heirs)

      path = item.group[..last + 1]
      if not is_outranked(item, heirs.get(path)) {
        heirs[path] = Heir { id: item.id, weight: item.weight }
      }
    }
  }

  heirs
}

pub spec fn are_among(heirs: Heirs, items: [Item]) -> Bool {
  every path, heir in heirs {
    any item in items { item.id == heir.id and is_within(item.group, path) }
  }
}

// The outermost `count` of the item's groups have heirs.
pub spec fn has_heirs(heirs: Heirs, item: Item, count: Int) -> Bool {
  every path: GroupPath {
    if is_within(item.group, path) and 0 < path.size <= count { heirs.has(path) }
  }
}

// If a group has an heir, so have those around it.
spec fn are_nested(heirs: Heirs) -> Bool {
  every inner, _ in heirs {
    every path: GroupPath {
      if is_within(inner, path) and path.size > 0 { heirs.has(path) }
    }
  }
}

fn is_outranked(item: Item, rival: read Heir?) -> Bool {
  rival is some(heir)
    and (heir.weight > item.weight or (heir.weight == item.weight and heir.id < item.id))
}

// Nothing is left of the group at `path`, or of those around it that are over `level` groups deep.
// Takes the heir of the innermost one that stays out of `unplaced`.
pub fn take_heir(path: [Text], level: Size, heirs: Heirs, edit unplaced: Listings) -> Item? {
  proved require are_in_groups(heirs, unplaced)
  claim is_taken(result, old unplaced, unplaced)
  claim if result is some(item) {
    level < path.size and is_within(item.group, path[..level + 1])
  }

  claim every outer: GroupPath {
    if is_within(path, outer)
        and outer.size > level
        and is_due(:group(outer), heirs, old unplaced) {
      result is some(item) and is_within(item.group, outer)
    }
  }

  for last in reverse level..path.size {
    invariant identical(unplaced, old unplaced)
    invariant every outer: GroupPath {
      if is_within(path, outer) and outer.size > last { not is_due(:group(outer), heirs, unplaced) }
    }

    prove every outer: GroupPath {
      if is_within(path, outer) and outer.size == last + 1 { outer == path[..last + 1] }
    }

    heir = heirs.get(path[..last + 1]) else continue
    listing = unplaced.swap_remove(heir.id) else continue
    return Item { id: heir.id, weight: listing.weight, group: listing.group }
  }

  none
}
