// No item is lost or put in the wrong group while a group's contents are sorted into its members.
import ../core/group_path { is_within }
import ../core/item_list { Item }
import ../core/members { Arriving, InnerGroups }
import ./filling { all_belong, count_inside, total_size }

pub spec fn weight_arriving(arriving: Arriving) -> Int {
  arriving.values().sum(items => items.sum(item => item.weight))
}

pub spec fn size_arriving(arriving: Arriving) -> Int { arriving.values().sum(items => items.size) }

spec fn count_arriving(arriving: Arriving, level: Size, item: Item) -> Int {
  if level < item.group.size and arriving.get(item.group[level]) is some(items) {
    items.count_of(item)
  } else {
    0
  }
}

// Each list is of items in the inner group that it's filed under, which isn't in `groups` yet.
pub spec fn are_filed(arriving: Arriving, groups: InnerGroups, path: [Text]) -> Bool {
  all_belong(groups, path) and every name, items in arriving {
    items.size > 0 and not groups.has(name) and every item in items {
      is_within(item.group, path + [name]) and item.group.size <= 100
    }
  }
}

pub spec fn size_filed(arriving: Arriving, groups: InnerGroups) -> Int {
  total_size(groups) + size_arriving(arriving)
}

// How often the item is filed under its inner group, whether or not that has a stand-in yet.
pub spec fn count_filed(arriving: Arriving, groups: InnerGroups, level: Size, item: Item) -> Int {
  count_inside(groups, level, item) + count_arriving(arriving, level, item)
}

// Each of the items is directly in the group at `path`, or is filed under an inner one.
pub spec fn is_sorted_out(items: [Item], path: [Text], direct: [Item], arriving: Arriving) -> Bool {
  are_filed(arriving, InnerGroups(), path)
    and (every item in direct { item.group == path })
    and direct.sum(item => item.weight) + weight_arriving(arriving)
      == items.sum(item => item.weight)
    and direct.size + size_arriving(arriving) == items.size
    and (arriving.size == 0 or any item in items { item.group.size > path.size })
    and every item: Item {
      direct.count_of(item) + count_arriving(arriving, path.size, item) == items.count_of(item)
    }
}
