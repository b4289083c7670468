// Lays out items that have no earlier places to keep.
import ../laws/depth { is_heaviest_first, shrinkings }
import ./geometry { Room, Weight }
import ./item_list { Item }
import ./tree { Node, join }

// Ties go by id, so that the order in which a caller lists the items makes no difference. An
// item may have the same id as a group's stand-in, and then the item comes first.
pub fn heaviest_first(take items: List<Item>) -> List<Item> {
  claim is_permutation(result, old items) and is_heaviest_first(result)

  items.sort_with(
    (a, b) => a.weight > b.weight
      or (a.weight == b.weight and (a.id < b.id or (a.id == b.id and a.group.size < b.group.size)))
  )
  items
}

// Halves the weight again and again, each time across the room's longer side. The tiles come out
// nearest to square if the items are heaviest first.
pub fn arrange(items: [Item], room: Room) -> Node {
  require not items.is_empty()
  proved require items.sum(item => item.weight) <= Int.max_value()
  claim terminates
  claim result.weight() == items.sum(item => item.weight) and result.tile_count() == items.size
  claim every item: Item { result.count_of(item) == items.count_of(item) }
  claim if is_heaviest_first(items) {
    result.depth() <= shrinkings(result.weight()) + shrinkings(items.size)
  }

  if items.size == 1 { return :leaf(items[0]) }

  total = items.sum(item => item.weight)
  middle = weight_midpoint(items, total)
  axis = room.crosswise()
  (first_room, second_room) = room.divide(axis, items[..middle].sum(item => item.weight), total)
  proof depth.shrinks(items[..middle].sum(item => item.weight), total)
  proof depth.shrinks(items[middle..].sum(item => item.weight), total)
  proof depth.shrinks(middle, items.size)
  proof depth.shrinks(items.size - middle, items.size)

  // allow(deep-input): the weight or the count shrinks by a constant factor every level or two.
  join(axis, arrange(items[..middle], first_room), arrange(items[middle..], second_room))
}

// How many items, from the start, come nearest to half of the total.
fn weight_midpoint(items: [Item], total: Weight) -> Size {
  require items.size >= 2
  proved require total == items.sum(item => item.weight)
  claim 1 <= result < items.size
  claim if total == 0 { result == items.size / 2 }

  // Neither part has over two thirds of the weight, unless it's one item.
  spec first = items[..result].sum(item => item.weight)
  claim if is_heaviest_first(items) {
    (result == 1 or 3 * first <= 2 * total) and (result == items.size - 1 or 3 * first >= total)
  }

  // Taking weightless items one at a time would make a tree as deep as the list is long.
  if total == 0 { return items.size / 2 }

  var count = 1, taken = items[0].weight
  while count < items.size - 1 and taken < total - taken - items[count].weight {
    invariant taken == items[..count].sum(item => item.weight) and taken >= items[0].weight

    taken += items[count].weight
    count += 1
  }

  count
}
