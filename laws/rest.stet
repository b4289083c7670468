// A first layout is at rest.
import ../core/flip { try_flip }
import ../core/geometry { Rect }
import ../core/item_list { Item, can_be_shown }
import ../core/tree { Node, count_in }
import ../search/flips { propose_flips }
import ../treemap { Layout, may_be_too_deep }
import ./places { uses_of }
import ./sliding { has_same_walls, slides_if_it_can }
import ./soundness { is_sound }

// The items may be listed in another order the second time.
pub proof fn first_layout_stays_put(frame: Rect, items: [Item], again: [Item]) {
  require can_be_shown(items), not may_be_too_deep(items), every item in items { item.weight > 0 }
  require can_be_shown(again), is_permutation(items, again)
  claim Layout.new(frame, items).update(again).flips.is_empty()
  claim Layout.new(frame, items).update(again).layout == Layout.new(frame, items)
}

// Every flip that the search would propose would be refused.
pub spec fn is_at_rest(root: Node?, frame: Rect, good_enough: F64) -> Bool {
  node = root else return true
  every proposal in propose_flips(node, frame, good_enough) {
    try_flip(node, frame, proposal, good_enough) is none
  }
}

pub proof fn same_items_keep_map(before: Node?, after: Node?, items: [Item]) {
  require is_sound(before), slides_if_it_can(before, after, items)
  require every item: Item { count_in(after, item) == items.count_of(item) }
  claim if every item: Item { count_in(before, item) == items.count_of(item) } {
    identical(before, after)
  }

  if every item: Item { count_in(before, item) == items.count_of(item) } {
    soundness.has_just(before, items)
    if before is some(was) and after is some(now) { is_same_map(was, now) }
  }
}

// Two maps with the same walls and the same items are the same map.
proof fn is_same_map(a: Node, b: Node) {
  require has_same_walls(a, b), every id: Text { uses_of(a, id) <= 1 }
  require every item: Item { a.count_of(item) == b.count_of(item) }
  claim identical(a, b)

  if a is :wall(one) and b is :wall(other) {
    has_same_uses(one.first, other.first)
    has_same_uses(one.second, other.second)
    soundness.uses_items(one.first)
    soundness.uses_items(one.second)
    soundness.uses_items(other.first)
    soundness.uses_items(other.second)
    is_same_map(one.first, other.first)
    is_same_map(one.second, other.second)
  }
}

proof fn has_same_uses(a: Node, b: Node) {
  require has_same_walls(a, b)
  claim every id: Text { uses_of(a, id) == uses_of(b, id) }

  if a is :wall(one) and b is :wall(other) {
    has_same_uses(one.first, other.first)
    has_same_uses(one.second, other.second)
  }
}
