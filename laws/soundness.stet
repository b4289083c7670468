// What's true of every map, however it was made.
import ../core/item_list { Item, can_be_shown }
import ../core/tree { Node, count_in }
import ./places { uses_of }

// No two tiles share an id, not all of them weigh 0, and no path has over 100 names.
pub spec fn is_sound(root: Node?) -> Bool {
  node = root else return true
  node.weight() > 0 and node.longest_path() <= 100 and every id: Text { uses_of(node, id) <= 1 }
}

// The tiles' items, in order.
pub spec fn items_in(node: Node) -> [Item] {
  claim result.size == node.tile_count()
  claim result.sum(item => item.weight) == node.weight()
  claim every item: Item { result.count_of(item) == node.count_of(item) }
  claim every id: Text { result.count(item => item.id == id) == uses_of(node, id) }
  claim every item in result { item.group.size <= node.longest_path() }
  claim any item in result { item.group.size == node.longest_path() }

  match node {
    :leaf(item) => [item]
    :wall(wall) => items_in(wall.first) + items_in(wall.second)
  }
}

// What follows if the map has a tile for each of the items, and no others.
pub proof fn has_just(root: Node?, items: [Item]) {
  require every item: Item { count_in(root, item) == items.count_of(item) }
  claim if root is some(node) {
    node.weight() == items.sum(item => item.weight)
      and node.tile_count() == items.size
      and every id: Text { uses_of(node, id) == items.count(item => item.id == id) }
  }

  claim if can_be_shown(items) { is_sound(root) }

  distinct_ids(items)
  if root is some(node) { prove is_permutation(items_in(node), items) }
}

// What follows if the map lacks just the newcomers.
pub proof fn has_all_but(node: Node, newcomers: [Item], items: [Item]) {
  require every item: Item {
    node.count_of(item) + newcomers.count_of(item) == items.count_of(item)
  }

  claim node.tile_count() + newcomers.size == items.size
  claim node.weight() + newcomers.sum(item => item.weight) == items.sum(item => item.weight)
  claim every id: Text {
    uses_of(node, id) + newcomers.count(item => item.id == id) == items.count(item => item.id == id)
  }

  claim any item in items { item.group.size == node.longest_path() }
  claim every item in newcomers { items.has(item) }

  prove is_permutation(items_in(node) + newcomers, items)
}

pub proof fn sound_if_shown(node: Node) {
  claim is_sound(node) == can_be_shown(items_in(node))

  distinct_ids(items_in(node))
}

pub proof fn distinct_ids(items: [Item]) {
  claim (every i in 0..items.size {
    every j in 0..i { items[i].id != items[j].id }
  }) == every id: Text { items.count(item => item.id == id) <= 1 }

  if items.last() is some(last) {
    earlier = items[..items.size - 1]
    distinct_ids(earlier)
    count_range(earlier, item => item.id == last.id)
  }
}

pub proof fn uses_items(node: Node) {
  claim every item: Item { node.count_of(item) <= uses_of(node, item.id) }

  if node is :wall(wall) {
    uses_items(wall.first)
    uses_items(wall.second)
  }
}
