// A saved map is restored exactly.
import ../core/item_list { Item, can_be_shown }
import ../core/saved { Part }
import ../core/tree { Node }
import ./places
import ./soundness { is_sound, items_in }

const deepest_save = 50_000

// The tiles and walls of a map, with each wall after its two sides.
pub spec fn parts_in(root: Node?) -> [Part] {
  if root is some(node) { parts_of(node) } else { [] }
}

pub spec fn parts_of(node: Node) -> [Part] {
  claim result.size > 0

  match node {
    :leaf(item) => [:tile(item)]
    :wall(wall) => parts_of(wall.first) + parts_of(wall.second) + [:wall(wall.axis)]
  }
}

pub spec fn parts_of_all(nodes: [Node]) -> [Part] {
  last = nodes.last() else return []
  parts_of_all(nodes[..nodes.size - 1]) + parts_of(last)
}

pub spec fn weight_among(parts: [Part]) -> Int {
  parts.sum(part => if part is :tile(item) { item.weight } else { 0 })
}

pub proof fn weights_among(parts: [Part]) {
  claim weight_among(parts) == items_among(parts).sum(item => item.weight)
}

pub spec fn is_shallow(root: Node?) -> Bool {
  if root is some(node) { depth_of(node) <= deepest_save } else { true }
}

pub spec fn depth_of(node: Node) -> Int {
  claim result == node.depth()

  match node {
    :leaf(_) => 0
    :wall(wall) => 1 + max(depth_of(wall.first), depth_of(wall.second))
  }
}

pub spec fn items_among(parts: [Part]) -> [Item] {
  parts.filter_map(part => if part is :tile(item) { some(item) } else { none })
}

// The depths of the nodes that are still to be joined after these parts. It's none if a wall lacks
// a side, or is too deep.
pub spec fn depths_after(parts: [Part]) -> [Int]? {
  last = parts.last() else return []
  depths = try depths_after(parts[..parts.size - 1])
  if last is :tile(_) { return depths + [0] }
  if depths.size < 2 { return none }

  depth = 1 + max(depths[depths.size - 2], depths[depths.size - 1])
  if depth > deepest_save { none } else { depths[..depths.size - 2] + [depth] }
}

// The parts make one map, or none, and its items can be shown.
pub spec fn make_one_map(parts: [Part]) -> Bool {
  can_be_shown(items_among(parts)) and depths_after(parts) is some(depths) and depths.size <= 1
}

pub proof fn only_map(parts: [Part]) {
  claim every root: Node? {
    if parts_in(root) == parts {
      (not make_one_map(parts) or is_sound(root))
        and (make_one_map(parts) or not is_sound(root) or not is_shallow(root))
    }
  } by {
    if root is some(node) {
      parts_have_items(node)
      soundness.sound_if_shown(node)
      parts_join_up([], node)
    }
  }

  claim every a: Node? {
    every b: Node? {
      if parts_in(a) == parts and parts_in(b) == parts { a == b }
    }
  } by {
    if a is some(one) and b is some(other) { parts_differ([], one, [], other) }
  }
}

pub proof fn stays_broken(parts: [Part], count: Int) {
  require 0 <= count <= parts.size
  claim if depths_after(parts[..count]) is none { depths_after(parts) is none }

  if count < parts.size { stays_broken(parts[..parts.size - 1], count) }
}

pub proof fn parts_join_up(earlier: [Part], node: Node) {
  claim if depths_after(earlier) is some(depths) and is_shallow(node) {
    depths_after(earlier + parts_of(node)) == depths + [depth_of(node)]
  }

  if node is :wall(wall) {
    parts_join_up(earlier, wall.first)
    parts_join_up(earlier + parts_of(wall.first), wall.second)
  }
}

pub proof fn parts_have_items(node: Node) {
  claim items_among(parts_of(node)) == items_in(node)

  if node is :wall(wall) {
    parts_have_items(wall.first)
    parts_have_items(wall.second)
  }
}

// No two maps are saved alike.
pub proof fn parts_differ(before_a: [Part], a: Node, before_b: [Part], b: Node) {
  require before_a + parts_of(a) == before_b + parts_of(b)
  claim a == b and before_a == before_b

  if a is :wall(one) and b is :wall(other) {
    parts_differ(
      before_a + parts_of(one.first),
      one.second,
      before_b + parts_of(other.first),
      other.second,
    )
    parts_differ(before_a, one.first, before_b, other.first)
  }
}
