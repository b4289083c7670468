// Newcomers only split tiles, so every wall that was there keeps its room.
import ../core/geometry { Axis }
import ../core/tree { Node }
import ./sides { has_same_walls, uses_of }
import ./stayers { holds, separates }

// Weights aside, `after` is `before` with each tile replaced by a block that holds that tile.
pub spec fn only_splits(before: Node, after: Node) -> Bool {
  claim if result { before.tile_count() <= after.tile_count() }

  match before {
    :leaf(item) => holds(after, item.id)
    :wall(wall) => after is :wall(other)
      and other.axis == wall.axis
      and only_splits(wall.first, other.first)
      and only_splits(wall.second, other.second)
  }
}

pub proof fn splits_itself(node: Node) { claim only_splits(node, node) }

pub proof fn splits_twice(before: Node, between: Node, after: Node) {
  require only_splits(before, between), only_splits(between, after)
  claim only_splits(before, after)

  if before is :wall(a) and between is :wall(b) and after is :wall(c) {
    splits_twice(a.first, b.first, c.first)
    splits_twice(a.second, b.second, c.second)
  }
}

pub proof fn weights_dont_matter(before: Node, reweighed: Node, after: Node) {
  require has_same_walls(before, reweighed), only_splits(reweighed, after)
  claim only_splits(before, after)

  if before is :wall(a) and reweighed is :wall(b) and after is :wall(c) {
    weights_dont_matter(a.first, b.first, c.first)
    weights_dont_matter(a.second, b.second, c.second)
  }
}

pub proof fn nothing_is_split(before: Node, after: Node) {
  require only_splits(before, after), before.tile_count() == after.tile_count()
  claim before.depth() == after.depth()
  claim every id: Text { uses_of(before, id) == uses_of(after, id) }

  if before is :wall(a) and after is :wall(b) {
    nothing_is_split(a.first, b.first)
    nothing_is_split(a.second, b.second)
  }
}

pub proof fn splits_keep_walls(before: Node, after: Node) {
  require only_splits(before, after)
  claim every id: Text {
    if holds(before, id) { holds(after, id) }
  }

  claim every a: Text {
    every b: Text {
      every axis: Axis {
        if separates(before, a, b, axis) { separates(after, a, b, axis) }
      }
    }
  }

  if before is :wall(was) and after is :wall(now) {
    splits_keep_walls(was.first, now.first)
    splits_keep_walls(was.second, now.second)
  }
}
