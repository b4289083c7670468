// Newcomers only split tiles and groups, so every wall that was there keeps its sides.
import ../core/geometry { Axis }
import ../core/tree { Node }
import ./places { Place, holds, place_of, uses_of }
import ./sides { separates }
import ./sliding { has_same_walls }

// Weights aside, `after` is `before` with each tile replaced by a block that holds that tile.
pub spec fn only_splits(before: Node, after: Node) -> Bool {
  match before {
    :leaf(item) => holds(after, place_of(item))
    :wall(wall) => after is :wall(other)
      and other.axis == wall.axis
      and only_splits(wall.first, other.first)
      and only_splits(wall.second, other.second)
  }
}

// The same, but a whole group may be split as well, by a wall that's outside it.
pub spec fn splits_members(before: Node, after: Node) -> Bool {
  claim if result { before.tile_count() <= after.tile_count() }

  match after {
    :leaf(item) => before is :leaf(was) and was.id == item.id and was.group == item.group
    :wall(other) => if before is :wall(wall) and wall.group.size == other.group.size {
      other.axis == wall.axis
        and splits_members(wall.first, other.first)
        and splits_members(wall.second, other.second)
    } else {
      splits_members(before, other.first) or splits_members(before, other.second)
    }
  }
}

// Everything in `before` is in `after` too, on the same side of each of those walls.
pub spec fn keeps_places(before: Node, after: Node) -> Bool {
  (every place: Place {
    if holds(before, place) { holds(after, place) }
  })
    and every a: Place {
      every b: Place {
        every axis: Axis {
          if separates(before, a, b, axis) { separates(after, a, b, axis) }
        }
      }
    }
}

pub proof fn splits_itself(node: Node) {
  claim only_splits(node, node) and splits_members(node, node)

  if node is :wall(wall) {
    splits_itself(wall.first)
    splits_itself(wall.second)
  }
}

pub proof fn splits_twice(before: Node, between: Node, after: Node) {
  require only_splits(before, between), only_splits(between, after)
  claim only_splits(before, after)

  splits_keep_tiles(between, after)
  if before is :wall(a) and between is :wall(b) and after is :wall(c) {
    splits_twice(a.first, b.first, c.first)
    splits_twice(a.second, b.second, c.second)
  }
}

proof fn splits_keep_tiles(before: Node, after: Node) {
  require only_splits(before, after)
  claim every place: Place {
    if place is :tile(_, _) and holds(before, place) { holds(after, place) }
  }

  if before is :wall(a) and after is :wall(b) {
    splits_keep_tiles(a.first, b.first)
    splits_keep_tiles(a.second, b.second)
  }
}

pub proof fn weights_dont_matter(before: Node, reweighed: Node, after: Node) {
  require has_same_walls(before, reweighed)
  claim if splits_members(reweighed, after) { splits_members(before, after) }
  decreases after.tile_count()

  sliding.same_walls_same_places(before, reweighed)
  if after is :wall(c) {
    weights_dont_matter(before, reweighed, c.first)
    weights_dont_matter(before, reweighed, c.second)
    if before is :wall(a) and reweighed is :wall(b) {
      weights_dont_matter(a.first, b.first, c.first)
      weights_dont_matter(a.second, b.second, c.second)
    }
  }
}

pub proof fn nothing_is_split(before: Node, after: Node) {
  require splits_members(before, after), before.tile_count() == after.tile_count()
  claim has_same_walls(after, before)

  if before is :wall(a) and after is :wall(b) and a.group.size == b.group.size {
    nothing_is_split(a.first, b.first)
    nothing_is_split(a.second, b.second)
  }
}

pub proof fn splits_keep_walls(before: Node, after: Node) {
  claim if splits_members(before, after) {
    keeps_places(before, after) and every id: Text { uses_of(before, id) <= uses_of(after, id) }
  }

  decreases after.tile_count()

  if after is :wall(now) {
    if before is :wall(was) and was.group.size == now.group.size {
      splits_keep_walls(was.first, now.first)
      splits_keep_walls(was.second, now.second)
    } else {
      splits_keep_walls(before, now.first)
      splits_keep_walls(before, now.second)
    }
  }
}
