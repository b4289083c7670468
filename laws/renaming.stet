// A renaming changes the names that it should, and nothing else.
import ../core/geometry { Rect, Room }
import ../core/group_path { GroupPath, is_within }
import ../core/groups { Group }
import ../core/item_list { Item }
import ../core/tree { Node, Tile, tiles_of }
import ./grouping { are_whole, around, groups_of, is_whole, listed }
import ./places { holds, uses_of }
import ./reports { has_id, has_path }
import ./saving { is_shallow }
import ./soundness { is_sound }

// An item's id and its new id, or a group's path and its new name.
pub type Renaming = item(Text, Text) | group(GroupPath, Text)

// The renaming turns the path `was` into `now`.
pub spec fn is_new_path(was: [Text], now: [Text], renaming: Renaming) -> Bool {
  if renaming is :group(path, name) and is_within(was, path) {
    now.size == was.size and every at in 0..was.size {
      now[at] == if at == path.size - 1 { name } else { was[at] }
    }
  } else {
    now == was
  }
}

pub spec fn is_new_item(was: Item, now: Item, renaming: Renaming) -> Bool {
  now.weight == was.weight
    and is_new_path(was.group, now.group, renaming)
    and now.id == if renaming is :item(id, new_id) and was.id == id { new_id } else { was.id }
}

// The tiles have the same order, rectangles and weights, under their new names.
pub spec fn are_new_tiles(before: [Tile], after: [Tile], renaming: Renaming) -> Bool {
  after.size == before.size and every at in 0..before.size {
    after[at].rect == before[at].rect and is_new_item(before[at].item, after[at].item, renaming)
  }
}

pub spec fn are_new_groups(before: [Group], after: [Group], renaming: Renaming) -> Bool {
  after.size == before.size and every at in 0..before.size {
    after[at].rect == before[at].rect
      and after[at].weight == before[at].weight
      and is_new_path(before[at].path, after[at].path, renaming)
  }
}

// The two trees have the same walls, so even an empty tile has the same place.
pub spec fn is_new_map(before: Node, after: Node, renaming: Renaming) -> Bool {
  claim if result {
    after.weight() == before.weight()
      and after.tile_count() == before.tile_count()
      and after.depth() == before.depth()
      and after.longest_path() == before.longest_path()
  }

  match before {
    :leaf(was) => after is :leaf(now) and is_new_item(was, now, renaming)
    :wall(was) => after is :wall(now)
      and now.axis == was.axis
      and is_new_map(was.first, now.first, renaming)
      and is_new_map(was.second, now.second, renaming)
  }
}

// Nothing differs between the two maps but the names.
pub spec fn is_renamed(before: Node?, after: Node?, frame: Rect, renaming: Renaming) -> Bool {
  are_new_tiles(tiles_of(before, frame), tiles_of(after, frame), renaming)
    and are_new_groups(groups_of(before, frame), groups_of(after, frame), renaming)
    and before is some(was)
    and after is some(now)
    and is_new_map(was, now, renaming)
}

// The group at `inner` has the path that the renaming gives, or is inside the one that has.
pub spec fn is_within_new(inner: [Text], renaming: Renaming) -> Bool {
  renaming is :group(path, name) and path.size <= inner.size and every at in 0..path.size {
    inner[at] == if at == path.size - 1 { name } else { path[at] }
  }
}

// No tile of the node has the new id already, or is in a group that has the new path.
pub spec fn is_free(node: Node, renaming: Renaming) -> Bool {
  claim if result { not is_within_new(node.group(), renaming) }

  match node {
    :leaf(item) => not is_within_new(item.group, renaming)
      and not (renaming is :item(_, new_id) and item.id == new_id)
    :wall(wall) => is_free(wall.first, renaming) and is_free(wall.second, renaming)
  }
}

pub proof fn id_is_free(node: Node, id: Text, new_id: Text) {
  claim is_free(node, :item(id, new_id)) == (uses_of(node, new_id) == 0)

  if node is :wall(wall) {
    id_is_free(wall.first, id, new_id)
    id_is_free(wall.second, id, new_id)
  }
}

pub proof fn path_is_free(node: Node, path: GroupPath, name: Text, new_path: GroupPath) {
  require is_new_path(path, new_path, :group(path, name))
  claim is_free(node, :group(path, name)) == not holds(node, :group(new_path))

  if node is :wall(wall) {
    path_is_free(wall.first, path, name, new_path)
    path_is_free(wall.second, path, name, new_path)
  }
}

// With a name that's free, the new map follows every rule that the old one did.
pub proof fn keeps_rules(root: Node?, after: Node, frame: Rect, renaming: Renaming) {
  require is_sound(root), is_shallow(root), are_whole(root)
  claim if root is some(before)
      and is_new_map(before, after, renaming)
      and is_free(before, renaming) {
    is_renamed(root, after, frame, renaming)
      and is_sound(after)
      and is_shallow(after)
      and is_whole(after)
  }

  if root is some(before) and is_new_map(before, after, renaming) and is_free(before, renaming) {
    keeps_tiles(before, after, Room.of(frame), renaming)
    keeps_groups(before, after, Room.of(frame), 0, renaming)
    keeps_ids_apart(before, after, renaming)
    stays_whole(before, after, renaming)
  }
}

// What a map has, in terms of the lists that callers see.
pub proof fn lists_what_it_holds(root: Node?, frame: Rect) {
  claim every id: Text {
    has_id(tiles_of(root, frame), id) == (root is some(node) and uses_of(node, id) > 0)
  }

  claim every path: GroupPath {
    has_path(groups_of(root, frame), path)
      == (root is some(node) and path.size > 0 and holds(node, :group(path)))
  }

  if root is some(node) {
    places.uses_are_tiles(node, Room.of(frame))
    grouping.listed_once(node, Room.of(frame), 0)
  }
}

proof fn keeps_tiles(before: Node, after: Node, room: Room, renaming: Renaming) {
  require is_new_map(before, after, renaming)
  claim are_new_tiles(before.laid_out(room), after.laid_out(room), renaming)

  if before is :wall(was) and after is :wall(now) {
    keeps_tiles(was.first, now.first, was.divide(room).0, renaming)
    keeps_tiles(was.second, now.second, was.divide(room).1, renaming)
  }
}

proof fn keeps_ids_apart(before: Node, after: Node, renaming: Renaming) {
  require is_new_map(before, after, renaming), is_free(before, renaming)
  claim every id: Text {
    uses_of(after, id) == match renaming {
      :item(old_id, new_id) if id == new_id => uses_of(before, old_id)
      :item(old_id, _) if id == old_id => 0
      else => uses_of(before, id)
    }
  }

  if before is :wall(was) and after is :wall(now) {
    keeps_ids_apart(was.first, now.first, renaming)
    keeps_ids_apart(was.second, now.second, renaming)
  }
}

// Each wall is still between members of the same group.
proof fn keeps_levels(before: Node, after: Node, renaming: Renaming) {
  require is_new_map(before, after, renaming), is_free(before, renaming)
  claim is_new_path(before.group(), after.group(), renaming)

  if before is :wall(was) and after is :wall(now) {
    keeps_levels(was.first, now.first, renaming)
    keeps_levels(was.second, now.second, renaming)
  }
}

proof fn keeps_groups(before: Node, after: Node, room: Room, level: Int, renaming: Renaming) {
  require is_new_map(before, after, renaming), is_free(before, renaming)
  claim are_new_groups(listed(before, room, level), listed(after, room, level), renaming)

  keeps_levels(before, after, renaming)
  keeps_groups_around(before, after, room, level, before.group().size, renaming)
  if before is :wall(was) and after is :wall(now) {
    keeps_groups(was.first, now.first, was.divide(room).0, was.group.size, renaming)
    keeps_groups(was.second, now.second, was.divide(room).1, was.group.size, renaming)
  }
}

proof fn keeps_groups_around(
  before: Node,
  after: Node,
  room: Room,
  level: Int,
  size: Int,
  renaming: Renaming,
) {
  require is_new_path(before.group(), after.group(), renaming), after.weight() == before.weight()
  claim are_new_groups(
    around(before, room, level, size),
    around(after, room, level, size),
    renaming,
  )
  decreases max(size, 0)

  if size > 0 {
    keeps_groups_around(before, after, room, level, size - 1, renaming)
  }
}

// The path that the group at `now` had before the renaming.
spec fn old_path(now: [Text], renaming: Renaming) -> [Text] {
  claim result.size == now.size

  if renaming is :group(path, _) and is_within_new(now, renaming) {
    path + now[path.size..]
  } else {
    now
  }
}

proof fn held_before(before: Node, after: Node, path: GroupPath, renaming: Renaming) {
  require is_new_map(before, after, renaming), is_free(before, renaming)
  claim if holds(after, :group(path)) { holds(before, :group(old_path(path, renaming))) }

  if before is :wall(was) and after is :wall(now) {
    held_before(was.first, now.first, path, renaming)
    held_before(was.second, now.second, path, renaming)
  }
}

proof fn stays_whole(before: Node, after: Node, renaming: Renaming) {
  require is_new_map(before, after, renaming), is_free(before, renaming), is_whole(before)
  claim is_whole(after)

  if before is :wall(was) and after is :wall(now) {
    stays_whole(was.first, now.first, renaming)
    stays_whole(was.second, now.second, renaming)
    keeps_levels(before, after, renaming)
    places.holds_within(after)
    prove every path: GroupPath {
      if holds(now.first, :group(path)) and holds(now.second, :group(path)) {
        path.size <= was.group.size
      }
    } by {
      held_before(was.first, now.first, path, renaming)
    }
  }
}
