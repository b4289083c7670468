// A group's members are placed as if each were one tile, so every inner group stays whole.
import ../core/group_path { GroupPath, is_within }
import ../core/item_list { Item, can_be_shown }
import ../core/members { Contents, InnerGroups, Members }
import ../core/tree { Node, count_in, deepest_map }
import ./grouping { is_whole }
import ./places { holds, is_member, place_of }
import ./soundness { items_in }
import ./splitting { keeps_places, only_splits, splits_members }

// No list is longer, and twice as many tiles still make a Size.
pub const most_items = 1 << 55

pub spec fn count_among(kept: Node?, newcomers: [Item], item: Item) -> Int {
  count_in(kept, item) + newcomers.count_of(item)
}

pub spec fn size_of(contents: Contents) -> Int {
  (contents.kept?.tile_count() else 0) + contents.newcomers.size
}

pub spec fn weight_of(contents: Contents) -> Int {
  (contents.kept?.weight() else 0) + contents.newcomers.sum(item => item.weight)
}

pub spec fn total_size(groups: InnerGroups) -> Int {
  groups.values().sum(contents => size_of(contents))
}

// The contents could be those of the group at `path`.
pub spec fn belong(contents: Contents, path: [Text]) -> Bool {
  size_of(contents) > 0
    and weight_of(contents) <= Int.max_value()
    and (if contents.kept is some(node) { block_belongs(node, path) })
    and every item in contents.newcomers { is_within(item.group, path) and item.group.size <= 100 }
}

pub spec fn block_belongs(node: Node, path: [Text]) -> Bool {
  is_whole(node) and is_within(node.group(), path) and node.longest_path() <= 100
}

pub spec fn all_belong(groups: InnerGroups, path: [Text]) -> Bool {
  every name, contents in groups { path.size < 100 and belong(contents, path + [name]) }
}

// There's no group inside the one that's `level` deep.
pub spec fn is_flat(contents: Contents, level: Int) -> Bool {
  (contents.kept?.longest_path() else 0) <= level
    and every item in contents.newcomers { item.group.size <= level }
}

pub spec fn have_no_groups(items: [Item]) -> Bool {
  every item in items { item.group.is_empty() }
}

// The items can be shown, and are just those of the map `node` and the newcomers.
pub spec fn lacks_only(node: Node, newcomers: [Item], items: [Item]) -> Bool {
  items.size > 0 and can_be_shown(items) and is_whole(node) and every item: Item {
    node.count_of(item) + newcomers.count_of(item) == items.count_of(item)
  }
}

// `filled` has just the items, and all that `node` has is in its place there. Only groups can have
// made it too deep.
pub spec fn completes(node: Node, filled: Node, items: [Item]) -> Bool {
  is_whole(filled)
    and keeps_places(node, filled)
    and (if have_no_groups(items) { filled.depth() <= max(node.depth(), deepest_map) })
    and every item: Item { filled.count_of(item) == items.count_of(item) }
}

// The node weighs 0 and has groups, and no item that weighs something is in any of them.
pub spec fn stands_apart(node: Node, items: [Item]) -> Bool {
  node.weight() == 0
    and node.longest_path() > 0
    and every item in items { item.weight == 0 or keeps_out(item, node, 0) }
}

// The item isn't in any of the node's groups that are inside one that's `level` deep.
pub spec fn keeps_out(item: Item, node: Node, level: Size) -> Bool {
  item.group.size <= level or not holds(node, :group(item.group[..level + 1]))
}

// The item is in the group with this name, among those inside a group that's `level` deep.
pub spec fn is_under(item: Item, level: Int, name: Text) -> Bool {
  0 <= level < item.group.size and item.group[level] == name
}

pub spec fn tiles_under(node: Node, level: Int, name: Text) -> Int {
  claim result == items_in(node).count(item => is_under(item, level, name))

  match node {
    :leaf(item) => Int(is_under(item, level, name))
    :wall(wall) => tiles_under(wall.first, level, name) + tiles_under(wall.second, level, name)
  }
}

// How often the item is in the inner group that its path names.
pub spec fn count_inside(groups: InnerGroups, level: Int, item: Item) -> Int {
  if 0 <= level < item.group.size and groups.get(item.group[level]) is some(contents) {
    count_among(contents.kept, contents.newcomers, item)
  } else {
    0
  }
}

// It's an item that's directly in the group at `path`, or the stand-in for one of the inner groups.
pub spec fn is_item_or_stand_in(item: Item, path: [Text], groups: InnerGroups) -> Bool {
  item.group == path
    or (item.group == path + [item.id]
      and groups.get(item.id) is some(contents)
      and item.weight == weight_of(contents))
}

pub spec fn is_plan(node: Node, path: [Text], groups: InnerGroups) -> Bool {
  every item: Item {
    if node.count_of(item) > 0 { is_item_or_stand_in(item, path, groups) }
  }
}

// The members are the contents, with one stand-in for each inner group.
pub spec fn are_members(members: Members, contents: Contents, path: [Text]) -> Bool {
  Members { kept, newcomers, groups } = members
  as_tiles = Contents { kept, newcomers }
  all_belong(groups, path)
    and total_size(groups) <= size_of(contents)
    and 0 < size_of(as_tiles) <= size_of(contents)
    and weight_of(as_tiles) == weight_of(contents)
    and (if kept is some(node) { is_plan(node, path, groups) })
    and (every item in newcomers { is_item_or_stand_in(item, path, groups) })
    and (every name: Text {
      (if kept is some(node) { tiles_under(node, path.size, name) } else { 0 })
          + newcomers.count(item => is_under(item, path.size, name))
        == Int(groups.has(name))
    })
    and every item: Item {
      count_among(contents.kept, contents.newcomers, item)
        == if item.group.size <= path.size {
          count_among(kept, newcomers, item)
        } else {
          count_inside(groups, path.size, item)
        }
    }
}

// There's something to lay out, and its totals fit.
pub spec fn can_be_joined(kept: Node?, newcomers: [Item]) -> Bool {
  0 < (kept?.tile_count() else 0) + newcomers.size <= most_items
    and (kept?.weight() else 0) + newcomers.sum(item => item.weight) <= Int.max_value()
}

// The plan has the newcomers, and what was kept, whose tiles they've only split.
pub spec fn is_plan_for(plan: Node, kept: Node?, newcomers: [Item]) -> Bool {
  (every item: Item { plan.count_of(item) == count_among(kept, newcomers, item) })
    and if kept is some(node) { only_splits(node, plan) }
}

// `outline` is the node with a stand-in for each inner group, whose block is in `groups`.
pub spec fn outlines(node: Node, outline: Node, level: Int, groups: InnerGroups) -> Bool {
  if node.group().size > level {
    return outline is :leaf(stand_in)
      and stand_in.group.size > level
      and groups.get(stand_in.id) is some(contents)
      and identical(contents.kept, some(node))
  }

  :wall(wall) = node else return identical(outline, node)
  outline is :wall(other)
    and other.axis == wall.axis
    and outlines(wall.first, other.first, level, groups)
    and outlines(wall.second, other.second, level, groups)
}

// `filled` is the plan with a block for each stand-in, in which what the group kept is only split.
pub spec fn grafts(plan: Node, filled: Node, level: Int, groups: InnerGroups) -> Bool {
  match plan {
    :leaf(item) => if item.group.size <= level {
      identical(filled, plan)
    } else {
      groups.get(item.id) is some(contents)
        and if contents.kept is some(node) { splits_members(node, filled) }
    }
    :wall(wall) => filled is :wall(other)
      and other.axis == wall.axis
      and other.group.size == level
      and grafts(wall.first, other.first, level, groups)
      and grafts(wall.second, other.second, level, groups)
  }
}

pub spec fn has_all_of(more: InnerGroups, fewer: InnerGroups) -> Bool {
  every name: Text {
    if fewer.has(name) { identical(more.get(name), fewer.get(name)) }
  }
}

pub proof fn more_groups(
  node: Node,
  other: Node,
  level: Int,
  fewer: InnerGroups,
  more: InnerGroups,
) {
  require has_all_of(more, fewer)
  claim if outlines(node, other, level, fewer) { outlines(node, other, level, more) }
  claim if grafts(node, other, level, fewer) { grafts(node, other, level, more) }

  if node is :wall(a) and other is :wall(b) {
    more_groups(a.first, b.first, level, fewer, more)
    more_groups(a.second, b.second, level, fewer, more)
  }
}

// A block with no inner groups is left as it is.
pub proof fn flat_block(node: Node, path: GroupPath, groups: InnerGroups) {
  claim if is_within(node.group(), path) and node.longest_path() <= path.size {
    node.group() == path
      and is_whole(node)
      and outlines(node, node, path.size, groups)
      and grafts(node, node, path.size, groups)
      and (every item: Item {
        if node.count_of(item) > 0 { item.group == path }
      })
      and every name: Text { tiles_under(node, path.size, name) == 0 }
  }

  if node is :wall(wall) {
    flat_block(wall.first, path, groups)
    flat_block(wall.second, path, groups)
    places.holds_within(wall.first)
  }
}

// An inner group has a tile in the node just if the node holds that group.
pub proof fn holds_under(node: Node, path: GroupPath) {
  require is_within(node.group(), path)
  claim every name: Text { tiles_under(node, path.size, name) >= 0 }
  claim every inner: GroupPath {
    if is_member(:group(inner), path) {
      holds(node, :group(inner)) == (tiles_under(node, path.size, inner[path.size]) > 0)
    }
  }

  claim every item: Item {
    if item.group.size > path.size {
      node.count_of(item) <= tiles_under(node, path.size, item.group[path.size])
    }
  }

  claim every name: Text {
    if tiles_under(node, path.size, name) > 0 {
      any item: Item { node.count_of(item) > 0 and is_under(item, path.size, name) }
    }
  }

  if node is :wall(wall) {
    holds_under(wall.first, path)
    holds_under(wall.second, path)
  }
}

// A wall between members has no inner group on both sides, and one that has none breaks no group.
pub proof fn between_members(node: Node, path: GroupPath) {
  require node is :wall(wall)
    and is_within(wall.first.group(), path)
    and is_within(wall.second.group(), path)
    and is_whole(wall.first)
    and is_whole(wall.second)
  claim node is :wall(wall)
    and (is_whole(node) and node.group() == path) == every name: Text {
      tiles_under(wall.first, path.size, name) == 0
        or tiles_under(wall.second, path.size, name) == 0
    }

  if node is :wall(wall) {
    holds_under(wall.first, path)
    holds_under(wall.second, path)
    if every name: Text {
      tiles_under(wall.first, path.size, name) == 0
        or tiles_under(wall.second, path.size, name) == 0
    } {
      places.holds_member(wall.first, path)
      places.holds_member(wall.second, path)
      prove grouping.share_only(wall.first, wall.second, path)
      places.holds_within(wall.first)
      places.holds_within(wall.second)
    } else if is_whole(node) and node.group() == path {
      prove every name: Text {
        tiles_under(wall.first, path.size, name) == 0
          or tiles_under(wall.second, path.size, name) == 0
      } by {
        if tiles_under(wall.first, path.size, name) > 0 {
          prove every item: Item {
            if wall.first.count_of(item) > 0 and is_under(item, path.size, name) {
              tiles_under(wall.second, path.size, name) == 0
            }
          } by {
            places.paths_of_tiles(wall.first)
            prove is_member(:group(item.group[..path.size + 1]), path)
          }
        }
      }
    }
  }
}

// Any arrangement of the members is a plan with one stand-in for each inner group.
pub proof fn any_arrangement(plan: Node, members: Members, contents: Contents, path: GroupPath) {
  require are_members(members, contents, path)
  require every item: Item {
    plan.count_of(item) == count_among(members.kept, members.newcomers, item)
  }

  claim is_plan(plan, path, members.groups) and plan.tile_count() <= size_of(contents)
  claim every name: Text {
    tiles_under(plan, path.size, name) == Int(members.groups.has(name))
  }

  all = (if members.kept is some(node) { items_in(node) } else { [] }) + members.newcomers
  prove is_permutation(items_in(plan), all)
}

pub proof fn holds_contents(node: Node, contents: Contents) {
  require every item: Item {
    node.count_of(item) == count_among(contents.kept, contents.newcomers, item)
  }

  claim node.weight() == weight_of(contents) and node.tile_count() == size_of(contents)

  all = (if contents.kept is some(block) { items_in(block) } else { [] }) + contents.newcomers
  prove is_permutation(items_in(node), all)
}

pub proof fn keeps_block(
  node: Node,
  outline: Node,
  plan: Node,
  filled: Node,
  level: Int,
  groups: InnerGroups,
) {
  require outlines(node, outline, level, groups),
    only_splits(outline, plan),
    grafts(plan, filled, level, groups)
  require node.group().size >= level
  claim splits_members(node, filled)
  decreases plan.tile_count()

  if plan is :wall(planned) and filled is :wall(now) {
    match outline {
      :leaf(member) => if holds(planned.first, place_of(member)) {
        keeps_block(node, outline, planned.first, now.first, level, groups)
      } else {
        keeps_block(node, outline, planned.second, now.second, level, groups)
      }
      :wall(other) => if node is :wall(wall) {
        keeps_block(wall.first, other.first, planned.first, now.first, level, groups)
        keeps_block(wall.second, other.second, planned.second, now.second, level, groups)
      }
    }
  }
}

pub proof fn shares_no_group(block: Node, node: Node, path: GroupPath) {
  require is_within(node.group(), path), is_within(block.group(), path)
  require every item: Item {
    if block.count_of(item) > 0 { keeps_out(item, node, path.size) }
  }

  claim grouping.share_only(node, block, path)

  places.holds_items(block)
  places.holds_member(node, path)
}
