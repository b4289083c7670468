// Sorts what a group holds into its members, so that they can be placed as if each were one tile.
import ../laws/filling {
  are_members, belong, block_belongs, has_all_of, is_flat, is_item_or_stand_in, is_plan, is_under,
  most_items, outlines, size_of, tiles_under,
}
import ../laws/places
import ../laws/sorting {
  are_filed, count_filed, is_sorted_out, size_arriving, size_filed, weight_arriving,
}
import ./group_path { is_within, max_names }
import ./item_list { Item }
import ./tree { Node, count_in, join }

// What a group holds, at any level: the block that stays, and the items that have no place yet.
pub data Contents { kept: Node?, newcomers: List<Item> }

// The contents of each group that's directly inside another, by its name.
pub type InnerGroups = Map<Text, Contents>

// The members of one group, or of the frame. Among them each inner group is a stand-in, which is an
// item with that group's name and path, and the weight of all its contents.
pub data Members { kept: Node?, newcomers: List<Item>, groups: InnerGroups }

// The newcomers to each inner group that has no stand-in yet, by its name.
pub type Arriving = Map<Text, List<Item>>

pub fn members_of(take contents: Contents, path: [Text]) -> Members {
  proved require belong(contents, path), size_of(contents) <= most_items
  claim are_members(result, old contents, path)
  claim match (old contents).kept {
    some(node) => result.kept is some(outline) and outlines(node, outline, path.size, result.groups)
    none => result.kept is none
  }

  claim if is_flat(old contents, path.size) {
    identical(result.kept, (old contents).kept) and every name: Text { not result.groups.has(name) }
  }

  Contents { kept: block, newcomers: items } = take contents
  spec listed = items
  var arriving = Arriving(), groups = InnerGroups()
  var newcomers = sort_out(items, path, edit arriving)
  kept = if block is some(node) {
    some(outline(node, path, edit arriving, edit groups))
  } else {
    none
  }

  spec outlined = groups
  names = arriving.keys()
  for done, name in names {
    invariant every other: Text { arriving.has(other) == names[done..].has(other) }
    invariant are_filed(arriving, groups, path) and has_all_of(groups, outlined)
    invariant (kept?.weight() else 0)
        + newcomers.sum(item => item.weight)
        + weight_arriving(arriving)
      == filling.weight_of(old contents)
    invariant size_filed(arriving, groups) <= size_of(old contents)
    invariant 0
      < (kept?.tile_count() else 0) + newcomers.size + size_arriving(arriving)
      <= size_of(old contents)
    invariant every item in newcomers { is_item_or_stand_in(item, path, groups) }
    invariant every other: Text {
      Int(outlined.has(other)) + newcomers.count(item => is_under(item, path.size, other))
        == Int(groups.has(other))
    }

    invariant every item: Item {
      if item.group.size <= path.size {
        newcomers.count_of(item) == listed.count_of(item)
      } else {
        count_filed(arriving, groups, path.size, item)
          == count_in(block, item) + listed.count_of(item)
      }
    }

    newcomers.push(add_group(none, path, name, edit arriving, edit groups))
  }

  prove arriving.size == 0
  proof if block is some(node) and kept is some(sketch) {
    filling.more_groups(node, sketch, path.size, outlined, groups)
  }

  Members { kept, newcomers, groups }
}

// Returns the items that are directly in the group at `path`, and files the others.
fn sort_out(take items: List<Item>, path: [Text], edit arriving: Arriving) -> List<Item> {
  proved require arriving.size == 0,
    every item in items { is_within(item.group, path) and item.group.size <= max_names }
  claim is_sorted_out(old items, path, result, arriving)

  var direct = List<Item>()
  for done, item in take items {
    invariant is_sorted_out((old items)[..done], path, direct, arriving)

    if item.group.get(path.size) is some(name) {
      arriving.get_or_insert(name, []).push(item)
    } else {
      direct.push(item)
    }
  }

  direct
}

// Returns the node with a stand-in for each inner group, which it adds to `groups`.
fn outline(node: Node, path: [Text], edit arriving: Arriving, edit groups: InnerGroups) -> Node {
  proved require block_belongs(node, path), are_filed(arriving, groups, path)
  proved require node.weight() + weight_arriving(arriving) <= Int.max_value()
  proved require every name: Text {
    tiles_under(node, path.size, name) == 0 or not groups.has(name)
  }

  claim are_filed(arriving, groups, path) and has_all_of(groups, old groups)
  claim result.weight() + weight_arriving(arriving) == node.weight() + weight_arriving(old arriving)
  claim size_filed(arriving, groups) <= size_filed(old arriving, old groups) + node.tile_count()
  claim result.tile_count() <= node.tile_count()
    and size_arriving(arriving) <= size_arriving(old arriving)
  claim is_plan(result, path, groups) and outlines(node, result, path.size, groups)
  claim every name: Text {
    is_added = tiles_under(node, path.size, name) > 0
    tiles_under(result, path.size, name) == Int(is_added)
      and groups.has(name) == (is_added or (old groups).has(name))
  }

  claim every item: Item {
    if item.group.size <= path.size {
      result.count_of(item) == node.count_of(item)
    } else {
      count_filed(arriving, groups, path.size, item)
        == count_filed(old arriving, old groups, path.size, item) + node.count_of(item)
    }
  }

  claim if node.longest_path() <= path.size {
    identical(result, node) and identical(arriving, old arriving) and identical(groups, old groups)
  }

  proof filling.flat_block(node, path, groups)
  if node.longest_path() <= path.size { return copy node }

  if node.group().get(path.size) is some(name) {
    proof filling.holds_under(node, path)
    proof places.paths_of_tiles(node)
    return :leaf(add_group(copy node, path, name, edit arriving, edit groups))
  }

  :wall(wall) = node else never
  proof filling.between_members(node, path)
  first = outline(wall.first, path, edit arriving, edit groups)
  spec between = groups
  second = outline(wall.second, path, edit arriving, edit groups)
  proof filling.more_groups(wall.first, first, path.size, between, groups)
  join(wall.axis, first, second)
}

// Moves a group from `arriving` to `groups`, with the block that it has kept, and returns its
// stand-in.
fn add_group(
  take kept: Node?,
  path: [Text],
  name: Text,
  edit arriving: Arriving,
  edit groups: InnerGroups,
) -> Item {
  proved require are_filed(arriving, groups, path), not groups.has(name)
  proved require if kept is some(node) {
    block_belongs(node, path + [name])
  } else {
    arriving.has(name)
  }

  proved require (kept?.weight() else 0) + weight_arriving(arriving) <= Int.max_value()
  claim are_filed(arriving, groups, path) and has_all_of(groups, old groups)
  claim every other: Text {
    groups.has(other) == (other == name or (old groups).has(other))
      and arriving.has(other) == (other != name and (old arriving).has(other))
  }

  claim result.id == name
    and result.group == path + [name]
    and is_item_or_stand_in(result, path, groups)
  claim groups.get(name) is some(contents) and identical(contents.kept, old kept)
  claim result.weight + weight_arriving(arriving)
    == ((old kept)?.weight() else 0) + weight_arriving(old arriving)
  claim size_filed(arriving, groups)
    == size_filed(old arriving, old groups) + ((old kept)?.tile_count() else 0)
  claim 0 <= size_arriving(arriving) <= size_arriving(old arriving) - Int((old arriving).has(name))
  claim every item: Item {
    count_filed(arriving, groups, path.size, item)
      == count_filed(old arriving, old groups, path.size, item) + count_in(old kept, item)
  }

  proof if kept is some(node) { places.paths_of_tiles(node) }
  newcomers = arriving.swap_remove(name) else []
  prove weight_arriving(arriving) >= 0
  prove newcomers.sum(item => item.weight) <= Int.max_value()
  weight = (kept?.weight() else 0) + newcomers.sum(item => item.weight)
  groups[name] = Contents { kept, newcomers }
  Item { id: name, weight, group: path + [name] }
}
