// Places newcomers in their groups, from the outside in. A group's members are placed as if each
// were one tile, and then each inner group is filled in the room that it got.
import ./core/admit { admit }
import ./core/arrange { arrange, heaviest_first }
import ./core/geometry { Room }
import ./core/group_path { is_within, max_names }
import ./core/groups { all_keep_out }
import ./core/item_list { Item }
import ./core/lodge { lodge }
import ./core/members { Contents, InnerGroups, members_of }
import ./core/tree { Node, deepest_map, join }
import ./laws/depth { is_heaviest_first }
import ./laws/filling {
  all_belong, belong, can_be_joined, count_among, count_inside, grafts, has_all_of, is_flat,
  is_plan, is_plan_for, most_items, size_of, tiles_under, total_size, weight_of,
}
import ./laws/grouping { is_whole, share_only }
import ./laws/places
import ./laws/splitting { splits_members }
import ./pack { Depths }
import ./search/hosts { choose_hosts }
import ./search/outlook { Outlook }

// What `fill` aims for as it chooses each newcomer's place.
pub type Mode =
  // Good shapes by today's weights.
  | for_now
  // The same, but newcomers among members that all weigh 0 are lodged for when those come back.
  | for_later(read Outlook)
  // Walls that nest no deeper than this, unless they have to. It's slower.
  | within(Size)

// The mode for what's on either side of a wall.
fn Mode.inside_wall(self) -> Mode {
  if self is :within(deepest) { :within(max(deepest - 1, 0)) } else { self }
}

// Returns the block of the group at `path`.
pub fn fill(take contents: Contents, path: [Text], room: Room, mode: Mode) -> Node {
  proved require belong(contents, path), size_of(contents) <= most_items, path.size <= max_names
  spec given = old contents
  claim every item: Item {
    result.count_of(item) == count_among(given.kept, given.newcomers, item)
  }

  claim result.weight() == weight_of(given) and result.tile_count() == size_of(given)
  claim is_whole(result) and is_within(result.group(), path)
  claim if given.kept is some(block) { splits_members(block, result) }
  claim if given.newcomers.is_empty() { identical(given.kept, some(result)) }
  claim if mode is not :within(_) and is_flat(given, path.size) {
    result.depth() <= max(given.kept?.depth() else 0, deepest_map)
  }

  claim terminates
  decreases (max_names - path.size, 1, Int(contents.kept is not none))

  if contents.newcomers.is_empty() and contents.kept is some(block) {
    proof splitting.splits_itself(block)
    return block
  }

  // If all that stays weighs 0, the newcomers have the whole room for now. So they're arranged in
  // it as if nothing had stayed. They get no flips here, since those come out of the update's
  // limit.
  if mode is :for_later(outlook)
      and contents.kept is some(block)
      and block.weight() == 0
      and all_keep_out(contents.newcomers, block, path.size) {
    fresh = fill(Contents { kept: none, newcomers: copy contents.newcomers }, path, room, :for_now)
    proof filling.shares_no_group(fresh, block, path)
    if lodge_for_later(block, fresh, path, outlook) is some(lodged) { return lodged }
  }

  var members = members_of(contents, path)
  spec sorted = members
  newcomers = heaviest_first(take members.newcomers)
  var plan = plan_members(members.kept, newcomers, path.size, room)
  if mode is :within(deepest) {
    depths = Depths(members.groups, path)
    if depths.of_plan(plan) > deepest { plan = depths.pack(members.kept, newcomers, room) }
  }

  proof filling.any_arrangement(plan, sorted, given, path)
  filled = graft(plan, path, room, mode, edit members.groups)
  proof filling.holds_contents(filled, given)
  proof if given.kept is some(block) and sorted.kept is some(outline) {
    filling.keeps_block(block, outline, plan, filled, path.size, sorted.groups)
  }

  filled
}

// `kept` is all that stays in the group at `path`, and weighs 0. Puts a block of newcomers beside
// the member that suits the outlook, or returns none if the walls would then nest too deep.
pub fn lodge_for_later(kept: Node, block: Node, path: [Text], outlook: Outlook) -> Node? {
  proved require kept.weight() == 0, kept.tile_count() + block.tile_count() <= most_items
  proved require is_within(kept.group(), path), is_within(block.group(), path)
  proved require is_whole(kept), is_whole(block), share_only(kept, block, path)

  lodged = lodge(kept, block, path, outlook.lodging_for(block, kept, path.size))
  if lodged.depth() <= deepest_map { lodged } else { none }
}

// Splits a tile for each newcomer, or arranges them afresh if there's none to split.
fn plan_members(kept: Node?, newcomers: [Item], level: Size, room: Room) -> Node {
  proved require can_be_joined(kept, newcomers), is_heaviest_first(newcomers)
  claim is_plan_for(result, kept, newcomers)
  claim result.depth() <= max(kept?.depth() else 0, deepest_map)

  proof depth.shrinkings_are_few(newcomers.sum(item => item.weight))
  proof depth.shrinkings_are_few(newcomers.size)
  root = kept else return arrange(newcomers, room)
  proof splitting.splits_itself(root)
  if newcomers.is_empty() { return root }

  admit(root, room, choose_hosts(root, level, room, newcomers))
}

// Replaces each stand-in of the plan by its group, which it takes out of `groups`.
fn graft(plan: Node, path: [Text], room: Room, mode: Mode, edit groups: InnerGroups) -> Node {
  proved require is_plan(plan, path, groups), all_belong(groups, path), path.size <= max_names
  proved require every name: Text { tiles_under(plan, path.size, name) <= 1 }
  proved require plan.tile_count() <= most_items, total_size(groups) <= most_items
  claim has_all_of(old groups, groups) and every name: Text {
    groups.has(name) == ((old groups).has(name) and tiles_under(plan, path.size, name) == 0)
  }

  claim every item: Item {
    result.count_of(item)
      == if item.group.size <= path.size {
        plan.count_of(item)
      } else if tiles_under(plan, path.size, item.group[path.size]) > 0 {
        count_inside(old groups, path.size, item)
      } else {
        0
      }
  }

  claim result.weight() == plan.weight() and 0 <= total_size(groups) <= total_size(old groups)
  claim result.tile_count() + total_size(groups) <= plan.tile_count() + total_size(old groups)
  claim is_whole(result)
    and is_within(result.group(), path)
    and grafts(plan, result, path.size, old groups)
  claim if every name: Text { not (old groups).has(name) } { identical(result, plan) }
  claim terminates
  decreases (max_names - path.size, 0, plan.tile_count())

  proof places.paths_of_tiles(plan)
  proof filling.flat_block(plan, path, groups)
  if plan.longest_path() <= path.size { return copy plan }

  match plan {
    :leaf(stand_in) => {
      // allow(deep-input): it goes no deeper than the map does, and a path has at most `max_names`.
      filled = fill(groups.swap_remove(stand_in.id) else never, stand_in.group, room, mode)
      proof places.paths_of_tiles(filled)
      filled
    }
    :wall(wall) => {
      (first_room, second_room) = wall.divide(room)
      inner_mode = mode.inside_wall()
      proof filling.holds_under(wall.first, path)
      proof filling.holds_under(wall.second, path)
      first = graft(wall.first, path, first_room, inner_mode, edit groups)
      spec between = groups
      second = graft(wall.second, path, second_room, inner_mode, edit groups)
      proof filling.holds_under(first, path)
      proof filling.holds_under(second, path)
      proof filling.more_groups(wall.second, second, path.size, between, old groups)
      filled = join(wall.axis, first, second)
      proof filling.between_members(filled, path)
      filled
    }
  }
}
