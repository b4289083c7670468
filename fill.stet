// Places newcomers in their groups, from the outside in. A group's members are placed as if each
// were one tile, and then each inner group is filled in the room that it got.
import ./core/admit { admit }
import ./core/arrange { arrange, heaviest_first }
import ./core/geometry { Room }
import ./core/item_list { Item }
import ./core/members { Contents, InnerGroups, members_of }
import ./core/tree { Node, join }
import ./laws/depth
import ./pack { Depths }
import ./search/hosts { choose_hosts }

// Returns the block of the group at `path`. With a `limit`, which is slower, its walls nest no
// deeper than that unless they have to.
pub fn fill(take contents: Contents, path: [Text], room: Room, limit: Size? = none) -> Node {
  if contents.newcomers.is_empty() and contents.kept is some(block) { return block }

  var members = members_of(contents, path)
  newcomers = heaviest_first(take members.newcomers)
  var plan = place(members.kept, newcomers, path.size, room)
  if limit is some(deepest) {
    depths = Depths(members.groups, path)
    if depths.of_plan(plan) > deepest { plan = depths.pack(members.kept, newcomers, room) }
  }

  graft(plan, path, room, limit, edit members.groups)
}

// Splits a tile for each newcomer, or arranges them afresh if there's none to split.
fn place(kept: Node?, newcomers: [Item], level: Size, room: Room) -> Node {
  root = kept else return arrange(newcomers, room)
  if newcomers.is_empty() { return root }

  proof depth.shrinkings_are_few(root.tile_count())
  admit(root, room, choose_hosts(root, level, room, newcomers))
}

// Replaces each stand-in of the plan by its group, which it takes out of `groups`.
fn graft(plan: Node, path: [Text], room: Room, limit: Size?, edit groups: InnerGroups) -> Node {
  if plan.longest_path() <= path.size { return plan }

  match plan {
    :leaf(stand_in) => fill(groups.swap_remove(stand_in.id) else never, stand_in.group, room, limit)
    :wall(wall) => {
      (first_room, second_room) = wall.divide(room)
      inner_limit = limit.map(deepest => max(deepest - 1, 0))
      first = graft(wall.first, path, first_room, inner_limit, edit groups)
      second = graft(wall.second, path, second_room, inner_limit, edit groups)
      join(wall.axis, first, second)
    }
  }
}
