// Places newcomers in their groups, from the outside in. A group's members are placed as if each
// were one tile, and then each inner group is filled in the room that it got.
import ./core/admit { admit }
import ./core/arrange { arrange, heaviest_first }
import ./core/geometry { Room }
import ./core/item_list { Item }
import ./core/members { Contents, InnerGroups, members_of }
import ./core/tree { Node, join }
import ./laws/depth
import ./search/hosts { choose_hosts }

// Returns the block of the group at `path`.
pub fn fill(take contents: Contents, path: [Text], room: Room) -> Node {
  if contents.newcomers.is_empty() and contents.kept is some(block) { return block }

  var members = members_of(contents, path)
  plan = place(members.kept, heaviest_first(take members.newcomers), path.size, room)
  graft(plan, path, room, edit members.groups)
}

// Splits a tile for each newcomer, or arranges them afresh if there's none to split.
fn place(kept: Node?, newcomers: [Item], level: Size, room: Room) -> Node {
  root = kept else return arrange(newcomers, room)
  if newcomers.is_empty() { return root }

  proof depth.shrinkings_are_few(root.tile_count())
  admit(root, room, choose_hosts(root, level, room, newcomers))
}

// Replaces each stand-in of the plan by its group, which it takes out of `groups`.
fn graft(plan: Node, path: [Text], room: Room, edit groups: InnerGroups) -> Node {
  if plan.longest_path() <= path.size { return plan }

  match plan {
    :leaf(stand_in) => fill(groups.swap_remove(stand_in.id) else never, stand_in.group, room)
    :wall(wall) => {
      (first_room, second_room) = wall.divide(room)
      first = graft(wall.first, path, first_room, edit groups)
      second = graft(wall.second, path, second_room, edit groups)
      join(wall.axis, first, second)
    }
  }
}
