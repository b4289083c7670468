// Places newcomers in their groups, from the outside in. A group's members are placed as if each
// were one tile, and then each inner group is filled in the room that it got.
import ./core/arrange { arrange, heaviest_first }
import ./core/geometry { Room }
import ./core/item_list { Item }
import ./core/members { members_of }
import ./core/tree { Node, join }

// Returns the block of the group at `path`.
pub fn fill(take items: List<Item>, path: [Text], room: Room) -> Node {
  var members = members_of(items, path)
  plan = arrange(heaviest_first(take members.newcomers), room)
  graft(plan, path, room, edit members.groups)
}

// Replaces each stand-in of the plan by its group, which it takes out of `groups`.
fn graft(plan: Node, path: [Text], room: Room, edit groups: Map<Text, List<Item>>) -> Node {
  if plan.longest_path() <= path.size { return plan }

  match plan {
    :leaf(stand_in) => fill(groups.swap_remove(stand_in.id) else never, stand_in.group, room)
    :wall(wall) => {
      (first_room, second_room) = wall.divide(room)
      first = graft(wall.first, path, first_room, edit groups)
      second = graft(wall.second, path, second_room, edit groups)
      join(wall.axis, first, second)
    }
  }
}
