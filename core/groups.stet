// Finds the groups in a map.
import ./geometry { Rect, Room, Weight }
import ./group_path { GroupPath }
import ./tree { Node }

pub data Group { path: GroupPath, weight: Weight, rect: Rect }

// In the order of the tiles, with each group before those inside it.
pub fn groups_in(root: Node, room: Room) -> List<Group> {
  var groups = List<Group>()
  add_groups(root, room, 0, edit groups)
  groups
}

// The first `level` of the groups around the node have been added already.
fn add_groups(node: Node, room: Room, level: Size, edit groups: List<Group>) {
  if node.longest_path() <= level { return }

  for last in level..node.group().size {
    groups.push(Group {
      path: node.group()[..last + 1],
      weight: node.weight(),
      rect: room.rounded(),
    })
  }

  if node is :wall(wall) {
    (first_room, second_room) = wall.divide(room)
    add_groups(wall.first, first_room, wall.group.size, edit groups)
    add_groups(wall.second, second_room, wall.group.size, edit groups)
  }
}

// Whether some group's tiles aren't one block. Each of its pieces is then listed as a group.
pub fn has_broken_group(root: Node) -> Bool {
  paths = groups_in(root, Room.of(Rect.sized(0, 0))).map(group => group.path)
  Set.of(paths).size < paths.size
}
