// Finds the groups in a map.
import ../laws/grouping { around, is_whole, listed, uses_of_path }
import ./geometry { Rect, Room, Weight }
import ./group_path { GroupPath }
import ./tree { Node }

pub data Group { path: GroupPath, weight: Weight, rect: Rect }

// In the order of the tiles, with each group before those inside it.
pub fn groups_in(root: Node, room: Room) -> List<Group> {
  claim result == listed(root, room, 0)

  var groups = List<Group>()
  add_groups(root, room, 0, edit groups)
  groups
}

// The first `level` of the groups around the node have been added already.
fn add_groups(node: Node, room: Room, level: Size, edit groups: List<Group>) {
  proved require level <= node.group().size
  claim groups == old groups + listed(node, room, level)

  proof grouping.none_are_listed(node, room, level)
  if node.longest_path() <= level { return }

  for last in level..node.group().size {
    invariant groups == old groups + around(node, room, level, last)

    groups.push(Group {
      path: node.group()[..last + 1],
      weight: node.weight(),
      rect: room.rounded(),
    })
  }

  if node is :wall(wall) {
    (first_room, second_room) = wall.divide(room)
    add_groups(wall.first, first_room, wall.group.size, edit groups)
    add_groups(wall.second, second_room, wall.group.size, edit groups)
  }
}

// Whether some group's tiles aren't one block. Each of its pieces is then listed as a group.
pub fn has_broken_group(root: Node) -> Bool {
  claim result == not is_whole(root)

  room = Room.of(Rect.sized(0, 0))
  groups = groups_in(root, room)
  proof grouping.listed_once(root, room, 0)
  var paths = Set<GroupPath>()
  for done, group in groups {
    invariant every path: GroupPath { Int(paths.has(path)) == uses_of_path(groups[..done], path) }

    prove uses_of_path(groups, group.path) > uses_of_path(groups[..done], group.path)
    if paths.has(group.path) { return true }

    paths.add(group.path)
  }

  false
}
