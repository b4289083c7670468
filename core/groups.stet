// Finds the groups in a map.
import ../laws/filling { keeps_out }
import ../laws/grouping { around, is_whole, listed, pieces }
import ./geometry { Rect, Room, Weight }
import ./group_path { GroupPath, is_within }
import ./item_list { Item }
import ./tree { Node }

pub data Group { path: GroupPath, weight: Weight, rect: Rect }

// In the order of the tiles, with each group before those inside it.
pub fn groups_in(root: Node, room: Room) -> List<Group> {
  claim result == listed(root, room, 0)

  var groups = List<Group>()
  add_groups(root, room, 0, edit groups)
  groups
}

// The first `level` of the groups around the node have been added already.
fn add_groups(node: Node, room: Room, level: Size, edit groups: List<Group>) {
  proved require level <= node.group().size
  claim groups == old groups + listed(node, room, level)

  proof grouping.none_are_listed(node, room, level)
  if node.longest_path() <= level { return }

  for last in level..node.group().size {
    invariant groups == old groups + around(node, room, level, last)

    groups.push(Group {
      path: node.group()[..last + 1],
      weight: node.weight(),
      rect: room.rounded(),
    })
  }

  if node is :wall(wall) {
    (first_room, second_room) = wall.divide(room)
    add_groups(wall.first, first_room, wall.group.size, edit groups)
    add_groups(wall.second, second_room, wall.group.size, edit groups)
  }
}

// Whether none of the items is in any of the node's groups that are inside one that's `level` deep.
pub fn all_keep_out(items: [Item], node: Node, level: Size) -> Bool {
  claim if result {
    every item in items { keeps_out(item, node, level) }
  }

  proof grouping.listed_once(node, Room.of(Rect.sized(0, 0)), 0)
  paths = Set.of(groups_in(node, Room.of(Rect.sized(0, 0))).map(group => group.path))
  items.all(item => item.group.size <= level or not paths.has(item.group[..level + 1]))
}

// A node that's still to be looked at. The first `level` of the groups around it have been seen.
type Visit { node: Node, level: Size }

spec fn pieces_left(waiting: [Visit], path: GroupPath) -> Int {
  waiting.sum(visit => pieces(visit.node, visit.level, path))
}

// Whether some group's tiles aren't one block. It doesn't recurse, so that restoring a save needs
// no more stack however deep the map is.
pub fn has_broken_group(root: Node) -> Bool {
  claim result == not is_whole(root)

  proof grouping.whole_in_one_piece(root)
  var seen = Set<GroupPath>(), waiting: List<Visit> = [Visit { node: root, level: 0 }]
  while not waiting.is_empty() {
    decreases waiting.sum(visit => 2 * visit.node.tile_count() - 1)
    invariant every path: GroupPath {
      Int(seen.has(path)) + pieces_left(waiting, path) == pieces(root, 0, path)
    }

    Visit { node, level } = waiting.pop() else never
    spec earlier = seen
    for last in level..node.group().size {
      invariant every path: GroupPath {
        Int(seen.has(path))
          == Int(earlier.has(path))
            + Int(is_within(node.group(), path) and level < path.size <= last)
      }

      path: GroupPath = node.group()[..last + 1]
      prove every other: GroupPath {
        (other == path) == (is_within(node.group(), other) and other.size == last + 1)
      }

      if seen.has(path) { return true }

      seen.add(path)
    }

    if node is :wall(wall) and wall.longest_path > wall.group.size {
      waiting.push(Visit { node: wall.first, level: wall.group.size })
      waiting.push(Visit { node: wall.second, level: wall.group.size })
    }
  }

  false
}
