// If any tile or group keeps its place in an update, a move says so.
import ../core/geometry { Rect, Room }
import ../core/group_path { GroupPath }
import ../core/item_list { Item }
import ../core/moves { GroupMove, Move }
import ../core/tree { Node, count_in, tiles_of }
import ./grouping { groups_of }
import ./places { Place, holds, uses_of }
import ./reports { are_all_moves, are_group_moves, are_true }
import ./soundness { is_sound, items_in }

pub spec fn any_stays(before: Node?, after: Node?) -> Bool {
  before is some(was) and after is some(now) and any place: Place {
    place != :group([]) and holds(was, place) and holds(now, place)
  }
}

pub proof fn stayers_have_moves(
  before: Node?,
  old_frame: Rect,
  unflipped: Node?,
  after: Node?,
  frame: Rect,
  moves: [Move],
  group_moves: [GroupMove],
) {
  require are_all_moves(moves, tiles_of(before, old_frame), tiles_of(after, frame))
  require are_true(moves, tiles_of(before, old_frame), tiles_of(after, frame))
  require are_group_moves(group_moves, groups_of(before, old_frame), groups_of(after, frame))
  require is_sound(before), is_sound(after)
  require every item: Item { count_in(unflipped, item) == count_in(after, item) }
  claim if any_stays(before, unflipped) {
    group_moves.size > 0 or any move in moves { not move.changed_group }
  }

  if before is some(was) and unflipped is some(between) {
    soundness.has_just(after, items_in(between))
    if after is some(now) {
      places.same_tiles(between, now)
      prove every path: GroupPath {
        if path.size > 0 and holds(was, :group(path)) and holds(now, :group(path)) {
          group_moves.size > 0
        }
      } by {
        grouping.listed_once(was, Room.of(old_frame), 0)
        grouping.listed_once(now, Room.of(frame), 0)
      }

      prove every id: Text {
        every path: GroupPath {
          if holds(was, :tile(id, path)) and holds(now, :tile(id, path)) {
            any move in moves { not move.changed_group }
          }
        }
      } by {
        stayer_has_move(was, Room.of(old_frame), now, Room.of(frame), moves, id, path)
      }
    }
  }
}

proof fn stayer_has_move(
  was: Node,
  old_room: Room,
  now: Node,
  room: Room,
  moves: [Move],
  id: Text,
  path: GroupPath,
) {
  require are_all_moves(moves, was.laid_out(old_room), now.laid_out(room))
  require are_true(moves, was.laid_out(old_room), now.laid_out(room))
  require uses_of(was, id) <= 1, uses_of(now, id) <= 1
  require holds(was, :tile(id, path)), holds(now, :tile(id, path))
  claim any move in moves { not move.changed_group }

  places.uses_are_tiles(was, old_room)
  places.uses_are_tiles(now, room)
  has_one_group(was, old_room, id, path)
  has_one_group(now, room, id, path)
  prove moves.map(move => move.id).has(id)
}

proof fn has_one_group(node: Node, room: Room, id: Text, path: GroupPath) {
  require uses_of(node, id) <= 1
  claim if holds(node, :tile(id, path)) or uses_of(node, id) == 0 {
    every tile in node.laid_out(room) { tile.item.id != id or tile.item.group == path }
  }

  if node is :wall(wall) {
    has_one_group(wall.first, wall.divide(room).0, id, path)
    has_one_group(wall.second, wall.divide(room).1, id, path)
  }
}
