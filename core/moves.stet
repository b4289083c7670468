// Compares two maps, and says what became of each tile and each group.
import ../laws/reports {
  are_all_moves, are_group_moves, are_true, groups_only_in, has_id, has_path, only_in,
}
import ./geometry { Rect }
import ./group_path { GroupPath }
import ./groups { Group }
import ./tree { Tile }

// What happened to an item that's in both maps.
pub data Move { id: Text, from: Rect, to: Rect, changed_group: Bool = false }

// What happened to a group that's in both maps.
pub data GroupMove { path: GroupPath, from: Rect, to: Rect }

// The mean distance that the four corners traveled, in the frame's units. It counts a change of
// shape as well as of place, and is 0 only if the tile is exactly where it was.
pub fn Move.distance(self) -> F64 {
  claim never panics

  travel(@from, @to)
}

// The same measure as a tile's.
pub fn GroupMove.distance(self) -> F64 {
  claim never panics

  travel(@from, @to)
}

fn travel(from: Rect, to: Rect) -> F64 {
  (left, right) = (F64(to.left - from.left), F64(to.right - from.right))
  (top, bottom) = (F64(to.top - from.top), F64(to.bottom - from.bottom))
  (left.hypot(top) + right.hypot(top) + left.hypot(bottom) + right.hypot(bottom)) / 4.0
}

pub data Changes { moves: List<Move>, arrivals: List<Tile>, departures: List<Tile> }

pub fn compare(before: [Tile], after: [Tile]) -> Changes {
  proved require every id: Text { after.count(tile => tile.item.id == id) <= 1 }
  claim are_true(result.moves, before, after) and are_all_moves(result.moves, before, after)
  claim result.arrivals == only_in(after, before)
  claim result.departures == only_in(before, after)

  var unmatched = Map<Str, Size>()
  unmatched.reserve(before.size)
  for at, tile in before {
    invariant every id: Text { unmatched.has(id) == has_id(before[..at], id) }
    invariant every id, other in unmatched { other < before.size and before[other].item.id == id }

    unmatched[tile.item.id] = at
  }

  var moves = List<Move>(), arrivals = List<Tile>()
  moves.reserve(min(before.size, after.size))
  for done, tile in after {
    invariant every id: Text {
      unmatched.has(id) == (has_id(before, id) and not has_id(after[..done], id))
    }

    invariant are_all_moves(moves, before, after[..done])
    invariant are_true(moves, before, after)
    invariant arrivals == only_in(after[..done], before)
    invariant every id, at in unmatched { at < before.size and before[at].item.id == id }

    prove not has_id(after[..done], tile.item.id)
    if unmatched.swap_remove(tile.item.id) is some(at) {
      was = before[at]
      changed_group = was.item.group != tile.item.group
      moves.push(Move { id: tile.item.id, from: was.rect, to: tile.rect, changed_group })
    } else {
      arrivals.push(tile)
    }
  }

  Changes { moves, arrivals, departures: before.filter(tile => unmatched.has(tile.item.id)) }
}

pub data GroupChanges { moves: List<GroupMove>, arrivals: List<Group>, departures: List<Group> }

pub fn compare_groups(before: [Group], after: [Group]) -> GroupChanges {
  claim are_group_moves(result.moves, before, after)
  claim result.arrivals == groups_only_in(after, before)
  claim result.departures == groups_only_in(before, after)

  was = Map.of(before, group => (group.path, group.rect))
  now = Map.of(after, group => (group.path, group.rect))
  prove every path: GroupPath { was.has(path) == has_path(before, path) }
  prove every path: GroupPath { now.has(path) == has_path(after, path) }
  GroupChanges {
    moves: after.filter_map(group => GroupMove {
      path: group.path,
      from: try was.get(group.path),
      to: group.rect,
    }),
    arrivals: after.filter(group => not was.has(group.path)),
    departures: before.filter(group => not now.has(group.path)),
  }
}
