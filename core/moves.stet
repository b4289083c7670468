// Compares two maps, and says what became of each tile.
import ../laws/reports { are_all_moves, are_true, has_id, has_tile, only_in }
import ./geometry { Rect }
import ./tree { Tile }

// What happened to an item that's in both maps.
pub data Move { id: Text, from: Rect, to: Rect }

// The mean distance that the four corners traveled, in the frame's units. It counts a change of
// shape as well as of place, and is 0 only if the tile is exactly where it was.
pub fn Move.distance(self) -> F64 {
  claim never panics

  (left, right) = (F64(@to.left - @from.left), F64(@to.right - @from.right))
  (top, bottom) = (F64(@to.top - @from.top), F64(@to.bottom - @from.bottom))
  (left.hypot(top) + right.hypot(top) + left.hypot(bottom) + right.hypot(bottom)) / 4.0
}

pub data Changes { moves: List<Move>, arrivals: List<Tile>, departures: List<Tile> }

pub fn compare(before: [Tile], after: [Tile]) -> Changes {
  proved require every id: Text { after.count(tile => tile.item.id == id) <= 1 }
  claim are_true(result.moves, before, after) and are_all_moves(result.moves, before, after)
  claim result.arrivals == only_in(after, before)
  claim result.departures == only_in(before, after)

  var unmatched = Map.of(before, tile => (tile.item.id, tile.rect))
  var moves = List<Move>(), arrivals = List<Tile>()
  for done, tile in after {
    invariant every id: Text {
      unmatched.has(id) == (has_id(before, id) and not has_id(after[..done], id))
    }

    invariant are_all_moves(moves, before, after[..done])
    invariant arrivals == only_in(after[..done], before)
    invariant every id, rect in unmatched { has_tile(before, id, rect) }

    prove not has_id(after[..done], tile.item.id)
    if unmatched.swap_remove(tile.item.id) is some(from) {
      moves.push(Move { id: tile.item.id, from, to: tile.rect })
    } else {
      arrivals.push(tile)
    }
  }

  Changes { moves, arrivals, departures: before.filter(tile => unmatched.has(tile.item.id)) }
}
