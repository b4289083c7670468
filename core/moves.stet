// Compares two maps, and says what became of each tile.
import ./geometry { Rect }
import ./tree { Tile }

// What happened to an item that's in both maps.
pub data Move { id: Text, from: Rect, to: Rect }

// The mean distance that the four corners traveled, in the frame's units. It counts a change of
// shape as well as of place, and is 0 only if the tile is exactly where it was.
pub fn Move.distance(self) -> F64 {
  (left, right) = (F64(@to.left - @from.left), F64(@to.right - @from.right))
  (top, bottom) = (F64(@to.top - @from.top), F64(@to.bottom - @from.bottom))
  (left.hypot(top) + right.hypot(top) + left.hypot(bottom) + right.hypot(bottom)) / 4.0
}

pub data Changes { moves: List<Move>, arrivals: List<Tile>, departures: List<Tile> }

// Each move starts at its item's old tile, and ends at its new one.
pub spec fn are_true(moves: [Move], before: [Tile], after: [Tile]) -> Bool {
  every move in moves {
    has_tile(before, move.id, move.from) and has_tile(after, move.id, move.to)
  }
}

spec fn has_tile(tiles: [Tile], id: Text, rect: Rect) -> Bool {
  any tile in tiles { tile.item.id == id and tile.rect == rect }
}

pub fn compare(before: [Tile], after: [Tile]) -> Changes {
  claim are_true(result.moves, before, after)

  var unmatched = Map.of(before, tile => (tile.item.id, tile.rect))
  var moves = List<Move>(), arrivals = List<Tile>()
  for tile in after {
    invariant every id, rect in unmatched { has_tile(before, id, rect) }

    if unmatched.swap_remove(tile.item.id) is some(from) {
      moves.push(Move { id: tile.item.id, from, to: tile.rect })
    } else {
      arrivals.push(tile)
    }
  }

  Changes { moves, arrivals, departures: before.filter(tile => unmatched.has(tile.item.id)) }
}
