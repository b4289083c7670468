// The moves, arrivals and departures that are reported are those that happened.
import ../core/geometry { Rect }
import ../core/moves { Move }
import ../core/tree { Tile }

// Each move starts at its item's old tile, and ends at its new one.
pub spec fn are_true(moves: [Move], before: [Tile], after: [Tile]) -> Bool {
  every move in moves {
    has_tile(before, move.id, move.from) and has_tile(after, move.id, move.to)
  }
}

// There's one move for each item that's in both maps, in the order of the new one.
pub spec fn are_all_moves(moves: [Move], before: [Tile], after: [Tile]) -> Bool {
  moves.map(move => move.id)
    == after.filter(tile => has_id(before, tile.item.id)).map(tile => tile.item.id)
}

// The tiles whose items aren't among the others.
pub spec fn only_in(tiles: [Tile], others: [Tile]) -> [Tile] {
  tiles.filter(tile => not has_id(others, tile.item.id))
}

pub spec fn has_id(tiles: [Tile], id: Text) -> Bool { tiles.count(tile => tile.item.id == id) > 0 }

pub spec fn has_tile(tiles: [Tile], id: Text, rect: Rect) -> Bool {
  any tile in tiles { tile.item.id == id and tile.rect == rect }
}
