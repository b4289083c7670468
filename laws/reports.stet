// The moves, arrivals and departures that are reported are those that happened.
import ../core/geometry { Rect }
import ../core/group_path { GroupPath }
import ../core/groups { Group }
import ../core/moves { GroupMove, Move }
import ../core/tree { Tile }
import ../treemap { Update }

pub spec fn reports_tiles(update: Update, before: [Tile], after: [Tile]) -> Bool {
  are_true(update.moves, before, after)
    and are_all_moves(update.moves, before, after)
    and update.arrivals == only_in(after, before)
    and update.departures == only_in(before, after)
}

pub spec fn reports_groups(update: Update, before: [Group], after: [Group]) -> Bool {
  are_group_moves(update.group_moves, before, after)
    and update.group_arrivals == groups_only_in(after, before)
    and update.group_departures == groups_only_in(before, after)
}

// Each move starts at its item's old tile, and ends at its new one. It's marked just if the two are
// in different groups.
pub spec fn are_true(moves: [Move], before: [Tile], after: [Tile]) -> Bool {
  every move in moves {
    any was in before {
      any now in after {
        was.item.id == move.id
          and was.rect == move.from
          and now.item.id == move.id
          and now.rect == move.to
          and move.changed_group == (was.item.group != now.item.group)
      }
    }
  }
}

// There's one move for each item that's in both maps, in the order of the new one.
pub spec fn are_all_moves(moves: [Move], before: [Tile], after: [Tile]) -> Bool {
  moves.map(move => move.id)
    == after.filter(tile => has_id(before, tile.item.id)).map(tile => tile.item.id)
}

// The tiles whose items aren't among the others.
pub spec fn only_in(tiles: [Tile], others: [Tile]) -> [Tile] {
  tiles.filter(tile => not has_id(others, tile.item.id))
}

pub spec fn has_id(tiles: [Tile], id: Text) -> Bool { tiles.count(tile => tile.item.id == id) > 0 }

// There's one move for each group that's in both maps, in the order of the new one. It starts at
// the group's old rectangle, and ends at its new one.
pub spec fn are_group_moves(moves: [GroupMove], before: [Group], after: [Group]) -> Bool {
  moves.map(move => move.path)
      == after.filter(group => has_path(before, group.path)).map(group => group.path)
    and every move in moves {
      has_group(before, move.path, move.from) and has_group(after, move.path, move.to)
    }
}

pub spec fn groups_only_in(groups: [Group], others: [Group]) -> [Group] {
  groups.filter(group => not has_path(others, group.path))
}

pub spec fn has_path(groups: [Group], path: GroupPath) -> Bool {
  any group in groups { group.path == path }
}

pub spec fn has_group(groups: [Group], path: GroupPath, rect: Rect) -> Bool {
  any group in groups { group.path == path and group.rect == rect }
}
