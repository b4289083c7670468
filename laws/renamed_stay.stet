// An update that lists something by its new name treats it as having stayed.
import ../core/geometry { Rect }
import ../core/group_path { GroupPath, is_within }
import ../core/groups { Group }
import ../core/item_list { Item }
import ../core/tree { Tile }
import ../treemap { Layout, Options, Update, shows_exactly }
import ./grouping { are_all_groups, uses_of_path }
import ./renaming { Renaming, are_new_groups, are_new_tiles, is_new_item, is_new_path }
import ./reports { has_id, has_path, reports_groups, reports_tiles }

// Only the prover uses this, to make a claim about two calls. The update's items may have any
// weights, and others may come and go.
pub fn renamed_stay(
  layout: Layout,
  renaming: Renaming,
  items: [Item],
  options: Options,
) -> ProofOnly<Bool> {
  claim if succeeds { result }

  renamed = match renaming {
    :item(id, new_id) => layout.rename_item(id, new_id)
    :group(path, new_name) => layout.rename_group(path, new_name)
  }

  update = renamed.update(items, options)
  (tiles, new_tiles, next_tiles) = (layout.tiles(), renamed.tiles(), update.layout.tiles())
  (groups, new_groups, next_groups) = (layout.groups(), renamed.groups(), update.layout.groups())
  proof listed_tiles_stay(tiles, new_tiles, next_tiles, renaming, items, update)
  proof listed_groups_stay(groups, new_groups, next_groups, next_tiles, renaming, items, update)
  proof_only(
    tiles_stay(tiles, renaming, items, update) and groups_stay(groups, renaming, items, update)
  )
}

// Each tile that's listed by its new id and path stays.
spec fn tiles_stay(before: [Tile], renaming: Renaming, items: [Item], update: Update) -> Bool {
  every tile in before {
    every item in items {
      if is_new_item(tile.item, Item { ..item, weight: tile.item.weight }, renaming) {
        tile_stays(item.id, tile.rect, update)
      }
    }
  }
}

spec fn tile_stays(id: Text, from: Rect, update: Update) -> Bool {
  not has_id(update.arrivals, id)
    and not has_id(update.departures, id)
    and any move in update.moves {
      move.id == id and move.from == from and not move.changed_group
    }
}

// Each group whose new path has an item in it stays.
spec fn groups_stay(before: [Group], renaming: Renaming, items: [Item], update: Update) -> Bool {
  every group in before {
    every path: GroupPath {
      if is_new_path(group.path, path, renaming)
          and any item in items { is_within(item.group, path) } {
        group_stays(path, group.rect, update)
      }
    }
  }
}

spec fn group_stays(path: GroupPath, from: Rect, update: Update) -> Bool {
  not has_path(update.group_arrivals, path)
    and not has_path(update.group_departures, path)
    and any move in update.group_moves { move.path == path and move.from == from }
}

proof fn listed_tiles_stay(
  before: [Tile],
  renamed: [Tile],
  after: [Tile],
  renaming: Renaming,
  items: [Item],
  update: Update,
) {
  require are_new_tiles(before, renamed, renaming), shows_exactly(after, items)
  require every id: Text { renamed.count(tile => tile.item.id == id) <= 1 }
  require every id: Text { after.count(tile => tile.item.id == id) <= 1 }
  require reports_tiles(update, renamed, after)
  claim tiles_stay(before, renaming, items, update)

  prove every was in renamed {
    every now in after {
      if now.item.id == was.item.id and now.item.group == was.item.group {
        tile_stays(was.item.id, was.rect, update)
      }
    }
  } by {
    has_id_once(renamed, was)
    has_id_once(after, now)
    prove if now.item.id == was.item.id { update.moves.map(move => move.id).has(was.item.id) }
  }

  prove every item in items {
    any now in after { now.item == item }
  } by {
    prove items.count_of(item) > 0
  }
}

proof fn has_id_once(tiles: [Tile], tile: Tile) {
  require tiles.has(tile), tiles.count(other => other.item.id == tile.item.id) <= 1
  claim every other in tiles { other.item.id != tile.item.id or other == tile }
}

proof fn listed_groups_stay(
  before: [Group],
  renamed: [Group],
  after: [Group],
  tiles: [Tile],
  renaming: Renaming,
  items: [Item],
  update: Update,
) {
  require are_new_groups(before, renamed, renaming),
    shows_exactly(tiles, items),
    are_all_groups(after, tiles)
  require every path: GroupPath { uses_of_path(renamed, path) <= Int(path.size > 0) }
  require reports_groups(update, renamed, after)
  claim groups_stay(before, renaming, items, update)

  prove every item in items {
    any now in tiles { now.item == item }
  } by {
    prove items.count_of(item) > 0
  }

  prove every was in renamed {
    if any item in items { is_within(item.group, was.path) } {
      group_stays(was.path, was.rect, update)
    }
  } by {
    prove uses_of_path(renamed, was.path) > 0
    prove uses_of_path(after, was.path) > 0
    has_path_once(renamed, was)
    prove update.group_moves.map(move => move.path).has(was.path)
  }
}

proof fn has_path_once(groups: [Group], group: Group) {
  require groups.has(group), uses_of_path(groups, group.path) <= 1
  claim every other in groups { other.path != group.path or other == group }
}
