// An item that weighs 0 changes nothing that can be seen when it's placed.
import ../core/geometry { Rect, Room }
import ../core/item_list { Item, can_be_shown }
import ../core/tree { Node, Tile, tiles_of }
import ../place { first_map }
import ../treemap { Layout, Options }

pub proof fn first_layout_ignores_them(frame: Rect, items: [Item], weighty: [Item]) {
  require can_be_shown(items), can_be_shown(weighty)
  require weighty == items.filter(item => item.weight > 0)
  claim weighty_tiles(Layout.new(frame, items).tiles())
    == weighty_tiles(Layout.new(frame, weighty).tiles())

  // Both maps start from the same arrangement of the same items.
  prove weighty.filter(item => item.weight > 0) == weighty

  good_enough = Options {}.good_enough
  prove weighty_tiles(tiles_of(first_map(items, frame, good_enough), frame))
    == weighty_tiles(tiles_of(first_map(weighty, frame, good_enough), frame))
}

// In any room, the items that weigh something have the same tiles in both maps.
pub spec fn look_alike(a: Node, b: Node) -> Bool {
  every room: Room {
    weighty_tiles(a.laid_out(room)) == weighty_tiles(b.laid_out(room))
  }
}

pub spec fn weighty_tiles(tiles: [Tile]) -> [Tile] { tiles.filter(tile => tile.item.weight > 0) }
