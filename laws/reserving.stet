// An item that weighs 0 changes nothing that can be seen when it's placed.
import ../core/geometry { Rect, Room }
import ../core/item_list { Item, can_be_shown }
import ../core/tree { Node, Tile, tiles_of }
import ../place { first_map }
import ../treemap { Layout, Options, may_be_too_deep }
import ./places { Place, holds, place_of, uses_of }

pub proof fn first_layout_ignores_them(frame: Rect, items: [Item], weighty: [Item]) {
  require can_be_shown(items), can_be_shown(weighty), not may_be_too_deep(items)
  require weighty == items.filter(item => item.weight > 0)
  claim weighty_tiles(Layout.new(frame, items).tiles())
    == weighty_tiles(Layout.new(frame, weighty).tiles())

  // Both maps start from the same arrangement of the same items.
  prove weighty.filter(item => item.weight > 0) == weighty

  good_enough = Options {}.good_enough
  prove weighty_tiles(tiles_of(first_map(items, frame, good_enough), frame))
    == weighty_tiles(tiles_of(first_map(weighty, frame, good_enough), frame))
}

// In any room, the items that weigh something have the same tiles in both maps.
pub spec fn look_alike(a: Node, b: Node) -> Bool {
  every room: Room {
    weighty_tiles(a.laid_out(room)) == weighty_tiles(b.laid_out(room))
  }
}

pub spec fn weighty_tiles(tiles: [Tile]) -> [Tile] { tiles.filter(tile => tile.item.weight > 0) }

// A block that weighs 0 takes nothing from the one beside it.
pub proof fn takes_nothing(node: Node, split: Node) {
  require split.weight() == node.weight(),
    split is :wall(wall)
      and ((look_alike(node, wall.first) and wall.second.weight() == 0)
        or (look_alike(node, wall.second) and wall.first.weight() == 0))
  claim look_alike(node, split)

  if split is :wall(wall) {
    prove every room: Room {
      weighty_tiles(node.laid_out(room)) == weighty_tiles(split.laid_out(room))
    } by {
      (first, second) = wall.divide(room)
      shows_nothing(wall.first, first)
      shows_nothing(wall.second, second)
      prove if wall.weight > 0 and wall.second.weight() == 0 { first == room }
      prove if wall.first.weight() == 0 { second == room }
    }
  }
}

proof fn shows_nothing(node: Node, room: Room) {
  claim if node.weight() == 0 { weighty_tiles(node.laid_out(room)) == [] }

  if node is :wall(wall) {
    shows_nothing(wall.first, wall.divide(room).0)
    shows_nothing(wall.second, wall.divide(room).1)
  }
}

// What's new in the plan is just the newcomers, though it has other weights for them.
pub proof fn are_reserved(
  root: Node,
  expected: Node,
  plan: Node,
  newcomers: [Item],
  guesses: [Item],
) {
  require every place: Place { holds(root, place) == holds(expected, place) }
  require every item: Item {
    plan.count_of(item) == expected.count_of(item) + guesses.count_of(item)
  }

  require every id: Text {
    uses_of(root, id) + newcomers.count(item => item.id == id) <= 1
  }

  require guesses.size == newcomers.size,
    every at, item in newcomers { item.weight == 0 and place_of(guesses[at]) == place_of(item) }
  claim every item: Item {
    is_new = holds(plan, place_of(item)) and uses_of(root, item.id) == 0
    newcomers.count_of(item) == Int(is_new and item.weight == 0)
  } by {
    places.holds_items(plan)
    places.holds_items(expected)
    if newcomers.find(item) is some(at) { prove guesses.count_of(guesses[at]) > 0 }
  }
}
