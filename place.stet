// Gives newcomers their first places.
import ./core/admit { admit }
import ./core/arrange { arrange, heaviest_first }
import ./core/geometry { Rect, Room }
import ./core/item_list { Item }
import ./core/reserve { reserve }
import ./core/tree { Node }
import ./repair { settle }
import ./search/expected { Forecast }
import ./search/hosts { choose_hosts }

// Makes a first map, in which no flip is left to make for a tile that's thinner than `good_enough`.
pub fn first_map(items: [Item], frame: Rect, good_enough: F64) -> Node {
  settle(arrange(heaviest_first(items), Room.of(frame)), frame, good_enough)
}

// Splits a tile for each newcomer.
pub fn place(root: Node, frame: Rect, newcomers: [Item]) -> Node {
  proved require not frame.is_empty()

  if newcomers.is_empty() { return root }

  admit(root, Room.of(frame), choose_hosts(root, frame, heaviest_first(newcomers)))
}

// Places newcomers that weigh 0 in the map as it's expected to be later. For now each of them takes
// nothing from the tile that it splits.
pub fn place_weightless(root: Node, frame: Rect, newcomers: [Item], forecast: Forecast) -> Node {
  proved require not frame.is_empty()

  grown = newcomers.map(item => forecast.for_item(item))
  reserve(root, place(forecast.for_map(root), frame, grown))
}
