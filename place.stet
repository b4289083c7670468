// Gives newcomers their first places. Those that weigh 0 come last, so that they have no say in
// where the others go.
import ./core/geometry { Rect, Room }
import ./core/item_list { Item, can_be_shown }
import ./core/members { Contents }
import ./core/reserve { reserve }
import ./core/tree { Node, count_in, deepest_map, join }
import ./fill { fill }
import ./laws/depth
import ./laws/rest { is_at_rest }
import ./laws/sides { uses_of }
import ./laws/soundness { items_in }
import ./laws/splitting { only_splits }
import ./laws/weightless { look_alike }
import ./repair { settle }
import ./search/expected { Forecast, expected_frame }

// Makes a first map, in which no flip is left to make for a tile that's thinner than `good_enough`.
pub fn first_map(items: [Item], frame: Rect, good_enough: F64) -> Node? {
  proved require can_be_shown(items)
  claim (result?.depth() else 0) <= deepest_map
  claim every item: Item { count_in(result, item) == items.count_of(item) }
  claim if every item in items { item.weight > 0 } { is_at_rest(result, frame, good_enough) }

  if items.is_empty() { return none }

  expected = expected_frame(frame)
  in_sight = arrange_at_rest(items.filter(item => item.weight > 0), expected, good_enough)
  weightless = items.filter(item => item.weight == 0)
  prove if weightless.first() is some(item) { items.count_of(item) > 0 }
  place_weightless(in_sight, expected, weightless, items)
}

// Splits a member for each newcomer. `items` are those of the map and the newcomers together. With
// `is_first`, those that weigh something get a first map, beside the old one.
pub fn place_newcomers(
  root: Node,
  frame: Rect,
  newcomers: [Item],
  items: [Item],
  is_first: Bool,
  good_enough: F64,
) -> Node {
  proved require not items.is_empty(), can_be_shown(items)
  proved require every item: Item {
    root.count_of(item) + newcomers.count_of(item) == items.count_of(item)
  }

  claim only_splits(root, result) and result.depth() <= max(root.depth(), deepest_map)
  claim every item: Item { result.count_of(item) == items.count_of(item) }
  claim if newcomers.is_empty() { identical(result, root) }

  proof soundness.has_all_but(root, newcomers, items)
  expected = expected_frame(frame)
  weighty = newcomers.filter(item => item.weight > 0)
  in_sight = if is_first {
    join(Room.of(expected).crosswise(), arrange_at_rest(weighty, expected, good_enough), root)
  } else {
    place(root, expected, weighty)
  }

  filled = place_weightless(in_sight, expected, newcomers.filter(item => item.weight == 0), items)
  proof splitting.splits_twice(root, in_sight, filled)

  // The first newcomers may have taken the only places where those that weigh 0 would fit.
  if filled.depth() <= deepest_map { filled } else { place(root, expected, newcomers) }
}

fn arrange_at_rest(take items: List<Item>, frame: Rect, good_enough: F64) -> Node {
  proved require 0 < items.sum(item => item.weight) <= Int.max_value()
  claim result.depth() <= deepest_map and is_at_rest(result, frame, good_enough)
  claim every item: Item { result.count_of(item) == items.count_of(item) }

  arranged = fill(Contents { kept: none, newcomers: items }, [], Room.of(frame))
  proof depth.shrinkings_are_few(arranged.weight())
  proof depth.shrinkings_are_few(arranged.tile_count())
  settle(arranged, frame, good_enough)
}

fn place(root: Node, frame: Rect, take newcomers: List<Item>) -> Node {
  proved require not frame.is_empty(), root.tile_count() + newcomers.size <= 1 << 56
  proved require root.weight() + newcomers.sum(item => item.weight) <= Int.max_value()
  claim only_splits(root, result) and result.depth() <= max(root.depth(), deepest_map)
  claim every item: Item {
    result.count_of(item) == root.count_of(item) + newcomers.count_of(item)
  }

  contents = Contents { kept: root, newcomers }
  filled = fill(contents, [], Room.of(frame))
  if filled.depth() <= deepest_map {
    filled
  } else {
    fill(contents, [], Room.of(frame), deepest_map)
  }
}

// Places newcomers that weigh 0 in the map as it's expected to be later. For now each of them takes
// nothing from the tile that it splits.
fn place_weightless(root: Node, frame: Rect, newcomers: [Item], items: [Item]) -> Node {
  proved require not frame.is_empty(), not items.is_empty(), can_be_shown(items)
  proved require every item in newcomers { item.weight == 0 }
  proved require every item: Item {
    root.count_of(item) + newcomers.count_of(item) == items.count_of(item)
  }

  claim only_splits(root, result) and result.depth() <= max(root.depth(), deepest_map)
  claim every item: Item { result.count_of(item) == items.count_of(item) }
  claim look_alike(root, result)
  claim if newcomers.is_empty() { identical(result, root) }

  proof splitting.splits_itself(root)
  if newcomers.is_empty() { return root }

  proof soundness.has_all_but(root, newcomers, items)
  proof soundness.distinct_ids(items)
  forecast = Forecast(items)
  expected = forecast.for_map(root)
  grown = newcomers.map(item => forecast.for_item(item))
  proof sum_bounds(grown, item => item.weight, 0, forecast.most)
  spec planned = items_in(expected) + grown
  plan = place(expected, frame, grown)
  proof soundness.has_just(plan, planned)
  proof splitting.weights_dont_matter(root, expected, plan)
  prove every id: Text {
    uses_of(plan, id) == uses_of(root, id) + newcomers.count(item => item.id == id)
  }

  reserve(root, plan)
}
