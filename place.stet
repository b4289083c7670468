// Gives newcomers their first places. Those that weigh something come first, and then those that
// weigh 0. core/weightless.stet says why.
//
// No map's walls may nest deeper than `deepest_map`. To keep within that, as little as possible is
// given up, in this order:
//
// 1. A block that's too deep to lodge is broken up (`lodge_for_later`).
// 2. Shapes are ignored, and the groups that are too deep are packed (`split_members`).
// 3. The newcomers that weigh 0 are placed along with the others, and so have a say (`complete`).
//
// If the map is still too deep, no choice of members would fit, and the caller refuses the items.
import ./core/geometry { Rect, Room }
import ./core/group_path { max_names }
import ./core/item_list { Item, can_be_shown }
import ./core/members { Contents }
import ./core/reserve { reserve }
import ./core/tree { Node, count_in, deepest_map }
import ./fill { Mode, fill, lodge_for_later }
import ./laws/filling { belong, completes, have_no_groups, lacks_only, most_items, stands_apart }
import ./laws/grouping { are_whole, is_whole }
import ./laws/places { uses_of }
import ./laws/reserving { look_alike }
import ./laws/rest { is_at_rest }
import ./laws/sliding
import ./laws/soundness { items_in }
import ./laws/splitting { keeps_places, splits_members }
import ./repair { settle }
import ./search/expected { Forecast, expected_frame }
import ./search/outlook { Outlook }

// Makes a first map, in which no flip is left to make for a tile that's thinner than `good_enough`.
pub fn first_map(items: [Item], frame: Rect, good_enough: F64) -> Node? {
  proved require can_be_shown(items)
  claim are_whole(result) and if have_no_groups(items) { (result?.depth() else 0) <= deepest_map }
  claim every item: Item { count_in(result, item) == items.count_of(item) }
  claim if every item in items { item.weight > 0 } { is_at_rest(result, frame, good_enough) }

  if items.is_empty() { return none }

  expected = expected_frame(frame)
  weighty_map = arrange_at_rest(items.filter(item => item.weight > 0), expected, good_enough)
  weightless = items.filter(item => item.weight == 0)
  prove if weightless.first() is some(item) { items.count_of(item) > 0 }
  place_weightless(weighty_map, expected, weightless, items)
}

// `kept` has only placeholders. Makes a first map of the newcomers that weigh something, and lodges
// it among them. `items` are the placeholders' and the newcomers together.
pub fn first_map_beside(
  kept: Node,
  frame: Rect,
  newcomers: [Item],
  items: [Item],
  good_enough: F64,
) -> Node {
  proved require lacks_only(kept, newcomers, items), stands_apart(kept, items)
  claim completes(kept, result, items)

  proof soundness.has_all_but(kept, newcomers, items)
  expected = expected_frame(frame)

  // Unlike a block that `fill` lodges, this one has had its flips, as any first map has.
  first = arrange_at_rest(newcomers.filter(item => item.weight > 0), expected, good_enough)
  proof filling.shares_no_group(first, kept, [])
  lodged = lodge_for_later(kept, first, [], Outlook(kept, expected, items))
  proof if lodged is some(map) { splitting.splits_keep_walls(kept, map) }
  complete(kept, lodged, expected, newcomers, items)
}

// Splits a member of `kept` for each newcomer. `items` are the map's and the newcomers together.
pub fn place_newcomers(kept: Node, frame: Rect, newcomers: [Item], items: [Item]) -> Node {
  proved require lacks_only(kept, newcomers, items)
  claim completes(kept, result, items)
  claim if newcomers.is_empty() { identical(result, kept) }

  proof soundness.has_all_but(kept, newcomers, items)
  if newcomers.is_empty() { return kept }

  expected = expected_frame(frame)
  outlook = Outlook(kept, expected, items)
  weighty = newcomers.filter(item => item.weight > 0)
  weighty_map = split_members(kept, expected, weighty, :for_later(outlook))
  complete(kept, weighty_map, expected, newcomers, items)
}

// Adds the newcomers that weigh 0 to `weighty_map`, which is `kept` with the other newcomers, or
// none if they found no place.
fn complete(kept: Node, weighty_map: Node?, frame: Rect, newcomers: [Item], items: [Item]) -> Node {
  proved require lacks_only(kept, newcomers, items)
  proved require if weighty_map is some(map) {
    lacks_only(map, newcomers.filter(item => item.weight == 0), items) and keeps_places(kept, map)
  }

  claim completes(kept, result, items)

  proof soundness.has_all_but(kept, newcomers, items)
  if weighty_map is some(map) {
    filled = place_weightless(map, frame, newcomers.filter(item => item.weight == 0), items)
    if filled.depth() <= deepest_map { return filled }
  }

  // The first newcomers may have taken the only places where those that weigh 0 would fit.
  split_members(kept, frame, newcomers, :for_now)
}

fn arrange_at_rest(take items: List<Item>, frame: Rect, good_enough: F64) -> Node {
  proved require 0 < items.sum(item => item.weight) <= Int.max_value(),
    every item in items { item.group.size <= max_names }
  claim is_whole(result) and is_at_rest(result, frame, good_enough)
  claim if have_no_groups(old items) { result.depth() <= deepest_map }
  claim every item: Item { result.count_of(item) == (old items).count_of(item) }
  claim result.weight() == (old items).sum(item => item.weight)
    and result.tile_count() == (old items).size

  spec given = items
  arranged = fill(Contents { kept: none, newcomers: items }, [], Room.of(frame), :for_now)
  settled = settle(arranged, frame, good_enough)
  proof soundness.has_just(settled, given)
  settled
}

// Splits a member for each newcomer. It keeps within the limit on depth, unless the groups leave no
// way to.
fn split_members(root: Node, frame: Rect, take newcomers: List<Item>, mode: Mode) -> Node {
  proved require mode is not :within(_)
  proved require belong(Contents { kept: root, newcomers }, []),
    root.tile_count() + newcomers.size <= most_items
  claim is_whole(result) and splits_members(root, result) and keeps_places(root, result)
  claim if root.longest_path() == 0 and have_no_groups(old newcomers) {
    result.depth() <= max(root.depth(), deepest_map)
  }

  claim every item: Item {
    result.count_of(item) == root.count_of(item) + (old newcomers).count_of(item)
  }

  claim if (old newcomers).is_empty() { identical(result, root) }

  contents = Contents { kept: root, newcomers }
  var filled = fill(contents, [], Room.of(frame), mode)
  if filled.depth() > max(root.depth(), deepest_map) {
    filled = fill(contents, [], Room.of(frame), :within(deepest_map))
  }

  proof splitting.splits_keep_walls(root, filled)
  filled
}

// Places newcomers that weigh 0 in the map as it's expected to be later. For now each of them takes
// nothing from the member that it splits.
fn place_weightless(root: Node, frame: Rect, newcomers: [Item], items: [Item]) -> Node {
  proved require lacks_only(root, newcomers, items), every item in newcomers { item.weight == 0 }
  claim completes(root, result, items)
  claim look_alike(root, result)
  claim if newcomers.is_empty() { identical(result, root) }

  if newcomers.is_empty() { return root }

  proof soundness.has_all_but(root, newcomers, items)
  proof soundness.distinct_ids(items)
  forecast = Forecast(items)
  expected = forecast.for_map(root)
  proof sliding.same_walls_same_places(root, expected)
  grown = newcomers.map(item => forecast.for_item(item))
  proof sum_bounds(grown, item => item.weight, 0, forecast.most)
  spec guesses = grown
  plan = split_members(expected, frame, grown, :for_now)
  proof soundness.has_just(plan, items_in(expected) + guesses)
  proof splitting.weights_dont_matter(root, expected, plan)
  prove every id: Text {
    uses_of(plan, id) == uses_of(root, id) + newcomers.count(item => item.id == id)
  }

  filled = reserve(root, plan)
  proof sliding.same_walls_same_places(plan, filled)
  proof reserving.are_reserved(root, expected, plan, newcomers, guesses)
  filled
}
