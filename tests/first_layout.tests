import random
import treemap { Layout, Rect }
import ./helpers {
  expect_sound, filed, group_rect, in_random_groups, items_of, mean_ratio, numbered, random_items,
  rect, rect_of, refusal,
}

test "the heaviest item comes first, and each wall crosses the longer side" {
  layout = Layout.new(Rect.sized(200, 100), items_of([("c", 1), ("a", 2), ("b", 1)]))
  expect rect_of(layout, "a") == rect(0, 0, 100, 100)
  expect rect_of(layout, "b") == rect(100, 0, 150, 100)
  expect rect_of(layout, "c") == rect(150, 0, 200, 100)
}

test "a wall that falls halfway between two units is rounded up" {
  layout = Layout.new(rect(10, 20, 15, 22), items_of([("a", 1), ("b", 1)]))
  expect rect_of(layout, "a") == rect(10, 20, 13, 22)
  expect rect_of(layout, "b") == rect(13, 20, 15, 22)
}

test "any weights in any frame are laid out soundly" (frame: Rect, weights: List<u32>) {
  items = numbered(weights.map(weight => Int(weight)))
  if not items.is_empty() and weights.all(weight => weight == 0) {
    expect Layout.new(frame, items) fails :no_weight
  } else {
    expect_sound(Layout.new(frame, items), items)
  }
}

test "the largest weights fit the largest frame" {
  items = numbered([Int.max_value() / 2, Int.max_value() / 2, 1, 0])
  expect_sound(Layout.new(Rect.sized(1_000_000, 1_000_000), items), items)
}

test "bad items are refused" {
  frame = Rect.sized(10, 10)
  expect Layout.new(frame, items_of([("a", 1), ("b", 1), ("a", 1)])) fails :duplicate_id("a")
  expect Layout.new(frame, numbered([0, 0])) fails :no_weight
  expect Layout.new(frame, numbered([Int.max_value(), 1])) fails :too_much_weight
}

test "a refusal says what's wrong with the items" {
  frame = Rect.sized(10, 10)
  expect refusal(() => Layout.new(frame, numbered([0, 0])))
    == "every weight is 0, so no tile can cover the frame"
  expect refusal(() => Layout.new(frame, numbered([Int.max_value(), 1])))
    == "the weights add up to more than an Int holds"
}

test "a first layout's tiles are close to square" {
  var rng = random.new(1)
  expect mean_ratio(Layout.new(Rect.sized(1600, 900), random_items(edit rng, 300))) < 1.7
}

test "each group is arranged as one tile, and then its members inside it" {
  items = filed([("x/a", 1), ("c", 1), ("x/b", 1), ("y/d", 1)])
  layout = Layout.new(Rect.sized(200, 100), items)
  expect_sound(layout, items)
  expect group_rect(layout, "x") == rect(0, 0, 100, 100)
  expect rect_of(layout, "c") == rect(100, 0, 150, 100)
  expect rect_of(layout, "b") == rect(50, 0, 100, 100)
}

test "a first layout with any groups is sound and at rest, in whatever order it's listed" (
  seed: u32,
  frame: Rect,
) {
  var rng = random.new(seed)
  count = 1 + rng.below(40)
  items =
    in_random_groups(edit rng, each(random_items(edit rng, count), numbered(List.filled(count, 1))))
  layout = Layout.new(frame, items)
  expect_sound(layout, items)
  expect Layout.new(frame, items.reversed()).tiles() == layout.tiles()
  expect layout.update(items).layout.tiles() == layout.tiles()
}

test "a name is any text, and a group is known by its whole path" {
  paths: List<treemap.GroupPath> = [
    [""],
    ["", ""],
    ["a/b"],
    ["a", "b"],
    ["b", "a"],
    ["b"],
    ["B"],
    ["a", "b"],
  ]
  items = List.filled_by(paths.size, at => treemap.Item { id: "{at}", weight: 1, group: paths[at] })
  layout = Layout.new(Rect.sized(100, 100), items)
  expect_sound(layout, items)
  expect layout.groups().size == 8
}

test "a first layout's tiles are close to square in groups too" {
  var rng = random.new(1)
  items = in_random_groups(edit rng, random_items(edit rng, 300))
  expect mean_ratio(Layout.new(Rect.sized(1600, 900), items)) < 1.9
}
