// What can't be seen, in groups.
import random
import treemap { Item, Layout, Options, Rect }
import ./helpers {
  bills, expect_sound, filed, group_rect, in_random_groups, no_flips, numbered, placed, rect,
  rect_of, rows, shaken, tips, weighted_tiles,
}

test "a budget is laid out in its groups, one of which weighs 0" {
  (frame, tax) = (Rect.sized(600, 400), filed([("tax", 50)]))
  items = bills + tips + tax
  layout = Layout.new(frame, items)
  expect_sound(layout, items)
  expect layout.groups().map(group => "{group.path.join("/")} {group.weight}").sorted()
    == ["food 150", "food/bills 50", "gifts 0", "home 400", "home/bills 100"]
  expect group_rect(layout, "gifts").is_empty()
  expect weighted_tiles(layout) == Layout.new(frame, bills + tax).tiles()
  expect layout.update(items).moves.count(move => move.from == move.to) == 7
  expect Layout.from_json(layout.to_json()) == layout
}

test "a group that weighs 0 for a while keeps its place" {
  bottom = filed([("bottom/c", 1), ("bottom/d", 1)])
  hidden = rows().update(filed([("top/a", 0), ("top/b", 0)]) + bottom).layout
  expect group_rect(hidden, "top") == rect(0, 0, 400, 0)
  expect hidden.update(filed([("top/a", 1), ("top/b", 1)]) + bottom).moves.map(move => move.to)
    == rows().tiles().map(tile => tile.rect)
}

fn weightless_in_groups(edit rng: random.Rng, count: Size) -> List<Item> {
  in_random_groups(edit rng, List.filled_by(count, at => Item { id: "weightless {at}", weight: 0 }))
}

test "items that weigh 0 change nothing that can be seen in a first layout with groups" (
  seed: u32,
  frame: Rect,
) {
  var rng = random.new(seed)
  weighty = shaken(edit rng, [])
  items = weighty + weightless_in_groups(edit rng, rng.below(30))
  layout = Layout.new(frame, items)
  expect_sound(layout, items)
  expect weighted_tiles(layout) == Layout.new(frame, weighty).tiles()
  expect layout.update(items).layout == layout
}

test "in groups too, an item that starts at 0 gets the place that it would with the mean weight" (
  seed: u32,
  frame: Rect,
) {
  var rng = random.new(seed)

  // The mean of the whole map is 20, whatever that of a group is.
  weighty = in_random_groups(edit rng, numbered([10, 30, 5, 35, 19, 21, 1, 39]))
  newcomers = weightless_in_groups(edit rng, rng.below(20))
  grown = weighty + newcomers.map(item => Item { ..item, weight: 20 })
  before = Layout.new(frame, weighty)
  expect before.update(weighty + newcomers, no_flips).layout.update(grown, no_flips).layout
    == before.update(grown, no_flips).layout
}

test "in groups too, whatever happens in an empty frame happens as it would in a square one" (
  seed: u32,
) {
  var rng = random.new(seed), items = shaken(edit rng, [])
  shown = Options { max_flips: 0, frame: Rect.sized(1000, 1000) }
  var hidden = Layout.new(Rect.sized(each(0, 500), 0), items)
  var in_square = Layout.new(Rect.sized(1000, 1000), items)
  for _ in 0..3 {
    items = shaken(edit rng, items)
    listed = items + weightless_in_groups(edit rng, rng.below(5))
    (hidden, in_square) = (hidden.update(listed).layout, in_square.update(listed, shown).layout)
    expect_sound(hidden, listed)
    expect hidden.update(listed, shown).layout == in_square
  }
}

test "newcomers that weigh 0 change nothing that can be seen, even if a group stays only for them" {
  set_time_limit(120s)
  var rng = random.new(each(0..400))
  before = Layout.new(Rect.sized(1600, 900), shaken(edit rng, shaken(edit rng, [])))
  was = before.tiles().map(tile => tile.item)
  weighty = shaken(edit rng, was).first_items(1 + rng.below(30)).map(item => item)

  // Some of them are old items that change group.
  zeros = weightless_in_groups(edit rng, rng.below(15))
    + was
      .filter(item => weighty.all(other => other.id != item.id) and rng.below(3) == 0)
      .map(item => Item { ..item, weight: 0, group: item.group + ["0"] })
  for max_flips in [0, 2, 50] {
    update = before.update(weighty + zeros, Options { max_flips })
    without = before.update(weighty, Options { max_flips })
    expect_sound(update.layout, weighty + zeros)
    expect weighted_tiles(update.layout) == without.layout.tiles()
    expect update.flips.size == without.flips.size
  }
}

test "groups that stay only for items that weigh 0 keep their sides, beside a first layout" {
  weighty = filed([("x", 4), ("y", 4), ("z", 1)])
  update = rows().update(weighty + filed([("top/e", 0), ("bottom/f", 0)]), no_flips)
  expect weighted_tiles(update.layout) == Layout.new(Rect.sized(400, 400), weighty).tiles()
  expect update.group_moves.size == 2 and update.flips.is_empty()

  grown = update.layout.update(weighty + filed([("top/e", 1), ("bottom/f", 5)]), no_flips).layout
  expect group_rect(grown, "top").bottom == group_rect(grown, "bottom").top
}

test "a flip passes a group that weighs 0 only if its items have all just arrived" {
  before = Layout.adopt(
    Rect.sized(100, 100),
    placed([
      ("m", rect(0, 0, 5, 100)),
      ("between/e", rect(5, 0, 6, 100)),
      ("a", rect(6, 0, 100, 20)),
      ("b", rect(6, 20, 100, 100)),
    ]),
  )
  (id, is_passed) = each(("between/e", false), ("between/new", true))
  after =
    before.update(filed([("m", 1), (id, 0), ("a", 4), ("b", 15)]), Options { max_flips: 1 }).layout
  expect (rect_of(after, "m") == rect(0, 0, 20, 25)) == is_passed
  expect (after.tiles()[0].item.id == "m") == not is_passed
}
