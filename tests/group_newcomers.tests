// Items and groups arrive, and items change group.
import random
import treemap { Item, Layout, Options, Rect }
import ./helpers {
  expect_sound, filed, grid, group_rect, in_random_groups, mean_ratio, random_items, rect, rect_of,
  rows, shaken,
}

const no_flips = Options { max_flips: 0 }
const in_rows = filed([("top/a", 1), ("top/b", 1), ("bottom/c", 1), ("bottom/d", 1)])

test "a newcomer splits a member of its own group" {
  items = in_rows + filed([("top/e", 4)])
  after = rows().update(items, no_flips).layout
  expect_sound(after, items)
  expect group_rect(after, "top") == rect(0, 0, 400, 300)
  expect rect_of(after, "c") == rect(0, 300, 200, 400)
}

test "a new group splits off its space from a whole group" {
  items = in_rows + filed([("side/e", 4)])
  after = rows().update(items, no_flips).layout
  expect_sound(after, items)
  for name in ["top", "bottom"] {
    place = group_rect(after, name)
    expect (place.area() - 40_000).abs() <= place.width() + place.height()
  }
}

test "an item that changes group is placed as a newcomer is" {
  items = filed([("top/a", 1), ("bottom/b", 1), ("bottom/c", 1), ("bottom/d", 1)])
  after = rows().update(items, no_flips).layout
  expect_sound(after, items)
  expect rect_of(after, "a") == rect(0, 0, 400, 100)
    and group_rect(after, "top") == rect(0, 0, 400, 100)
  expect group_rect(after, "bottom") == rect(0, 100, 400, 400)
  expect rect_of(after, "c").right <= rect_of(after, "d").left
  expect after == grid(["top/a", "top/gone", "bottom/c", "bottom/d"]).update(items, no_flips).layout
}

test "any comings, goings and changes of group give sound layouts" (
  seed: u32,
  frame: Rect,
  max_flips: u8,
) {
  var rng = random.new(seed), items = List<Item>(), layout = Layout.new(frame, [])
  for _ in 0..6 {
    items = shaken(edit rng, items)
    next = layout.update(items, Options { max_flips }).layout
    expect_sound(next, items)
    expect layout.update(items.reversed(), Options { max_flips }).layout == next
    expect Layout.from_json(next.to_json()) == next
    layout = next
  }
}

test "shapes stay fair however many newcomers join the groups" {
  var rng = random.new(2)
  items = in_random_groups(edit rng, random_items(edit rng, 400))
  before = Layout.new(Rect.sized(16_000, 9_000), items[..each(1, 390)])
  expect mean_ratio(before.update(items, no_flips).layout) < 2.5
}
