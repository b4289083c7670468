// Items and groups arrive, and items change group.
import random
import treemap { GroupPath, Item, Layout, Options, Rect }
import ./helpers {
  expect_sound, filed, grid, group_rect, in_random_groups, mean_ratio, no_flips, path_of,
  random_items, rect, rect_of, rows, shaken,
}

const in_rows = filed([("top/a", 1), ("top/b", 1), ("bottom/c", 1), ("bottom/d", 1)])

test "a newcomer splits a member of its own group" {
  items = in_rows + filed([("top/e", 4)])
  after = rows().update(items, no_flips).layout
  expect_sound(after, items)
  expect group_rect(after, "top") == rect(0, 0, 400, 300)
  expect rect_of(after, "c") == rect(0, 300, 200, 400)
}

test "a new group splits off its space from a whole group" {
  items = in_rows + filed([("side/e", 4)])
  after = rows().update(items, no_flips).layout
  expect_sound(after, items)
  for name in ["top", "bottom"] {
    place = group_rect(after, name)
    expect (place.area() - 40_000).abs() <= place.width() + place.height()
  }
}

test "an item that changes group is placed as a newcomer is" {
  items = filed([("top/a", 1), ("bottom/b", 1), ("bottom/c", 1), ("bottom/d", 1)])
  after = rows().update(items, no_flips).layout
  expect_sound(after, items)
  expect rect_of(after, "a") == rect(0, 0, 400, 100)
    and group_rect(after, "top") == rect(0, 0, 400, 100)
  expect group_rect(after, "bottom") == rect(0, 100, 400, 400)
  expect rect_of(after, "c").right <= rect_of(after, "d").left
  expect after == grid(["top/a", "top/gone", "bottom/c", "bottom/d"]).update(items, no_flips).layout
}

test "any comings, goings and changes of group give sound layouts" (
  seed: u32,
  frame: Rect,
  max_flips: u8,
) {
  var rng = random.new(seed), items = List<Item>(), layout = Layout.new(frame, [])
  for _ in 0..6 {
    items = shaken(edit rng, items)
    next = layout.update(items, Options { max_flips }).layout
    expect_sound(next, items)
    expect layout.update(items.reversed(), Options { max_flips }).layout == next
    expect Layout.from_json(next.to_json()) == next
    layout = next
  }
}

test "shapes stay fair however many newcomers join the groups" {
  var rng = random.new(2)
  items = in_random_groups(edit rng, random_items(edit rng, 400))
  before = Layout.new(Rect.sized(16_000, 9_000), items[..each(1, 390)])
  expect mean_ratio(before.update(items, no_flips).layout) < 2.5
}

test "a group keeps its place when all its members are replaced" {
  items = filed([("top/w", 1), ("top/x", 1), ("bottom/y", 3), ("bottom/z", 3)])
  after = rows().update(items, no_flips).layout
  expect_sound(after, items)
  expect group_rect(after, "top") == rect(0, 0, 400, 100)
  expect group_rect(after, "bottom") == rect(0, 100, 400, 400)
}

test "a group keeps its place when it swaps all its items with another" {
  items = filed([("bottom/a", 3), ("bottom/b", 3), ("top/c", 1), ("top/d", 1)])
  expect group_rect(rows().update(items, no_flips).layout, "top") == rect(0, 0, 400, 100)
}

test "a group's new members are arranged afresh, as they would be in a new group" (seed: u32) {
  var rng = random.new(seed)
  items = in_random_groups(edit rng, random_items(edit rng, 20))
    .map(item => Item { ..item, group: path_of("g") + item.group })
  frame = Rect.sized(1600, 900)
  replaced = Layout.new(frame, filed([("g/old/a", 1), ("g/b", 1), ("z", 0)]))
  without = Layout.new(frame, filed([("z", 1)]))
  listed = items + filed([("z", 0)])
  expect replaced.update(listed, no_flips).layout.groups()
    == without.update(listed, no_flips).layout.groups()
}

test "if every item changes group, and no group stays, the update gives a first layout" {
  items = filed([("x/a", 4), ("x/b", 4), ("x/c", 1), ("d", 1)])
  update = rows().update(items)
  expect update.layout == Layout.new(Rect.sized(400, 400), items) and update.flips.is_empty()
}

// Where each tile and group is, by a name that changes if the tile changes group.
fn places(layout: Layout) -> List<Place> {
  layout.tiles().map(tile => Place { path: tile.item.group, id: tile.item.id, rect: tile.rect })
    + layout.groups().map(group => Place { path: group.path, id: none, rect: group.rect })
}

data Place { path: GroupPath, id: Text?, rect: Rect }

fn Place.holds(self, other: Place) -> Bool {
  if @id is none { other.path.starts_with(@path) } else { other.id == @id }
}

test "with no flips, the tiles and groups that stay keep their sides" (seed: u32) {
  var rng = random.new(seed)
  first = shaken(edit rng, [])
  before = Layout.new(Rect.sized(1_000_000, 700_000), first)
  now = places(before.update(shaken(edit rng, first), no_flips).layout)
  stayers = places(before).filter_map(was => {
    (was, try now.first_where(other => other.path == was.path and other.id == was.id)?.rect)
  })

  for (a, a_now) in stayers {
    for (b, b_now) in stayers {
      if a.holds(b) or b.holds(a) { continue }

      // If they're apart both ways, it takes the walls to tell which way has to last.
      (was, is_now) = (sides_of(a.rect, b.rect), sides_of(a_now, b_now))
      expect [0, 1, 2, 3].any(side => was[side] and is_now[side])
    }
  }
}

fn sides_of(a: Rect, b: Rect) -> [Bool; 4] {
  [a.right <= b.left, b.right <= a.left, a.bottom <= b.top, b.bottom <= a.top]
}
