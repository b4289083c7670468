// Renaming moves nothing, and what's renamed stays in the next update.
import random
import treemap { Group, Item, Layout, Move, Options, Rect, RenameError, Update, Weight }
import ./helpers {
  bills, expect_sound, filed, grid, items_in, no_flips, path_of, random_weight, rect, rect_of, rows,
  shaken, tips,
}

const budget_items = bills + tips + filed([("tax", 50)])

fn budget() -> Layout { Layout.new(Rect.sized(600, 400), budget_items) }

// Those of the tiles, and then those of the groups.
fn rects_in(layout: Layout) -> List<Rect> {
  layout.tiles().map(tile => tile.rect) + layout.groups().map(group => group.rect)
}

fn expect_all_stay(update: Update) {
  expect update.arrivals.is_empty() and update.departures.is_empty()
  expect update.group_arrivals.is_empty() and update.group_departures.is_empty()
  expect not update.moves.any(move => move.changed_group)
}

test "a renamed item keeps its tile, and stays in an update that uses its new id" {
  before = rows()
  layout = before.rename_item("a", "z")
  expect items_in(layout)
    == filed([("top/z", 40_000), ("top/b", 40_000), ("bottom/c", 40_000), ("bottom/d", 40_000)])
  expect rects_in(layout) == rects_in(before)

  others = filed([("top/b", 1), ("bottom/c", 1), ("bottom/d", 3)])
  update = layout.update(filed([("top/z", 3)]) + others, no_flips)
  expect update.moves[0] == Move { id: "z", from: rect(0, 0, 200, 200), to: rect(0, 0, 300, 200) }
  expect_all_stay(update)

  stale = layout.update(filed([("top/a", 3)]) + others, no_flips)
  expect stale.departures.map(tile => tile.item.id) == ["z"]
  expect stale.arrivals.map(tile => tile.item.id) == ["a"]
  expect items_in(before).map(item => item.id) == ["a", "b", "c", "d"]
}

test "an id that the layout doesn't have is refused" {
  new_id = each("house", "home", "tax")
  expect budget().rename_item("home", new_id) fails :unknown_id("home")
  expect Layout.new(Rect.sized(600, 400), []).rename_item("home", new_id) fails :unknown_id("home")
}

test "an item can't take another's id, even if that one weighs 0" {
  expect budget().rename_item("tax", "rent") fails :id_in_use("rent")
  expect budget().rename_item("tax", "tips") fails :id_in_use("tips")
}

test "an item may take the id that it has, or a group's name" {
  expect budget().rename_item("tax", "tax") == budget()
  expect budget().rename_item("rent", "home").groups() == budget().groups()
}

test "a renamed group keeps its rectangle, and stays in an update that uses its new name" {
  layout = rows().rename_group(["top"], "upper")
  expect layout.tiles().map(tile => tile.item.id) == ["a", "b", "c", "d"]
  expect rects_in(layout) == rects_in(rows())
  expect layout.groups() == [
    Group { path: ["upper"], weight: 80_000, rect: rect(0, 0, 400, 200) },
    Group { path: ["bottom"], weight: 80_000, rect: rect(0, 200, 400, 400) },
  ]

  items = filed([("upper/a", 3), ("upper/b", 1), ("bottom/c", 1), ("bottom/d", 3)])
  update = layout.update(items, no_flips)
  expect rect_of(update.layout, "a") == rect(0, 0, 300, 200)
  expect rect_of(update.layout, "d") == rect(100, 200, 400, 400)
  expect update.moves.size == 4 and update.group_moves.size == 2
  expect_all_stay(update)
}

test "the paths inside a renamed group change to match, and no others do" {
  layout = budget().rename_group(["home", "bills"], "utilities").rename_group(["home"], "house")
  expect_sound(layout, filed([
    ("house/rent", 300),
    ("house/utilities/power", 60),
    ("house/utilities/water", 40),
    ("food/bread", 100),
    ("food/bills/tab", 50),
    ("gifts/tips", 0),
    ("tax", 50),
  ]))
  expect rects_in(layout) == rects_in(budget())
  expect Layout.from_json(layout.to_json()) == layout

  back = layout.rename_group(["house"], "home").rename_group(["home", "utilities"], "bills")
  expect back == budget() and back.to_json() == budget().to_json()
}

test "a renamed item and group that weigh 0 keep their places" {
  layout = budget().rename_group(["gifts"], "presents").rename_item("tips", "")
  others = budget_items.filter(item => item.id != "tips")
  update = layout.update(others + [Item { id: "", weight: 100, group: ["presents"] }], no_flips)
  expect rects_in(update.layout)
    == rects_in(budget().update(others + filed([("gifts/tips", 100)]), no_flips).layout)
  expect_all_stay(update)
}

test "a path that the layout doesn't have is refused" {
  path = path_of(each("bills", "tax", "", "home/rent", "home/bills/power", "bills/home"))
  new_name = each("other", "bills", "food")
  expect budget().rename_group(path, new_name) fails :unknown_group(path)
  expect Layout.new(Rect.sized(600, 400), []).rename_group(path, new_name) fails :unknown_group(
    path
  )
}

test "a group can't take another's path, even if they're side by side or one weighs 0" {
  expect rows().rename_group(["top"], "bottom") fails :path_in_use(["bottom"])
  expect budget().rename_group(["home"], "gifts") fails :path_in_use(["gifts"])
  expect budget().rename_group(["gifts"], "food") fails :path_in_use(["food"])
  expect grid(["x/p/a", "x/q/b", "x/r/s/c", "x/d"])
    .rename_group(["x", "p"], "r") fails :path_in_use(["x", "r"])
}

test "a group may take the name that it has, an item's id, or the name of a group elsewhere" {
  expect budget().rename_group(["food"], "food") == budget()
  (path, new_name) = each(("home", "tax"), ("home", "bills"), ("home/bills", "food"))
  expect rects_in(budget().rename_group(path_of(path), new_name)) == rects_in(budget())
}

test "a refusal names what it's about" {
  expect "{RenameError.unknown_group(["home", "tax"])}" == "no group has the path home/tax"
  expect "{RenameError.unknown_group([])}" == "the empty path isn't a group"
  expect "{RenameError.path_in_use(["food"])}" == "another group already has the path food"
  expect "{RenameError.unknown_id("home")}" == "no item has the id home"
  expect "{RenameError.id_in_use("rent")}" == "another item already has the id rent"
}

// A map that has been through an update, in which about a quarter of the items weigh 0.
fn drawn_layout(edit rng: random.Rng, frame: Rect) -> Layout {
  first = shaken(edit rng, [])
  var items = shaken(edit rng, first)
  for at in 1..items.size {
    if rng.below(4) == 0 { items[at].weight = 0 }
  }

  Layout.new(frame, first).update(items).layout
}

// `items` are those of `before`, in the order of its tiles, under their new names.
fn expect_renamed(before: Layout, after: Layout, items: [Item], edit rng: random.Rng) {
  expect items_in(after) == items and rects_in(after) == rects_in(before)
  expect_sound(after, items)
  expect Layout.from_json(after.to_json()) == after

  // Once every item weighs something, this shows where the empty tiles were.
  weights = items.map(_ => random_weight(edit rng))
  options = Options { max_flips: rng.below(3) }
  update = after.update(with_weights(items, weights), options)
  expect_all_stay(update)
  expect rects_in(update.layout)
    == rects_in(before.update(with_weights(items_in(before), weights), options).layout)
}

fn with_weights(items: [Item], weights: [Weight]) -> List<Item> {
  List.filled_by(items.size, at => Item { ..items[at], weight: weights[at] })
}

test "any item may take any id that's free, and nothing else changes" (
  seed: u32,
  frame: Rect,
  text: Text,
) {
  var rng = random.new(seed)
  before = drawn_layout(edit rng, frame)
  items = items_in(before)
  id = items[rng.below(items.size)].id
  for new_id in [text, "{rng.below(20)}"] {
    if new_id != id and items.any(item => item.id == new_id) {
      expect before.rename_item(id, new_id) fails :id_in_use(new_id)
      continue
    }

    after = before.rename_item(id, new_id)
    renamed = items.map(item => if item.id == id { Item { ..item, id: new_id } } else { item })
    expect_renamed(before, after, renamed, edit rng)
    expect after.rename_item(new_id, id) == before
  }
}

test "any group may take any name that's free, and nothing else changes" (
  seed: u32,
  frame: Rect,
  text: Text,
) {
  var rng = random.new(seed)
  before = drawn_layout(edit rng, frame)
  (items, groups) = (items_in(before), before.groups())
  path = rng.choice(groups)?.path else return
  for new_name in [text, "{rng.below(3)}"] {
    new_path = path[..path.size - 1] + [new_name]
    if new_path != path and groups.any(group => group.path == new_path) {
      expect before.rename_group(path, new_name) fails :path_in_use(new_path)
      continue
    }

    after = before.rename_group(path, new_name)
    renamed = items.map(item => if item.group.starts_with(path) {
      Item { ..item, group: new_path + item.group[path.size..] }
    } else {
      item
    })

    expect_renamed(before, after, renamed, edit rng)
    expect after.rename_group(new_path, path[path.size - 1]) == before
  }
}

test "a first layout is still at rest after renamings, though ties went by the old names" (
  seed: u32,
) {
  var rng = random.new(seed)
  items = shaken(edit rng, []).map(item => Item { ..item, weight: 1 + rng.below(2) })
  var layout = Layout.new(Rect.sized(600, 400), items).rename_item("0", "z")
  if layout.groups().first() is some(group) { layout = layout.rename_group(group.path, "z") }
  expect layout.update(items_in(layout)).layout == layout
}
