// Renaming moves nothing, and what's renamed stays in the next update.
import random
import treemap { Item, Layout, Move, Options, Rect, RenameError, Update, Weight }
import ./helpers { expect_sound, filed, random_weight, rect, rows, shaken }

const no_flips = Options { max_flips: 0 }

const budget_items = filed([
  ("home/rent", 300),
  ("home/bills/power", 60),
  ("home/bills/water", 40),
  ("food/bread", 100),
  ("food/bills/tab", 50),
  ("gifts/tips", 0),
  ("tax", 50),
])

fn budget() -> Layout { Layout.new(Rect.sized(600, 400), budget_items) }

fn items_in(layout: Layout) -> List<Item> { layout.tiles().map(tile => tile.item) }

// Those of the tiles, and then those of the groups.
fn rects_in(layout: Layout) -> List<Rect> {
  layout.tiles().map(tile => tile.rect) + layout.groups().map(group => group.rect)
}

fn expect_all_stay(update: Update) {
  expect update.arrivals.is_empty() and update.departures.is_empty()
  expect update.group_arrivals.is_empty() and update.group_departures.is_empty()
  expect not update.moves.any(move => move.changed_group)
}

test "a renamed item keeps its tile, and stays in an update that uses its new id" {
  before = rows()
  layout = before.rename_item("a", "z")
  expect items_in(layout)
    == filed([("top/z", 40_000), ("top/b", 40_000), ("bottom/c", 40_000), ("bottom/d", 40_000)])
  expect rects_in(layout) == rects_in(before)

  others = filed([("top/b", 1), ("bottom/c", 1), ("bottom/d", 3)])
  update = layout.update(filed([("top/z", 3)]) + others, no_flips)
  expect update.moves[0] == Move { id: "z", from: rect(0, 0, 200, 200), to: rect(0, 0, 300, 200) }
  expect_all_stay(update)

  stale = layout.update(filed([("top/a", 3)]) + others, no_flips)
  expect stale.departures.map(tile => tile.item.id) == ["z"]
  expect stale.arrivals.map(tile => tile.item.id) == ["a"]
  expect items_in(before).map(item => item.id) == ["a", "b", "c", "d"]
}

test "an id that the layout doesn't have is refused" {
  new_id = each("house", "home", "tax")
  expect budget().rename_item("home", new_id) fails :unknown_id("home")
  expect Layout.new(Rect.sized(600, 400), []).rename_item("home", new_id) fails :unknown_id("home")
}

test "an item can't take another's id, even if that one weighs 0" {
  expect budget().rename_item("tax", "rent") fails :id_in_use("rent")
  expect budget().rename_item("tax", "tips") fails :id_in_use("tips")
}

test "an item may take the id that it has, or a group's name" {
  expect budget().rename_item("tax", "tax") == budget()
  expect budget().rename_item("rent", "home").groups() == budget().groups()
}

test "a refusal names what it's about" {
  expect "{RenameError.unknown_id("home")}" == "no item has the id home"
  expect "{RenameError.id_in_use("rent")}" == "another item already has the id rent"
}

// A map that has been through an update, in which about a quarter of the items weigh 0.
fn drawn_layout(edit rng: random.Rng, frame: Rect) -> Layout {
  first = shaken(edit rng, [])
  var items = shaken(edit rng, first)
  for at in 1..items.size {
    if rng.below(4) == 0 { items[at].weight = 0 }
  }

  Layout.new(frame, first).update(items).layout
}

// `items` are those of `before`, in the order of its tiles, under their new names.
fn expect_renamed(before: Layout, after: Layout, items: [Item], edit rng: random.Rng) {
  expect items_in(after) == items and rects_in(after) == rects_in(before)
  expect_sound(after, items)
  expect Layout.from_json(after.to_json()) == after

  // Once every item weighs something, this shows where the empty tiles were.
  weights = items.map(_ => random_weight(edit rng))
  options = Options { max_flips: rng.below(3) }
  update = after.update(reweighed(items, weights), options)
  expect_all_stay(update)
  expect rects_in(update.layout)
    == rects_in(before.update(reweighed(items_in(before), weights), options).layout)
}

fn reweighed(items: [Item], weights: [Weight]) -> List<Item> {
  List.filled_by(items.size, at => Item { ..items[at], weight: weights[at] })
}

test "any item may take any id that's free, and nothing else changes" (
  seed: u32,
  frame: Rect,
  text: Text,
) {
  var rng = random.new(seed)
  before = drawn_layout(edit rng, frame)
  items = items_in(before)
  id = items[rng.below(items.size)].id
  for new_id in [text, "{rng.below(20)}"] {
    if new_id != id and items.any(item => item.id == new_id) {
      expect before.rename_item(id, new_id) fails :id_in_use(new_id)
      continue
    }

    after = before.rename_item(id, new_id)
    renamed = items.map(item => if item.id == id { Item { ..item, id: new_id } } else { item })
    expect_renamed(before, after, renamed, edit rng)
    expect after.rename_item(new_id, id) == before
  }
}
