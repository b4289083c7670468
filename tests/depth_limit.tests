// Walls may nest 50,000 deep, and an adopted map's rooms 4,096 deep. small_stack.tests has the
// depth that's safe in a browser.
import treemap { BadSave, Item, Layout, Options, Rect }
import ./helpers { filed, items_in, items_of, named, no_flips, numbered, staircase }
import ./save_text { horizontal_wall, row_parts, save_text, vertical_wall }

const small = Rect.sized(4, 2)

test "the deepest map that's allowed can be updated, and a deeper one is refused" {
  frame = Rect.sized(6000, 6000)
  layout = Layout.adopt(frame, named(staircase(4096, 6000)))
  expect layout.update(numbered(List.filled(4097, 1)), Options { max_flips: 1 }).moves.size == 4096
  expect Layout.adopt(frame, named(staircase(4097, 6000))) fails :too_deep
}

fn row(walls: Size) -> Text {
  save_text(small, row_parts(numbered(List.filled(walls + 1, 1))))
}

test "the deepest save that's allowed can be updated, and a deeper one is refused" {
  set_time_limit(120s)
  layout = Layout.from_json(row(50_000))
  expect layout.update(numbered(List.filled(50_002, 1))).moves.size == 50_001
  expect Layout.from_json(row(50_001)) fails BadSave { reason: "its walls nest over 50000 deep" }
}

test "the deepest map can still be restored after newcomers have split its deepest tiles" {
  set_time_limit(120s)

  // The last tiles of the row are its deepest, and they're its lightest and its heaviest.
  stayers = List.filled(49_980, 2) + [1] + List.filled(20, 3)
  items = numbered(List.filled_by(50_041, at => stayers.get(at) else (1 << (at - 49_990))))
  layout = Layout.from_json(row(50_000)).update(items, no_flips).layout
  expect Layout.from_json(layout.to_json()).tiles() == layout.tiles()
}

test "the deepest map can still be restored after an update that may flip" {
  set_time_limit(120s)

  // A thin column stands beside two wide rows, and would be squarer beside the upper one. But then
  // the weightless tiles that hang from the column would be one wall deeper.
  column = items_of([("0", 1)]) + List.filled_by(49_999, at => Item { id: "{at + 3}", weight: 0 })
  rows = row_parts(items_of([("1", 4), ("2", 15)]), horizontal_wall)
  before = Layout.from_json(save_text(small, row_parts(column) + rows + [vertical_wall]))
  layout = before.update(items_in(before), Options { frame: Rect.sized(100, 100) }).layout

  expect Layout.from_json(layout.to_json()).tiles() == layout.tiles()
}

test "the deepest map can still be restored after newcomers that weigh 0 have found places" {
  set_time_limit(120s)

  // Only the row's deepest tiles are heavy enough to suit a newcomer of the mean weight.
  items = numbered(List.filled(49_980, 1) + List.filled(21, 1 << 40) + List.filled(500, 0))
  layout = Layout.from_json(row(50_000)).update(items, no_flips).layout
  expect Layout.from_json(layout.to_json()).tiles() == layout.tiles()
}

// A row of tiles in no group, and then these ones. Each has one more wall around it than the one
// before, except the last, which is `spare` levels from the limit.
fn deep_row(last: [Item], spare: Size) -> (Layout, List<Item>) {
  items = numbered(List.filled(50_001 - spare - last.size, 1)) + last
  (Layout.from_json(save_text(Rect.sized(900, 600), row_parts(items))), items)
}

fn expect_fits(layout: Layout, items: [Item]) {
  after = layout.update(items, no_flips).layout
  expect after.tiles().size == items.size
  expect Layout.from_json(after.to_json()).groups() == after.groups()
}

// A newcomer has to go in its own group, however deep that lies.
test "a newcomer is refused if its group is already as deep as a map may be" {
  set_time_limit(120s)
  (layout, items) = deep_row(filed([("g/a", 1)]), 0)
  expect layout.update(items + filed([("g/b", each(0, 1))])) fails :too_deep
}

test "the deepest group may have its one item replaced, and others may go elsewhere" {
  set_time_limit(120s)
  (layout, items) = deep_row(filed([("g/a", 1 << 40)]), 0)
  expect_fits(
    layout,
    items[..50_000] + filed([("g/inner/b", 1 << 40), ("h/c", 1 << 40), ("d", 1 << 40)]),
  )
}

test "a deep group takes as many newcomers as any arrangement has room for" {
  set_time_limit(120s)
  (layout, items) = deep_row(filed([("g/a", 1)]), 3)

  // Three levels hold eight tiles, if the group of three shares a half with nothing else.
  fitting = filed([("g/x/p", 1), ("g/x/q", 40), ("g/x/r", 0), ("g/b", 9), ("g/c", 900), ("g/d", 0)])
  expect_fits(layout, items + fitting)
  expect layout.update(items + fitting + filed([("g/e", 1)])) fails :too_deep
}

test "a newcomer takes a shallow member of its group if the one that suits it is too deep" {
  set_time_limit(120s)
  (layout, items) = deep_row(filed([("g/a", 1), ("g/b", 1 << 30), ("g/c", 1 << 30)]), 0)
  expect_fits(layout, items + filed([("g/d", 1 << 30)]))
}

test "the deepest tile and group may be renamed" {
  set_time_limit(120s)
  (layout, items) = deep_row(filed([("g/a", 1)]), 0)
  renamed = layout.rename_item("a", "b").rename_group(["g"], "h")
  expect renamed.tiles().map(tile => tile.item) == items[..50_000] + filed([("h/b", 1)])
  expect renamed.tiles().map(tile => tile.rect) == layout.tiles().map(tile => tile.rect)
}
