// A newcomer has to go in its own group, however deep that lies.
import treemap { Item, Layout, Rect }
import ./helpers { filed, no_flips, numbered }
import ./save_text { row_parts, save_text }

// A row of tiles in no group, and then these ones. Each has one more wall around it than the one
// before, except the last, which is `spare` levels from the limit.
fn deep_row(last: [Item], spare: Size) -> (Layout, List<Item>) {
  items = numbered(List.filled(50_001 - spare - last.size, 1)) + last
  (Layout.from_json(save_text(Rect.sized(900, 600), row_parts(items))), items)
}

fn expect_fits(layout: Layout, items: [Item]) {
  after = layout.update(items, no_flips).layout
  expect after.tiles().size == items.size
  expect Layout.from_json(after.to_json()).groups() == after.groups()
}

test "a newcomer is refused if its group is already as deep as a map may be" {
  set_time_limit(120s)
  (layout, items) = deep_row(filed([("g/a", 1)]), 0)
  expect layout.update(items + filed([("g/b", each(0, 1))])) fails :too_deep
}

test "the deepest group may have its one item replaced, and others may go elsewhere" {
  set_time_limit(120s)
  (layout, items) = deep_row(filed([("g/a", 1 << 40)]), 0)
  expect_fits(
    layout,
    items[..50_000] + filed([("g/inner/b", 1 << 40), ("h/c", 1 << 40), ("d", 1 << 40)]),
  )
}

test "a deep group takes as many newcomers as any arrangement has room for" {
  set_time_limit(120s)
  (layout, items) = deep_row(filed([("g/a", 1)]), 3)

  // Three levels hold eight tiles, if the group of three shares a half with nothing else.
  fitting = filed([("g/x/p", 1), ("g/x/q", 40), ("g/x/r", 0), ("g/b", 9), ("g/c", 900), ("g/d", 0)])
  expect_fits(layout, items + fitting)
  expect layout.update(items + fitting + filed([("g/e", 1)])) fails :too_deep
}

test "a newcomer takes a shallow member of its group if the one that suits it is too deep" {
  set_time_limit(120s)
  (layout, items) = deep_row(filed([("g/a", 1), ("g/b", 1 << 30), ("g/c", 1 << 30)]), 0)
  expect_fits(layout, items + filed([("g/d", 1 << 30)]))
}

test "the deepest tile and group may be renamed" {
  set_time_limit(120s)
  (layout, items) = deep_row(filed([("g/a", 1)]), 0)
  renamed = layout.rename_item("a", "b").rename_group(["g"], "h")
  expect renamed.tiles().map(tile => tile.item) == items[..50_000] + filed([("h/b", 1)])
  expect renamed.tiles().map(tile => tile.rect) == layout.tiles().map(tile => tile.rect)
}
