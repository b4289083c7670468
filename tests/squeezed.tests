// Tiles that are squeezed well under one unit wide are empty, and flips bring them back.
import treemap { Item, Layout, Options, Placement, Rect }
import ./helpers { numbered, rect }

const opened = Options { max_flips: 1_000_000, frame: Rect.sized(1600, 900) }

fn expect_all_show(squeezed: Layout, items: [Item], options: Options) {
  layout = squeezed.update(items, options).layout
  expect layout.tiles().count(tile => tile.rect.is_empty()) == 0
  expect layout.update(items, options).flips.is_empty()
}

// Side by side, and each one unit wide.
fn strips(count: Size) -> Layout {
  Layout.adopt(
    Rect.sized(count, 900),
    List.filled_by(count, at => Placement { id: "{at}", rect: rect(at, 0, at + 1, 900) }),
  )
}

test "every tile shows once a panel that was one unit wide has opened" {
  items = numbered(List.filled(5000, 1))
  expect_all_show(Layout.new(Rect.sized(1, 900), items), items, opened)
}

test "every strip shows in a frame that's far too narrow for them side by side" {
  expect_all_show(strips(10_000), numbered(List.filled(10_000, 1)), opened)
}
