// Tiles that are squeezed well under one unit wide are empty, and flips bring them back.
import random
import treemap { Item, Layout, Options, Placement, Rect }
import ./helpers { numbered, rect }

const opened = Options { max_flips: 1_000_000, frame: Rect.sized(1600, 900) }

fn expect_all_show(squeezed: Layout, items: [Item], options: Options) {
  layout = squeezed.update(items, options).layout
  expect layout.tiles().count(tile => tile.rect.is_empty()) == 0
  expect layout.update(items, options).flips.is_empty()
}

// Side by side, and each one unit wide.
fn strips(count: Size) -> Layout {
  Layout.adopt(
    Rect.sized(count, 900),
    List.filled_by(count, at => Placement { id: "{at}", rect: rect(at, 0, at + 1, 900) }),
  )
}

test "every tile shows once a panel that was one unit wide has opened" {
  items = numbered(List.filled(5000, 1))
  expect_all_show(Layout.new(Rect.sized(1, 900), items), items, opened)
}

test "every strip shows in a frame that's far too narrow for them side by side" {
  expect_all_show(strips(10_000), numbered(List.filled(10_000, 1)), opened)
}

test "tiles that are owed plenty all come back, however they were squeezed" (seed: u32) {
  set_time_limit(120s)
  var rng = random.new(seed)
  (count, spread, group_size) = (100 + rng.below(500), 1 + rng.below(4), 1 + rng.below(50))
  var items = numbered(List.filled_by(count, _ => 1 + rng.below(spread)))
  long = 1000 << rng.below(10)
  squeezed = match rng.below(4) {
    0 => strips(count)
    1 => Layout.new(Rect.sized(1, long), items)
    2 => Layout.new(Rect.sized(long, 1), items)
    else => {
      for at in 0..count { items[at].group = ["{at / group_size}"] }
      Layout.new(Rect.sized(1, long), items)
    }
  }

  // The lightest tile is owed 20 square units, in a frame that may be far from square.
  (area, width) = (20 * items.sum(item => item.weight), 10 + rng.below(300))
  expect_all_show(squeezed, items, Options {
    ..opened,
    frame: Rect.sized(width, area.ceil_div(width)),
  })
}
