// An item that weighs 0 can't be seen, so it mustn't decide how the other tiles look.
import treemap { Layout, Options, Rect }
import ./helpers { numbered, ratio }

fn worst_in_sight(layout: Layout) -> F64 {
  ratios = layout.tiles().filter(tile => not tile.rect.is_empty()).map(tile => ratio(tile.rect))
  ratios.max_by(each_ratio => each_ratio) else panic("some tile can be seen")
}

test "an item that weighs nothing doesn't hide how thin a light neighbor is" {
  before = Layout.new(Rect.sized(120, 180), numbered([1, 1, 1, 1]))
  unit = each(100, 1)
  expect worst_in_sight(before.update(numbered([2 * unit, unit, unit, 0])).layout) == 1.5
}

test "a crowd of tiles that are too light to see doesn't prevent a flip" {
  // The two heavy tiles are 50 by 200 in the new frame, and square once their wall is turned.
  items = numbered([1 << 30, 1 << 30] + List.filled(200, each(0, 1)))
  before = Layout.new(Rect.sized(100, 100), items)
  after = before.update(items, Options { frame: Rect.sized(100, 200) }).layout
  expect worst_in_sight(after) == 1.0
}
