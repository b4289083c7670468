// An item that weighs 0 can't be seen, so it mustn't decide how the other tiles look. It's placed
// for the day when it weighs something.
import random
import treemap { Item, Layout, Options, Rect }
import ./helpers {
  expect_sound, median_ratio, no_flips, numbered, random_items, ratio, screen, weighted_tiles,
}

fn worst_shown(layout: Layout) -> F64 {
  ratios = layout.tiles().filter(tile => not tile.rect.is_empty()).map(tile => ratio(tile.rect))
  ratios.max_by(each_ratio => each_ratio) else panic("some tile can be seen")
}

test "an item that weighs nothing doesn't hide how thin a light neighbor is" {
  before = Layout.new(Rect.sized(120, 180), numbered([1, 1, 1, 1]))
  unit = each(100, 1)
  expect worst_shown(before.update(numbered([2 * unit, unit, unit, 0])).layout) == 1.5
}

test "a crowd of tiles that are too light to see doesn't prevent a flip" {
  // The two heavy tiles are 50 by 200 in the new frame, and square once their wall is turned.
  items = numbered([1 << 30, 1 << 30] + List.filled(200, each(0, 1)))
  before = Layout.new(Rect.sized(100, 100), items)
  after = before.update(items, Options { frame: Rect.sized(100, 200) }).layout
  expect worst_shown(after) == 1.0
}

// Weights from 0 to 3, as counts of things often are.
fn small_counts(edit rng: random.Rng, count: Size) -> List<Item> {
  numbered([1] + List.filled_by(count - 1, _ => rng.below(4)))
}

fn weightless(count: Size) -> List<Item> {
  List.filled_by(count, at => Item { id: "weightless {at}", weight: 0 })
}

fn expect_unnoticed(seed: u32, crowd: Size) {
  var rng = random.new(seed)
  before = Layout.new(Rect.sized(1600, 900), random_items(edit rng, 20))
  items = small_counts(edit rng, 30).filter(item => item.weight > 0)
  options = Options { max_flips: 20 }
  expect weighted_tiles(before.update(items + weightless(crowd), options).layout)
    == before.update(items, options).layout.tiles()
}

test "newcomers that weigh nothing change nothing that can be seen" (seed: u32, crowd: u8) {
  expect_unnoticed(seed, crowd)
}

test "a newcomer that weighs nothing doesn't tip a tie between two flips" {
  expect_unnoticed(2_312_844_076, 1)
}

test "the unit of the weights makes no difference to the flips" (seed: u32) {
  var rng = random.new(seed)
  before = Layout.new(Rect.sized(1600, 900), random_items(edit rng, 30))
  kilobytes = small_counts(edit rng, 30)
  bytes = kilobytes.map(item => Item { ..item, weight: item.weight * 1024 })
  options = Options { max_flips: 20 }
  expect weighted_tiles(before.update(kilobytes, options).layout).map(tile => tile.rect)
    == weighted_tiles(before.update(bytes, options).layout).map(tile => tile.rect)
}

test "newcomers that start at 0 have fair shapes once they weigh what the others do" {
  before = Layout.new(screen, numbered(List.filled(50, 100)))
  update = before.update(numbered(List.filled(50, 100) + List.filled(50, 0)), no_flips)
  expect update.moves.count(move => move.from == move.to) == 50
  expect update.arrivals.count(tile => tile.rect.is_empty()) == 50
  expect median_ratio(update.layout.update(numbered(List.filled(100, 100)), no_flips).layout) <= 3.0
}

test "items that start at 0 in a first layout have fair shapes once they weigh what the others do" {
  first = Layout.new(screen, numbered(List.filled(10, 100) + List.filled(40, 0)))
  expect weighted_tiles(first) == Layout.new(screen, numbered(List.filled(10, 100))).tiles()
  expect median_ratio(first.update(numbered(List.filled(50, 100)), no_flips).layout) <= 3.0
}

test "items that weigh nothing change nothing that can be seen in a first layout" (
  seed: u32,
  frame: Rect,
  crowd: u8,
) {
  var rng = random.new(seed)
  count = 1 + rng.below(40)
  items = each(random_items(edit rng, count), small_counts(edit rng, count))
  expect weighted_tiles(Layout.new(frame, items + weightless(crowd)))
    == Layout.new(frame, items.filter(item => item.weight > 0)).tiles()
}

// What the items weigh if the guess comes true. It's in sixteenths, so the mean is a whole number
// if 1, 2, 4, 8 or 16 of them weigh something.
fn as_guessed(items: [Item]) -> List<Item> {
  mean = 16 * items.sum(item => item.weight) / items.count(item => item.weight > 0)
  items.map(item => Item { ..item, weight: if item.weight == 0 { mean } else { 16 * item.weight } })
}

test "an item that starts at 0 gets the place that it would have got with the mean weight" (
  seed: u32,
  frame: Rect,
  crowd: u8,
) {
  var rng = random.new(seed)

  // Anything may come or go in the same update, and earlier items may weigh 0 too.
  earlier = weightless(rng.below(crowd + 1))
  before = Layout.new(frame, each([], random_items(edit rng, 1 + rng.below(20)) + earlier))
  heaviest = each(3, 10_000)
  weighty = numbered(List.filled_by(1 << rng.below(5), _ => 1 + rng.below(heaviest)))
  items = weighty + weightless(crowd)

  placed = before.update(items, no_flips).layout
  stayers = if before.tiles().is_empty() { [] } else { earlier }
  waiting = before.update(weighty + stayers, no_flips).layout
  expect placed.update(as_guessed(items), no_flips).layout.tiles()
    == waiting.update(as_guessed(items), no_flips).layout.tiles()
}

test "items that start at 0 one at a time spread out, even if the guess wouldn't fit in an Int" {
  weighty = numbered(List.filled(10, each(1, Int.max_value() / 10)))
  var layout = Layout.new(screen, weighty)
  for count in 1..=90 { layout = layout.update(weighty + weightless(count)).layout }
  expect_sound(layout, weighty + weightless(90))

  grown = (weighty + weightless(90)).map(item => Item { ..item, weight: 1 })
  expect median_ratio(layout.update(grown, no_flips).layout) <= 3.0
}
