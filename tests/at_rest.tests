// A first layout is at rest: if nothing changes, the next update has nothing to do.
import random
import treemap { Item, Layout, Options, Placement, Rect }
import ./helpers {
  Tenths, expect_sound, from_tenths, items_of, no_flips, numbered, random_items, ratio, rect,
  rect_of,
}
import ./save_text { horizontal_wall, part_for, save_text, vertical_wall }

const frame = Rect.sized(600, 400)

// Halving the weight leaves c 333 by 80, which one flip improves.
const uneven = items_of([("a", 4), ("b", 4), ("c", 1)])

test "a new map doesn't jump when it's updated with the same items" {
  first = Layout.new(frame, uneven)
  expect first.tiles().all(tile => ratio(tile.rect) <= 3.4)

  update = first.update(uneven)
  expect update.flips.is_empty() and update.moves.map(move => move.distance()) == [0.0, 0.0, 0.0]
}

test "a first layout is at rest only by the default options, and a higher good_enough may flip it" {
  items = items_of([("a", 50), ("b", 50), ("c", 2)])
  first = Layout.new(frame, items)
  expect rect_of(first, "c") == rect(294, 385, 600, 400) and first.update(items).flips.is_empty()

  update = first.update(items, Options { good_enough: 4.0 })
  expect update.flips.size == 1
  expect rect_of(update.layout, "b") == rect(0, 0, 600, 196)
  expect rect_of(update.layout, "a") == rect(0, 196, 577, 400)
  expect rect_of(update.layout, "c") == rect(577, 196, 600, 400)
}

test "newcomers that replace every item are at rest, even if no flips are allowed" {
  update = Layout.new(frame, items_of([("x", 1)])).update(uneven, no_flips)
  expect update.layout.tiles() == Layout.new(frame, uneven).tiles()
  expect update.arrivals.size == 3 and update.departures.size == 1
  expect update.moves.is_empty() and update.flips.is_empty()
  expect update.layout.update(uneven).flips.is_empty()
}

test "an adopted map is left as it's given, though the next update flips it" {
  placements = [
    Placement { id: "a", rect: rect(0, 0, 267, 400) },
    Placement { id: "b", rect: rect(267, 0, 600, 320) },
    Placement { id: "c", rect: rect(267, 320, 600, 400) },
  ]
  adopted = Layout.adopt(frame, placements)
  expect adopted.tiles().map(tile => Placement { id: tile.item.id, rect: tile.rect }) == placements
  expect adopted.update(uneven).flips.size == 1
}

test "a saved map is restored as it was, though the next update flips it" {
  // An earlier version saved this as its first layout of these items.
  text = save_text(frame, uneven.map(part_for) + [horizontal_wall, vertical_wall])
  restored = Layout.from_json(text)
  expect restored.to_json() == text and rect_of(restored, "c") == rect(267, 320, 600, 400)
  expect restored.update(uneven).flips.size == 1
}

fn expect_at_rest(layout: Layout, items: [Item]) {
  expect_sound(layout, items)
  update = layout.update(items.reversed())
  expect update.flips.is_empty() and update.layout.tiles() == layout.tiles()
}

// From 1 to 200 items, whose weights may be alike or far apart. Some lists have many that weigh 0.
fn drawn_items(edit rng: random.Rng) -> List<Item> {
  (spread, weightless_tenths) = (1 + rng.below(24), max(rng.below(16) - 7, 0))
  numbered(List.filled_by(1 + rng.below(1 + rng.below(200)), at => {
    is_weightless = at > 0 and rng.below(10) < weightless_tenths
    if is_weightless { 0 } else { (1 + rng.below(9)) << rng.below(spread) }
  }))
}

test "any first layout is at rest, in any frame" (seed: u32, drawn: Rect) {
  var rng = random.new(seed)
  items = drawn_items(edit rng)
  small = Rect.sized(1 + rng.below(60), 1 + rng.below(60))
  for bounds in [drawn, small, Rect.sized(1600, 900)] {
    expect_at_rest(Layout.new(bounds, items), items)
  }
}

test "if nothing stays, any options give the same first layout, and no flips" (
  seed: u32,
  max_flips: u8,
  tenths: Tenths,
  new_frame: Rect?,
) {
  var rng = random.new(seed)
  gone = random_items(edit rng, rng.below(4)).map(item => Item { ..item, id: "gone {item.id}" })
  items = drawn_items(edit rng)
  options = Options { max_flips, good_enough: from_tenths(tenths), frame: new_frame }
  update = Layout.new(frame, gone).update(items, options)
  expect update.flips.is_empty()
  expect update.layout.to_json() == Layout.new(new_frame else frame, items).to_json()
}
