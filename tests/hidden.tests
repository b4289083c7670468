// A panel has no size until it's shown, so a map may be made, or get newcomers, in an empty frame.
import treemap { Item, Layout, Options, Rect }
import ./helpers { expect_sound, numbered }

const square = Rect.sized(1000, 1000)
const shown = Options { max_flips: 0, frame: square }

test "equal items that are laid out while hidden are squares once they're shown" {
  items = numbered(List.filled(16, 1))
  hidden = Layout.new(each(Rect.sized(0, 0), Rect.sized(800, 0), Rect.sized(0, 600)), items)
  tiles = hidden.update(items, shown).layout.tiles()
  expect tiles.all(tile => tile.rect.width() == 250 and tile.rect.height() == 250)
}

test "newcomers that arrive while the map is hidden get the places that they would have had" {
  items = numbered(List.filled(64, 1))
  first = Layout.new(square, items[..4])
  hidden = first.update(items, Options { frame: Rect.sized(0, 0) })
  expect hidden.flips.is_empty()
  expect hidden.layout.tiles().count(tile => tile.rect.is_empty()) == 64
  expect hidden.layout.update(items, shown).layout.tiles()
    == first.update(items, shown).layout.tiles()
}

// Few ids, so that items often stay, leave and come back.
type Id = Int where 0 <= it < 20

// Half of the items weigh 0, but never the first.
fn items_from(weights: Map<Id, u16?>) -> List<Item> {
  var items = weights.map((id, weight) => Item { id: "{id}", weight: weight else 0 })
  if not items.is_empty() { items[0].weight += 1 }
  items
}

test "whatever happens in an empty frame happens as it would in a square one, with no flips" (
  outline: Rect,
  first: Map<Id, u16?>,
  updates: List<Map<Id, u16?>>,
) {
  frame = each(Rect { ..outline, right: outline.left }, Rect { ..outline, bottom: outline.top })
  var items = items_from(first)
  var hidden = Layout.new(frame, items), in_square = Layout.new(square, items)
  expect_sound(hidden, items)
  expect hidden.update(items, shown).layout.tiles() == in_square.tiles()
  for weights in updates {
    items = items_from(weights)
    update = hidden.update(items)
    (hidden, in_square) = (update.layout, in_square.update(items, shown).layout)
    expect update.flips.is_empty() and hidden.frame == frame
    expect_sound(hidden, items)
    expect hidden.update(items, shown).layout.tiles() == in_square.tiles()
  }
}
