// A panel has no size until it's shown, so a map may be made, or get newcomers, in an empty frame.
import treemap { Layout, Options, Rect }
import ./helpers { numbered }

const square = Rect.sized(1000, 1000)
const shown = Options { max_flips: 0, frame: square }

test "equal items that are laid out while hidden are squares once they're shown" {
  items = numbered(List.filled(16, 1))
  hidden = Layout.new(each(Rect.sized(0, 0), Rect.sized(800, 0), Rect.sized(0, 600)), items)
  tiles = hidden.update(items, shown).layout.tiles()
  expect tiles.all(tile => tile.rect.width() == 250 and tile.rect.height() == 250)
}

test "newcomers that arrive while the map is hidden get the places that they would have had" {
  items = numbered(List.filled(64, 1))
  first = Layout.new(square, items[..4])
  hidden = first.update(items, Options { frame: Rect.sized(0, 0) })
  expect hidden.flips.is_empty()
  expect hidden.layout.tiles().count(tile => tile.rect.is_empty()) == 64
  expect hidden.layout.update(items, shown).layout.tiles()
    == first.update(items, shown).layout.tiles()
}
