// A treemap that stays recognizable while its weights change and its items come and go.

pub module

import ./core/arrange { arrange, heaviest_first }
import ./core/geometry { Room }
import ./core/reweigh { reweigh }
import ./core/tree { Node }

// A whole number from 0 to 1,000,000. For fractions of a pixel, scale the frame up.
pub type Coordinate = geometry.Coordinate

// A whole number that isn't negative, such as cents or bytes.
pub type Weight = geometry.Weight

pub type Rect = geometry.Rect
pub type Item = tree.Item
pub type Tile = tree.Tile

pub type ItemError = duplicate_id(Text) | no_weight | too_much_weight | unknown_id(Text)

ItemError is Shown {
  fn text(self) -> Text {
    match self {
      :duplicate_id(id) => "more than one item has the id {id}"
      :no_weight => "every weight is 0, so no tile can cover the frame"
      :too_much_weight => "the weights add up to more than an Int holds"
      :unknown_id(id) => "the layout has no tile for {id}"
    }
  }
}

// A frame that's divided among items. It never changes, and a copy shares its memory.
pub type Layout { pub readonly frame: Rect, root: Node? }

pub data Options {
  // A new frame to stretch the layout to, as when a window is resized.
  frame: Rect? = none,
}

pub data Update { layout: Layout }

// Makes a first layout. With no items, it has no tiles.
pub fn Layout.new(frame: Rect, items: [Item]) -> Layout fails ItemError {
  _ = weights_by_id(items)
  if items.is_empty() { return Layout { frame, root: none } }

  Layout { frame, root: arrange(heaviest_first(copy items), Room.of(frame)) }
}

// One tile for each item. A tile whose item weighs little or nothing may be empty.
pub fn Layout.tiles(self) -> List<Tile> {
  root = @root else return []
  root.tiles(Room.of(@frame))
}

// Returns the layout for `items`, which lists everything that's to be shown, in any order.
pub fn Layout.update(self, items: [Item], options: Options = Options {}) -> Update fails ItemError {
  frame = options.frame else @frame
  var unplaced = weights_by_id(items)
  root = if @root is some(previous) { reweigh(previous, edit unplaced) } else { none }
  for id, _ in unplaced { fail :unknown_id(id) }

  Update { layout: Layout { frame, root } }
}

fn weights_by_id(items: [Item]) -> Map<Text, Weight> fails ItemError {
  var weights = Map<Text, Weight>(), total = 0
  for item in items {
    if weights.has(item.id) { fail :duplicate_id(item.id) }
    weights[item.id] = item.weight
    total = total.checked_add(item.weight) else fail :too_much_weight
  }

  if total == 0 and not items.is_empty() { fail :no_weight }
  weights
}
