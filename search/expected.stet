// Guesses at how things that can't be seen yet will turn out, so that they can be placed for later.
import ../core/geometry { Rect, Weight }
import ../core/item_list { Item }
import ../core/tree { Node, join }
import ../laws/places { uses_of }
import ../laws/sliding { has_same_walls }

// An empty frame is usually a panel that hasn't been shown yet.
pub fn expected_frame(frame: Rect) -> Rect {
  if frame.is_empty() { Rect.sized(1000, 1000) } else { frame }
}

// An item that weighs 0 is expected to weigh the mean of those that weigh something.
//
// That mean may be a fraction, and the new total may not fit in an Int. So every expected weight is
// multiplied by `scale`, which keeps it within `most`.
pub type Forecast { pub readonly mean: F64, scale: F64, pub readonly most: Weight } where most >= 1

pub fn Forecast.new(items: [Item]) -> Forecast {
  proved require 0 < items.sum(item => item.weight) <= Int.max_value()
  claim items.size * result.most <= Int.max_value()

  mean = F64(items.sum(item => item.weight)) / F64(items.count(item => item.weight > 0))
  heaviest = items.max_by(item => item.weight) else never
  most = Int.max_value() / items.size

  // A power of two changes no rounding, so ties fall as they would with the real weights.
  scale = (2.0).pow((F64(most) / F64(heaviest.weight)).log2().floor() - 1.0)
  Forecast { mean, scale, most }
}

pub fn Forecast.for_item(self, item: Item) -> Item {
  claim result.id == item.id and result.group == item.group and result.weight <= @most

  weight = if item.weight == 0 { @mean } else { F64(item.weight) }
  Item { ..item, weight: (weight * @scale).to_int_clamped(1, @most) }
}

pub fn Forecast.for_map(self, node: Node) -> Node {
  proved require node.tile_count() * @most <= Int.max_value()
  claim has_same_walls(node, result) and result.depth() == node.depth()
  claim result.weight() <= node.tile_count() * @most
  claim every id: Text { uses_of(result, id) == uses_of(node, id) }

  match node {
    :leaf(item) => :leaf(@for_item(item))
    :wall(wall) => join(wall.axis, @for_map(wall.first), @for_map(wall.second))
  }
}
