// What a caller asks to have shown, and the checks on it.
import ./geometry { Weight }

pub data Item { id: Text, weight: Weight }

pub type ItemError = duplicate_id(Text) | no_weight | too_much_weight

ItemError is Shown {
  fn text(self) -> Text {
    match self {
      :duplicate_id(id) => "more than one item has the id {id}"
      :no_weight => "every weight is 0, so no tile can cover the frame"
      :too_much_weight => "the weights add up to more than an Int holds"
    }
  }
}

pub fn weights_by_id(items: [Item]) -> Map<Text, Weight> fails ItemError {
  var weights = Map<Text, Weight>(), total = 0
  for item in items {
    if weights.has(item.id) { fail :duplicate_id(item.id) }
    weights[item.id] = item.weight
    total = total.checked_add(item.weight) else fail :too_much_weight
  }

  if total == 0 and not items.is_empty() { fail :no_weight }
  weights
}
