// What a caller asks to have shown, and the checks on it.
import json { Json }
import ./geometry { Weight }
import ./group_path { GroupPath, max_names }

pub data Item { id: Text, weight: Weight, group: GroupPath = [] }

// An item that's in no group is saved as it was before there were groups.
pub Item is Json { omits_defaults = true }

pub type ItemError = duplicate_id(Text) | no_weight | too_much_weight | long_path(Text)

ItemError is Shown {
  fn text(self) -> Text {
    match self {
      :duplicate_id(id) => "more than one item has the id {id}"
      :no_weight => "every weight is 0, so no tile can cover the frame"
      :too_much_weight => "the weights add up to more than an Int holds"
      :long_path(id) => "the group of the item {id} has a path of over {max_names} names"
    }
  }
}

// No two items share an id, no path has over 100 names, and their total weight is above 0 and fits
// in an Int.
pub spec fn can_be_shown(items: [Item]) -> Bool {
  (every i in 0..items.size {
    every j in 0..i { items[i].id != items[j].id }
  })
    and (every item in items { item.group.size <= 100 })
    and (items.size == 0 or 0 < items.sum(item => item.weight) <= Int.max_value())
}

// 1 if the item is among the weights, and otherwise 0.
pub spec fn times_listed(weights: Map<Text, Weight>, item: Item) -> Int {
  Int(weights.get(item.id) == item.weight)
}

pub fn weights_by_id(items: [Item]) -> Map<Text, Weight> fails ItemError {
  claim succeeds == can_be_shown(items)
  claim if succeeds {
    every item: Item { times_listed(result, item) == items.count_of(item) }
  }

  claim if succeeds {
    every id: Text { Int(result.has(id)) == items.count(item => item.id == id) }
  }

  claim if succeeds {
    result.size == items.size and result.values().sum() == items.sum(item => item.weight)
  }

  var weights = Map<Text, Weight>(), total = 0
  for done, item in items {
    invariant every id: Text {
      Int(weights.has(id)) == items[..done].count(other => other.id == id)
    }

    invariant every other: Item {
      times_listed(weights, other) == items[..done].count_of(other)
    }

    invariant weights.size == done and weights.values().sum() == total
    invariant total == items[..done].sum(other => other.weight)

    if weights.has(item.id) { fail :duplicate_id(item.id) }
    if item.group.size > max_names { fail :long_path(item.id) }

    weights[item.id] = item.weight
    total = total.checked_add(item.weight) else fail :too_much_weight
  }

  if total == 0 and not items.is_empty() { fail :no_weight }
  weights
}

pub fn items_of(weights: Map<Text, Weight>) -> List<Item> {
  claim every item: Item { result.count_of(item) == times_listed(weights, item) }
  claim result.size == weights.size and result.sum(item => item.weight) == weights.values().sum()

  weights.map((id, weight) => Item { id, weight })
}
