// What a caller asks to have shown, and the checks on it.
import json { Json }
import ./geometry { Weight }
import ./group_path { GroupPath, max_names }
import ./tree { deepest_map }

pub data Item { id: Text, weight: Weight, group: GroupPath = [] }

// An item that's in no group is saved as it was before there were groups.
pub Item is Json { omits_defaults = true }

// The rest of an item, for keeping under its id.
pub data Listing { weight: Weight, group: GroupPath }

pub type Listings = Map<Text, Listing>

pub type ItemError = duplicate_id(Text) | no_weight | too_much_weight | long_path(Text) | too_deep

ItemError is Shown {
  fn text(self) -> Text {
    match self {
      :duplicate_id(id) => "more than one item has the id {id}"
      :no_weight => "every weight is 0, so no tile can cover the frame"
      :too_much_weight => "the weights add up to more than an Int holds"
      :long_path(id) => "the group of the item {id} has a path of over {max_names} names"
      :too_deep => "the groups leave no way to keep the walls from nesting over {deepest_map} deep"
    }
  }
}

// No two items share an id, no path has over 100 names, and their total weight is above 0 and fits
// in an Int.
pub spec fn can_be_shown(items: [Item]) -> Bool {
  (every i in 0..items.size {
    every j in 0..i { items[i].id != items[j].id }
  })
    and (every item in items { item.group.size <= 100 })
    and (items.size == 0 or 0 < items.sum(item => item.weight) <= Int.max_value())
}

// 1 if the item is among the listings, and otherwise 0.
pub spec fn times_listed(listings: Listings, item: Item) -> Int {
  Int(
    listings.get(item.id) is some(listing)
      and listing.weight == item.weight
      and listing.group == item.group
  )
}

pub spec fn listed_weight(listings: Listings) -> Int {
  listings.values().sum(listing => listing.weight)
}

// The item, if there is one, is all that has been taken out of the listings.
pub spec fn is_taken(taken: Item?, before: Listings, after: Listings) -> Bool {
  (every id: Text {
    after.get(id) == if taken?.id == id { none } else { before.get(id) }
  })
    and (if taken is some(item) { times_listed(before, item) == 1 })
    and listed_weight(after) + (taken?.weight else 0) == listed_weight(before)
    and after.size + Int(taken is not none) == before.size
}

pub fn by_id(items: [Item]) -> Listings fails ItemError {
  claim succeeds == can_be_shown(items)
  claim if succeeds {
    every item: Item { times_listed(result, item) == items.count_of(item) }
  }

  claim if succeeds {
    every id: Text { Int(result.has(id)) == items.count(item => item.id == id) }
  }

  claim if succeeds {
    result.size == items.size and listed_weight(result) == items.sum(item => item.weight)
  }

  var listings = Listings(), total = 0
  listings.reserve(items.size)
  for done, item in items {
    invariant every id: Text {
      Int(listings.has(id)) == items[..done].count(other => other.id == id)
    }

    invariant every other: Item {
      times_listed(listings, other) == items[..done].count_of(other)
    }

    invariant listings.size == done and listed_weight(listings) == total
    invariant total == items[..done].sum(other => other.weight)

    if listings.has(item.id) { fail :duplicate_id(item.id) }
    if item.group.size > max_names { fail :long_path(item.id) }

    listings[item.id] = Listing { weight: item.weight, group: item.group }
    total = total.checked_add(item.weight) else fail :too_much_weight
  }

  if total == 0 and not items.is_empty() { fail :no_weight }
  listings
}

pub fn items_of(listings: Listings) -> List<Item> {
  claim every item: Item { result.count_of(item) == times_listed(listings, item) }
  claim result.size == listings.size and result.sum(item => item.weight) == listed_weight(listings)

  listings.map((id, listing) => Item { id, weight: listing.weight, group: listing.group })
}
