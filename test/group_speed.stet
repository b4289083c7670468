// With groups a few levels deep, an update may take only a few times as long as it does without.
// This is a script because a test's clock is simulated.
import random
import treemap { GroupPath, Item, Layout, Rect }

const count = 100_000

// It's about 2 while each level of groups goes over its own members a few times.
const most_slowdown = 6

// Each tree of folders has about 10,000 groups.
type Folders = side_by_side | two_deep | four_deep
type Change = drift | half_new | all_new | half_regrouped | half_new_weightless

fn random_path(folders: Folders, edit rng: random.Rng) -> GroupPath {
  (levels, names) = match folders {
    :side_by_side => (1, 10_000)
    :two_deep => (2, 100)
    :four_deep => (4, 10)
  }

  List.filled_by(levels, _ => "folder {rng.below(names)}")
}

fn random_item(id: Int, folders: Folders, edit rng: random.Rng) -> Item {
  Item {
    id: "item {id}",
    weight: 100 + rng.below(100).pow(2),
    group: random_path(folders, edit rng),
  }
}

fn changed(item: Item, at: Int, change: Change, folders: Folders, edit rng: random.Rng) -> Item {
  (other, is_odd) = (random_item(count + at, folders, edit rng), at % 2 == 1)
  match change {
    :drift => if at % 100 == 0 {
      other
    } else {
      Item { ..item, weight: item.weight * (80 + rng.below(41)) / 100 }
    }
    :half_new => if is_odd { other } else { item }
    :all_new => other
    :half_regrouped => if is_odd { Item { ..item, group: other.group } } else { item }
    :half_new_weightless => if is_odd { Item { ..other, weight: 0 } } else { item }
  }
}

// The best of two tries, since the machine may be busy.
fn time_to_update(before: [Item], after: [Item]) -> Duration {
  layout = Layout.new(Rect.sized(1_000_000, 600_000), before)
  var best = forever
  for _ in 0..2 {
    start = Clock.monotonic()
    _ = layout.update(after)
    best = min(best, Clock.monotonic() - start)
  }

  best
}

fn ungrouped(items: [Item]) -> List<Item> {
  items.map(item => Item { id: item.id, weight: item.weight })
}

fn is_quick(folders: Folders, change: Change) -> Bool {
  var rng = random.new(1)
  before = List.filled_by(count, id => random_item(id, folders, edit rng))
  after = List.filled_by(count, at => changed(before[at], at, change, folders, edit rng))
  (grouped, plain) =
    (time_to_update(before, after), time_to_update(ungrouped(before), ungrouped(after)))
  Console.print("{change} in folders {folders}: {grouped}, and {plain} without")
  grouped < plain * most_slowdown
}

fn main() -> u8 {
  var slow = 0
  for folders in Folders.all {
    for change in Change.all {
      if not is_quick(folders, change) { slow += 1 }
    }
  }

  Console.print("{slow} were too slow")
  if slow == 0 { 0 } else { 1 }
}
