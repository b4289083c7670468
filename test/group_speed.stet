// With groups a few levels deep, an update may take only a few times as long as it does without.
import random
import treemap { GroupPath, Item, Layout, Rect }
import ./timing { Tally }

const count = 100_000

// It's from 1.5 to 4.5 while each level of groups goes over its own members a few times.
const most_slowdown = 6

// Each tree of folders has about 10,000 groups.
type Folders = side_by_side | two_deep | four_deep
type Change = drift | half_new | all_new | half_regrouped | half_new_weightless

fn random_path(folders: Folders, edit rng: random.Rng) -> GroupPath {
  (levels, names) = match folders {
    :side_by_side => (1, 10_000)
    :two_deep => (2, 100)
    :four_deep => (4, 10)
  }

  List.filled_by(levels, _ => "folder {rng.below(names)}")
}

fn random_item(id: Int, folders: Folders, edit rng: random.Rng) -> Item {
  Item {
    id: "item {id}",
    weight: 100 + rng.below(100).pow(2),
    group: random_path(folders, edit rng),
  }
}

fn changed(item: Item, at: Int, change: Change, folders: Folders, edit rng: random.Rng) -> Item {
  (other, is_odd) = (random_item(count + at, folders, edit rng), at % 2 == 1)
  match change {
    :drift => if at % 100 == 0 {
      other
    } else {
      Item { ..item, weight: item.weight * (80 + rng.below(41)) / 100 }
    }
    :half_new => if is_odd { other } else { item }
    :all_new => other
    :half_regrouped => if is_odd { Item { ..item, group: other.group } } else { item }
    :half_new_weightless => if is_odd { Item { ..other, weight: 0 } } else { item }
  }
}

// An item that changes group leaves its place and gets another. Without groups, that takes a new
// id.
fn ungrouped(item: Item, was: Item) -> Item {
  Item { id: if item.group == was.group { item.id } else { "{item.id}+" }, weight: item.weight }
}

fn time_update(folders: Folders, change: Change, edit tally: Tally) {
  var rng = random.new(1)
  before = List.filled_by(count, id => random_item(id, folders, edit rng))
  after = List.filled_by(count, at => changed(before[at], at, change, folders, edit rng))
  plain_after = List.filled_by(count, at => ungrouped(after[at], before[at]))
  frame = Rect.sized(1_000_000, 600_000)
  (layout, plain_layout) =
    (Layout.new(frame, before), Layout.new(frame, before.map(item => ungrouped(item, item))))

  tally.compare(
    "{change} in folders {folders}",
    () => layout.update(after),
    () => plain_layout.update(plain_after),
  )
}

fn main() -> u8 {
  var tally = Tally { most_slowdown, tries: 2, most_tries: 8 }
  for folders in Folders.all {
    for change in Change.all { time_update(folders, change, edit tally) }
  }

  tally.report()
}
