import random
import ./fill { fill }
import ./tests/helpers { in_random_groups, random_items }

// The least depth of a block that has members of these depths in any arrangement.
fn least_together(depths: [Int]) -> Int {
  total = depths.sum(levels => 1 << levels)
  var least = 0
  while (1 << least) < total { least += 1 }
  least
}

// Tries the newcomers, which have these depths, on each side of each wall.
fn least_by_trial(node: Node, newcomers: [Int], path: [Text], items: [Item]) -> Int {
  if node.group().size > path.size {
    return least_together(newcomers + [least_of(node, node.group()[..path.size + 1], items)])
  }

  :wall(wall) = node else return least_together(newcomers + [0])
  var least = Int.max_value()
  for choice in 0..(1 << newcomers.size) {
    var first = List<Int>(), second = List<Int>()
    for at, levels in newcomers {
      if ((choice >> at) & 1) == 0 { first.push(levels) } else { second.push(levels) }
    }

    least = min(
      least,
      1 + max(
        least_by_trial(wall.first, first, path, items),
        least_by_trial(wall.second, second, path, items),
      ),
    )
  }

  least
}

fn least_of(kept: Node?, path: [Text], items: [Item]) -> Int {
  inside = items.filter(item => item.group.starts_with(path))
  old_paths =
    kept.map(node => node.tiles(Room.of(Rect.sized(1, 1))).map(tile => tile.item.group)) else []
  inner = Set.of(
    inside.filter(item => item.group.size > path.size).map(item => copy item.group[..path.size + 1])
  )
  newcomers = inside.filter(item => item.group.size == path.size).map(_ => 0)
    + inner.keys()
      .filter(group => not old_paths.any(other => other.starts_with(group)))
      .map(group => least_of(none, group, items))
  if kept is some(node) {
    least_by_trial(node, newcomers, path, items)
  } else {
    least_together(newcomers)
  }
}

test "a map keeps within any limit that some choice of members would keep within" (seed: u32) {
  var rng = random.new(seed)
  (room, count) = (Room.of(Rect.sized(160, 90)), 1 + rng.below(8))
  items = in_random_groups(edit rng, random_items(edit rng, count + 1 + rng.below(7)))
  kept = fill(Contents { kept: none, newcomers: items[..count] }, [], room, :for_now)
  least = least_of(kept, [], items[count..])
  expect fill(Contents { kept, newcomers: items[count..] }, [], room, :within(least)).depth()
    == least
}
