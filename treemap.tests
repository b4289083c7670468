// Tests that need to see a layout's tree. The rest are in tests/.
import random
import ./tests/helpers { median_ratio, numbered, random_weight, run_in_turn }

type Stream = weightless | equal | rising | falling

table weight_at(stream: Stream, step: Int) -> Int {
  :weightless | _ => 0
  :equal      | _ => 1000
  :rising     | _ => step * step
  :falling    | _ => 1_000_000 / (step * step)
}

fn Layout.depth(self) -> Int { @root?.depth() else 0 }

// The code recurses over the tree, so a long branch would be slow, and in the end fatal. The depth
// should grow as a logarithm does.
test "twice as many newcomers, one at a time, make the tree only a little deeper" {
  stream = each(Stream.all)
  var items = numbered([1000]), layout = Layout.new(Rect.sized(1600, 900), items), halfway = 0
  for step in 1..=500 {
    items.push(Item { id: "{step}", weight: weight_at(stream, step) })
    layout = layout.update(items).layout
    if step == 250 { halfway = layout.depth() }
  }

  expect layout.depth() <= min(halfway + 16, 70)
}

test "newcomers that grow spread over the map, however they start and end" {
  set_time_limit(120s)
  (birth, growth, are_alike) = (each(1, 10), each(1, 100, 10_000), each(true, false))
  max_flips = each(0, 4)
  var rng = random.new(6), full_sizes = List<Int>()
  var layout = Layout.new(Rect.sized(1_000_000, 600_000), [])
  for step in 1..=700 {
    full_sizes.push(if are_alike { 1000 } else { random_weight(edit rng) })
    items =
      numbered(List.filled_by(step, at => min(birth + (step - 1 - at) * growth, full_sizes[at])))
    layout = layout.update(items, Options { max_flips }).layout
  }

  expect layout.depth() <= 70
  if max_flips > 0 { expect median_ratio(layout) < 2.5 }
}

test "jobs that run in turn leave the tree shallow" {
  set_time_limit(120s)
  expect run_in_turn(500, each(false, true)).0.depth() <= 70
}
