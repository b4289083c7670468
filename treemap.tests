// Tests that need to see a layout's tree. The rest are in tests/.
import ./tests/helpers { numbered }

fn depth(node: Node) -> Int {
  match node {
    :leaf(_) => 0
    :wall(wall) => 1 + max(depth(wall.first), depth(wall.second))
  }
}

type Stream = weightless | equal | rising | falling

table weight_at(stream: Stream, step: Int) -> Int {
  :weightless | _ => 0
  :equal      | _ => 1000
  :rising     | _ => step * step
  :falling    | _ => 1_000_000 / (step * step)
}

fn Layout.depth(self) -> Int { depth(@root else return 0) }

// The code recurses over the tree, so a long branch would be slow, and in the end fatal. The depth
// should grow as a logarithm does.
test "twice as many newcomers, one at a time, make the tree only a little deeper" {
  stream = each(Stream.all)
  var items = numbered([1000]), layout = Layout.new(Rect.sized(1600, 900), items), halfway = 0
  for step in 1..=500 {
    items.push(Item { id: "{step}", weight: weight_at(stream, step) })
    layout = layout.update(items).layout
    if step == 250 { halfway = layout.depth() }
  }

  expect layout.depth() <= min(halfway + 16, 70)
}
