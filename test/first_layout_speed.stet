// A first layout is brought to rest, and may take only a few times as long as an update does. This
// is a script because a test's clock is simulated.
import random
import treemap { Item, Layout, Rect }

const count = 50_000

// It's under 2 while a first layout comes to rest in a round or two of flips.
const most_slowdown = 6

type Mix = alike | far_apart | one_giant | half_weightless

fn weight_at(mix: Mix, at: Int, edit rng: random.Rng) -> Int {
  match mix {
    :alike => 1 + rng.below(3)
    :far_apart => (1 + rng.below(9)) << rng.below(36)
    :one_giant => if at == 0 { count * 100_000 } else { 500 + rng.below(1000) }
    :half_weightless => if at % 2 == 1 { 0 } else { 100 + rng.below(100).pow(2) }
  }
}

// Takes the best of three tries, since the machine may be busy.
fn is_quick(frame: Rect, mix: Mix) -> Bool {
  var rng = random.new(1), making = forever, updating = forever
  items = List.filled_by(count, at => Item { id: "{at}", weight: weight_at(mix, at, edit rng) })
  for _ in 0..3 {
    start = Clock.monotonic()
    layout = Layout.new(frame, items)
    middle = Clock.monotonic()
    update = layout.update(items)
    making = min(making, middle - start)
    updating = min(updating, Clock.monotonic() - middle)
    if not update.flips.is_empty() { panic("a first layout of {mix} weights isn't at rest") }
  }

  Console.print("{mix} in {frame.width()} by {frame.height()}: {making}, and {updating} to update")
  making < updating * most_slowdown
}

fn main() -> u8 {
  var slow = 0
  for frame in [Rect.sized(1_000_000, 600_000), Rect.sized(1600, 900), Rect.sized(1_000_000, 30)] {
    for mix in Mix.all {
      if not is_quick(frame, mix) { slow += 1 }
    }
  }

  Console.print("{slow} were too slow")
  if slow == 0 { 0 } else { 1 }
}
