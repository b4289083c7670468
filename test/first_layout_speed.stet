// A first layout is brought to rest, and may take only a few times as long as an update does.
import random
import treemap { Item, Layout, Rect }
import ./timing { Tally }

const count = 50_000

// It's under 2 while a first layout comes to rest in a round or two of flips.
const most_slowdown = 6

type Mix = alike | far_apart | one_giant | half_weightless

fn weight_at(mix: Mix, at: Int, edit rng: random.Rng) -> Int {
  match mix {
    :alike => 1 + rng.below(3)
    :far_apart => (1 + rng.below(9)) << rng.below(36)
    :one_giant => if at == 0 { count * 100_000 } else { 500 + rng.below(1000) }
    :half_weightless => if at % 2 == 1 { 0 } else { 100 + rng.below(100).pow(2) }
  }
}

fn time_first_layout(frame: Rect, mix: Mix, edit tally: Tally) {
  var rng = random.new(1)
  items = List.filled_by(count, at => Item { id: "{at}", weight: weight_at(mix, at, edit rng) })
  layout = Layout.new(frame, items)
  if not layout.update(items).flips.is_empty() {
    panic("a first layout of {mix} weights isn't at rest")
  }

  tally.compare(
    "{mix} in {frame.width()} by {frame.height()}",
    () => Layout.new(frame, items),
    () => layout.update(items),
  )
}

fn main() -> u8 {
  var tally = Tally { most_slowdown }
  for frame in [Rect.sized(1_000_000, 600_000), Rect.sized(1600, 900), Rect.sized(1_000_000, 30)] {
    for mix in Mix.all { time_first_layout(frame, mix, edit tally) }
  }

  tally.report()
}
