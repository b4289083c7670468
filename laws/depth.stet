// A tree is shallow if each of its walls leaves at most two thirds of something on either side.
import ../core/item_list { Item }

// No Int can shrink more often than this.
pub const most_shrinkings = 110

// How often a number can be cut to two thirds before nothing is left.
pub spec fn shrinkings(amount: Int) -> Int {
  claim result >= 0
  decreases max(amount, 0)

  if amount <= 0 { 0 } else { 1 + shrinkings(amount * 2 / 3) }
}

pub spec fn is_heaviest_first(items: [Item]) -> Bool {
  every i in 0..items.size {
    every j in 0..i { items[i].weight <= items[j].weight }
  }
}

pub proof fn shrinks(part: Int, whole: Int) {
  claim if part <= whole { shrinkings(part) <= shrinkings(whole) }
  claim if whole > 0 and 3 * part <= 2 * whole { shrinkings(part) < shrinkings(whole) }
  decreases max(whole, 0)

  if part > 0 and whole > 0 {
    shrinks(part * 2 / 3, whole * 2 / 3)
    shrinks(part, whole * 2 / 3)
  }
}

pub proof fn shrinkings_are_few(amount: Int) {
  require amount <= Int.max_value()
  claim shrinkings(amount) <= most_shrinkings

  shrinks(amount, Int.max_value())
}
