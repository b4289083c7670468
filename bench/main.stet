// Times each call on maps of several sizes.
import random
import treemap { Item, Layout, Options, Placement, Rect }

const frame = Rect.sized(1_000_000, 600_000)

fn random_item(id: Int, edit rng: random.Rng) -> Item {
  Item { id: "item {id}", weight: 100 + rng.below(100).pow(2) }
}

// Folders of 100 subfolders, each of which has 10 items.
fn in_folders(items: [Item]) -> List<Item> {
  List.filled_by(items.size, at => Item { ..items[at], group: ["{at / 1000}", "{at / 10}"] })
}

fn timed<T: Owned, E>(label: Str, work: fn() -> T fails E) -> T fails E {
  start = Clock.monotonic()
  answer = work()
  Console.print("  {label.pad_end(34)}{(Clock.monotonic() - start).float_seconds().to_fixed(4)} s")
  answer
}

fn main() {
  for count in [1_000, 100_000, 1_000_000] {
    Console.print("{count.with_commas()} tiles")
    var rng = random.new(1)
    items = List.filled_by(count, id => random_item(id, edit rng))
    drifted = List.filled_by(count, id => if id % 100 == 0 {
      random_item(count + id, edit rng)
    } else {
      Item { ..items[id], weight: items[id].weight * (80 + rng.below(41)) / 100 }
    })

    shuffled = List.filled_by(count, id => random_item(id + count / 2, edit rng))

    layout = timed("first layout", () => Layout.new(frame, items))
    _ = timed("update, 1% new", () => layout.update(drifted))
    _ = timed("update, half new, no flip limit", () => layout.update(shuffled, Options {
      max_flips: Size.largest(),
    }))

    placements = layout.tiles().map(tile => Placement { id: tile.item.id, rect: tile.rect })
    _ = timed("adopt", () => Layout.adopt(frame, placements))
    _ = timed("save and restore", () => Layout.from_json(layout.to_json()))

    (filed, refiled) = (in_folders(items), in_folders(drifted))
    grouped = timed("first layout, in groups", () => Layout.new(frame, filed))
    _ = timed("update, 1% new, in groups", () => grouped.update(refiled))
    _ = timed("rename an item, in groups", () => grouped.rename_item("item 0", "renamed"))
    _ = timed("rename a group", () => grouped.rename_group(["0"], "renamed"))
  }
}
