// A renaming of a large map moves nothing, and takes no longer than an update of that map.
import random
import treemap { GroupPath, Item, Layout, Options, Rect }
import ./timing { Tally }

// `three_deep` has 10 folders of 27, each of which has 36, so there are 10,000 in all.
table Folders   | count: Size {
  three_deep    | 100_000
  all_in_one    | 100_000
  longest_paths | 10_000
}

fn path_at(folders: Folders, at: Int) -> GroupPath {
  match folders {
    :three_deep => ["folder {at % 10}", "folder {at / 10 % 27}", "folder {at / 270 % 36}"]
    :all_in_one => ["folder 0"]
    :longest_paths => List.filled(99, Text("folder 0")) + ["folder {at % 100}"]
  }
}

fn in_archive(take item: Item) -> Item {
  if item.group[0] == "folder 0" { item.group[0] = "archive" }
  item
}

// Those of the tiles, and then those of the groups.
fn rects_in(layout: Layout) -> List<Rect> {
  layout.tiles().map(tile => tile.rect) + layout.groups().map(group => group.rect)
}

fn stays_put(before: Layout, items: [Item]) -> Bool {
  after = before.rename_group(["folder 0"], "archive")
  update = after.update(items.map(in_archive), Options { max_flips: 0 })
  rects_in(after) == rects_in(before)
    and update.moves.count(move => move.distance() == 0.0 and not move.changed_group) == items.size
    and update.group_moves.count(move => move.distance() == 0.0) == before.groups().size
}

fn time_renamings(layout: Layout, items: [Item], edit tally: Tally) {
  (last, options) = (layout.tiles()[items.size - 1].item.id, Options { max_flips: 0 })
  tally.compare(
    "  an item",
    () => layout.rename_item(last, "new"),
    () => layout.update(items, options),
  )
  tally.compare(
    "  a group",
    () => layout.rename_group(["folder 0"], "archive"),
    () => layout.update(items, options),
  )
}

fn main() -> u8 {
  var tally = Tally { most_slowdown: 1 }, rng = random.new(1)
  for folders in Folders.all {
    items = List.filled_by(folders.count, at => Item {
      id: "item {at}",
      weight: 100 + rng.below(100).pow(2),
      group: path_at(folders, at),
    })

    layout = Layout.new(Rect.sized(1_000_000, 600_000), items)
    Console.print("{folders}, with {layout.groups().size} groups")
    if not stays_put(layout, items) { panic("a renaming moved something in {folders}") }
    time_renamings(layout, items, edit tally)
  }

  tally.report()
}
