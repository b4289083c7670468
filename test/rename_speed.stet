// A renaming of a large map moves nothing, and takes no longer than an update of that map. This is
// a script because a test's clock is simulated.
import random
import treemap { GroupPath, Item, Layout, Options, Rect }

// `three_deep` has 10 folders of 27, each of which has 36, so there are 10,000 in all.
table Folders   | count: Size {
  three_deep    | 100_000
  all_in_one    | 100_000
  longest_paths | 10_000
}

fn path_at(folders: Folders, at: Int) -> GroupPath {
  match folders {
    :three_deep => ["folder {at % 10}", "folder {at / 10 % 27}", "folder {at / 270 % 36}"]
    :all_in_one => ["folder 0"]
    :longest_paths => List.filled(99, Text("folder 0")) + ["folder {at % 100}"]
  }
}

fn in_archive(take item: Item) -> Item {
  if item.group[0] == "folder 0" { item.group[0] = "archive" }
  item
}

// Those of the tiles, and then those of the groups.
fn rects_in(layout: Layout) -> List<Rect> {
  layout.tiles().map(tile => tile.rect) + layout.groups().map(group => group.rect)
}

fn stays_put(before: Layout, items: [Item]) -> Bool {
  after = before.rename_group(["folder 0"], "archive")
  update = after.update(items.map(in_archive), Options { max_flips: 0 })
  rects_in(after) == rects_in(before)
    and update.moves.count(move => move.distance() == 0.0 and not move.changed_group) == items.size
    and update.group_moves.count(move => move.distance() == 0.0) == before.groups().size
}

fn time_of<T: Owned, E>(work: fn() -> T fails E) -> Duration fails E {
  start = Clock.monotonic()
  _ = work()
  Clock.monotonic() - start
}

// Takes the best of three tries, since the machine may be busy.
fn is_quick(layout: Layout, items: [Item]) -> Bool {
  last = layout.tiles()[items.size - 1].item.id
  var item = forever, group = forever, updating = forever
  for _ in 0..3 {
    item = min(item, time_of(() => layout.rename_item(last, "new")))
    group = min(group, time_of(() => layout.rename_group(["folder 0"], "archive")))
    updating = min(updating, time_of(() => layout.update(items, Options { max_flips: 0 })))
  }

  Console.print("  {item} to rename an item, {group} a group, and {updating} to update")
  max(item, group) <= updating
}

fn main() -> u8 {
  var slow = 0, rng = random.new(1)
  for folders in Folders.all {
    items = List.filled_by(folders.count, at => Item {
      id: "item {at}",
      weight: 100 + rng.below(100).pow(2),
      group: path_at(folders, at),
    })

    layout = Layout.new(Rect.sized(1_000_000, 600_000), items)
    Console.print("{folders}, with {layout.groups().size} groups")
    if not stays_put(layout, items) { panic("a renaming moved something in {folders}") }
    if not is_quick(layout, items) { slow += 1 }
  }

  Console.print("{slow} were too slow")
  if slow == 0 { 0 } else { 1 }
}
