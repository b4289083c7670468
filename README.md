# treemap
A treemap that stays put. Give it the previous layout and the new weights, and it returns a layout that a viewer still recognizes, with how far each tile moved. It slides the existing walls, closes the spaces of departures, splits a tile for each newcomer, and then spends a few flips on the thinnest tiles.

Add it to a Stet program with `stet add PATH/TO/THIS/FOLDER local/treemap`.

```stet
import local/treemap { Item, Layout, Options, Rect }

fn main() {
  january = [Item { id: "rent", weight: 900 }, Item { id: "food", weight: 300 }]
  layout = Layout.new(Rect.sized(600, 400), january)

  february = [
    Item { id: "rent", weight: 900 },
    Item { id: "food", weight: 350 },
    Item { id: "travel", weight: 250 },
  ]
  update = layout.update(february, Options { max_flips: 2 })

  // Draw these, and keep update.layout for March.
  for tile in update.layout.tiles() {
    rect = tile.rect
    Console.print("{tile.item.id}: {rect.width()} x {rect.height()} at {rect.left},{rect.top}")
  }

  for move in update.moves { Console.print("{move.id} moved {move.distance().to_fixed(1)}") }
}
```
```text
rent: 360 x 400 at 0,0
food: 240 x 233 at 360,0
travel: 240 x 167 at 360,233
rent moved 45.0
food moved 111.7
```

To watch an updated map beside one that's laid out afresh each time, build the demo, and open its picture in a browser:

    stet build demo/main.stet -o tmp/demo && tmp/demo > tmp/demo.svg

## Groups
An item may name its group by a path of up to 100 names, outermost first. Each group has one rectangle, which its tiles cover exactly, with no margin or title bar.

```stet
import local/treemap { Item, Layout, Rect }

fn main() {
  layout = Layout.new(Rect.sized(600, 400), [
    Item { id: "rent", weight: 300, group: ["home"] },
    Item { id: "power", weight: 100, group: ["home", "bills"] },
    Item { id: "bread", weight: 100, group: ["food"] },
    Item { id: "tax", weight: 100 },
  ])

  update = layout.update([
    Item { id: "rent", weight: 300, group: ["home"] },
    Item { id: "power", weight: 100, group: ["home", "bills"] },
    Item { id: "bread", weight: 100, group: ["food"] },
    Item { id: "tax", weight: 100, group: ["home", "bills"] },
  ])

  for group in update.layout.groups() {
    rect = group.rect
    Console.print(
      "{group.path.join("/")}: {rect.width()} x {rect.height()} at {rect.left},{rect.top}"
    )
  }

  for move in update.moves {
    if move.changed_group { Console.print("{move.id} changed group") }
  }
}
```
```text
home: 500 x 400 at 0,0
home/bills: 200 x 400 at 300,0
food: 100 x 400 at 500,0
tax changed group
```

- A group is known by its whole path, exists while any item is in it, and weighs their total. Its *members* are the items and groups directly in it. Ids are unique across the whole map, and may equal a group's name.
- A new item or group splits off its space from a member of its own group. That may be a whole group, which shrinks as one block.
- A group keeps its place even if all its members are replaced, or it weighs 0.
- An item whose path changes is placed as a newcomer is. It's reported as one move, with `changed_group` set.
- `max_flips` covers the whole map. A flip may carry whole groups, but never takes a tile into or out of one.

A program that names no groups gets the layouts, reports and saves that it did before there were groups. If it has a `match` on every case of `ItemError` or `MapError`, or a pattern that lists every field of an `Item`, a `Placement`, a `Move` or an `Update`, that needs the new cases, or `..`.

## Renaming
An update can't tell a new name from a newcomer. So tell the layout first, and then update the layout that you get back.

```stet
import local/treemap { Item, Layout, Rect }

fn main() {
  layout = Layout.new(Rect.sized(600, 400), [
    Item { id: "rent", weight: 300, group: ["home"] },
    Item { id: "power", weight: 100, group: ["home", "bills"] },
    Item { id: "tax", weight: 200 },
  ])

  renamed = layout.rename_item("tax", "income tax").rename_group(["home", "bills"], "utilities")
  update = renamed.update([
    Item { id: "rent", weight: 300, group: ["home"] },
    Item { id: "power", weight: 100, group: ["home", "utilities"] },
    Item { id: "income tax", weight: 200 },
  ])

  for move in update.moves { Console.print("{move.id} moved {move.distance()}") }
  for move in update.group_moves { Console.print("{move.path.join("/")} moved {move.distance()}") }
}
```
```text
rent moved 0
power moved 0
income tax moved 0
home moved 0
home/utilities moved 0
```

Nothing moves, and from then on the layout and its saves know only the new name. That may be any text that's free, and the name that it already has gives the same layout. Otherwise the call fails with a `RenameError`:

| Error | Meaning |
|-|-|
| `unknown_id(id)`, `unknown_group(path)` | The layout has no such item or group. The empty path isn't a group. |
| `id_in_use(id)`, `path_in_use(path)` | Another item has the new id, or another group has the new path, even if it weighs 0. To swap two names, go by way of a third. To merge two groups, use an update. |

## The calls
| Call | What it does |
|-|-|
| `Layout.new(frame, items)` | Makes a first layout. It's at rest: an update with the same items and the default options moves nothing. |
| `layout.update(items, options)` | Returns the next `layout`, with its `moves`, `arrivals`, `departures` and `flips`, and its `group_moves`, `group_arrivals` and `group_departures`. `items` lists everything that's to be shown, in any order. The old layout is unchanged. |
| `layout.rename_item(id, new_id)` | Returns the layout in which the item has the new id. The old layout is unchanged. |
| `layout.rename_group(path, new_name)` | The same for a group. The new name replaces the last one in its path, and the paths inside it change to match. |
| `layout.tiles()` | Returns each `item` with its `rect`. |
| `layout.groups()` | Returns each group's `path`, `weight` and `rect`, in the order of the tiles, each before those inside it. |
| `move.distance()` | The mean distance that the tile's four corners traveled. `move.from` and `move.to` are what you'd animate between. A group's move has all three too. |
| `Layout.adopt(frame, placements)` | Takes over a map that another program made, from its ids, rectangles and any groups. They have to cover the frame, and come apart by straight cuts that leave each group whole, so a pinwheel is refused. So is a group whose tiles don't fill one rectangle, which the error names. |
| `layout.to_json()`, `Layout.from_json(text)` | Save a layout, and restore it exactly. A text in which a group is broken up is refused. |

| Option | Default | Meaning |
|-|-|-|
| `max_flips` | 4 | The most flips in one update. With 0, shapes get worse as the weights drift. A map of thousands of tiles needs more than 4. |
| `good_enough` | 2.0 | No flip is spent on a tile whose long side is at most this many times its short one. |
| `frame` | none | A new frame to stretch the layout to. |

- Coordinates are whole numbers from 0 to 1,000,000. For fractions of a pixel, scale the frame up. A tile that weighs very little may be empty. So may one that's squeezed under a unit wide, until flips bring it back, which takes about one for each such tile.
- Weights are whole numbers that aren't negative. `Weight.of(n)` checks one that comes from outside. An item that weighs 0 has an empty tile, and keeps its place.
- `new` and `update` fail with an `ItemError` if two items share an id, if a path has over 100 names, if all the weights are 0, or if their total doesn't fit in an Int. They also fail if the groups leave no way to keep the walls from nesting over 50,000 deep. An empty list gives a layout with no tiles.
- Built as Wasm or JavaScript, a map is safe if its walls nest at most 1,500 deep, before the call and after it. A deeper one may run out of stack, and then the call panics. It isn't refused, since the limits are the same in every build, so that every save opens. A spiral nests one wall deeper for each tile.

What can't be seen yet is placed for later, by a guess. Where a guess is far off, flips have to mend the shapes.
- An item that weighs 0 when it's first placed, in a first layout or as a newcomer, is placed as if it will come to weigh the mean of the listed items that weigh something, in any group. Until then its tile is empty, and the other tiles are exactly those that you'd get without it.
- If all the members that stay in a group, or in the frame, weigh 0, its newcomers are placed for the day that those come back, by the same guess. Those that arrive together are arranged as one block, so they're well shaped straight away. The block splits a single member, so on that day a few of its neighbors may be thin. If even one member that stays weighs something, newcomers go by today's weights. So jobs that overlap, or that run beside a permanent item, come back as strips until flips mend them. With a group each, they also nest one wall deeper for each job, which matters in a browser.
- If the frame has no width or no height, a first layout is arranged, and newcomers are placed, exactly as in a frame of 1,000 by 1,000. The tiles are still empty, and inside the real frame.

A flip takes out one wall and puts in another, and nothing outside the old wall's rectangle moves:

    +-+-------+      +---------+           +-+-------+      +---+-----+
    | |       |      |    m    |           | |   a   |      | m |  a  |
    |m|   a   |  ->  +---------+     or    |m+-------+  ->  +---+-----+
    | |       |      |    a    |           | |   b   |      |    b    |
    +-+-------+      +---------+           +-+-------+      +---------+

No flip makes a tile thin for the sake of a far lighter one. It may leave a tile worse than `good_enough` only if it touched one that was at least as thin, and that weighs at least a twentieth as much. That may be the same tile. So a light tile may stay thin, or empty. And since a flip has to improve the worst shape that it touches, a light tile may still prevent a flip that would help its neighbor.

In bench/main.stet, an update takes about 1 ms for 1,000 tiles, 0.2 s for 100,000, and 2 s for a million. A first layout takes about half as long. Newcomers that weigh 0 can make either take up to twice its usual time. Groups that are a few levels deep make either take about twice as long, or up to five times if every item is new. A renaming goes over the whole map, and takes from a tenth to a third as long as an update.

## What's proved
laws/ has the exact wording, and the claims are on the calls in treemap.stet.

Of every layout, however it was made:
- Its tiles, if it has any, cover the frame exactly: no gap, no overlap and nothing outside. No two have the same id, and not all of them weigh 0.
- A tile's area is its weight's share of the frame, give or take its width + its height + 2. That's about half a unit on each edge.
- An item that weighs 0 has an empty tile.
- Each group that has an item is listed once, with the total of its items' weights, and no other is. Its tiles cover its rectangle exactly, and no other tile overlaps it. A group that weighs 0 is empty. For `adopt` and `from_json`, that no group is broken up is checked on every call, and the check is proved right.
- Its walls nest at most 50,000 deep.

Of `new` and `update`:
- Each item has exactly one tile, in its group, and there are no others.
- They refuse a list that has a repeated id, too long a path, only weights of 0 or too large a total, and accept any other, apart from the large lists below. Which error they give is only tested.
- Two tiles that stay in their groups keep their sides of the wall between them, unless a flip touches them both. That holds however far apart they are, and whatever else comes or goes. So with no flips, one was to the left of the other and still is, or was above it and still is.
- With no flips, a group that stays keeps its side too, against each tile or group that stays and isn't inside it or around it.
- Every tile is reported once, as a move, an arrival or a departure, in the order of the tiles. A move starts at its item's old tile and ends at its new one, and is marked just if the item changed group. Every group is reported once too, in the same way.
- Items that weigh 0 make no difference to the other tiles of a layout from `new`. For an update, it's only proved that making room for them changes no tile that weighs something.
- If every item weighs something, a layout from `new` is at rest. An update with the same items, in any order, and the default options makes no flip and returns the same layout.
- If no item stays in its group, and no group stays, `update` returns the layout that `new` would, whatever its other options, and reports no flips.

Less is proved of a list that has groups and over 50,001 items. It may be refused as too deep, even by an update that changes nothing, and items that weigh 0 aren't proved to make no difference to it.

Of flips:
- An update never makes more than `max_flips`.
- Each takes out one wall and puts in one. It *touches* the tiles in the rectangle that the old wall divided, which may be the whole frame, and no other tile moves.
- The tiles on one side of the old wall move in, as one block, with a block that faced them across it. The only thing that they may pass is a block that weighs 0 and has a group in it. Every other wall keeps its tiles on their sides.
- The worst shape that a flip touches isn't `good_enough`, and the flip makes it strictly better. An empty tile is worse than any that can be seen, and of two empty tiles, the one that's thinner before rounding is worse. An empty tile whose share of the frame is under one square unit doesn't count.
- For each tile that a flip touches and leaves worse than `good_enough`, it touched one that was at least as thin, and that weighs at least a twentieth as much. Here too, an empty tile that's owed under one square unit doesn't count.
- Those two rules are checked on every flip, in a first layout too. What's proved is that the checks let through no flip that breaks them, and that no flip of an update gets around them.

Of `rename_item` and `rename_group`:
- The frame and the walls stay as they are, and every tile and group keeps its rectangle, its weight and its place in the order. Only the one id changes, or the one name in the paths of the group and of all that's inside it. The name that it already has gives the same layout.
- They refuse just what's missing and what's in use, and the error says which, and names it.
- If the next update lists an item by its new id and path, it reports a move from the item's old tile, and no arrival, departure or change of group for it. So it does for a group that has an item under its new path.

Of the other calls:
- If `adopt` accepts a map, the layout has exactly the ids, rectangles and groups that it was given, each weighing its area. If it blames a tile for a repeated id, no area, too long a path or reaching outside the frame, it's right.
- `from_json` restores exactly the layout that `to_json` saved. For any other text, it either fails or returns the layout that the text describes.

None of the calls in the table above panics, unless it runs out of stack or memory. Built as Wasm or JavaScript, the stack is enough for walls that nest 1,500 deep, which is only tested. `new`, `update`, `rename_item`, `rename_group`, `tiles`, `groups`, `adopt`, `to_json` and `from_json` always come to an end, though nothing is proved about how soon.

## What's only tested
- That `adopt` accepts every map that comes apart by straight cuts that leave its groups whole, and that it's right when it reports a gap, a pinwheel, a broken group or too deep a map. The tests try every tiling of a 4 by 3 frame, with and without groups, and random larger ones. A script checks that a deep map takes about as long as a flat one.
- That the stack is enough. The tests update the deepest maps that `adopt` and `from_json` allow, and rename in the deepest of all, with the 64 MiB of stack that a native test gets. A script tries every call on maps that are 1,500 walls deep, and 2,000 jobs that run in turn, as Wasm and as JavaScript. No real browser is tried.
- That items are refused as too deep only if no choice of members would fit. The tests compare small maps with a search of every choice, and try maps at the limit.
- That the distances are right, and the order in which groups are listed.
- How good the choices are: that newcomers get suitable tiles, that flips are found and go to the thinnest tiles first, and that the map moves far less than one that's laid out afresh.
- That enough flips bring back squeezed tiles. The tests try tiles that are owed at least 20 square units, and whose weights are within a factor of 10.
- That newcomers which weigh 0 have no say in where an update puts the others, or in its flips, even if a group stays only for them, and that a flip passes no other empty group. Also that a first layout with such items is at rest too.
- That the guesses for a newcomer that weighs 0 and for an empty frame are the ones described above, and that an update in an empty frame makes no flips.
- That a first layout takes at most a few times as long as an update, an update with groups a few times as long as one without, and a renaming no longer than an update. Scripts check all three.
- That after a renaming, an update with no newcomers gives the rectangles that it would have given under the old names, and that a first layout is still at rest.
- That a stream of newcomers leaves a map shallow if they keep their weights or grow, or run in turn and then weigh 0. Also that those which ran in turn come back in fair shape, and that those which arrive together have it straight away.
- That a newcomer splits a member that stays, that a group's new members are arranged afresh if none does, and that the order of the items makes no difference.
