# treemap
This package lays out a treemap that stays put. A treemap divides a frame into tiles whose areas match the weights of your items, such as the lines of a budget or the files on a disk. Most treemaps reshuffle their tiles whenever a weight changes, which makes a live display hard to follow. This one starts from the previous layout, so a viewer still recognizes the map.

## Make a layout and update it
Add the package to a Stet program with `stet add PATH/TO/THIS/FOLDER local/treemap`.

```stet
import local/treemap { Item, Layout, Options, Rect }

fn main() {
  january = [Item { id: "rent", weight: 900 }, Item { id: "food", weight: 300 }]
  layout = Layout.new(Rect.sized(600, 400), january)

  february = [
    Item { id: "rent", weight: 900 },
    Item { id: "food", weight: 350 },
    Item { id: "travel", weight: 250 },
  ]
  update = layout.update(february, Options { max_flips: 2 })

  // Draw these, and keep update.layout for March.
  for tile in update.layout.tiles() {
    rect = tile.rect
    Console.print("{tile.item.id}: {rect.width()} x {rect.height()} at {rect.left},{rect.top}")
  }

  for move in update.moves { Console.print("{move.id} moved {move.distance().to_fixed(1)}") }
}
```
```text
rent: 360 x 400 at 0,0
food: 240 x 233 at 360,0
travel: 240 x 167 at 360,233
rent moved 45.0
food moved 111.7
```

`Layout.new` makes a first layout, and `tiles` gives you a rectangle to draw for each item. When your data changes, pass `update` everything that's to be shown, in any order. It returns a new layout, and leaves the old one as it was.

An update slides the walls between the tiles, closes the spaces of the items that left, and splits a tile for each newcomer. Then it spends a few *flips* on the thinnest tiles. A flip takes out one wall and puts in another, so that the block of tiles on one side moves in with a block that faced it. It *touches* the tiles in the rectangle that the old wall divided, and nothing else moves.

    +-+-------+      +---------+           +-+-------+      +---+-----+
    | |       |      |    m    |           | |   a   |      | m |  a  |
    |m|   a   |  ->  +---------+     or    |m+-------+  ->  +---+-----+
    | |       |      |    a    |           | |   b   |      |    b    |
    +-+-------+      +---------+           +-+-------+      +---------+

The update also reports its `moves`, `arrivals`, `departures` and `flips`. Each item that stayed has a move, and you can animate it from `move.from` to `move.to`. `move.distance()` is the mean distance that its four corners traveled.

| Option | Default | Meaning |
|-|-|-|
| `max_flips` | 4 | An update makes at most this many flips. With 0, shapes get worse as the weights drift. A map of thousands of tiles needs more than 4. |
| `good_enough` | 2.0 | No flip is spent on a tile whose long side is at most this many times its short one. |
| `frame` | none | If you give a new frame, the layout is stretched to fit it. |

An item that weighs 0 has an empty tile, and keeps its place for the day that it weighs something. An empty list gives a layout with no tiles.

To watch an updated map beside one that's laid out afresh each time, build the demo, and open its picture in a browser:

    stet build demo/main.stet -o tmp/demo && tmp/demo > tmp/demo.svg

## Groups
An item may name its group by a path, with the outermost name first. Each group has one rectangle, which its tiles cover exactly, with no margin or title bar.

```stet
import local/treemap { Item, Layout, Rect }

fn main() {
  layout = Layout.new(Rect.sized(600, 400), [
    Item { id: "rent", weight: 300, group: ["home"] },
    Item { id: "power", weight: 100, group: ["home", "bills"] },
    Item { id: "bread", weight: 100, group: ["food"] },
    Item { id: "tax", weight: 100 },
  ])

  update = layout.update([
    Item { id: "rent", weight: 300, group: ["home"] },
    Item { id: "power", weight: 100, group: ["home", "bills"] },
    Item { id: "bread", weight: 100, group: ["food"] },
    Item { id: "tax", weight: 100, group: ["home", "bills"] },
  ])

  for group in update.layout.groups() {
    rect = group.rect
    Console.print(
      "{group.path.join("/")}: {rect.width()} x {rect.height()} at {rect.left},{rect.top}"
    )
  }

  for move in update.moves {
    if move.changed_group { Console.print("{move.id} changed group") }
  }
}
```
```text
home: 500 x 400 at 0,0
home/bills: 200 x 400 at 300,0
food: 100 x 400 at 500,0
tax changed group
```

A group is known by its whole path, exists while any item is in it, and weighs their total. Its *members* are the items and groups directly in it. A newcomer takes its space from a member of its own group, and an item whose path changes is placed as a newcomer is. A group keeps its place even if all its members are replaced, or it weighs 0.

A flip may carry whole groups, but never takes a tile into or out of one, and `max_flips` covers the whole map. An update reports on groups in `group_moves`, `group_arrivals` and `group_departures`.

## Renaming, saving and adopting
An update can't tell a new name from a newcomer. So call `layout.rename_item("tax", "income tax")` or `layout.rename_group(["home", "bills"], "utilities")` first, and then update the layout that you get back. Nothing moves. The call fails with a `RenameError` if the old name is missing or another item or group has the new one. To swap two names, go by way of a third, and to merge two groups, use an update.

`layout.to_json()` saves a layout, and `Layout.from_json(text)` restores it exactly, or fails with a `BadSave`.

`Layout.adopt(frame, placements)` takes over a map that another program made, from its ids, rectangles and any groups. It fails with a `MapError` unless the rectangles cover the frame, and come apart by straight cuts that leave each group whole. So a pinwheel is refused, and so is a group whose tiles don't fill one rectangle.

## Limits
Some input is refused.
- Coordinates are whole numbers from 0 to 1,000,000. For fractions of a pixel, scale the frame up.
- Weights are whole numbers that aren't negative. `Weight.of(n)` checks one that comes from outside.
- `new` and `update` fail with an `ItemError` if two items share an id, if a path has over 100 names, if all the weights are 0, or if their total doesn't fit in an Int.
- Walls may nest 50,000 deep. `from_json` refuses a deeper save, and `new` and `update` refuse items whose groups leave no way to keep within that. `adopt` refuses rectangles that nest over 4,096 deep.

A browser has less stack. Built as Wasm or JavaScript, a map is safe if its walls nest at most 1,500 deep, before the call and after it. A deeper one isn't refused, since every save has to open in every build, but the call may panic. A spiral nests one wall deeper for each tile.

Some tiles stay thin.
- A very light tile may stay thin or empty, since no flip makes a far heavier one thin for its sake. It may also prevent a flip that would help its neighbor.
- A tile that's squeezed under a unit wide is empty until flips bring it back, which takes about one flip for each such tile.
- What can't be seen yet is placed by a guess, and flips have to mend a guess that's far off. An item that weighs 0 is expected to weigh the mean of those that weigh something, and a frame with no width or height is expected to be square.
- Newcomers are placed for the day that their neighbors come back only if all the members that stay in their group, or in the frame, weigh 0. That suits jobs that run strictly in turn. Jobs that overlap, or that run beside a permanent item, come back as strips until flips mend them. With a group each, they also nest one wall deeper for each job, which matters in a browser. Putting all the jobs in one group keeps them apart from a permanent item.

In bench/main.stet, an update takes about 1 ms for 1,000 tiles, 0.2 s for 100,000, and 2 s for a million. A first layout takes about half as long. Newcomers that weigh 0 can double either time. So can groups, or make it five times as long if every item is new. Each renaming goes over the whole map, and takes up to a third as long as an update.

## What's proved
The claims are on the calls in treemap.stet, and laws/ has their exact wording.

These hold for every layout, however it was made.
- Its tiles, if it has any, cover the frame with no gap, no overlap and nothing outside, and no two have the same id.
- A tile's area is its weight's share of the frame, give or take its width plus its height plus 2, which is about half a unit on each edge. A tile or a group that weighs 0 is empty.
- Each group is listed once, with its total weight. Its tiles cover its rectangle exactly, and no other tile overlaps it. `adopt` and `from_json` check that on every call, and the check is proved right.
- Its walls nest at most 50,000 deep.

These hold for `new` and `update`.
- Each item has exactly one tile, in its group, and there are no others. A list with a repeated id, too long a path, no weight or too large a total is refused. Any other is accepted, apart from the large lists below.
- Two tiles or groups that stay keep their sides of the wall between them, whatever else comes or goes, unless a flip touches them both. A tile that changes group doesn't count as staying. If only the weights change and there are no flips, the tiles also keep their order.
- Every tile and group is reported once, as a move, an arrival or a departure, with its true rectangles. A move is marked just if its item changed group.
- In a layout from `new`, items that weigh 0 make no difference to the other tiles. If every item weighs something, an update with the same items and the default options returns that same layout.
- If no item or group stays, `update` returns the layout that `new` would, and reports no flips.
- Less is proved of a list that has groups and over 50,001 items. It may be refused as too deep, even by an update that changes nothing, and its items that weigh 0 aren't proved to make no difference.

These hold for an update's flips.
- There are at most `max_flips`. Each takes out one wall and puts in one, and moves only the tiles that it touches.
- The worst shape that a flip touches isn't `good_enough`, and the flip makes it strictly better.
- A flip leaves a tile worse than `good_enough` only if it touched one that was at least as thin, and that weighs at least a twentieth as much.
- The last two rules are checked on every flip. It's proved that the checks are right, and that no flip gets around them. They leave out an empty tile that's owed under one square unit.

These hold for the other calls.
- A renaming changes only the one name, and is refused just if the old name is missing or the new one is in use. An update that uses the new name treats the item or group as one that stayed.
- If `adopt` accepts a map, the layout has exactly the ids, rectangles and groups that it was given. If its error blames a tile, that tile is at fault.
- `from_json` restores exactly the layout that `to_json` saved. For any other text, it either fails or returns the layout that the text describes.

Each of a layout's calls comes to an end, and doesn't panic unless it runs out of stack or memory. Nothing is proved about how long it takes.

## What's only tested
- The choices are good: newcomers get suitable tiles, flips go to the thinnest tiles and bring back squeezed ones, and the map moves far less than one that's laid out afresh.
- A newcomer splits a member that stays, and the order of the items makes no difference.
- Newcomers that weigh 0 change nothing that can be seen in an update, and a first layout that has some is left alone by the next update.
- The guesses are those described above. Jobs that run in turn come back in fair shape, and leave the map shallow.
- `new` and `update` give the right error, and refuse items as too deep only if no choice of members would fit.
- `adopt` accepts every map that it should, and is right when it reports a gap, a pinwheel, a broken group or too deep a map.
- Distances are right, and groups are listed in order.
- After a renaming, an update with no newcomers gives the rectangles that it would have given under the old names.
- The stack is enough for the deepest maps in native code, and for 1,500 walls in Wasm and JavaScript. No real browser is tried.
- A first layout, an update with groups and a renaming each take at most a few times as long as a plain update, and a deep map is adopted about as quickly as a flat one.
