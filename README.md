# treemap
A treemap that stays put. Give it the previous layout and the new weights, and it returns a layout that a viewer still recognizes, with how far each tile moved. It slides the existing walls, closes the spaces of departures, splits a tile for each newcomer, and then spends a few flips on the thinnest tiles.

Add it to a Stet program with `stet add PATH/TO/THIS/FOLDER local/treemap`.

```stet
import local/treemap { Item, Layout, Options, Rect }

fn main() {
  january = [Item { id: "rent", weight: 900 }, Item { id: "food", weight: 300 }]
  layout = Layout.new(Rect.sized(600, 400), january)

  february = [
    Item { id: "rent", weight: 900 },
    Item { id: "food", weight: 350 },
    Item { id: "travel", weight: 250 },
  ]
  update = layout.update(february, Options { max_flips: 2 })

  // Draw these, and keep update.layout for March.
  for tile in update.layout.tiles() {
    rect = tile.rect
    Console.print("{tile.item.id}: {rect.width()} x {rect.height()} at {rect.left},{rect.top}")
  }

  for move in update.moves { Console.print("{move.id} moved {move.distance().to_fixed(1)}") }
}
```
```text
rent: 360 x 400 at 0,0
food: 240 x 233 at 360,0
travel: 240 x 167 at 360,233
rent moved 45.0
food moved 111.7
```

To watch an updated map beside one that's laid out afresh each time, build the demo, and open its picture in a browser:

    stet build demo/main.stet -o tmp/demo && tmp/demo > tmp/demo.svg

## The calls
| Call | What it does |
|-|-|
| `Layout.new(frame, items)` | Makes a first layout. |
| `layout.update(items, options)` | Returns the next `layout`, with its `moves`, `arrivals`, `departures` and `flips`. `items` lists everything that's to be shown, in any order. The old layout is unchanged. |
| `layout.tiles()` | Returns each `item` with its `rect`. |
| `move.distance()` | The mean distance that the tile's four corners traveled. `move.from` and `move.to` are what you'd animate between. |
| `Layout.adopt(frame, placements)` | Takes over a map that another program made, from its ids and rectangles. They have to cover the frame, and come apart by straight cuts, so a pinwheel is refused. |
| `layout.to_json()`, `Layout.from_json(text)` | Save a layout, and restore it exactly. |

| Option | Default | Meaning |
|-|-|-|
| `max_flips` | 4 | The most flips in one update. With 0, shapes get worse as the weights drift. A map of thousands of tiles needs more than 4. |
| `good_enough` | 2.0 | No flip is spent on a tile whose long side is at most this many times its short one. |
| `frame` | none | A new frame to stretch the layout to. |

- Coordinates are whole numbers from 0 to 1,000,000. For fractions of a pixel, scale the frame up. A tile that weighs very little may be empty.
- Weights are whole numbers that aren't negative. `Weight.of(n)` checks one that comes from outside. An item that weighs 0 has an empty tile, and keeps its place.
- `new` and `update` fail with an `ItemError` if two items share an id, if all the weights are 0, or if their total doesn't fit in an Int. An empty list gives a layout with no tiles.

A flip takes out one wall and puts in another, and nothing outside the old wall's rectangle moves:

    +-+-------+      +---------+           +-+-------+      +---+-----+
    | |       |      |    m    |           | |   a   |      | m |  a  |
    |m|   a   |  ->  +---------+     or    |m+-------+  ->  +---+-----+
    | |       |      |    a    |           | |   b   |      |    b    |
    +-+-------+      +---------+           +-+-------+      +---------+

In bench/main.stet, an update takes under 1 ms for 1,000 tiles, 0.15 s for 100,000, and 2 s for a million.

## What's proved
These hold for every call that returns. laws/ has their exact wording.
- A layout's tiles, if it has any, cover the frame exactly: no gap, no overlap and nothing outside.
- After `new` or `update`, each item has exactly one tile, and there are no others. Those calls refuse only the three kinds of list above.
- A tile's area is its weight's share of the frame, give or take its width + its height + 2. That's about half a unit on each edge. The proof is for up to 8 million tiles.
- If no item comes or goes and no flip is made, every tile stays on the same side of each wall whose rectangle it's in.
- There are never more than `max_flips` flips. Each makes the worst shape among the tiles that it touches strictly better, leaving aside empty tiles that are owed less than one square unit. That rule is checked on every flip, and what's proved is that the check is right and that nothing gets around it.
- Each reported move starts at its item's old tile and ends at its new one.

## What's only tested
- That every tile is reported once, as a move, an arrival or a departure, and that the distances are right.
- How good the choices are: that newcomers get suitable tiles, that flips are found and go to the thinnest tiles first, and that the map moves far less than one that's laid out afresh.
- That the other tiles keep their places when items come and go.
- That `adopt` and `from_json` reproduce a map exactly, and refuse bad input.
- That no call panics or runs forever. Overflow and indexes that aren't proved safe are checked at run time.
