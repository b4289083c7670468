import treemap { Item, Layout, Move, Options, Rect }
import ./helpers { items_of, no_flips, numbered, rect, rect_of }

test "a distance is the mean of what the four corners traveled" {
  from = rect(10, 10, 20, 20)
  expect Move { id: "slid", from, to: rect(13, 14, 23, 24) }.distance() == 5.0
  expect Move { id: "widened", from, to: rect(10, 10, 28, 20) }.distance() == 4.0
  expect Move { id: "swelled", from, to: rect(7, 6, 23, 24) }.distance() == 5.0
}

test "only a tile that's exactly where it was has moved by 0" (from: Rect, to: Rect) {
  expect (Move { id: "a", from, to }.distance() == 0.0) == (from == to)
  expect Move { id: "a", from, to: from }.distance() == 0.0
}

test "the same weights move nothing, unless there's a flip" (frame: Rect, weights: List<u32>) {
  items = numbered(weights.map(weight => Int(weight) + 1))
  update = Layout.new(frame, items).update(items, no_flips)
  expect update.moves.size == items.size and update.moves.all(move => move.distance() == 0.0)
}

type Id = Int where 0 <= it < 12

fn items_from(weights: Map<Id, u16>) -> List<Item> {
  weights.map((id, weight) => Item { id: "{id}", weight: Int(weight) + 1 })
}

test "each tile is reported once, where it was and is" (
  frame: Rect,
  first: Map<Id, u16>,
  second: Map<Id, u16>,
) {
  before = Layout.new(Rect.sized(640, 480), items_from(first))
  update = before.update(items_from(second), Options { frame })
  old_ids = before.tiles().map(tile => tile.item.id)
  new_ids = update.layout.tiles().map(tile => tile.item.id)
  expect update.arrivals == update.layout.tiles().filter(tile => not old_ids.has(tile.item.id))
  expect update.departures == before.tiles().filter(tile => not new_ids.has(tile.item.id))
  expect update.moves == new_ids
    .filter(id => old_ids.has(id))
    .map(id => Move { id, from: rect_of(before, id), to: rect_of(update.layout, id) })
}

test "a tile that leaves is reported where it last was" {
  before = Layout.new(Rect.sized(100, 50), items_of([("a", 1), ("b", 1)]))
  update = before.update(items_of([("a", 1)]))
  expect update.moves == [Move { id: "a", from: rect(0, 0, 50, 50), to: rect(0, 0, 100, 50) }]
  expect update.departures.map(tile => tile.rect) == [rect(50, 0, 100, 50)]
}

test "a distance counts each corner's own journey" (from: Rect, to: Rect) {
  (starts, ends) = (corners_of(from), corners_of(to))
  journeys = List.filled_by(4, at => {
    (across, down) = (ends[at].0 - starts[at].0, ends[at].1 - starts[at].1)
    F64(across * across + down * down).sqrt()
  })

  expect (Move { id: "a", from, to }.distance() - journeys.sum() / 4.0).abs() < 1e-6
}

fn corners_of(r: Rect) -> [(Int, Int); 4] {
  [(r.left, r.top), (r.right, r.top), (r.left, r.bottom), (r.right, r.bottom)]
}
