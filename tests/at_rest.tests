// A first layout is at rest: if nothing changes, the next update has nothing to do.
import treemap { Layout, Options, Placement, Rect }
import ./helpers { items_of, ratio, rect, rect_of }

const frame = Rect.sized(600, 400)

// Halving the weight leaves c 333 by 80, which one flip improves.
const uneven = items_of([("a", 4), ("b", 4), ("c", 1)])

test "a new map doesn't jump when it's updated with the same items" {
  first = Layout.new(frame, uneven)
  expect first.tiles().all(tile => ratio(tile.rect) <= 3.4)

  update = first.update(uneven)
  expect update.flips.is_empty() and update.moves.map(move => move.distance()) == [0.0, 0.0, 0.0]
}

test "newcomers that replace every item are at rest, even if no flips are allowed" {
  update = Layout.new(frame, items_of([("x", 1)])).update(uneven, Options { max_flips: 0 })
  expect update.layout.tiles() == Layout.new(frame, uneven).tiles()
  expect update.arrivals.size == 3 and update.departures.size == 1
  expect update.moves.is_empty() and update.flips.is_empty()
  expect update.layout.update(uneven).flips.is_empty()
}

test "an adopted map is left as it's given, though the next update flips it" {
  placements = [
    Placement { id: "a", rect: rect(0, 0, 267, 400) },
    Placement { id: "b", rect: rect(267, 0, 600, 320) },
    Placement { id: "c", rect: rect(267, 320, 600, 400) },
  ]
  adopted = Layout.adopt(frame, placements)
  expect adopted.tiles().map(tile => Placement { id: tile.item.id, rect: tile.rect }) == placements
  expect adopted.update(uneven).flips.size == 1
}

test "a saved map is restored as it was, though the next update flips it" {
  // An earlier version saved this as its first layout of these items.
  text = `{"frame":{"left":0,"top":0,"right":600,"bottom":400},"parts":[`
    + `{"tile":{"id":"a","weight":4}},{"tile":{"id":"b","weight":4}},{"tile":{"id":"c","weight":1}},`
    + `{"wall":"horizontal"},{"wall":"vertical"}]}`
  restored = Layout.from_json(text)
  expect restored.to_json() == text and rect_of(restored, "c") == rect(267, 320, 600, 400)
  expect restored.update(uneven).flips.size == 1
}
