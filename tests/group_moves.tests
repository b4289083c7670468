// What an update reports about groups.
import random
import treemap { Group, GroupMove, Layout, Move, Options, Rect }
import ./helpers { filed, no_flips, rect, rect_of, rows, shaken }

test "a change of group is one move, which is marked" {
  items = filed([("top/a", 1), ("bottom/b", 1), ("bottom/c", 1), ("bottom/d", 1)])
  update = rows().update(items, no_flips)
  expect update.moves.size == 4 and update.arrivals.is_empty() and update.departures.is_empty()
  expect update.moves.filter(move => move.changed_group) == [
    Move {
      id: "b",
      from: rect(200, 0, 400, 200),
      to: rect_of(update.layout, "b"),
      changed_group: true,
    },
  ]
}

test "groups move even if all their tiles come and go" {
  items = filed([("top/w", 1), ("top/x", 1), ("bottom/y", 3), ("bottom/z", 3)])
  update = rows().update(items, no_flips)
  expect update.moves.is_empty() and update.arrivals.size == 4 and update.departures.size == 4
  expect update.group_moves == [
    GroupMove { path: ["top"], from: rect(0, 0, 400, 200), to: rect(0, 0, 400, 100) },
    GroupMove { path: ["bottom"], from: rect(0, 200, 400, 400), to: rect(0, 100, 400, 400) },
  ]
  expect update.group_moves.map(move => move.distance()) == [50.0, 50.0]
  expect update.group_arrivals.is_empty() and update.group_departures.is_empty()
}

test "a group arrives with its first item, and departs with its last" {
  in_rows = rows().tiles().map(tile => treemap.Item { ..tile.item, weight: 1 })
  update = rows().update(in_rows + filed([("side/e", 4)]), no_flips)
  expect update.group_arrivals
    == [Group { path: ["side"], weight: 4, rect: rect_of(update.layout, "e") }]
  expect update.layout.update(in_rows).group_departures == update.group_arrivals
}

test "if everything leaves, each tile and group departs from where it was, in the old frame" {
  update = rows().update([], Options { frame: Rect.sized(30, 20) })
  expect update.departures.map(tile => tile.item)
    == filed([("top/a", 40_000), ("top/b", 40_000), ("bottom/c", 40_000), ("bottom/d", 40_000)])
  expect update.departures.map(tile => tile.rect) == [
    rect(0, 0, 200, 200),
    rect(200, 0, 400, 200),
    rect(0, 200, 200, 400),
    rect(200, 200, 400, 400),
  ]
  expect update.group_departures == [
    Group { path: ["top"], weight: 80_000, rect: rect(0, 0, 400, 200) },
    Group { path: ["bottom"], weight: 80_000, rect: rect(0, 200, 400, 400) },
  ]
  expect update.moves.is_empty() and update.arrivals.is_empty()
  expect update.group_moves.is_empty() and update.group_arrivals.is_empty()
  expect update.layout.tiles().is_empty() and update.layout.groups().is_empty()
  expect update.layout.frame == Rect.sized(30, 20)
}

test "each group is reported once, where it was and is" (seed: u32, frame: Rect) {
  var rng = random.new(seed)
  first = shaken(edit rng, [])
  before = Layout.new(Rect.sized(640, 480), first)
  update = before.update(shaken(edit rng, first), Options { frame })
  (was, now) = (before.groups(), update.layout.groups())
  expect update.group_arrivals == now.filter(group => was.all(other => other.path != group.path))
  expect update.group_departures == was.filter(group => now.all(other => other.path != group.path))
  expect update.group_moves
    == now.flat_map(group => was
      .filter(other => other.path == group.path)
      .map(other => GroupMove { path: group.path, from: other.rect, to: group.rect }))

  stayed = update.layout.tiles().filter(tile => first.any(item => item.id == tile.item.id))
  expect update.moves == stayed.map(tile => Move {
    id: tile.item.id,
    from: rect_of(before, tile.item.id),
    to: tile.rect,
    changed_group: not first.any(item => item.id == tile.item.id and item.group == tile.item.group),
  })
}
