fn leaf(id: Str, weight: Weight) -> Node { :leaf(Item { id, weight }) }

fn outline(tiles: [Tile]) -> List<Text> {
  tiles.map(
    tile => "{tile.item.id} {tile.rect.left},{tile.rect.top} {tile.rect.width()}x{tile.rect.height()}"
  )
}

// Turns the wall between the two tiles at `start`.
fn turn(start: Size, axis: Axis) -> Proposal {
  Proposal {
    room: Block { start, tile_count: 2 },
    mover: :first,
    host: Block { start: start + 1, tile_count: 1 },
    axis,
  }
}

test "a wall between two thin tiles turns, and nothing outside its room moves" {
  root = join(:vertical, leaf("a", 2), join(:vertical, leaf("b", 1), leaf("c", 1)))
  frame = Rect.sized(100, 100)
  (flipped, flip) = try_flip(root, frame, turn(1, :horizontal), 1.0) else panic("it improves")
  expect outline(flipped.tiles(Room.of(frame))) == ["a 0,0 50x100", "b 50,0 50x50", "c 50,50 50x50"]
  expect flip.start == 1
  expect outline(flip.before) == ["b 50,0 25x100", "c 75,0 25x100"]
  expect outline(flip.after) == ["b 50,0 50x50", "c 50,50 50x50"]
}

test "a thin tile moves in with one of its neighbors" {
  root = join(:vertical, leaf("m", 1), join(:horizontal, leaf("a", 1), leaf("b", 2)))
  proposal = Proposal { ..turn(0, :vertical), room: Block { start: 0, tile_count: 3 } }
  (_, flip) = try_flip(root, Rect.sized(100, 100), proposal, 1.0) else panic("it improves")
  expect outline(flip.after) == ["m 0,0 50x50", "a 50,0 50x50", "b 0,50 100x50"]
}

test "a flip is refused if the worst shape would get worse, or stay as bad" {
  root = join(:vertical, leaf("a", 1), leaf("b", 1))
  expect try_flip(root, Rect.sized(each(200, 100), 100), turn(0, :horizontal), 1.0) is none
  expect try_flip(root, Rect.sized(99, 100), turn(0, :horizontal), 1.0) is not none
}

test "a flip is refused if the worst shape is good enough, even if only just" {
  // Each tile is 10 by 23.
  (root, frame) = (join(:vertical, leaf("a", 1), leaf("b", 1)), Rect.sized(20, 23))
  expect try_flip(root, frame, turn(0, :horizontal), 2.3) is none
  expect try_flip(root, frame, turn(0, :horizontal), 2.29) is not none
}

test "a flip is refused if it would round a tile away" {
  // b is 1 by 10, and would be 0.4 by 25 if its wall were turned.
  root = join(:vertical, leaf("a", 24), leaf("b", 1))
  expect try_flip(root, Rect.sized(25, 10), turn(0, :horizontal), 1.0) is none
}

test "a flip may bring back a tile that was rounded away" {
  root = join(:horizontal, leaf("a", 24), leaf("b", 1))
  (_, flip) = try_flip(root, Rect.sized(25, 10), turn(0, :vertical), 1.0) else panic("it improves")
  expect outline(flip.before)[1] == "b 0,10 25x0" and outline(flip.after)[1] == "b 24,0 1x10"
}

test "a flip may leave an empty tile empty, if it's less thin before rounding" {
  // a and b are a tenth of a unit wide, and would be a fifth if their wall were turned.
  (root, frame) = (
    join(:vertical, join(:vertical, leaf("a", 1), leaf("b", 1)), leaf("c", 98)),
    Rect.sized(10, 100),
  )
  (flipped, flip) = try_flip(root, frame, turn(0, :horizontal), 2.0) else panic("it improves")
  expect outline(flip.after) == ["a 0,0 0x50", "b 0,50 0x50"]
  expect try_flip(flipped, frame, turn(0, each(Axis.all)), 2.0) is none
}

test "a tile that's too small to see doesn't prevent a flip" {
  root = join(
    :vertical,
    leaf("a", 100_000),
    join(:vertical, leaf("b", 100_000), leaf("speck", each(0, 1))),
  )
  proposal = Proposal {
    ..turn(0, :horizontal),
    room: Block { start: 0, tile_count: 3 },
    host: Block { start: 1, tile_count: 2 },
  }

  expect try_flip(root, Rect.sized(50, 100), proposal, 1.0) is not none
}

test "a block doesn't jump over its neighbor, even if that's what is proposed" {
  row = join(:vertical, leaf("m", 1), join(:vertical, leaf("near", 2), leaf("far", 1)))
  proposal = Proposal {
    room: Block { start: 0, tile_count: 3 },
    mover: :first,
    host: Block { start: 2, tile_count: 1 },
    axis: :horizontal,
  }

  (_, change) =
    flip_within(row, Room.of(Rect.sized(120, 90)), 0, proposal) else panic("it's a wall")
  expect outline(change.flip().after) == ["m 0,0 90x30", "near 0,30 90x60", "far 90,0 30x90"]
}

test "a block doesn't enter a group, even if that's what is proposed" {
  (a, b) = (Item { id: "a", weight: 1, group: ["g"] }, Item { id: "b", weight: 2, group: ["g"] })
  root = join(:vertical, leaf("m", 1), join(:horizontal, :leaf(a), :leaf(b)))
  proposal = Proposal { ..turn(0, :horizontal), room: Block { start: 0, tile_count: 3 } }
  (_, change) =
    flip_within(root, Room.of(Rect.sized(80, 80)), 0, proposal) else panic("it's a wall")
  expect outline(change.flip().after) == ["m 0,0 80x20", "a 0,20 80x20", "b 0,40 80x40"]
}
