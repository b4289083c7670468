import random
import treemap { GroupPath, Layout, Options, Placement, Rect }
import ./helpers {
  expect_sound, filed, grid, group_rect, mean_ratio, named, no_flips, numbered, path_of, placed,
  rect, rect_of, refusal, rows,
}

fn expect_adopted(frame: Rect, rects: [Rect]) {
  layout = Layout.adopt(frame, named(rects))
  expect layout.tiles()
      .map(tile => Placement { id: tile.item.id, rect: tile.rect })
      .sorted_by(tile => tile.id)
    == named(rects).sorted_by(tile => tile.id)
}

// The frame is small, so that walls often line up and cross.
test "any map of straight cuts is adopted exactly" (seed: u32, cuts: u8) {
  var rng = random.new(seed)
  frame = rect(3, 5, 12, 12)
  var rects: List<Rect> = [frame]
  for _ in 0..cuts {
    at = rng.below(rects.size)
    r = rects[at]
    if rng.below(2) == 0 and r.width() > 1 {
      x = r.left + 1 + rng.below(r.width() - 1)
      rects[at] = Rect { ..r, right: x }
      rects.push(Rect { ..r, left: x })
    } else if r.height() > 1 {
      y = r.top + 1 + rng.below(r.height() - 1)
      rects[at] = Rect { ..r, bottom: y }
      rects.push(Rect { ..r, top: y })
    }
  }

  rng.shuffle(edit rects)
  expect_adopted(frame, rects)
}

test "the tiles of any layout are adopted, in a frame of any size" (
  frame: Rect,
  weights: List<u32>,
) {
  layout = Layout.new(frame, numbered(weights.map(weight => Int(weight) + 1)))
  expect_adopted(frame, layout.tiles().map(tile => tile.rect).filter(r => not r.is_empty()))
}

test "an adopted map's walls slide" {
  before = Layout.adopt(
    Rect.sized(90, 60),
    named([rect(0, 0, 90, 20), rect(0, 20, 30, 60), rect(30, 20, 90, 60)]),
  )
  after = before.update(numbered([2, 1, 1]), no_flips).layout
  expect rect_of(after, "0") == rect(0, 0, 90, 30) and rect_of(after, "2") == rect(45, 30, 90, 60)
}

test "flips repair a map of slivers" {
  before = Layout.adopt(
    Rect.sized(1000, 1000),
    named(List.filled_by(50, at => rect(at * 20, 0, at * 20 + 20, 1000))),
  )
  items = numbered(List.filled(50, 1))
  after = before.update(items, Options { max_flips: 1000 }).layout
  expect_sound(after, items)
  expect mean_ratio(after) < 2.0
}

test "a map with no tiles is adopted" {
  expect Layout.adopt(Rect.sized(5, 5), []).tiles().is_empty()
}

test "a map that isn't a cover is refused" {
  frame = Rect.sized(4, 2)
  left = rect(0, 0, 2, 2)
  expect Layout.adopt(frame, named([left])) fails :gap_or_overlap
  expect Layout.adopt(frame, named([left, left])) fails :gap_or_overlap
  expect Layout.adopt(frame, named([left, left, frame])) fails :gap_or_overlap
  expect Layout.adopt(frame, named([left, rect(2, 0, 5, 2)])) fails :outside_frame("1")
  expect Layout.adopt(frame, named([frame, rect(4, 0, 4, 2)])) fails :empty_tile("1")
  expect Layout.adopt(frame, named([left]) + named([rect(2, 0, 4, 2)])) fails :duplicate_id("0")
}

test "a refusal says what's wrong with the map" {
  (frame, a, b) = (Rect.sized(4, 2), rect(0, 0, 2, 2), rect(2, 0, 5, 2))
  expect refusal(() => Layout.adopt(frame, placed([("a", a)])))
    == "the tiles overlap, or leave a gap in the frame"
  expect refusal(() => Layout.adopt(frame, placed([("a", a), ("b", b)])))
    == "the tile b reaches outside the frame"
}

type Cell = Int where 0 <= it < 3

test "a few rectangles are adopted exactly if each cell is in one of them" (
  corners: [(Cell, Cell, Cell); 3],
  count: Cell,
) {
  frame = Rect.sized(3, 2)
  rects = corners[..count + 1].map(
    ((a, b, rows)) => rect(min(a, b), rows / 2, max(a, b) + 1, 1 + min(rows, 1))
  )
  if [0, 1, 2].all(x => [0, 1].all(y => rects.count(r => r.has(x, y)) == 1)) {
    expect_adopted(frame, rects)
  } else {
    expect Layout.adopt(frame, named(rects)) fails :gap_or_overlap
  }
}

// Every way to fill the rest of a frame with rectangles.
fn tilings(frame: Rect, placed: [Rect]) -> List<List<Rect>> {
  cells = List.filled_by(frame.area(), at => (at % frame.width(), at / frame.width()))
  (left, top) =
    cells.first_where(((x, y)) => not placed.any(r => r.has(x, y))) else return [copy placed]
  var found = List<List<Rect>>()
  for right in left + 1..=frame.right {
    if placed.any(r => r.has(right - 1, top)) { break }

    for bottom in top + 1..=frame.bottom {
      found.append(tilings(frame, placed + [rect(left, top, right, bottom)]))
    }
  }

  found
}

// Tries every straight cut that has some of the rectangles on each side.
fn comes_apart(rects: [Rect]) -> Bool {
  rects.size == 1 or rects.any(at => {
    (left, right) = (rects.filter(r => r.right <= at.right), rects.filter(r => r.left >= at.right))
    (above, below) =
      (rects.filter(r => r.bottom <= at.bottom), rects.filter(r => r.top >= at.bottom))
    [(left, right), (above, below)].any(
      ((first, second)) => not second.is_empty()
        and first.size + second.size == rects.size
        and comes_apart(first)
        and comes_apart(second)
    )
  })
}

fn expect_adopted_if_it_comes_apart(frame: Rect, rects: [Rect]) {
  if comes_apart(rects) {
    expect_adopted(frame, rects)
  } else {
    expect Layout.adopt(frame, named(rects)) fails :interlocked(_)
  }
}

test "every map of a small frame is adopted, unless no straight cuts take it apart" {
  frame = each(Rect.sized(4, 3), Rect.sized(3, 4))
  maps = tilings(frame, [])
  expect maps.size == 3164
  for rects in maps { expect_adopted_if_it_comes_apart(frame, rects) }
}

// Unlike a map that's drawn by cutting, this one may have a pinwheel anywhere.
test "any larger map is adopted, unless no straight cuts take it apart" (seed: u32) {
  var rng = random.new(seed), rects = List<Rect>()
  frame = Rect.sized(7, 7)
  for top in 0..frame.bottom {
    for left in 0..frame.right {
      if rects.any(r => r.has(left, top)) { continue }

      var right = left + 1
      while right < frame.right and not rects.any(r => r.has(right, top)) and rng.below(3) > 0 {
        right += 1
      }

      rects.push(rect(left, top, right, min(top + 1 + rng.below(3), frame.bottom)))
    }
  }

  rng.shuffle(edit rects)
  expect_adopted_if_it_comes_apart(frame, rects)
}

test "tiles that overlap are refused, even if their corners pair off or their areas add up" {
  // The corners are right for a frame that's 3 wide, and the area for one that's 5 wide.
  rects = [rect(0, 0, 2, 1), rect(1, 0, 3, 1), rect(1, 0, 2, 1)]
  expect Layout.adopt(Rect.sized(each(3, 5), 1), named(rects)) fails :gap_or_overlap
}

test "a pinwheel is refused, and the error says where it is" {
  rects = [
    rect(0, 0, 2, 1),
    rect(2, 0, 3, 2),
    rect(1, 2, 3, 3),
    rect(0, 1, 1, 3),
    rect(1, 1, 2, 2),
    rect(3, 0, 5, 3),
  ]
  expect Layout.adopt(Rect.sized(5, 3), named(rects)) fails :interlocked(rect(0, 0, 3, 3))
}

test "where two walls cross, the shorter one stays straight" {
  rects = [rect(0, 0, 60, 40), rect(0, 40, 60, 80), rect(60, 0, 120, 40), rect(60, 40, 120, 80)]
  before = Layout.adopt(Rect.sized(120, 80), named(rects))
  after = before.update(numbered([1, 3, 1, 1]), no_flips).layout
  expect rect_of(after, "0") == rect(0, 0, 80, 20) and rect_of(after, "3") == rect(80, 40, 120, 80)
}

test "where two walls cross that are equally long, the vertical one stays straight" {
  items = filed([("a", 3), ("b", 1), ("c", 1), ("d", 3)])
  after = grid(["a", "b", "c", "d"]).update(items, no_flips).layout
  expect rect_of(after, "a") == rect(0, 0, 200, 300)
  expect rect_of(after, "d") == rect(200, 100, 400, 400)
}

test "where two walls cross, the one that would cut a group doesn't go through" {
  expect group_rect(rows(), "top") == rect(0, 0, 400, 200)
  expect group_rect(grid(["left/a", "b", "left/c", "d"]), "left") == rect(0, 0, 200, 400)
}

test "a group whose tiles don't fill one rectangle is refused by name" {
  expect grid(["odd/a", "b", "c", "odd/d"]) fails :broken_group(path_of("odd"))
  expect grid(["x/odd/a", "x/odd/b", "x/odd/c", "x/d"]) fails :broken_group(path_of("x/odd"))
  expect grid(["z/a", "y/b", "y/c", "z/d"]) fails :broken_group(path_of("y"))
}

test "a map is refused if its groups make a pinwheel, though its tiles don't" {
  paths = ["n", "n", "e", "w", "", "e", "w", "s", "s"]
  placements = List.filled_by(9, at => Placement {
    id: "{at}",
    rect: rect(at % 3, at / 3, at % 3 + 1, at / 3 + 1),
    group: path_of(paths[at]),
  })

  expect Layout.adopt(Rect.sized(3, 3), placements) fails :interlocked(rect(0, 0, 3, 3))
}

// The least rectangle around a group's tiles, if they fill it.
fn filled_rect(path: GroupPath, placements: [Placement]) -> Rect? {
  rects = placements.filter(tile => tile.group.starts_with(path)).map(tile => tile.rect)
  around = rect(
    try rects.map(r => r.left).min(),
    try rects.map(r => r.top).min(),
    try rects.map(r => r.right).max(),
    try rects.map(r => r.bottom).max(),
  )
  if rects.sum(r => r.area()) == around.area() { around } else { none }
}

fn groups_come_apart(path: GroupPath, paths: [GroupPath], placements: [Placement]) -> Bool {
  inner = paths.filter(other => other.size == path.size + 1 and other.starts_with(path))
  comes_apart(
    placements.filter(tile => tile.group == path).map(tile => tile.rect)
      + inner.filter_map(other => filled_rect(other, placements))
  )
}

test "a map with groups is adopted exactly if each group is a rectangle, and comes apart" {
  var rng = random.new(1), adopted = 0, interlocked = 0
  frame = Rect.sized(4, 3)
  for rects in tilings(frame, []) {
    // Each window puts the tiles that start in it one group deeper.
    var placements = named(rects)
    for name in 0..1 + rng.below(4) {
      (left, top) = (rng.below(4), rng.below(3))
      window = rect(left, top, left + 1 + rng.below(3), top + 1 + rng.below(3))
      for edit tile in placements {
        if window.has(tile.rect.left, tile.rect.top) { tile.group.push("{name}") }
      }
    }

    paths = Set.of(
      placements.flat_map(
        tile => List.filled_by(tile.group.size + 1, size => copy tile.group[..size])
      )
    ).keys()
    if paths.filter(path => filled_rect(path, placements) is none).min() is some(broken) {
      expect Layout.adopt(frame, placements) fails :broken_group(broken)
    } else if paths.all(path => groups_come_apart(path, paths, placements)) {
      layout = Layout.adopt(frame, placements)
      expect_sound(layout, layout.tiles().map(tile => tile.item))
      expect Set.of(layout.tiles()
          .map(tile => Placement { id: tile.item.id, rect: tile.rect, group: tile.item.group }))
        == Set.of(placements)
      adopted += 1
    } else {
      expect Layout.adopt(frame, placements) fails :interlocked(_)
      interlocked += 1
    }
  }

  expect adopted > 1000 and interlocked > 10
}
