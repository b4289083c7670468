// Inputs for the tests, and the spec's rules as checks on rectangles alone. The checks call nothing
// that the package uses to place a tile.
import random
import treemap { GroupPath, Item, Layout, Move, Options, Placement, Rect, Tile, Weight }

pub const screen = Rect.sized(1600, 900)
pub const no_flips = Options { max_flips: 0 }

// For drawing a `good_enough` from 1 to 5.
pub type Tenths = Int where 10 <= it <= 50

pub fn from_tenths(tenths: Tenths) -> F64 { F64(tenths) / 10.0 }

pub fn items_of(pairs: [(Str, Weight)]) -> List<Item> {
  pairs.map(((id, weight)) => Item { id, weight })
}

// Reads "home/ann" as the path home, ann.
pub fn path_of(text: Str) -> GroupPath {
  if text.is_empty() { [] } else { text.split('/').map(name => Text(name)) }
}

// Reads "home/ann/a" as the item a, in the group home/ann.
pub fn filed(pairs: [(Str, Weight)]) -> List<Item> {
  pairs.map(((text, weight)) => {
    names = path_of(text)
    Item { id: names[names.size - 1], weight, group: names[..names.size - 1] }
  })
}

// A budget, and an item that weighs 0 in a group of its own.
pub const bills = filed([
  ("home/rent", 300),
  ("home/bills/power", 60),
  ("home/bills/water", 40),
  ("food/bread", 100),
  ("food/bills/tab", 50),
])

pub const tips = filed([("gifts/tips", 0)])

// Items whose ids are their positions.
pub fn numbered(weights: [Weight]) -> List<Item> {
  List.filled_by(weights.size, at => Item { id: "{at}", weight: weights[at] })
}

// Weights from 100 to 10,000, with as many below 1,000 as above.
pub fn random_weight(edit rng: random.Rng) -> Weight {
  (100.0 * (100.0).pow(rng.float())).to_int_clamped(100, 10_000)
}

pub fn random_items(edit rng: random.Rng, count: Size) -> List<Item> {
  numbered(List.filled_by(count, _ => random_weight(edit rng)))
}

// A path of up to three names. There are few names, and they're also the ids of some items.
pub fn random_path(edit rng: random.Rng) -> GroupPath {
  List.filled_by(rng.below(4), _ => "{rng.below(3)}")
}

pub fn in_random_groups(edit rng: random.Rng, items: [Item]) -> List<Item> {
  items.map(item => Item { ..item, group: random_path(edit rng) })
}

// Some of the items leave and some change group, they all get new weights, and others arrive.
pub fn shaken(edit rng: random.Rng, items: [Item]) -> List<Item> {
  (leaving, regrouping) = (rng.below(10), rng.below(5))
  var next = items.filter(_ => rng.below(10) >= leaving)
  for edit item in next {
    item.weight = random_weight(edit rng)
    if rng.below(10) < regrouping { item.group = random_path(edit rng) }
  }

  for item in in_random_groups(edit rng, random_items(edit rng, 1 + rng.below(20))) {
    if not next.any(other => other.id == item.id) { next.push(item) }
  }

  next
}

pub fn reweighed(items: [Item], weight: Weight) -> List<Item> {
  items.map(item => Item { ..item, weight })
}

pub fn job(number: Int, has_own_group: Bool) -> Item {
  Item { id: "job {number}", weight: 1000, group: if has_own_group { ["{number}"] } else { [] } }
}

// Each update adds a job, and lists the earlier ones with weight 0.
pub fn run_in_turn(count: Size, have_own_groups: Bool) -> (Layout, List<Item>) {
  var layout = Layout.new(screen, []), jobs = List<Item>()
  for number in 0..count {
    if number > 0 { jobs[number - 1].weight = 0 }
    jobs.push(job(number, have_own_groups))
    layout = layout.update(jobs).layout
  }

  (layout, jobs)
}

pub fn rect(left: Int, top: Int, right: Int, bottom: Int) -> Rect {
  Rect { left, top, right, bottom }
}

// Reads "home/ann/a" as the tile a, in the group home/ann.
pub fn placed(pairs: [(Str, Rect)]) -> List<Placement> {
  pairs.map(((text, place)) => {
    item = filed([(text, 0)])[0]
    Placement { id: item.id, rect: place, group: item.group }
  })
}

// Placements whose ids are their positions.
pub fn named(rects: [Rect]) -> List<Placement> {
  List.filled_by(rects.size, at => Placement { id: "{at}", rect: rects[at] })
}

// Four squares, in reading order.
pub fn grid(names: [Str; 4]) -> Layout {
  squares = [
    rect(0, 0, 200, 200),
    rect(200, 0, 400, 200),
    rect(0, 200, 200, 400),
    rect(200, 200, 400, 400),
  ]
  Layout.adopt(Rect.sized(400, 400), placed(List.filled_by(4, at => (names[at], squares[at]))))
}

pub fn rows() -> Layout { grid(["top/a", "top/b", "bottom/c", "bottom/d"]) }

// A map such as the usual squarified algorithm makes, which is far deeper than ours. Each strip of
// tiles takes the left or the top of what remains. The items have to be heaviest first.
pub fn squarified(frame: Rect, items: [Item]) -> List<Placement> {
  var placements = List<Placement>(), room = frame, remaining = items.sum(item => item.weight)
  while placements.size < items.size {
    rest = items[placements.size..]
    (long, short) = (max(room.width(), room.height()), min(room.width(), room.height()))
    strip = rest.first_items(max((remaining / rest[0].weight * short / long).isqrt(), 1))
    total = strip.sum(item => item.weight)
    thickness = long * total / remaining
    is_column = room.width() >= room.height()
    var done = 0
    for item in strip {
      (start, end) = (short * done / total, short * (done + item.weight) / total)
      (left, top) = (room.left, room.top)
      place = if is_column {
        rect(left, top + start, left + thickness, top + end)
      } else {
        rect(left + start, top, left + end, top + thickness)
      }

      placements.push(Placement { id: item.id, rect: place })
      done += item.weight
    }

    if is_column { room.left += thickness } else { room.top += thickness }
    remaining -= total
  }

  placements
}

// Each tile takes a strip from the left or the top of what's left, in turn.
pub fn staircase(count: Size, side: Int) -> List<Rect> {
  List.filled_by(count, at => {
    (left, top) = ((at + 1) / 2, at / 2)
    if at == count - 1 {
      rect(left, top, side, side)
    } else if at % 2 == 0 {
      rect(left, top, left + 1, side)
    } else {
      rect(left, top, side, top + 1)
    }
  })
}

pub fn items_in(layout: Layout) -> List<Item> { layout.tiles().map(tile => tile.item) }

pub fn weighted_tiles(layout: Layout) -> List<Tile> {
  layout.tiles().filter(tile => tile.item.weight > 0)
}

pub fn rect_of(layout: Layout, id: Str) -> Rect {
  tiles = layout.tiles()
  tiles.first_where(tile => tile.item.id == id)?.rect else panic("no tile for {id}")
}

pub fn group_rect(layout: Layout, path: Str) -> Rect {
  groups = layout.groups()
  groups.first_where(group => group.path == path_of(path))?.rect else panic("no group {path}")
}

// The message that a call fails with, or none if it succeeds.
pub fn refusal<E: Shown>(call: fn() -> Layout fails E) -> Text? {
  _ = call() catch e { return "{e}" }
  none
}

// The long side over the short one, which is infinite for an empty rectangle.
pub fn ratio(r: Rect) -> F64 {
  (width, height) = (F64(r.right - r.left), F64(r.bottom - r.top))
  if width == 0.0 or height == 0.0 { F64.infinity() } else { max(width / height, height / width) }
}

pub fn mean_ratio(layout: Layout) -> F64 {
  tiles = layout.tiles()
  tiles.sum(tile => ratio(tile.rect)) / F64(tiles.size)
}

pub fn median_ratio(layout: Layout) -> F64 {
  ratios = layout.tiles().map(tile => ratio(tile.rect)).sorted_by(each_ratio => each_ratio)
  ratios[ratios.size / 2]
}

// A tile's shape counts if it can be seen, or is owed a square unit. `total` is the map's weight.
pub fn counts(tile: Tile, frame: Rect, total: Int) -> Bool {
  tile.rect.area() > 0 or tile.item.weight * frame.area() >= total
}

pub fn counted(tiles: [Tile], frame: Rect, items: [Item]) -> List<Tile> {
  total = items.sum(item => item.weight)
  tiles.filter(tile => counts(tile, frame, total))
}

// A map that's updated, and one that's laid out afresh each time, with how far the tiles of each
// have moved in all.
pub data Comparison { updated: Layout, afresh: Layout, travel: F64 = 0.0, afresh_travel: F64 = 0.0 }

pub fn Comparison.new(frame: Rect, items: [Item]) -> Comparison {
  layout = Layout.new(frame, items)
  Comparison { updated: layout, afresh: layout }
}

pub fn Comparison.show(edit self, items: [Item]) {
  update = @updated.update(items)
  @travel += update.moves.sum(move => move.distance())
  @updated = update.layout

  was = Map.of(@afresh.tiles(), tile => (tile.item.id, tile.rect))
  @afresh = Layout.new(@afresh.frame, items)
  for tile in @afresh.tiles() {
    from = was.get(tile.item.id) else continue
    @afresh_travel += Move { id: tile.item.id, from, to: tile.rect }.distance()
  }
}

// Rules 1 to 3 of NOTES.md, and that what weighs 0 is empty.
pub fn expect_sound(layout: Layout, items: [Item]) {
  tiles = layout.tiles()
  expect tiles.map(tile => tile.item).sorted_by(item => item.id) == items.sorted_by(item => item.id)
  expect_whole_groups(layout)
  if items.is_empty() { return }

  expect_cover(layout.frame, tiles)
  total = items.sum(item => F64(item.weight))
  for tile in tiles {
    // Each edge may be off by half a unit.
    (width, height) = (F64(tile.rect.width()), F64(tile.rect.height()))
    share = F64(layout.frame.area()) * F64(tile.item.weight) / total
    expect max(width - 1.0, 0.0) * max(height - 1.0, 0.0) <= share <= (width + 1.0) * (height + 1.0)
    if tile.item.weight == 0 { expect tile.rect.area() == 0 }
  }
}

fn expect_whole_groups(layout: Layout) {
  tiles = layout.tiles()
  var paths = List<GroupPath>()
  for tile in tiles {
    for size in 1..=tile.item.group.size { paths.push_unique(tile.item.group[..size]) }
  }

  expect layout.groups().map(group => group.path) == paths
  for group in layout.groups() {
    inside = tiles.filter(tile => tile.item.group.starts_with(group.path))
    expect_cover(group.rect, inside)
    expect tiles.all(
      tile => tile.item.group.starts_with(group.path) or not overlaps(tile.rect, group.rect)
    )
    expect group.weight == inside.sum(tile => tile.item.weight)
    if group.weight == 0 { expect group.rect.is_empty() }
  }
}

fn expect_cover(frame: Rect, tiles: [Tile]) {
  expect tiles.sum(tile => tile.rect.area()) == frame.area()
  for at, tile in tiles {
    expect is_inside(tile.rect, frame)
    expect not tiles[..at].any(other => overlaps(tile.rect, other.rect))
  }
}

pub fn is_inside(inner: Rect, outer: Rect) -> Bool {
  outer.left <= inner.left
    and inner.right <= outer.right
    and outer.top <= inner.top
    and inner.bottom <= outer.bottom
}

fn overlaps(a: Rect, b: Rect) -> Bool {
  max(a.left, b.left) < min(a.right, b.right) and max(a.top, b.top) < min(a.bottom, b.bottom)
}

// Whether `before` comes apart by straight cuts, none of which has been crossed in `after`. No tile
// of `before` may be empty.
pub fn keep_sides(before: [Tile], after: [Tile]) -> Bool {
  before.size == 1 or before.any(at => [true, false].any(is_vertical => {
    (first, second) = cut_after(at, before, is_vertical) else return false
    rects_now(after, first).all(
      a => rects_now(after, second).all(b => end_of(a, is_vertical) <= start_of(b, is_vertical))
    )
      and keep_sides(first, after)
      and keep_sides(second, after)
  }))
}

// The tiles on each side of the line along the right or the bottom edge of `at`, if it's a wall.
pub fn cut_after(at: Tile, tiles: [Tile], is_vertical: Bool) -> (List<Tile>, List<Tile>)? {
  edge = end_of(at.rect, is_vertical)
  first = tiles.filter(tile => end_of(tile.rect, is_vertical) <= edge)
  second = tiles.filter(tile => start_of(tile.rect, is_vertical) >= edge)
  if second.is_empty() or first.size + second.size < tiles.size { none } else { (first, second) }
}

// Where the tiles `earlier` are in `after`.
fn rects_now(after: [Tile], earlier: [Tile]) -> List<Rect> {
  after.filter(tile => earlier.any(other => other.item.id == tile.item.id)).map(tile => tile.rect)
}

fn start_of(r: Rect, is_vertical: Bool) -> Int {
  if is_vertical { r.left } else { r.top }
}

fn end_of(r: Rect, is_vertical: Bool) -> Int {
  if is_vertical { r.right } else { r.bottom }
}
