// Chooses where newcomers go if all the other members of their group weigh 0. That can't be seen
// yet, so the choice is made for the day when those members weigh the mean.
//
// A tile's lean is the logarithm of its aspect, and the choice keeps the sum of their squares low.
// A block's tiles all stretch alike, so the sum of their leans says what a stretch adds to that.
import ../core/geometry { Axis, Rect }
import ../core/group_path { GroupPath }
import ../core/item_list { Item }
import ../core/lodge { Lodging }
import ../core/tree { Node, most_tiles }
import ./estimate { Aspect, aspect_of, divide }
import ./expected { Forecast }

// What each wall around a host adds to its cost, which keeps the map shallow.
const cost_per_level = 0.05

// `groups` has the aspects that the map's groups are expected to have.
pub type Outlook { mean: F64, frame: Aspect, groups: Map<GroupPath, Aspect> }

// A block's tiles, as they would be if its room had this aspect. `lean` is their total.
type Tiles { count: F64, aspect: Aspect, lean: F64 }

type Choice { lodging: Lodging, cost: F64 }

// The search for a host among the members of a group that's `level` deep.
type Search { level: Size, mean: F64, guests: Tiles, weight: F64 }

// `items` are those of the map and its newcomers together.
pub fn Outlook.new(root: Node, frame: Rect, items: [Item]) -> Outlook {
  proved require 0 < items.sum(item => item.weight) <= Int.max_value()
  proved require root.tile_count() <= items.size, not frame.is_empty()

  forecast = Forecast(items)
  var groups = Map<GroupPath, Aspect>()
  if root.longest_path() > 0 and items.any(item => item.weight == 0) {
    add_groups(forecast.for_map(root), aspect_of(frame), 0, edit groups)
  }

  Outlook { mean: forecast.mean, frame: aspect_of(frame), groups }
}

// A group that has just one member, which is a group, goes by that one's path. The wall around the
// node is in `level` groups.
fn add_groups(node: Node, aspect: Aspect, level: Size, edit groups: Map<GroupPath, Aspect>) {
  if node.group().size > level { groups[node.group()] = aspect }
  if node is :wall(wall) and wall.longest_path > wall.group.size {
    (first, second) = divide(aspect, wall.axis, F64(wall.first.weight()), F64(wall.second.weight()))
    add_groups(wall.first, first, wall.group.size, edit groups)
    add_groups(wall.second, second, wall.group.size, edit groups)
  }
}

// `kept` is all that stays in a group that's `level` deep, and `block` has its newcomers.
pub fn Outlook.lodging_for(self, block: Node, kept: Node, level: Size) -> Lodging {
  aspect = @groups.get(kept.group()) else @frame
  guests = expected_tiles(block, aspect)
  search = Search { level, mean: @mean, guests, weight: F64(block.weight()) }
  search.best_in(kept, 0, aspect, aspect).1.lodging
}

// Returns the node's tiles as they would be without the newcomers, and its best host. The node's
// room has the aspect `alone` without them, and `shared` if they're in it.
fn Search.best_in(self, node: Node, start: Size, alone: Aspect, shared: Aspect) -> (Tiles, Choice) {
  proved require start + node.tile_count() <= most_tiles

  if node is :wall(wall) and wall.group.size == @level {
    (first_weight, second_weight) = (@expected(wall.first), @expected(wall.second))
    unchanged = divide(alone, wall.axis, first_weight, second_weight)
    if_first = divide(shared, wall.axis, first_weight + @weight, second_weight)
    if_second = divide(shared, wall.axis, first_weight, second_weight + @weight)
    middle = start + wall.first.tile_count()
    (first, in_first) = @best_in(wall.first, start, unchanged.0, if_first.0)
    (second, in_second) = @best_in(wall.second, middle, unchanged.1, if_second.1)
    best = cheaper(in_first.beside(second, if_first.1), in_second.beside(first, if_second.0))
    return (together(first, second, alone), Choice { ..best, cost: best.cost + cost_per_level })
  }

  host = expected_tiles(node, alone)
  vertical = @splitting(host, Lodging { host: start, axis: :vertical }, shared)
  horizontal = @splitting(host, Lodging { host: start, axis: :horizontal }, shared)
  (host, cheaper(vertical, horizontal))
}

// `shared` is the aspect of the room that the host and the newcomers divide.
fn Search.splitting(self, host: Tiles, lodging: Lodging, shared: Aspect) -> Choice {
  (host_aspect, guests_aspect) = divide(shared, lodging.axis, @mean * host.count, @weight)
  Choice { lodging, cost: host.cost_of(host_aspect) + @guests.cost_of(guests_aspect) }
}

fn Search.expected(self, weightless: Node) -> F64 { @mean * F64(weightless.tile_count()) }

// If the node weighs 0, its tiles are expected to be of one size.
fn expected_tiles(node: Node, aspect: Aspect) -> Tiles {
  :wall(wall) = node else return Tiles { count: 1.0, aspect, lean: aspect.ln() }
  (first, second) = if wall.weight == 0 {
    divide(aspect, wall.axis, F64(wall.first.tile_count()), F64(wall.second.tile_count()))
  } else {
    divide(aspect, wall.axis, F64(wall.first.weight()), F64(wall.second.weight()))
  }

  together(expected_tiles(wall.first, first), expected_tiles(wall.second, second), aspect)
}

fn together(first: Tiles, second: Tiles, aspect: Aspect) -> Tiles {
  Tiles { count: first.count + second.count, aspect, lean: first.lean + second.lean }
}

// What it adds to the sum of squares if their room takes on a new aspect.
fn Tiles.cost_of(self, aspect: Aspect) -> F64 {
  stretch = (aspect / @aspect).ln()
  stretch * (2.0 * @lean + @count * stretch)
}

fn Choice.beside(self, others: Tiles, aspect: Aspect) -> Choice {
  Choice { ..self, cost: @cost + others.cost_of(aspect) }
}

fn cheaper(one: Choice, other: Choice) -> Choice {
  if other.cost < one.cost { other } else { one }
}
