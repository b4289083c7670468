// A map as a tree: each wall divides a room in two, and each leaf is an item's tile. The tree holds
// no positions. They follow from the weights, so changing a weight slides the walls.
//
// A group has no node of its own. It's the block of all the tiles whose items are in it.
import ../laws/places { uses_of }
import ./geometry { Axis, Rect, Room, Weight }
import ./group_path { GroupPath, is_shared, shared_path }
import ./item_list { Item }

// The code recurses over the tree, so no map's walls may nest deeper than the stack allows.
pub const deepest_map = 50_000

// A count of tiles, and a position among them, are Sizes. No map in memory comes near this, but the
// proofs that those don't overflow need a bound.
pub const most_tiles = Size.largest()

pub data Tile { item: Item, rect: Rect }

// A tile before its edges are rounded.
pub data Plot { weight: Weight, room: Room }

pub type Node = leaf(Item) | wall(Frozen<Wall>)

// `first` is on the left of the wall, or above it.
pub type Wall {
  pub readonly axis: Axis,
  pub readonly first: Node,
  pub readonly second: Node,
  pub readonly weight: Weight,
  pub readonly tile_count: Size,
  pub readonly depth: Size,
  pub readonly group: GroupPath,
  pub readonly longest_path: Size,
}
  where 1 <= depth < tile_count
    and weight == first.weight() + second.weight()
    and tile_count == first.tile_count() + second.tile_count()
    and depth == 1 + max(first.depth(), second.depth())
    and longest_path == max(first.longest_path(), second.longest_path())
  claim is_shared(@group, @first.group(), @second.group())

pub fn Node.weight(self) -> Weight {
  match self {
    :leaf(item) => item.weight
    :wall(wall) => wall.weight
  }
}

pub fn Node.tile_count(self) -> Size {
  match self {
    :leaf(_) => 1
    :wall(wall) => wall.tile_count
  }
}

// The most walls that are around any one tile.
pub fn Node.depth(self) -> Size {
  match self {
    :leaf(_) => 0
    :wall(wall) => wall.depth
  }
}

// The innermost group that holds all the tiles. If the node is a wall, it's between members of that
// group.
pub fn Node.group(self) -> [Text] {
  match self {
    :leaf(item) => item.group
    :wall(wall) => wall.group
  }
}

// The most groups that any one tile is in.
pub fn Node.longest_path(self) -> Size {
  match self {
    :leaf(item) => item.group.size
    :wall(wall) => wall.longest_path
  }
}

pub fn Node.has_id(self, id: Str) -> Bool {
  claim result == (uses_of(self, id) > 0)

  match self {
    :leaf(item) => item.id == id
    :wall(wall) => wall.first.has_id(id) or wall.second.has_id(id)
  }
}

pub fn join(axis: Axis, take first: Node, take second: Node) -> Node {
  proved require first.weight() + second.weight() <= Int.max_value(),
    first.tile_count() + second.tile_count() <= most_tiles
  claim never panics

  weight = first.weight() + second.weight()
  tile_count = first.tile_count() + second.tile_count()
  depth = 1 + max(first.depth(), second.depth())
  group = shared_path(first.group(), second.group())
  longest_path = max(first.longest_path(), second.longest_path())
  :wall(Frozen.of(Wall { axis, first, second, weight, tile_count, depth, group, longest_path }))
}

// If a side has gone, so does the wall.
pub fn join_either(axis: Axis, take first: Node?, take second: Node?) -> Node? {
  proved require (first?.weight() else 0) + (second?.weight() else 0) <= Int.max_value(),
    (first?.tile_count() else 0) + (second?.tile_count() else 0) <= most_tiles

  one = first else return second
  other = second else return one
  join(axis, one, other)
}

// The rooms of `first` and `second`.
pub fn Wall.divide(self, room: Room) -> (Room, Room) {
  room.divide(@axis, @first.weight(), @weight)
}

// How many of the tiles have this id, weight and group.
pub spec fn Node.count_of(self, item: Item) -> Int {
  claim result >= 0

  match self {
    :leaf(held) => Int(held == item)
    :wall(wall) => wall.first.count_of(item) + wall.second.count_of(item)
  }
}

pub spec fn count_in(root: Node?, item: Item) -> Int {
  if root is some(node) { node.count_of(item) } else { 0 }
}

// What `tiles` returns, in the form that the proofs use.
pub spec fn Node.laid_out(self, room: Room) -> [Tile] {
  claim result.size == @tile_count()
  claim every item: Item { result.count(tile => tile.item == item) == @count_of(item) }

  match self {
    :leaf(item) => [Tile { item, rect: room.rounded() }]
    :wall(wall) =>
      wall.first.laid_out(wall.divide(room).0) + wall.second.laid_out(wall.divide(room).1)
  }
}

pub spec fn tiles_of(root: Node?, frame: Rect) -> [Tile] {
  if root is some(node) { node.laid_out(Room.of(frame)) } else { [] }
}

pub fn Node.tiles(self, room: Room) -> List<Tile> {
  claim result == @laid_out(room)

  var tiles = List<Tile>()
  tiles.reserve(@tile_count())
  @add_tiles(room, edit tiles)
  tiles
}

fn Node.add_tiles(self, room: Room, edit tiles: List<Tile>) {
  claim tiles == old tiles + @laid_out(room)

  match self {
    :leaf(item) => tiles.push(Tile { item, rect: room.rounded() })
    :wall(wall) => {
      (first_room, second_room) = wall.divide(room)
      wall.first.add_tiles(first_room, edit tiles)
      wall.second.add_tiles(second_room, edit tiles)
    }
  }
}

// What `plots` returns, in the form that the proofs use.
pub spec fn Node.plotted(self, room: Room) -> [Plot] {
  claim result.size == @tile_count()
  claim every at, tile in @laid_out(room) {
    result[at].weight == tile.item.weight and result[at].room.rounded() == tile.rect
  }

  match self {
    :leaf(item) => [Plot { weight: item.weight, room }]
    :wall(wall) =>
      wall.first.plotted(wall.divide(room).0) + wall.second.plotted(wall.divide(room).1)
  }
}

pub fn Node.plots(self, room: Room) -> List<Plot> {
  claim result == @plotted(room)

  var plots = List<Plot>()
  plots.reserve(@tile_count())
  @add_plots(room, edit plots)
  plots
}

fn Node.add_plots(self, room: Room, edit plots: List<Plot>) {
  claim plots == old plots + @plotted(room)

  match self {
    :leaf(item) => plots.push(Plot { weight: item.weight, room })
    :wall(wall) => {
      (first_room, second_room) = wall.divide(room)
      wall.first.add_plots(first_room, edit plots)
      wall.second.add_plots(second_room, edit plots)
    }
  }
}
