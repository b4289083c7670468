// Finds the walls of a map that's given as rectangles, such as one that another program made.
import ./geometry { Axis, Rect }
import ./item_list { Item }
import ./tree { Node, join }

// The code recurses over the tree, so a map from outside has to be shallow enough for the stack. A
// squarified map of a million tiles nests about 2,000 deep.
const max_nesting = 4096

pub data Placement { id: Text, rect: Rect }

pub type MapError =
  | duplicate_id(Text)
  | empty_tile(Text)
  | outside_frame(Text)
  | gap_or_overlap
  | interlocked(Rect)
  | too_deep

MapError is Shown {
  fn text(self) -> Text {
    match self {
      :duplicate_id(id) => "more than one tile has the id {id}"
      :empty_tile(id) => "the tile {id} has no area, so it has no place among the walls"
      :outside_frame(id) => "the tile {id} reaches outside the frame"
      :gap_or_overlap => "the tiles overlap, or leave a gap in the frame"
      :interlocked(room) => "no straight wall crosses the tiles from {room.left},{room.top} to {room.right},{room.bottom}"
      :too_deep => "the rooms are nested more than {max_nesting} deep"
    }
  }
}

// Each tile, by its top left corner.
type Corners = Map<(Int, Int), Placement>

// Each tile's weight is its area, so the tree puts every tile exactly where it was given.
pub fn adopt(frame: Rect, placements: [Placement]) -> Node fails MapError {
  check_cover(frame, placements)
  corners = Map.of(placements, tile => ((Int(tile.rect.left), Int(tile.rect.top)), tile))
  node_in(frame, corners) catch TooDeep(_) { fail MapError.too_deep }
}

// Rectangles cover a frame exactly if their areas add up to its area, and their corners pair off
// everywhere but at its corners.
fn check_cover(frame: Rect, placements: [Placement]) fails MapError {
  var ids = Set<Text>(), unpaired = Set<(Int, Int)>(), area_left = Int(frame.area())
  pair_corners(frame, edit unpaired)
  for tile in placements {
    if ids.has(tile.id) { fail :duplicate_id(tile.id) }
    if tile.rect.is_empty() { fail :empty_tile(tile.id) }
    if not frame.contains(tile.rect) { fail :outside_frame(tile.id) }
    if tile.rect.area() > area_left { fail :gap_or_overlap }

    ids.add(tile.id)
    area_left -= tile.rect.area()
    pair_corners(tile.rect, edit unpaired)
  }

  if area_left > 0 or not unpaired.is_empty() { fail :gap_or_overlap }
}

fn pair_corners(rect: Rect, edit unpaired: Set<(Int, Int)>) {
  for x in [rect.left, rect.right] {
    for y in [rect.top, rect.bottom] {
      if unpaired.has((x, y)) { _ = unpaired.swap_remove((x, y)) } else { unpaired.add((x, y)) }
    }
  }
}

// `room` is covered exactly by some of the tiles.
fn node_in(room: Rect, corners: Corners) -> Node {
  max_depth max_nesting

  tile = corners[(room.left, room.top)]
  if tile.rect == room { return :leaf(Item { id: tile.id, weight: room.area() }) }

  // Where walls cross, either could be the one that goes through. The shorter is taken.
  axes: [Axis; 2] = if room.width() >= room.height() {
    [:vertical, :horizontal]
  } else {
    [:horizontal, :vertical]
  }

  for axis in axes {
    var nodes = List<Node>()
    strips = strips_of(room, axis, corners)
    if strips.size == 1 { continue }

    for strip in strips { nodes.push(node_in(strip, corners)) }
    return join_all(axis, nodes)
  }

  fail MapError.interlocked(room)
}

// Cuts a room at every wall on this axis that goes right across it.
fn strips_of(room: Rect, axis: Axis, corners: Corners) -> List<Rect> {
  var strips = List<Rect>(), rest = room, tile = corners[(room.left, room.top)].rect
  while tile.end(axis) < room.end(axis) {
    (strip, beyond) = room.cut(axis, tile.end(axis))
    if starts_with_wall(beyond, axis, corners) {
      strips.push(Rect { ..strip, left: rest.left, top: rest.top })
      rest = beyond
    }

    tile = corners[(beyond.left, beyond.top)].rect
  }

  strips + [rest]
}

// Whether tiles begin all along the left edge of `room`, or for a horizontal wall, its top edge.
fn starts_with_wall(room: Rect, axis: Axis, corners: Corners) -> Bool {
  along = axis.turned()
  var rest = room
  while not rest.is_empty() {
    tile = corners.get((rest.left, rest.top)) else return false
    rest = rest.cut(along, tile.rect.end(along)).1
  }

  true
}

// Keeps the tree shallow, however long a row is.
fn join_all(axis: Axis, nodes: [Node]) -> Node {
  require not nodes.is_empty()
  claim terminates

  if nodes.size == 1 { return nodes[0] }

  middle = nodes.size / 2
  join(axis, join_all(axis, nodes[..middle]), join_all(axis, nodes[middle..]))
}
