// Finds the walls of a map that's given as rectangles, such as one that another program made.
import ../laws/adoption { could_cover, fits, has_area, is_filed, is_joined, is_row, reproduces }
import ../laws/grouping { is_whole }
import ../laws/soundness { is_sound }
import ./floors { Floors, are_valid, floors_of, walls_in }
import ./geometry { Axis, Coordinate, Rect, Room }
import ./group_path { GroupPath, max_names }
import ./groups { has_broken_group }
import ./item_list { Item }
import ./tree { Node, deepest_map, join, most_tiles }
import ./wall_index { Run, Runs, leads_onward }

// The code recurses over the tree, so a map from outside has to be shallow enough for the stack. A
// squarified map of a million tiles nests about 2,000 deep.
const max_nesting = 4096

pub data Placement { id: Text, rect: Rect, group: GroupPath = [] }

pub type MapError =
  | duplicate_id(Text)
  | empty_tile(Text)
  | outside_frame(Text)
  | gap_or_overlap
  | interlocked(Rect)
  | too_deep
  | long_path(Text)
  | broken_group(GroupPath)

MapError is Shown {
  fn text(self) -> Text {
    match self {
      :duplicate_id(id) => "more than one tile has the id {id}"
      :empty_tile(id) => "the tile {id} has no area, so it has no place among the walls"
      :outside_frame(id) => "the tile {id} reaches outside the frame"
      :gap_or_overlap => "the tiles overlap, or leave a gap in the frame"
      :interlocked(room) => "no straight wall crosses the tiles from {room.left},{room.top} to {room.right},{room.bottom}"
      :too_deep => "the rooms are nested more than {max_nesting} deep"
      :long_path(id) => "the group of the tile {id} has a path of over {max_names} names"
      :broken_group(path) => "the tiles of the group {path.join("/")} don't fill one rectangle"
    }
  }
}

// Each tile, by its top left corner.
pub type Corners = Map<(Int, Int), Placement>

// Each tile's weight is its area, so the tree puts every tile exactly where it was given.
pub fn adopt(frame: Rect, placements: [Placement]) -> Node fails MapError {
  require not placements.is_empty()
  claim if succeeds {
    reproduces(result.laid_out(Room.of(frame)), placements) and is_sound(result)
  }

  claim if succeeds { result.depth() <= deepest_map and is_whole(result) }

  check_cover(frame, placements)
  corners = Map.of(placements, tile => ((Int(tile.rect.left), Int(tile.rect.top)), tile))
  floors = floors_of(frame, placements)
  root = node_in(frame, corners, floors) catch TooDeep(_) { fail MapError.too_deep }

  // A row of strips nests only once, but takes several levels of the tree.
  if root.depth() > deepest_map { fail MapError.too_deep }

  // The floors propose only walls that leave the groups whole, and this check is what's proved.
  if has_broken_group(root) { fail MapError.interlocked(frame) }

  proof adoption.all_are_placed(root, frame, corners, placements)
  root
}

// Rectangles cover a frame exactly if their areas add up to its area, and their corners pair off
// everywhere but at its corners.
fn check_cover(frame: Rect, placements: [Placement]) fails MapError {
  claim if succeeds {
    could_cover(placements, frame) and (placements.is_empty() or has_area(frame))
  }

  claim if fails error { adoption.is_deserved(error, frame, placements) }

  var ids = Set<Text>(), unpaired = Set<(Int, Int)>(), area_left = Int(frame.area())
  pair_corners(frame, edit unpaired)
  for done, tile in placements {
    invariant every id: Text {
      Int(ids.has(id)) == placements[..done].count(other => other.id == id)
    }

    invariant 0 <= area_left and area_left == frame.area() - adoption.total_area(placements[..done])

    if ids.has(tile.id) { fail :duplicate_id(tile.id) }
    if tile.rect.is_empty() { fail :empty_tile(tile.id) }
    if not frame.contains(tile.rect) { fail :outside_frame(tile.id) }
    if tile.group.size > max_names { fail :long_path(tile.id) }
    if tile.rect.area() > area_left { fail :gap_or_overlap }

    ids.add(tile.id)
    area_left -= tile.rect.area()
    pair_corners(tile.rect, edit unpaired)
  }

  if area_left > 0 or not unpaired.is_empty() { fail :gap_or_overlap }
}

fn pair_corners(rect: Rect, edit unpaired: Set<(Int, Int)>) {
  for x in [rect.left, rect.right] {
    for y in [rect.top, rect.bottom] {
      if unpaired.has((x, y)) { _ = unpaired.swap_remove((x, y)) } else { unpaired.add((x, y)) }
    }
  }
}

// `room` is covered exactly by some of the tiles.
fn node_in(room: Rect, corners: Corners, floors: Floors) -> Node {
  max_depth max_nesting
  proved require is_filed(corners), are_valid(floors), has_area(room)
  claim if succeeds { fits(result, room, corners) }
  claim if fails MapError(error) { error is :gap_or_overlap | :interlocked(_) }

  tile = corner_tile(room, corners)
  if tile.rect == room {
    return :leaf(Item { id: tile.id, weight: room.area(), group: tile.group })
  }

  walls = walls_in(room, tile.group, floors) else fail MapError.gap_or_overlap

  // Where walls cross, either could be the one that goes through. The shorter is taken.
  axes: [Axis; 2] = if room.width() >= room.height() {
    [:vertical, :horizontal]
  } else {
    [:horizontal, :vertical]
  }

  for axis in axes {
    var nodes = List<Node>()
    strips = strips_of(room, axis, walls.on(axis))
    if strips.size == 1 { continue }

    for strip in strips { nodes.push(node_in(strip, corners, floors)) }

    proof adoption.row_adds_up(nodes, strips, room, axis, corners)
    node = join_all(axis, nodes)
    proof adoption.row_fits(node, axis, nodes, strips, room, corners)
    return node
  }

  fail MapError.interlocked(room)
}

// The tile in a room's top left corner.
fn corner_tile(room: Rect, corners: Corners) -> read Placement {
  corners.get((room.left, room.top)) else fail MapError.gap_or_overlap
}

// Cuts a room at every wall on this axis that goes right across it. `runs` are those on the axis.
fn strips_of(room: Rect, axis: Axis, runs: Runs) -> List<Rect> {
  proved require leads_onward(runs), has_area(room)
  claim if succeeds { is_row(result, room, axis) }

  along = axis.turned()
  var strips = List<Rect>(), rest = room
  var position = run_at(room.start(axis), room.start(along), runs).next
  while position < room.end(axis) {
    decreases room.end(axis) - position
    invariant adoption.start_of(rest, axis) < position
    invariant is_row(strips + [rest], room, axis)

    run = run_at(position, room.start(along), runs)
    if run.end < room.end(along) {
      position = run.next_longer
      continue
    }

    (strip, beyond) = rest.cut(axis, position)
    strips.push(strip)
    rest = beyond
    position = run.next
  }

  strips + [rest]
}

fn run_at(position: Coordinate, start: Coordinate, runs: Runs) -> Run {
  runs.get((position, start)) else fail MapError.gap_or_overlap
}

// Keeps the tree shallow, however long a row is.
fn join_all(axis: Axis, nodes: [Node]) -> Node {
  require not nodes.is_empty()
  proved require nodes.sum(node => node.weight()) <= Int.max_value()
  proved require nodes.sum(node => node.tile_count()) <= most_tiles
  claim terminates
  claim is_joined(result, axis, nodes)

  if nodes.size == 1 { return nodes[0] }

  middle = nodes.size / 2
  join(axis, join_all(axis, nodes[..middle]), join_all(axis, nodes[middle..]))
}
