// A flip takes out one wall and puts in another. The block of tiles on one side of the old wall
// moves in with a block on the other side, and the new wall goes between the two.
//
//     +-+-------+      +---------+           +-+-------+      +---+-----+
//     | |       |      |    m    |           | |   a   |      | m |  a  |
//     |m|   a   |  ->  +---------+     or    |m+-------+  ->  +---+-----+
//     | |       |      |    a    |           | |   b   |      |    b    |
//     +-+-------+      +---------+           +-+-------+      +---------+
//
// Nothing outside the old wall's room moves. Both blocks are made of members of the group that the
// old wall was in, so a flip may carry a whole group, but takes no tile into or out of one.
import ../laws/grouping { is_whole, share_only }
import ../laws/improvement { is_improvement, is_only_change }
import ../laws/locality { is_one_flip, moves_in }
import ../laws/places { Place, holds }
import ./geometry { Axis, Rect, Room, Weight }
import ./group_path { is_within }
import ./item_list { Item }
import ./shape { improves, is_fair, needs_flip }
import ./tree { Node, Tile, Wall, deepest_map, join, most_tiles }
import ./weightless { could_be_placeholder }

pub type Side = first | second

// A node of the tree, named by the run of tiles that it holds, in the order of `Node.tiles`.
pub data Block { start: Size, tile_count: Size }

pub fn Block.end(self) -> Int { @start + @tile_count }

// The wall that divides `room` goes, and the block on its `mover` side moves in with `host`.
pub data Proposal { room: Block, mover: Side, host: Block, axis: Axis }

// All the tiles that a flip touched. They start at position `start` of the map's tiles.
pub data Flip { start: Size, before: List<Tile>, after: List<Tile> }

// What a room holds before a flip and after it. Its first tile is at position `start` of the map's.
type Change { start: Size, room: Room, before: Node, after: Node }

fn Change.flip(self) -> Flip {
  Flip { start: @start, before: @before.tiles(@room), after: @after.tiles(@room) }
}

// Returns the flipped map, or none if the worst shape that the flip touches is good enough already,
// or wouldn't improve. The search has asked both, but of shapes that weren't rounded. A flip is
// also refused if it would make a tile thin for a far lighter one, or leave the map too deep.
pub fn try_flip(root: Node, frame: Rect, proposal: Proposal, good_enough: F64) -> (Node, Flip)? {
  claim if result is some((flipped, flip)) {
    flipped.weight() == root.weight()
      and flipped.depth() <= deepest_map
      and (every item: Item { flipped.count_of(item) == root.count_of(item) })
      and is_one_flip(flip, root, flipped, Room.of(frame))
      and is_improvement(flip, root, flipped, frame, good_enough)
  }

  claim if result is some((flipped, _)) and is_whole(root) { is_whole(flipped) }

  (flipped, change) = try flip_within(root, Room.of(frame), 0, proposal)
  if flipped.depth() > deepest_map { return none }

  (before, after) = (change.before.plots(change.room), change.after.plots(change.room))
  if not needs_flip(before, frame, root.weight(), good_enough) { return none }
  if not improves(before, after, frame, root.weight()) { return none }
  if not is_fair(before, after, frame, root.weight(), good_enough) { return none }

  (flipped, change.flip())
}

// `start` is the position of the node's first tile. Returns none if the proposal names no wall.
fn flip_within(node: Node, room: Room, start: Size, proposal: Proposal) -> (Node, Change)? {
  proved require start + node.tile_count() <= most_tiles
  claim if result is some((flipped, _)) {
    every item: Item { flipped.count_of(item) == node.count_of(item) }
  }

  claim if result is some((flipped, change)) {
    flipped.weight() == node.weight()
      and flipped.tile_count() == node.tile_count()
      and is_only_change(
        change.flip(),
        change.start - start,
        node.laid_out(room),
        flipped.laid_out(room),
      )
  }

  claim if result is some((flipped, change)) {
    (at, end) = (change.start - start, change.start - start + change.after.tile_count())
    0 <= at
      and end <= node.tile_count()
      and end <= flipped.tile_count()
      and node.plotted(room)[at..end] == change.before.plotted(change.room)
      and flipped.plotted(room)[at..end] == change.after.plotted(change.room)
  }

  claim if result is some((flipped, change)) { is_one_flip(change.flip(), node, flipped, room) }
  claim if result is some((flipped, _)) and is_whole(node) { is_whole(flipped) }

  :wall(wall) = node else return none
  middle = start + wall.first.tile_count()
  if wall.tile_count == proposal.room.tile_count {
    flipped = match proposal.mover {
      :first => move_in(wall.first, wall.second, middle, wall, proposal)
      :second => move_in(wall.second, wall.first, start, wall, proposal)
    }

    return (flipped, Change { start, room, before: node, after: flipped })
  }

  (first_room, second_room) = wall.divide(room)
  if proposal.room.start < middle {
    (first, change) = try flip_within(wall.first, first_room, start, proposal)
    proof places.same_tiles(wall.first, first)
    (join(wall.axis, first, wall.second), change)
  } else {
    (second, change) = try flip_within(wall.second, second_room, middle, proposal)
    proof places.same_tiles(wall.second, second)
    (join(wall.axis, wall.first, second), change)
  }
}

// Finds the host inside `node`, whose first tile is at `start`, and puts `mover` beside it.
// `old_wall` was between the two.
fn move_in(mover: Node, node: Node, start: Size, old_wall: Wall, proposal: Proposal) -> Node {
  proved require mover.weight() + node.weight() <= Int.max_value()
  proved require start + node.tile_count() <= most_tiles,
    mover.tile_count() + node.tile_count() <= most_tiles
  claim moves_in(mover, proposal.mover, old_wall.axis, node, result)
  claim result.weight() == mover.weight() + node.weight()
  claim result.tile_count() == mover.tile_count() + node.tile_count()
  claim every item: Item {
    result.count_of(item) == mover.count_of(item) + node.count_of(item)
  }

  claim every place: Place {
    holds(result, place) == (holds(mover, place) or holds(node, place))
  }

  spec are_members =
    is_within(mover.group(), old_wall.group) and is_within(node.group(), old_wall.group)
  claim if are_members { is_within(result.group(), old_wall.group) }
  claim if are_members
      and is_whole(mover)
      and is_whole(node)
      and share_only(mover, node, old_wall.group) {
    is_whole(result)
  }

  if node is :wall(wall)
      and wall.tile_count > proposal.host.tile_count
      and wall.group == old_wall.group {
    middle = start + wall.first.tile_count()

    // Whatever is proposed, the mover doesn't jump a wall that runs alongside its old one, unless
    // what it passes could be a placeholder.
    near = if proposal.mover == :first { wall.first } else { wall.second }
    joins_first = if wall.axis == old_wall.axis
        and not could_be_placeholder(near, wall.group.size) {
      proposal.mover == :first
    } else {
      proposal.host.start < middle
    }

    return if joins_first {
      join(wall.axis, move_in(mover, wall.first, start, old_wall, proposal), wall.second)
    } else {
      join(wall.axis, wall.first, move_in(mover, wall.second, middle, old_wall, proposal))
    }
  }

  match proposal.mover {
    :first => join(proposal.axis, copy mover, node)
    :second => join(proposal.axis, node, copy mover)
  }
}
