// Spends a budget of flips on the thinnest tiles.
import ./core/flip { Flip, try_flip }
import ./core/geometry { Rect, Room }
import ./core/item_list { Item }
import ./core/tree { Node, deepest_map }
import ./core/weightless { Placeholders }
import ./laws/grouping { is_whole }
import ./laws/improvement { are_improvements, each_improves, lead_to }
import ./laws/locality { are_local, are_steps }
import ./laws/rest { is_at_rest }
import ./search/flips { propose_flips }

// Makes every flip that can be found, so that none is left for an update to make. They run out,
// since each improves the worst shape that it touches.
pub fn settle(root: Node, frame: Rect, good_enough: F64) -> Node {
  claim is_at_rest(result, frame, good_enough)
  claim if is_whole(root) { is_whole(result) }
  claim result.depth() <= max(root.depth(), deepest_map)
  claim every item: Item { result.count_of(item) == root.count_of(item) }

  repair(root, frame, Size.largest(), good_enough).0
}

// Returns the repaired map, and its flips in the order that they were made.
pub fn repair(
  root: Node,
  frame: Rect,
  max_flips: Size,
  good_enough: F64,
  placeholders: Placeholders = none,
) -> (Node, List<Flip>) {
  claim result.1.size <= max_flips
  claim if placeholders is none {
    result.1.size == max_flips or is_at_rest(result.0, frame, good_enough)
  }

  claim if placeholders is none and is_at_rest(root, frame, good_enough) { result.1.is_empty() }
  claim if result.1.is_empty() { identical(result.0, root) }
  claim if is_whole(root) { is_whole(result.0) }
  claim result.0.depth() <= max(root.depth(), deepest_map)
  claim lead_to(result.1, root.laid_out(Room.of(frame)), result.0.laid_out(Room.of(frame)))
  claim are_improvements(result.1, root, result.0, frame, good_enough)
  claim are_local(result.1, root, result.0, frame)
  claim every item: Item { result.0.count_of(item) == root.count_of(item) }

  var map = root, flips = List<Flip>()
  spec var maps: [Node] = []
  while flips.size < max_flips {
    decreases max_flips - flips.size

    // The flips so far account for every difference between the first map and this one.
    invariant lead_to(flips, root.laid_out(Room.of(frame)), map.laid_out(Room.of(frame)))
    invariant are_steps(flips, maps, root, map, frame)
    invariant each_improves(flips, maps, map, frame, good_enough)

    // A round spends only half of what's left, since the thinnest tile may need several flips, and
    // it can only get one in each round.
    made_before = flips.size
    limit = made_before + (max_flips - made_before).ceil_div(2)
    var is_touched = List.filled(map.tile_count(), false)
    proposals = propose_flips(map, frame, good_enough, placeholders)
    spec surveyed = map
    for done, proposal in proposals {
      // A round makes no flip only if it has tried every proposal.
      invariant if flips.size == made_before {
        identical(map, surveyed) and not is_touched.has(true) and every tried in proposals[..done] {
          try_flip(surveyed, frame, tried, good_enough) is none
        }
      }

      if flips.size == limit { break }

      // A proposal is out of date once a flip has touched its room.
      (start, end) = (proposal.room.start, proposal.room.end())
      if is_touched[start..end].has(true) { continue }

      (flipped, flip) = try_flip(map, frame, proposal, good_enough) else continue
      is_touched[start..end].fill(true)
      spec maps = maps + [map]
      map = flipped
      flips.push(flip)
    }

    if flips.size == made_before { break }
  }

  (map, flips)
}
