// Looks for flips that would help the thinnest tiles. It only proposes them, and core/flip decides.
//
// A block's tiles all stretch alike when its room changes shape. So knowing just the widest and the
// tallest tile of each block, a flip can be judged without laying anything out.
import ../core/flip { Block, Proposal, Side }
import ../core/geometry { Axis, Rect }
import ../core/tree { Node, Wall, most_tiles }
import ../core/weightless { Placeholders, is_placeholder }
import ./estimate { Aspect, aspect_of, divide, thinness }

// A flip's worth is the logarithm of the factor by which it improves the worst shape, less a charge
// for each thick tile that it stretches. The charge keeps flips local, and the minimum keeps a
// wall from flipping back and forth as weights waver.
const charge_per_stretch = 0.02
const least_worth = 0.1

// A node of the tree as it lies now. `widest` is the greatest width over height among its tiles,
// and `tallest` the greatest height over width. `thick_tiles` counts those that are at least a unit
// thick. The others can hardly be seen, and may have to be stretched in crowds to come back.
type Patch {
  block: Block,
  weight: F64,
  thick_tiles: F64,
  aspect: Aspect,
  widest: F64,
  tallest: F64,
  split: Split?,
}

// `first` and `second` are positions in the list of patches. `is_group` says that the patch is a
// group inside the one around it. `placeholder` is the side that's a placeholder, if one is.
type Split { axis: Axis, is_group: Bool, placeholder: Side?, first: Size, second: Size }

// What a flip would do to the tiles that have been accounted for so far.
type Outcome { worst: F64 = 0.0, stretch: F64 = 0.0 }

type Candidate { proposal: Proposal, worst_now: F64, worth: F64 }

// The search for the best flip of one wall.
type Search { room: Patch, axis: Axis, side: Side, mover: Patch }

// If the patch has parts, they're smaller patches of the list.
spec fn is_linked(patch: Patch, patches: [Patch]) -> Bool {
  split = patch.split else return true
  split.first < patches.size
    and split.second < patches.size
    and patches[split.first].block.tile_count < patch.block.tile_count
    and patches[split.second].block.tile_count < patch.block.tile_count
}

spec fn are_linked(patches: [Patch]) -> Bool {
  every patch in patches { is_linked(patch, patches) }
}

// Returns the best flip of each wall that has a tile thinner than `good_enough` in its room,
// starting with those that help the thinnest tiles.
pub fn propose_flips(
  root: Node,
  frame: Rect,
  good_enough: F64,
  placeholders: Placeholders = none,
) -> List<Proposal> {
  claim every proposal in result { proposal.room.end() <= root.tile_count() }
  claim if frame.is_empty() { result.is_empty() }

  if frame.is_empty() { return [] }

  var patches = List<Patch>()
  _ = survey(
    root,
    aspect_of(frame),
    0,
    0,
    F64(root.weight()) / F64(frame.area()),
    placeholders,
    edit patches,
  )
  var candidates = patches.filter_map(room => if room.worst() > good_enough {
    best_flip(patches, room)
  } else {
    none
  })

  candidates.sort_by(candidate => (-candidate.worst_now, -candidate.worth))
  candidates.map(candidate => candidate.proposal)
}

// Adds a patch for each node, and returns the position of this node's. A tile that weighs less than
// `unit_weight` is owed less than a square unit, so no flip could give it a good shape. `level` is
// how many groups the wall around the node is in.
fn survey(
  node: Node,
  aspect: Aspect,
  start: Size,
  level: Size,
  unit_weight: F64,
  placeholders: Placeholders,
  edit patches: List<Patch>,
) -> Size {
  proved require start + node.tile_count() <= most_tiles, are_linked(patches)
  claim are_linked(patches) and result == patches.size - 1 and result >= (old patches).size
  claim every at in 0..(old patches).size { patches[at].block == (old patches)[at].block }
  claim every at in (old patches).size..patches.size {
    patches[at].block.end() <= start + node.tile_count()
  }

  claim patches[result].block.tile_count == node.tile_count()

  block = Block { start, tile_count: node.tile_count() }
  var patch = Patch {
    block,
    weight: F64(node.weight()),
    thick_tiles: 0.0,
    aspect,
    widest: 0.0,
    tallest: 0.0,
    split: none,
  }

  match node {
    :leaf(_) => {
      if patch.weight >= unit_weight * thinness(aspect) { patch.thick_tiles = 1.0 }
      if patch.weight >= unit_weight {
        patch.widest = aspect
        patch.tallest = 1.0 / aspect
      }
    }
    :wall(wall) => {
      (first_aspect, second_aspect) =
        divide(aspect, wall.axis, F64(wall.first.weight()), F64(wall.second.weight()))
      middle = start + wall.first.tile_count()
      first = survey(
        wall.first,
        first_aspect,
        start,
        wall.group.size,
        unit_weight,
        placeholders,
        edit patches,
      )
      second = survey(
        wall.second,
        second_aspect,
        middle,
        wall.group.size,
        unit_weight,
        placeholders,
        edit patches,
      )
      patch.thick_tiles = patches[first].thick_tiles + patches[second].thick_tiles
      patch.widest = max(patches[first].widest, patches[second].widest)
      patch.tallest = max(patches[first].tallest, patches[second].tallest)
      patch.split = Split {
        axis: wall.axis,
        is_group: wall.group.size > level,
        placeholder: placeholder_side(wall, placeholders),
        first,
        second,
      }
    }
  }

  patches.push(patch)
  patches.size - 1
}

fn placeholder_side(wall: Wall, placeholders: Placeholders) -> Side? {
  if placeholders is none or wall.weight == 0 { return none }
  if is_placeholder(wall.first, wall.group.size, placeholders) { return :first }

  if is_placeholder(wall.second, wall.group.size, placeholders) { :second } else { none }
}

fn best_flip(patches: [Patch], room: Patch) -> Candidate? {
  proved require are_linked(patches), is_linked(room, patches)
  claim result is none or result?.proposal.room == room.block

  split = try room.split
  var best: Candidate? = none
  for side in Side.all {
    search = Search { room, axis: split.axis, side, mover: patches[split.on(side)] }
    search.try_hosts(patches, patches[split.opposite(side)], room.aspect, Outcome {}, edit best)
  }

  best
}

// Tries the mover beside `host`, and then beside each part of it that touches the old wall, or
// would if it weren't for placeholders. `aspect` is that of the host's room with the mover in it,
// and `outside` covers the tiles around that room.
fn Search.try_hosts(
  self,
  patches: [Patch],
  host: Patch,
  aspect: Aspect,
  outside: Outcome,
  edit best: Candidate?,
) {
  proved require are_linked(patches), is_linked(host, patches)
  claim best?.proposal.room == (old best)?.proposal.room or best?.proposal.room == @room.block
  claim terminates
  decreases host.block.tile_count

  // A wall beside a weightless block can't be seen, so it's not worth taking out or putting in.
  if @mover.weight == 0.0 or host.weight == 0.0 { return }
  if @worth(outside) <= worth_to_beat(best) { return }

  for axis in Axis.all {
    (mover_aspect, host_aspect) = divide(aspect, axis, @mover.weight, host.weight)
    worth = @worth(outside.including(@mover, mover_aspect).including(host, host_aspect))
    if worth > worth_to_beat(best) {
      proposal = Proposal { room: @room.block, mover: @side, host: host.block, axis }
      best = Candidate { proposal, worst_now: @room.worst(), worth }
    }
  }

  // The mover can't enter a group that it isn't in.
  split = host.split else return
  if split.is_group { return }

  for side in Side.all {
    if split.axis == @axis and side != @side and split.placeholder != @side { continue }

    (part, rest) = (patches[split.on(side)], patches[split.opposite(side)])
    (part_aspect, rest_aspect) =
      divide(aspect, split.axis, part.weight + @mover.weight, rest.weight)

    // allow(deep-input): it goes no deeper than the tree does.
    @try_hosts(patches, part, part_aspect, outside.including(rest, rest_aspect), edit best)
  }
}

fn Search.worth(self, outcome: Outcome) -> F64 {
  (@room.worst() / outcome.worst).ln() - charge_per_stretch * outcome.stretch
}

fn worth_to_beat(best: Candidate?) -> F64 { best?.worth else least_worth }

// Accounts for a patch whose room takes on a new aspect.
fn Outcome.including(self, patch: Patch, aspect: Aspect) -> Outcome {
  widening = aspect / patch.aspect
  Outcome {
    worst: max(@worst, max(patch.widest * widening, patch.tallest / widening)),
    stretch: @stretch + patch.thick_tiles * widening.ln().abs(),
  }
}

fn Patch.worst(self) -> F64 { max(@widest, @tallest) }

fn Split.on(self, side: Side) -> Size {
  if side == :first { @first } else { @second }
}

fn Split.opposite(self, side: Side) -> Size {
  if side == :first { @second } else { @first }
}
