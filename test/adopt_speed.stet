// A deep map mustn't take much longer to adopt than a flat one with as many tiles. This is a script
// because a test's clock is simulated.
import random
import treemap { Layout, Placement, Rect }

const levels = 2000

// It's under 3 if each tile is looked at a few times, and over 40 if that happens at each level.
const most_slowdown = 10

type Side = left | top | right | bottom

type Drawing { frame: Rect, rects: List<Rect> }

// A grid of unit squares, with space around it for strips.
fn Drawing.grid(columns: Size, rows: Size) -> Drawing {
  rects = List.filled_by(columns * rows, at => {
    (left, top) = (levels + at % columns, levels + at / columns)
    Rect { left, top, right: left + 1, bottom: top + 1 }
  })

  frame = Rect { left: levels, top: levels, right: levels + columns, bottom: levels + rows }
  Drawing { frame, rects }
}

// Widens the frame by one tile, which runs all along this side.
fn Drawing.add_strip(edit self, side: Side) {
  inner = @frame
  match side {
    :left => @frame.left -= 1
    :top => @frame.top -= 1
    :right => @frame.right += 1
    :bottom => @frame.bottom += 1
  }

  @rects.push(match side {
    :left => Rect { ..@frame, right: inner.left }
    :top => Rect { ..@frame, bottom: inner.top }
    :right => Rect { ..@frame, left: inner.right }
    :bottom => Rect { ..@frame, top: inner.bottom }
  })
}

// The best of three tries, since the machine may be busy.
fn Drawing.time_to_adopt(self) -> Duration {
  placements = List.filled_by(@rects.size, at => Placement { id: "{at}", rect: @rects[at] })
  var best = forever
  for _ in 0..3 {
    start = Clock.monotonic()
    _ = Layout.adopt(@frame, placements)
    best = min(best, Clock.monotonic() - start)
  }

  best
}

// Whether a grid is adopted about as quickly with strips around it as without. Their sides are
// drawn from `across` and `down` in turn.
fn is_quick(columns: Size, rows: Size, across: [Side], down: [Side]) -> Bool {
  var drawing = Drawing.grid(columns, rows), rng = random.new(1)
  flat = drawing.time_to_adopt()
  for level in 0..levels {
    sides = if level % 2 == 0 { across } else { down }
    drawing.add_strip(sides[rng.below(sides.size)])
  }

  deep = drawing.time_to_adopt()
  Console.print("{columns} by {rows}, strips at {across} and {down}: {deep}, and {flat} without")
  deep < flat * most_slowdown
}

fn main() -> u8 {
  acrosses: List<List<Side>> = [[:left], [:right], [:left, :right]]
  downs: List<List<Side>> = [[:top], [:bottom], [:top, :bottom]]
  var slow = 0
  for (columns, rows) in [(200, 200), (40_000, 1), (1, 40_000)] {
    for across in acrosses {
      for down in downs {
        if not is_quick(columns, rows, across, down) { slow += 1 }
      }
    }
  }

  Console.print("{slow} were too slow")
  if slow == 0 { 0 } else { 1 }
}
