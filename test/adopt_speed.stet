// A deep map mustn't take much longer to adopt than a flat one with as many tiles. This is a script
// because a test's clock is simulated.
import treemap { Layout, Placement, Rect }

const levels = 2000

// It's about 1 if each tile is looked at a few times, and over 100 if that happens at each level.
const most_slowdown = 10

type Side = left | top | right | bottom

type Drawing { frame: Rect, rects: List<Rect> }

// A grid of unit squares, with space around it for strips.
fn Drawing.grid(columns: Size, rows: Size) -> Drawing {
  rects = List.filled_by(columns * rows, at => {
    (left, top) = (levels + at % columns, levels + at / columns)
    Rect { left, top, right: left + 1, bottom: top + 1 }
  })

  frame = Rect { left: levels, top: levels, right: levels + columns, bottom: levels + rows }
  Drawing { frame, rects }
}

// Widens the frame by one tile, which runs all along this side.
fn Drawing.add_strip(edit self, side: Side) {
  inner = @frame
  match side {
    :left => @frame.left -= 1
    :top => @frame.top -= 1
    :right => @frame.right += 1
    :bottom => @frame.bottom += 1
  }

  @rects.push(match side {
    :left => Rect { ..@frame, right: inner.left }
    :top => Rect { ..@frame, bottom: inner.top }
    :right => Rect { ..@frame, left: inner.right }
    :bottom => Rect { ..@frame, top: inner.bottom }
  })
}

// The best of three tries, since the machine may be busy.
fn Drawing.time_to_adopt(self) -> Duration {
  placements = List.filled_by(@rects.size, at => Placement { id: "{at}", rect: @rects[at] })
  var best = forever
  for _ in 0..3 {
    start = Clock.monotonic()
    _ = Layout.adopt(@frame, placements)
    best = min(best, Clock.monotonic() - start)
  }

  best
}

// Whether a grid is adopted about as quickly with a strip around it at each level as without.
fn is_quick(name: Str, columns: Size, rows: Size, side_at: fn(Int) -> Side) -> Bool {
  var drawing = Drawing.grid(columns, rows)
  flat = drawing.time_to_adopt()
  for level in 0..levels { drawing.add_strip(side_at(level)) }

  deep = drawing.time_to_adopt()
  Console.print("{columns} by {rows}, {name}: {deep}, and {flat} without the strips")
  deep < flat * most_slowdown
}

fn main() -> u8 {
  if is_quick("in the top left corner", 200, 200, level => Side.all[2 + level % 2]) { 0 } else { 1 }
}
