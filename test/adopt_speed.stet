// A deep map mustn't take much longer to adopt than a flat one with as many tiles.
import random
import treemap { Layout, Placement, Rect }
import ./timing { Tally }

const levels = 2000

// It's under 3 if each tile is looked at a few times, and over 40 if that happens at each level.
const most_slowdown = 10

type Side = left | top | right | bottom

type Drawing { frame: Rect, rects: List<Rect> }

// A grid of unit squares, with space around it for strips.
fn Drawing.grid(columns: Size, rows: Size) -> Drawing {
  rects = List.filled_by(columns * rows, at => {
    (left, top) = (levels + at % columns, levels + at / columns)
    Rect { left, top, right: left + 1, bottom: top + 1 }
  })

  frame = Rect { left: levels, top: levels, right: levels + columns, bottom: levels + rows }
  Drawing { frame, rects }
}

// Widens the frame by one tile, which runs all along this side.
fn Drawing.add_strip(edit self, side: Side) {
  inner = @frame
  match side {
    :left => @frame.left -= 1
    :top => @frame.top -= 1
    :right => @frame.right += 1
    :bottom => @frame.bottom += 1
  }

  @rects.push(match side {
    :left => Rect { ..@frame, right: inner.left }
    :top => Rect { ..@frame, bottom: inner.top }
    :right => Rect { ..@frame, left: inner.right }
    :bottom => Rect { ..@frame, top: inner.bottom }
  })
}

fn Drawing.placements(self) -> List<Placement> {
  List.filled_by(@rects.size, at => Placement { id: "{at}", rect: @rects[at] })
}

// Times a grid with strips around it against the grid alone. Their sides are drawn from `across`
// and `down` in turn.
fn time_strips(grid: Drawing, across: [Side], down: [Side], edit tally: Tally) {
  var drawing = copy grid, rng = random.new(1)
  for level in 0..levels {
    sides = if level % 2 == 0 { across } else { down }
    drawing.add_strip(sides[rng.below(sides.size)])
  }

  (deep, flat) = (drawing.placements(), grid.placements())
  tally.compare(
    "{grid.frame.width()} by {grid.frame.height()}, strips at {across} and {down}",
    () => Layout.adopt(drawing.frame, deep),
    () => Layout.adopt(grid.frame, flat),
  )
}

fn main() -> u8 {
  acrosses: List<List<Side>> = [[:left], [:right], [:left, :right]]
  downs: List<List<Side>> = [[:top], [:bottom], [:top, :bottom]]
  var tally = Tally { most_slowdown }
  for (columns, rows) in [(200, 200), (40_000, 1), (1, 40_000)] {
    for across in acrosses {
      for down in downs {
        time_strips(Drawing.grid(columns, rows), across, down, edit tally)
      }
    }
  }

  tally.report()
}
