// How far the walls of a given map run. Rooms nest, so a search of each room's tiles for a wall
// that crosses it would go over the same tiles again at every level.
import ./geometry { Axis, Coordinate, Rect, max_coordinate }

// A wall, from a tile's top left corner on. A vertical one runs down to `end`, and a horizontal one
// runs right. Of the walls that start level with it, `next` is the one across that tile, and none
// before `next_longer` runs any farther.
pub data Run { end: Coordinate, next: Coordinate, next_longer: Coordinate }

// The runs on one axis, by the wall's position and then where along it the run starts.
pub type Runs = Map<(Coordinate, Coordinate), Run>

pub data WallIndex { vertical: Runs, horizontal: Runs }

pub spec fn leads_onward(runs: Runs) -> Bool {
  every corner, run in runs { run.next > corner.0 and run.next_longer > corner.0 }
}

pub spec fn WallIndex.is_valid(self) -> Bool {
  leads_onward(@vertical) and leads_onward(@horizontal)
}

pub fn WallIndex.of(take rects: List<Rect>) -> WallIndex {
  proved require every rect in rects { not rect.is_empty() }
  claim result.is_valid()

  // This puts each tile after the ones that start at its right and bottom edges.
  rects.sort_by_int(rect => -(rect.left + rect.top))
  WallIndex { vertical: runs_of(rects, :vertical), horizontal: runs_of(rects, :horizontal) }
}

pub fn WallIndex.on(self, axis: Axis) -> read Runs {
  if axis == :vertical { @vertical } else { @horizontal }
}

fn runs_of(rects: [Rect], axis: Axis) -> Runs {
  proved require every rect in rects { not rect.is_empty() }
  claim leads_onward(result)

  along = axis.turned()
  var runs = Runs()
  for rect in rects {
    invariant leads_onward(runs)

    (position, start) = (rect.start(axis), rect.start(along))
    end = runs.get((position, rect.end(along)))?.end else rect.end(along)
    var next_longer = rect.end(axis)
    while runs.get((next_longer, start)) is some(next) and next.end <= end {
      decreases max_coordinate - next_longer
      invariant next_longer > position

      next_longer = next.next_longer
    }

    runs[(position, start)] = Run { end, next: rect.end(axis), next_longer }
  }

  runs
}
