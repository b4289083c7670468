// Sorts the tiles of a given map into groups. A group's walls are found among its own members,
// where an inner group counts as one rectangle, so no wall is found that would cut a group.
import ../laws/adoption { could_cover, has_area, total_area }
import ./adopt { MapError, Placement }
import ./geometry { Rect }
import ./group_path { GroupPath }
import ./wall_index { WallIndex }

// A group's rectangle, or the frame, and the walls between its members.
pub data Floor { rect: Rect, walls: WallIndex }

pub type Floors = Map<GroupPath, Floor>

// The least rectangle around a group's tiles, and the area that they cover.
data Extent { rect: Rect, covered: Int }

pub spec fn are_valid(floors: Floors) -> Bool {
  every _, floor in floors { floor.walls.is_valid() }
}

// No two of the placements may overlap.
pub fn floors_of(frame: Rect, placements: [Placement]) -> Floors fails MapError {
  proved require could_cover(placements, frame)
  claim if succeeds { are_valid(result) }
  claim if fails error { error is :broken_group(_) }

  extents = extents_of(placements)
  broken = extents.filter_map((path, extent) => if extent.covered < extent.rect.area() {
    some(path)
  } else {
    none
  })

  if broken.min() is some(path) { fail :broken_group(path) }

  var members = Map<GroupPath, List<Rect>>()
  for tile in placements {
    invariant have_area(members)

    members.get_or_insert(tile.group, []).push(tile.rect)
  }

  for path, extent in extents {
    invariant have_area(members)

    members.get_or_insert(path[..path.size - 1], []).push(extent.rect)
  }

  var floors = Floors()
  for path, rects in members {
    invariant are_valid(floors)

    floors[path] = Floor { rect: extents.get(path)?.rect else frame, walls: WallIndex.of(rects) }
  }

  floors
}

spec fn have_area(members: Map<GroupPath, List<Rect>>) -> Bool {
  every _, rects in members {
    every rect in rects { has_area(rect) }
  }
}

fn extents_of(placements: [Placement]) -> Map<GroupPath, Extent> {
  proved require total_area(placements) <= Int.max_value(),
    every tile in placements { has_area(tile.rect) }
  claim every path, extent in result { path.size > 0 and has_area(extent.rect) }

  var extents = Map<GroupPath, Extent>()
  for done, tile in placements {
    invariant every path, extent in extents {
      path.size > 0 and has_area(extent.rect) and extent.covered <= total_area(placements[..done])
    }

    prove total_area(placements[..done + 1]) <= total_area(placements)
    for last in 0..tile.group.size {
      invariant every path, extent in extents {
        path.size > 0
          and has_area(extent.rect)
          and extent.covered
            <= total_area(placements[..done]) + if path.size <= last { tile.rect.area() } else { 0 }
      }

      edit extent =
        extents.get_or_insert(tile.group[..last + 1], Extent { rect: tile.rect, covered: 0 })
      extent.rect = around(extent.rect, tile.rect)
      extent.covered += tile.rect.area()
    }
  }

  extents
}

fn around(a: Rect, b: Rect) -> Rect {
  Rect {
    left: min(a.left, b.left),
    top: min(a.top, b.top),
    right: max(a.right, b.right),
    bottom: max(a.bottom, b.bottom),
  }
}

// The walls of the innermost group that holds all of `room`. `path` is that of a tile in the room.
pub fn walls_in(room: Rect, path: [Text], floors: Floors) -> read WallIndex? {
  for size in reverse 0..=path.size {
    if floors.get(path[..size]) is some(floor) and floor.rect.contains(room) { return floor.walls }
  }

  none
}
