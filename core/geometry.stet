// Rectangles as callers see them, and the much finer grid on which walls are placed.
//
// Rounding each wall as it's placed would pass its error on to every wall inside it. So walls are
// placed on the fine grid, and each edge is rounded once, at the end.

// These two are chosen so that a position on the fine grid fits in an Int.
pub const max_coordinate = 1_000_000
pub const fine_per_unit = 1 << 43

pub type Coordinate = Int where 0 <= it <= max_coordinate
pub type Fine = Int where 0 <= it <= max_coordinate * fine_per_unit
pub type Weight = Int where it >= 0

// A vertical wall has a left and a right side, and a horizontal one has a top and a bottom.
pub type Axis = vertical | horizontal

// Includes its left and top edges, but not its right and bottom ones.
pub data Rect { left: Coordinate, top: Coordinate, right: Coordinate, bottom: Coordinate }
  where left <= right and top <= bottom

// A rectangle on the fine grid.
pub data Room { left: Fine, top: Fine, right: Fine, bottom: Fine }
  where left <= right and top <= bottom

pub fn Rect.sized(width: Coordinate, height: Coordinate) -> Rect {
  Rect { left: 0, top: 0, right: width, bottom: height }
}

pub fn Rect.width(self) -> Coordinate { @right - @left }
pub fn Rect.height(self) -> Coordinate { @bottom - @top }
pub fn Rect.area(self) -> Weight { @width() * @height() }
pub fn Rect.is_empty(self) -> Bool { @left == @right or @top == @bottom }

pub fn Rect.has(self, x: Int, y: Int) -> Bool { @left <= x < @right and @top <= y < @bottom }

internal fn Axis.turned(self) -> Axis {
  if self == :vertical { :horizontal } else { :vertical }
}

// The positions of a rectangle's first and second edges on this axis.
internal fn Rect.start(self, axis: Axis) -> Coordinate {
  if axis == :vertical { @left } else { @top }
}

internal fn Rect.end(self, axis: Axis) -> Coordinate {
  if axis == :vertical { @right } else { @bottom }
}

internal fn Rect.cut(self, axis: Axis, position: Int) -> (Rect, Rect) {
  match axis {
    :vertical => (Rect { ..self, right: position }, Rect { ..self, left: position })
    :horizontal => (Rect { ..self, bottom: position }, Rect { ..self, top: position })
  }
}

internal fn Rect.contains(self, inner: Rect) -> Bool {
  @left <= inner.left and inner.right <= @right and @top <= inner.top and inner.bottom <= @bottom
}

pub fn Room.of(rect: Rect) -> Room {
  Room {
    left: rect.left * fine_per_unit,
    top: rect.top * fine_per_unit,
    right: rect.right * fine_per_unit,
    bottom: rect.bottom * fine_per_unit,
  }
}

pub fn Room.width(self) -> Fine { @right - @left }
pub fn Room.height(self) -> Fine { @bottom - @top }

pub fn Room.rounded(self) -> Rect {
  Rect {
    left: nearest_unit(@left),
    top: nearest_unit(@top),
    right: nearest_unit(@right),
    bottom: nearest_unit(@bottom),
  }
}

fn nearest_unit(position: Fine) -> Coordinate { (position + fine_per_unit / 2) / fine_per_unit }

// The axis of a wall that divides the longer side.
pub fn Room.crosswise(self) -> Axis {
  if @width() >= @height() { :vertical } else { :horizontal }
}

// Returns the left or top part, which gets `part` out of `whole` of the area, and then the rest.
pub fn Room.divide(self, axis: Axis, part: Weight, whole: Weight) -> (Room, Room) {
  require part <= whole

  match axis {
    :vertical => {
      wall = @left + share(@width(), part, whole)
      (Room { ..self, right: wall }, Room { ..self, left: wall })
    }
    :horizontal => {
      wall = @top + share(@height(), part, whole)
      (Room { ..self, bottom: wall }, Room { ..self, top: wall })
    }
  }
}

fn share(length: Fine, part: Weight, whole: Weight) -> Fine {
  require part <= whole

  if whole == 0 { 0 } else { length.mul_div(part, whole, :floor) else never }
}
