// Rough geometry, for guessing which change will give good shapes. No tile is placed by it.
import ../core/geometry { Axis, Rect }

// Width over height.
pub type Aspect = F64

pub fn aspect_of(frame: Rect) -> Aspect {
  proved require not frame.is_empty()

  F64(frame.width()) / F64(frame.height())
}

// The aspects of the two parts into which a wall divides a room. A part that weighs nothing takes
// nothing from the other, whose share is exactly 1.
pub fn divide(room: Aspect, axis: Axis, one_weight: F64, other_weight: F64) -> (Aspect, Aspect) {
  mass = mass_of(one_weight + other_weight)
  (one_share, other_share) = (mass_of(one_weight) / mass, mass_of(other_weight) / mass)
  match axis {
    :vertical => (room * one_share, room * other_share)
    :horizontal => (room / one_share, room / other_share)
  }
}

// The long side over the short one.
pub fn thinness(aspect: Aspect) -> F64 { max(aspect, 1.0 / aspect) }

// A weight that's safe to divide by. Nothing counts as a little less than the least real weight.
pub fn mass_of(weight: F64) -> F64 { max(weight, 0.5) }
