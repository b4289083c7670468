// Guesses at how things that can't be seen yet will turn out, so that they can be placed for later.
import ../core/geometry { Rect }

// An empty frame is usually a panel that hasn't been shown yet.
pub fn expected_frame(frame: Rect) -> Rect {
  if frame.is_empty() { Rect.sized(1000, 1000) } else { frame }
}
