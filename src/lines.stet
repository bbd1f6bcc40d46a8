// A line that a bone is broken along, or a jacket is split along.
import ./convex { HalfPlane }
import ./geometry { Point }

// Left and right are as someone sees them who walks from one point to the other.
pub data Line { from: Point, to: Point }

pub type Side = left | right

pub fn Line.half(self, side: Side) -> HalfPlane {
  left = convex.left_of(@from, @to)
  if side is :left { left } else { left.flipped() }
}

pub fn Line.reversed(self) -> Line { Line { from: @to, to: @from } }
