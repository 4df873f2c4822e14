// How a photograph moves, and how that's measured from the fingers on it.

import vectors { vec2 }
import ./geometry { Vector, units_per_mm }

// Fingers that are closer than this are mostly measuring jitter, so they don't scale or turn.
const min_span = 15.0 * F64(units_per_mm)

// Scale and turn about `pivot`, and then slide by `shift`. The angle is in radians, from the x axis
// toward the y axis.
pub data Motion { pivot: Vector, shift: Vector, scale: F64, angle: F64 }

pub fn Motion.still(pivot: Vector) -> Motion {
  Motion { pivot, shift: vec2(0.0, 0.0), scale: 1.0, angle: 0.0 }
}

pub spec fn Motion.is_still(self) -> Bool {
  @shift.x == 0.0 and @shift.y == 0.0 and @scale == 1.0 and @angle == 0.0
}

// Returns where the motion takes a point, such as a photograph's corner.
export fn Motion.apply(self, point: Vector) -> Vector {
  @pivot + @shift + (point - @pivot).rotate(vec2(@angle.cos(), @angle.sin())) * @scale
}

// One finger's movement in a frame.
pub data Stride { from: Vector, to: Vector }

// What several fingers did together. Their span is twice their root-mean-square distance from their
// center, which for two fingers is the distance between them.
pub data Movement { motion: Motion, span_before: F64, span_after: F64 }

// Returns none if no finger moved. Both ends are measured on the same fingers, which is why one
// that lands or lifts can't move the picture.
pub fn measure(strides: [Stride]) -> Movement? {
  claim (result is none) == strides.all(stride => stride.from == stride.to)

  if strides.all(stride => stride.from == stride.to) { return none }

  count = F64(strides.size)
  var sum_before = vec2(0.0, 0.0), sum_after = vec2(0.0, 0.0)
  for stride in strides {
    sum_before += stride.from
    sum_after += stride.to
  }

  (center_before, center_after) = (sum_before / count, sum_after / count)
  var squares_before = 0.0, squares_after = 0.0, dot = 0.0, cross = 0.0
  for stride in strides {
    (before, after) = (stride.from - center_before, stride.to - center_after)
    squares_before += before.length_squared()
    squares_after += after.length_squared()
    dot += before.dot(after)
    cross += before.cross(after)
  }

  span_before = 2.0 * (squares_before / count).sqrt()
  span_after = 2.0 * (squares_after / count).sqrt()
  motion = Motion {
    pivot: center_before,
    shift: center_after - center_before,
    scale: max(span_after, min_span) / max(span_before, min_span),
    angle: if min(span_before, span_after) < min_span { 0.0 } else { cross.atan2(dot) },
  }

  Movement { motion, span_before, span_after }
}
