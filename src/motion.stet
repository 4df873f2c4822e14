// How a photograph moves, and how that's measured from the fingers on it.

import vectors { vec2 }
import ./geometry { Vector, units_per_mm }

// Fingers that are closer than this are mostly measuring jitter, so they don't scale or turn.
pub const min_span = 15.0 * F64(units_per_mm)

// Scale and turn about `pivot`, and then slide by `shift`. The angle is in radians, from the x axis
// toward the y axis.
pub data Motion { pivot: Vector, shift: Vector, scale: F64, angle: F64 }

pub fn Motion.still(pivot: Vector) -> Motion {
  Motion { pivot, shift: vec2(0.0, 0.0), scale: 1.0, angle: 0.0 }
}

pub spec fn Motion.is_still(self) -> Bool {
  @shift.x == 0.0 and @shift.y == 0.0 and @scale == 1.0 and @angle == 0.0
}

pub spec fn Motion.is_slide(self) -> Bool { @scale == 1.0 and @angle == 0.0 }

// Whether doing the parts in order does the whole, with none of it left out or done twice. The
// first part slides the pivot. A second is about where the pivot has got to, so it leaves that in
// place.
pub spec fn Motion.is_made_of(self, parts: [Motion]) -> Bool {
  match parts {
    [only] => identical(only, self)
    [first, second] => identical(first, Motion { ..self, angle: 0.0 })
      and identical(second, Motion {
        pivot: @pivot + @shift,
        shift: vec2(0.0, 0.0),
        scale: 1.0,
        angle: @angle,
      })
    else => false
  }
}

// This is well beyond any place that a contact can have.
pub spec fn is_in_range(vector: Vector) -> Bool {
  vector.x.abs() <= 1e11 and vector.y.abs() <= 1e11
}

// Allows a tenth of a micrometer for rounding.
spec fn is_near(one: Vector, other: Vector) -> Bool {
  (one.x - other.x).abs() <= 0.001 and (one.y - other.y).abs() <= 0.001
}

// Returns where the motion takes a point, such as a photograph's corner.
export fn Motion.apply(self, point: Vector) -> Vector {
  // A slide takes every point along with it.
  claim if @is_slide() and is_in_range(point) and is_in_range(@pivot) and is_in_range(@shift) {
    is_near(result, point + @shift)
  }

  @pivot + @shift + (point - @pivot).rotate(vec2(@angle.cos(), @angle.sin())) * @scale
}

// One finger's movement in a frame.
pub data Stride { from: Vector, to: Vector }

pub spec fn Stride.is_in_range(self) -> Bool { is_in_range(@from) and is_in_range(@to) }

// What several fingers did together. Their span is twice their root-mean-square distance from their
// center, which for two fingers is the distance between them. The angle is 0 unless `can_turn`.
pub data Movement { motion: Motion, span_before: F64, span_after: F64, can_turn: Bool }

pub fn Movement.with_angle(self, angle: F64) -> Movement {
  Movement { ..self, motion: Motion { ..@motion, angle } }
}

// Returns whether the fingers were too close together for all of their movement to count.
pub fn Movement.is_too_close(self) -> Bool { min(@span_before, @span_after) < min_span }

// Returns the spans before and after as they count for a scale, which is as no less than
// `min_span`.
pub fn Movement.scaling_spans(self) -> (F64, F64) {
  (max(@span_before, min_span), max(@span_after, min_span))
}

// Returns none if no finger moved. Both ends are measured on the same fingers, which is why one
// that lands or lifts can't move the picture.
pub fn measure(strides: [Stride]) -> Movement? {
  claim (result is none) == strides.all(stride => stride.from == stride.to)

  // One finger slides the picture by its own stride.
  claim if result is some(Movement { motion, .. }) and strides is [only] and only.is_in_range() {
    motion.is_slide() and motion.pivot == only.from and motion.shift == only.to - only.from
  }

  // With two, the pivot is midway between them, and slides to midway between them.
  claim if result is some(Movement { motion, .. })
      and strides is [one, other]
      and one.is_in_range()
      and other.is_in_range() {
    is_near(motion.pivot, (one.from + other.from) / 2.0)
      and is_near(motion.pivot + motion.shift, (one.to + other.to) / 2.0)
  }

  if strides.all(stride => stride.from == stride.to) { return none }

  count = F64(strides.size)
  mean = mean_stride(strides)
  (center_before, center_after) = (mean.from, mean.to)
  var squares_before = 0.0, squares_after = 0.0, dot = 0.0, cross = 0.0
  for stride in strides {
    invariant if strides is [only] and only.is_in_range() {
      squares_before == 0.0 and squares_after == 0.0
    }

    (before, after) = (stride.from - center_before, stride.to - center_after)
    prove if strides is [only] and only.is_in_range() {
      before == vec2(0.0, 0.0) and after == vec2(0.0, 0.0)
    }

    prove if before == vec2(0.0, 0.0) and after == vec2(0.0, 0.0) {
      before.length_squared() == 0.0 and after.length_squared() == 0.0
    }

    squares_before += before.length_squared()
    squares_after += after.length_squared()
    dot += before.dot(after)
    cross += before.cross(after)
  }

  span_before = 2.0 * (squares_before / count).sqrt()
  span_after = 2.0 * (squares_after / count).sqrt()
  prove if strides.size == 1 { count == 1.0 }
  prove if strides is [only] and only.is_in_range() { span_before == 0.0 and span_after == 0.0 }

  // Fingers that seem to make over a quarter turn at once have been given each other's contacts.
  is_swapped = dot < 0.0
  is_close = min(span_before, span_after) < min_span
  can_turn = not is_swapped and not is_close
  motion = Motion {
    pivot: center_before,
    shift: center_after - center_before,
    scale: max(span_after, min_span) / max(span_before, min_span),
    angle: if can_turn { cross.atan2(dot) } else { 0.0 },
  }

  Movement { motion, span_before, span_after, can_turn }
}

// Returns how the center of the fingers moved.
fn mean_stride(strides: [Stride]) -> Stride {
  claim if strides is [only] and only.is_in_range() { result == only }
  claim if strides is [one, other] and one.is_in_range() and other.is_in_range() {
    result.from == (one.from + other.from) / 2.0
      and result.to == (one.to + other.to) / 2.0
      and result.is_in_range()
  }

  var sum = Stride { from: vec2(0.0, 0.0), to: vec2(0.0, 0.0) }
  for at, stride in strides {
    invariant if at == 0 { sum.from == vec2(0.0, 0.0) and sum.to == vec2(0.0, 0.0) }
    invariant if at == 1 and strides[0].is_in_range() { sum == strides[0] }
    invariant if at == 2 and strides[0].is_in_range() and strides[1].is_in_range() {
      sum.from == strides[0].from + strides[1].from and sum.to == strides[0].to + strides[1].to
    }

    sum.from += stride.from
    sum.to += stride.to
  }

  count = F64(strides.size)
  prove if strides.size == 1 { count == 1.0 }
  prove if strides.size == 2 { count == 2.0 }
  prove if strides is [only] and only.is_in_range() { sum == only }
  prove if strides is [one, other] and one.is_in_range() and other.is_in_range() {
    sum.from == one.from + other.from and sum.to == one.to + other.to
  }

  Stride { from: sum.from / count, to: sum.to / count }
}
