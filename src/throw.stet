// How a photograph is thrown, how it slows down, and what the table's edges do to it.

import vectors { vec2 }
import ./finger { Finger }
import ./geometry { Point, Vector, center_of, units_per_mm }
import ./interval { Interval }
import ./motion { Motion, is_in_range }

// In units per millisecond. Anything slower isn't thrown.
const min_speed = 0.3 * F64(units_per_mm)

// The speed that's lost in each millisecond.
const slowing = 0.002 * F64(units_per_mm)

// How long it takes to stop from the top speed, which is 2 mm a millisecond.
const max_throw_us = 1_000_000

pub data Edges { least: Point, greatest: Point }

// Whether a step is a slide that doesn't take its pivot off the table, or further off. It allows a
// tenth of a micrometer for rounding.
pub spec fn Edges.allows(self, step: Motion) -> Bool {
  opaque

  step.is_slide()
    and (not is_in_range(step.pivot)
      or (stays_between(@least.x, @greatest.x, step.pivot.x, step.shift.x)
        and stays_between(@least.y, @greatest.y, step.pivot.y, step.shift.y)))
}

spec fn stays_between(least: i32, greatest: i32, from: F64, shift: F64) -> Bool {
  min(F64(least), from) - 0.001 <= from + shift <= max(F64(greatest), from) + 0.001
}

// The speed is kept as the whole microseconds that it will last, so that it runs out at the same
// moment at any frame rate.
pub type Throw { heading: Vector, pub readonly left_us: Int } where 0 < left_us <= max_throw_us

// What a throw does in one frame, and what's left of it. The step's pivot is the photograph's
// middle.
pub data Flight { step: Motion, rest: Throw? }

// Returns the throw that a drag's fingers make in a frame that shows none of them. Only those that
// were seen in the frame before take part, so a later frame makes none. Nor is there one if any of
// the drag's fingers may still be down, under a sleeve.
pub fn Throw.by(fingers: [Finger], elapsed: Interval) -> Throw? {
  if fingers.any(finger => finger.may_be_under_sleeve()) { return none }
  parting = fingers.filter(finger => finger.has_just_vanished(elapsed))
  Throw.at(try center_of(parting.map(finger => finger.parting_velocity)))
}

// Returns none if the velocity is too slow to throw anything.
fn Throw.at(velocity: Vector) -> Throw? {
  speed = velocity.length()
  if speed < min_speed { return none }
  left_us = (1000.0 * speed / slowing).round().to_int_clamped(1, max_throw_us)
  Throw { heading: velocity / speed, left_us }
}

pub fn Throw.fly(self, middle: Vector, edges: Edges, elapsed: Interval) -> Flight {
  claim identical(result.step.pivot, middle) and edges.allows(result.step)
  claim if result.rest is some(rest) { rest.left_us <= @left_us - 1000 * elapsed }

  left_us = max(@left_us - 1000 * elapsed, 0)
  whole = @heading * (distance_to_stop(@left_us) - distance_to_stop(left_us))
  shift = vec2(
    cut_short(whole.x, middle.x, edges.least.x, edges.greatest.x),
    cut_short(whole.y, middle.y, edges.least.y, edges.greatest.y),
  )

  // An edge takes the part of the velocity that runs into it.
  kept = vec2(
    if shift.x == whole.x { @heading.x } else { 0.0 },
    if shift.y == whole.y { @heading.y } else { 0.0 },
  )

  kept_us = (F64(left_us) * kept.length()).round().to_int_clamped(0, left_us)
  Flight {
    step: Motion { ..Motion.still(middle), shift },
    rest: if kept_us > 0 {
      Throw { heading: kept / kept.length(), left_us: kept_us }
    } else {
      none
    },
  }
}

fn distance_to_stop(left_us: Int) -> F64 {
  ms = F64(left_us) / 1000.0
  slowing * ms * ms / 2.0
}

// Returns as much of a step along one axis as doesn't go beyond an edge, or further beyond.
fn cut_short(step: F64, from: F64, least: i32, greatest: i32) -> F64 {
  claim if from.abs() <= 1e11 { stays_between(least, greatest, from, result) }

  // An edge never pulls a picture back, or sends it further.
  claim if from.is_finite() and step >= 0.0 { 0.0 <= result <= step }
  claim if from.is_finite() and step <= 0.0 { step <= result <= 0.0 }

  (back, ahead) = (min(F64(least) - from, 0.0), max(F64(greatest) - from, 0.0))
  if back <= step <= ahead { step } else if step > ahead { ahead } else { back }
}
