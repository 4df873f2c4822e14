// Measures the turns of three or more fingers so that they cancel out when the fingers come back.
//
// Each step's own best angle won't do. A hand that goes around a loop of shapes, as a trembling one
// does, would gain a little angle each time. So both ends of a step are compared with one shape
// that the hand had earlier, and the turn is the difference. For a hand that keeps its shape,
// that's the same angle.

import vectors { vec2 }
import ./geometry { Vector, center_of }
import ./motion { Motion, Movement, Stride }

// A hand that's less like the shape than this has no clear angle from it, so it's given a new one.
// The likeness is a squared cosine, and 1 mm of jitter can't take it this low at a span of 15 mm.
const min_likeness = 0.75

pub type Shape {
  // Where the fingers were, from their center. Two fingers always have the same shape, and need
  // none.
  spots: List<Vector> = [],
  // How much further the hand has turned than the picture, while some of its fingers were missed.
  owed_angle: F64 = 0.0,
}

pub fn Shape.new() -> Shape { Shape {} }

// Returns the movement that these strides make, with its angle measured against the shape if that
// suits them. The angle then catches up with any frames that missed some of the fingers.
pub fn Shape.steady(self, strides: [Stride], movement: Movement) -> Movement {
  angle = @angle_of(strides, movement) else return movement
  movement.with_angle(angle + @owed_angle)
}

// Takes a step of the whole hand into account, and returns its angle. `picture_angle` is what the
// picture was given, if that turns with the hand.
pub fn Shape.follow(edit self, strides: [Stride], hand: Movement, picture_angle: F64?) -> F64 {
  if @angle_of(strides, hand) is some(angle) {
    @owed_angle = if picture_angle is some(given) { @owed_angle + angle - given } else { 0.0 }
    return angle
  }

  @spots = if strides.size < 3 { [] } else { centered(strides.map(stride => stride.to)) }
  @owed_angle = 0.0
  hand.motion.angle
}

// Returns none if the shape doesn't suit these fingers, or their step doesn't turn at all.
fn Shape.angle_of(self, strides: [Stride], hand: Movement) -> F64? {
  if strides.size != @spots.size or not hand.can_turn { return none }
  before = try @heading_of(strides.map(stride => stride.from))
  after = try @heading_of(strides.map(stride => stride.to))
  before.cross(after).atan2(before.dot(after))
}

// Returns a vector at the angle that best turns the shape onto these places, if they're like it.
fn Shape.heading_of(self, places: [Vector]) -> Vector? {
  proved require places.size == @spots.size

  var heading = vec2(0.0, 0.0), own_squares = 0.0, squares = 0.0
  for at, place in centered(places) {
    spot = @spots[at]
    heading += vec2(spot.dot(place), spot.cross(place))
    own_squares += spot.length_squared()
    squares += place.length_squared()
  }

  if heading.length_squared() > min_likeness * own_squares * squares { heading } else { none }
}

fn centered(places: [Vector]) -> List<Vector> {
  center = center_of(places) else return []
  places.map(place => place - center)
}
