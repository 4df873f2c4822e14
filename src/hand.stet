// Measures what a hand did in a frame. A hand is all the fingers that are on one photograph.
//
// The picture follows `picture_movement`. That's built from two simpler measures, each of which has
// a job of its own too: `followed_movement` carries the missing fingers along, and `whole_movement`
// feeds whatever adds up over many frames.

import ./finger { Finger }
import ./geometry { PhotoId, center_of }
import ./motion { Movement, Stride, measure }
import ./shape { Shape }

pub spec fn holding(photo: PhotoId, fingers: [Finger]) -> [Finger] {
  fingers.filter(finger => finger.photo == photo)
}

// Returns those of the table's fingers that are on a photograph.
pub fn hand_on(photo: PhotoId, fingers: [Finger]) -> List<Finger> {
  claim identical(result, holding(photo, fingers))

  fingers.filter(finger => finger.photo == photo)
}

// Returns the movement that the picture follows. It's the frame's own, except that if there are
// three or more fingers, and all were followed, its angle is measured against their earlier shape.
pub fn picture_movement(fingers: [Finger], shape: Shape) -> Movement? {
  claim (result is none) == (frame_movement(fingers) is none)
  claim if result is some(steadied) and frame_movement(fingers) is some(plain) {
    identical(steadied, plain.with_angle(steadied.motion.angle))
  }

  claim if fingers.size < 3 or fingers.any(finger => finger.presence is not :followed(_)) {
    identical(result, frame_movement(fingers))
  }

  movement = try frame_movement(fingers)
  if fingers.size < 3 or fingers.any(finger => finger.stride() is none) { return movement }
  shape.steady(whole_strides(fingers), movement)
}

// The picture's movement as far as this frame alone shows it. It goes by the fingers that were
// followed, unless they're too close together for that and others are missing. Other modules only
// name it in claims.
pub fn frame_movement(fingers: [Finger]) -> Movement? {
  claim (result is none) == fingers.all(finger => not finger.has_moved())

  movement = try followed_movement(fingers)
  is_partial = fingers.any(finger => finger.presence is :missing)
  if is_partial and are_followed_closely(fingers) { whole_movement(fingers) } else { movement }
}

fn are_followed_closely(fingers: [Finger]) -> Bool {
  strides = fingers.filter_map(finger => finger.stride())
  strides.size >= 2 and measure(strides) is some(movement) and movement.is_too_close()
}

// Returns what the fingers that were followed into this frame did. The missing ones are carried by
// this, so it can't depend on them.
pub fn followed_movement(fingers: [Finger]) -> Movement? {
  claim (result is none) == fingers.all(finger => not finger.has_moved())

  measure(fingers.filter_map(finger => finger.stride()))
}

// Returns what the whole hand did, with each missing finger as it was carried. Unlike the movements
// of whichever fingers were seen, these add up to nothing if the hand only trembles. So the
// evidence for a gesture, the hand's shape and a pinch's slack all go by this.
pub fn whole_movement(fingers: [Finger]) -> Movement? {
  claim if fingers.any(finger => finger.has_moved()) { result is not none }

  measure(whole_strides(fingers))
}

pub fn whole_strides(fingers: [Finger]) -> List<Stride> {
  fingers.filter_map(finger => {
    if finger.presence is not :missing { return finger.stride() }
    Stride { from: finger.carried_from, to: finger.anchor }
  })
}

// Returns the span of the fingers that are down, as a `Movement` measures it.
pub fn span_of(fingers: [Finger]) -> F64 {
  spots = fingers.filter(finger => finger.is_down()).map(finger => finger.anchor)
  center = center_of(spots) else return 0.0
  2.0 * (spots.sum(spot => (spot - center).length_squared()) / F64(spots.size)).sqrt()
}

// A finger that lands, lifts or goes missing adds nothing to a frame's movement, wherever it is.
// But a missing one steadies others that are under 15 mm apart.
pub proof fn only_followed_fingers_count(before: [Finger], finger: Finger, after: [Finger]) {
  require finger.presence is not :followed(_)
  require finger.presence is not :missing or not are_followed_closely(before + after)
  require before.size + after.size < Size.max_items()

  claim identical(frame_movement(before + [finger] + after), frame_movement(before + after))

  // These keep the search short.
  spec (with_it, without) = (before + [finger] + after, before + after)
  prove identical(
    with_it.filter_map(each => each.stride()),
    without.filter_map(each => each.stride()),
  )
  prove identical(followed_movement(with_it), followed_movement(without))
  prove are_followed_closely(with_it) == are_followed_closely(without)
  prove if finger.presence is not :missing {
    identical(whole_strides(with_it), whole_strides(without))
  }
}
