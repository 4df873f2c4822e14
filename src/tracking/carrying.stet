// Keeps a finger that the sensor is missing in step with its photograph.

part of tracking

// Has the next strides of a photograph's fingers all start at the same moment. Otherwise one that
// catches up would seem to stretch and turn the hand. They start from where a throw has taken the
// picture too, so that it comes back under a finger that was only missed.
fn Tracking.carry_missing(edit self, surface: Surface, grips: Grips, elapsed: Interval) {
  claim identical(self, Tracking { ..old self, fingers: @fingers })
  claim @fingers.size == (old @fingers).size
  claim every at in 0..@fingers.size { @fingers[at].differs_only_in_anchor((old @fingers)[at]) }

  for at in 0..@fingers.size {
    if @fingers[at].presence is not :missing { continue }
    photo = @fingers[at].photo else continue
    theirs = hand_on(photo, @fingers)
    if followed_movement(theirs) is some(movement) {
      @fingers[at].carry(grips.share_of(photo, movement, surface))
    } else if are_only_landings_seen(theirs) {
      @fingers[at].skip_ahead()
    } else if grips.flight(photo, theirs, surface, elapsed) is some(flight) {
      @fingers[at].carry(flight.step)
    }
  }
}

fn are_only_landings_seen(fingers: [Finger]) -> Bool {
  fingers.any(finger => finger.presence is :landed)
    and fingers.all(finger => finger.stride() is none)
}
