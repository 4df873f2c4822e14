// Takes from each finger what a sleeve, or the loss of its photograph, costs it.

part of tracking

fn Tracking.check_fingers(edit self, photos: [Photo], joined: [Point], elapsed: Interval) {
  claim identical(self, Tracking { ..old self, fingers: @fingers })
  claim @fingers.size == (old @fingers).size
  claim every at in 0..@fingers.size {
    before = (old @fingers)[at]
    is_shown = before.photo is some(id) and any photo in photos { photo.id == id }
    is_near = @sleeves.lies_within_mm(60, before.position)
    @fingers[at].is_checked_from(before, is_shown, is_near, joined.has(before.position))
  }

  for at, edit finger in @fingers {
    // These keep the search short.
    invariant every later in at..@fingers.size { identical(@fingers[later], (old @fingers)[later]) }
    invariant every done in 0..at {
      before = (old @fingers)[done]
      is_shown = before.photo is some(id) and any photo in photos { photo.id == id }
      is_near = @sleeves.lies_within_mm(60, before.position)
      @fingers[done].is_checked_from(before, is_shown, is_near, joined.has(before.position))
    }

    if finger.photo is some(id) and not photos.any(photo => photo.id == id) { finger.let_go() }
    finger.meet_sleeves(encounter_of(finger, @sleeves, joined, elapsed))
    if is_lost_thread(finger, @sleeves, joined) { finger.forget_course() }
  }
}

fn encounter_of(finger: Finger, sleeves: Sleeves, joined: [Point], elapsed: Interval) -> Encounter {
  if sleeves.is_near(finger.position) { return :near }
  if finger.is_seen() and joined.has(finger.position) { return :joined }

  // A course only matters to a throw, which takes a photograph and starts as the finger vanishes.
  is_heading_under = finger.has_just_vanished(elapsed)
    and finger.photo is not none
    and finger.parting_courses().any(course => sleeves.is_near_course(course))
  if is_heading_under { :heading_under } else { :clear }
}

// A finger that holds nothing, and that both landed and vanished beside a sleeve, was a thread. Its
// speed was only flicker, so it mustn't cast doubt on taps that lie in that direction.
fn is_lost_thread(finger: Finger, sleeves: Sleeves, joined: [Point]) -> Bool {
  finger.photo is none
    and not finger.is_seen()
    and sleeves.is_beside(finger.position, joined)
    and sleeves.is_beside(finger.origin, joined)
}
