// The terms in which claims say what a frame does to the fingers. None of this is ever run.

part of tracking

// A frame, and where the sleeves are once it has been taken into account.
spec data Scene { contacts: [Point], photos: [Photo], sleeves: Sleeves }

// A finger that's under 250 ms old is taken for cloth if it's within 60 mm of a sleeve, or is seen
// joined to one.
spec fn is_taken_for_cloth(finger: Finger, scene: Scene) -> Bool {
  is_joined = finger.is_seen() and scene.sleeves.is_joined(finger.position, scene.contacts)
  finger.held_ms < 250 and (is_joined or scene.sleeves.lies_within_mm(60, finger.position))
}

// A finger keeps its photograph unless that leaves the table, or the finger is taken for cloth.
spec fn keeps_photo(before: Finger, after: Finger, scene: Scene) -> Bool {
  is_shown = before.photo is some(id) and any photo in scene.photos { photo.id == id }
  if is_shown and not is_taken_for_cloth(after, scene) {
    after.photo == before.photo
  } else {
    after.photo is none
  }
}

// It keeps its chance to tap while it stays within 6 mm, for 800 ms, and 60 mm clear of any sleeve.
// Only beside a sleeve is its lifting in doubt.
spec fn keeps_tap(before: Finger, after: Finger, scene: Scene) -> Bool {
  is_clear = not scene.sleeves.lies_within_mm(60, after.position)
  is_steady = is_within_mm(6, after.origin, after.position) and after.held_ms <= 800
  after.may_tap() == (before.may_tap() and is_steady and is_clear)
    and (after.presence is :covered) == (not after.is_down() and not is_clear)
}

spec fn keeps_conduct(before: Finger, after: Finger, scene: Scene) -> Bool {
  after.conduct == after.conduct_after(before, is_taken_for_cloth(after, scene))
}

// A new finger takes the photograph that's on top where it lands, unless it's taken for cloth.
spec fn has_landed(finger: Finger, scene: Scene) -> Bool {
  finger.has_just_landed()
    and if is_taken_for_cloth(finger, scene) {
      finger.photo is none and finger.conduct is :cloth
    } else {
      finger.photo == top_photo_at(scene.photos, finger.position) and finger.conduct is :steady
    }
}

// What a frame does to the fingers. Those that were down carry on, in order, and the rest are new.
// They're seen at exactly the contacts that are over 40 mm from a sleeve.
pub spec fn Tracking.follows(
  self,
  before: Tracking,
  contacts: [Point],
  photos: [Photo],
  elapsed: Int,
) -> Bool {
  down = before.fingers.filter(finger => finger.is_down())
  @sleeves.follows(before.sleeves, contacts, elapsed)
    and @carries_on(down, contacts, photos, elapsed)
}

// What a frame does after an outage, which counts as 250 ms. Every finger is new.
pub spec fn Tracking.starts_afresh(
  self,
  before: Tracking,
  contacts: [Point],
  photos: [Photo],
) -> Bool {
  @sleeves.follows(before.sleeves, contacts, 250) and @carries_on([], contacts, photos, 250)
}

spec fn Tracking.carries_on(
  self,
  down: [Finger],
  contacts: [Point],
  photos: [Photo],
  elapsed: Int,
) -> Bool {
  scene = Scene { contacts, photos, sleeves: @sleeves }
  down.size <= @fingers.size <= down.size + contacts.size
    and every at in 0..down.size {
      @fingers[at].continues(down[at], elapsed)
        and keeps_photo(down[at], @fingers[at], scene)
        and keeps_tap(down[at], @fingers[at], scene)
        and keeps_conduct(down[at], @fingers[at], scene)
    }
    and every at in down.size..@fingers.size { has_landed(@fingers[at], scene) }
    and every point: Point {
      is_seen_at(@fingers, point)
        == (contacts.has(point) and not @sleeves.lies_within_mm(40, point))
    }
}

// Whether each finger's steps are held back and made up when they should be.
pub spec fn Tracking.keeps_pace(self, before: Tracking, elapsed: Interval, grips: Grips) -> Bool {
  down = before.fingers.filter(finger => finger.is_down())
  down.size <= @fingers.size and every at in 0..down.size {
    @fingers[at].keeps_pace(down[at], elapsed, drags_alone(down[at], down, grips))
  }
}

spec fn drags_alone(finger: Finger, down: [Finger], grips: Grips) -> Bool {
  finger.photo is some(photo)
    and grips.on(photo).has(:drag)
    and down.count(other => other.photo == photo) == 1
}

// Whether the photograph has no second finger, unless one has just landed.
pub spec fn Tracking.is_unshared(self, photo: PhotoId) -> Bool {
  @holding(photo).size <= 1 or @holding(photo).any(finger => finger.has_just_landed())
}

// A finger has flicked exactly if it seems to have lifted, and another is its flick.
pub spec fn Tracking.knows_flicks(self) -> Bool {
  every finger in @fingers {
    has_flick = any other in @fingers { other.is_flick_of(finger) }
    finger.has_flicked == (finger.presence is :lifted and has_flick)
  }
}

// Whether a finger that's moving a photograph is unseen, and was last seen no further from a
// contact than 2 mm for each millisecond since.
spec fn Tracking.may_be_shove(self, contact: Point, grips: Grips) -> Bool {
  any finger in @fingers {
    finger.photo is some(photo)
      and grips.on(photo).is_moved_by_fingers()
      and not finger.is_seen()
      and is_within_mm(2 * finger.unseen_ms, finger.position, contact)
  }
}

// A new finger can't tap if it may be the end of a shove. Otherwise it can, unless it may be one
// that was lost.
pub spec fn Tracking.has_its_chance(self, finger: Finger, grips: Grips) -> Bool {
  if @may_be_shove(finger.position, grips) {
    not finger.may_tap()
  } else {
    finger.may_tap() or not @is_free_of_doubt()
  }
}

// Whether there's no finger that a new contact could be mistaken for.
pub spec fn Tracking.is_free_of_doubt(self) -> Bool {
  @doubt_ms == 0
    and every finger in @fingers { finger.casts_no_doubt() }
    and every finger in @departed { finger.casts_no_doubt() }
}

// What's left once nothing has touched the table for this long. A frame takes up to 250 ms, so
// every finger has lifted after two of those, and any doubt runs out in a third.
pub spec fn Tracking.is_quiet_for(self, ms: Int) -> Bool {
  @sleeves.is_quiet_for(ms)
    and every finger in @fingers {
      ms <= min(finger.unseen_ms, if finger.is_down() { 250 } else { 500 })
        and (ms == 0 or not finger.is_seen())
    }
    and every finger in @departed { ms <= min(finger.unseen_ms, 500) }
    and (ms <= 250 or not @was_cut_off)
    and @doubt_ms <= max(750 - ms, 0)
}

spec fn is_seen_at(fingers: [Finger], point: Point) -> Bool {
  any finger in fingers { finger.is_seen() and finger.position == point }
}
