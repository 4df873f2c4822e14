// Makes new fingers of the contacts that are left over. Any of them may really be a finger that was
// lost, shoved or flicked, and then a tap has to be refused.

part of tracking

fn Tracking.add_fingers(
  edit self,
  landings: [Point],
  photos: [Photo],
  joined: [Point],
  grips: Grips,
) {
  spec first = (old @fingers).size
  claim identical(self, Tracking { ..old self, fingers: @fingers })
  claim @fingers.size == first + landings.size and identical(@fingers[..first], old @fingers)
  claim every at in first..@fingers.size {
    @is_new_at(@fingers[at], landings[at - first], photos, joined)
  }

  claim every at in first..@fingers.size { @has_its_chance(@fingers[at], grips) }

  for done, contact in landings {
    // The fingers that were already there are left alone.
    invariant @fingers.size == first + done and identical(@fingers[..first], old @fingers)

    is_thread = @sleeves.is_near(contact) or joined.has(contact)
    photo = if is_thread { none } else { top_photo_at(photos, contact) }
    var finger = @new_finger(contact, photo, grips)
    if is_thread { finger.take_for_cloth() }
    @fingers.push(finger)
  }
}

spec fn Tracking.is_new_at(
  self,
  finger: Finger,
  contact: Point,
  photos: [Photo],
  joined: [Point],
) -> Bool {
  is_cloth = @sleeves.lies_within_mm(60, contact) or joined.has(contact)
  finger.has_just_landed()
    and finger.position == contact
    and finger.conduct == if is_cloth { Conduct.cloth } else { Conduct.steady }
    and if is_cloth { finger.photo is none } else { finger.photo == top_photo_at(photos, contact) }
}

// A new contact carries on from the lost finger that casts the most doubt on it, if any does.
// It can't tap if a finger that's moving a photograph may have been shoved to it.
fn Tracking.new_finger(self, contact: Point, photo: PhotoId?, grips: Grips) -> Finger {
  claim result.has_just_landed() and result.position == contact and result.photo == photo
  claim result.conduct is :steady
  claim @has_its_chance(result, grips)

  var doubt: Doubt = 0, lost: Finger? = none
  for group in [@fingers[..], @departed[..]] {
    for other in group {
      cast = other.doubt_cast_on(contact)
      if cast > doubt { (doubt, lost) = (cast, other) }
    }
  }

  is_shoved = @fingers.any(other => {
    other.may_have_reached(contact) and other.photo is some(held) and grips.follows_fingers(held)
  })

  var finger = Finger(contact, photo, max(doubt, @doubt_ms), is_shoved)
  if lost is some(found) { finger.take_course_of(found) }
  finger
}

// Whatever landed after a finger was last seen is still in the list when that finger lifts.
fn Tracking.find_flicks(edit self) {
  claim identical(self, Tracking { ..old self, fingers: @fingers })
  claim @fingers.size == (old @fingers).size
  claim every at in 0..@fingers.size { @fingers[at].differs_only_in_flick((old @fingers)[at]) }
  claim @knows_flicks()

  for at in 0..@fingers.size {
    has_flicked = @fingers[at].presence is :lifted
      and @fingers.any(other => @fingers[at].may_have_become(other))
    @fingers[at].set_has_flicked(has_flicked)
  }
}
