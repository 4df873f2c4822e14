// Takes each finger that was down to its contact, or records that the sensor missed it.

part of tracking

// Returns the contacts that belong to none of the fingers.
fn Tracking.follow_fingers(
  edit self,
  contacts: [Point],
  joined: [Point],
  elapsed: Interval,
  grips: Grips,
) -> List<Point> {
  proved require every finger in @fingers { finger.is_down() }

  claim identical(self, Tracking { ..old self, fingers: @fingers })
  claim @fingers.size == (old @fingers).size and result.size <= contacts.size
  claim every at in 0..@fingers.size { @fingers[at].is_tracked_from((old @fingers)[at], elapsed) }
  claim every at in 0..@fingers.size {
    before = (old @fingers)[at]
    @fingers[at].keeps_pace(before, elapsed, drags_alone(before, old @fingers, grips))
  }

  claim every point: Point {
    contacts.has(point) == (result.has(point) or is_seen_at(@fingers, point))
  }

  is_lone_drag = @fingers.map(finger => {
    finger.photo is some(photo)
      and grips.is_dragged(photo)
      and @fingers.count(other => other.photo == photo) == 1
  })

  var partners = pair_up(@fingers, contacts, elapsed)
  for at, edit finger in @fingers {
    invariant every done in 0..at {
      @fingers[done].is_seen() == (partners[done] is not none)
        and if partners[done] is some(index) {
          @fingers[done].position == contacts[index]
        } else {
          true
        }
    }

    // Each finger is dealt with once.
    invariant every done in 0..at {
      @fingers[done].keeps_pace((old @fingers)[done], elapsed, is_lone_drag[done])
        and @fingers[done].is_tracked_from((old @fingers)[done], elapsed)
    }

    invariant every later in at..@fingers.size { identical(@fingers[later], (old @fingers)[later]) }

    if partners[at] is some(index) {
      resumption = find_resumption(finger, index, contacts, partners, elapsed, contact => {
        @sleeves.is_near(contact) or joined.has(contact)
      })

      if resumption is some(on_course) {
        partners[at] = on_course
        finger.resume(contacts[on_course], elapsed, is_lone_drag[at])
      } else {
        finger.follow(contacts[index], elapsed, is_lone_drag[at])
      }
    } else {
      finger.miss(elapsed)
    }

    // These two steps keep the search short.
    prove finger.keeps_pace((old @fingers)[at], elapsed, is_lone_drag[at])
    prove finger.is_tracked_from((old @fingers)[at], elapsed)
  }

  var landings = List<Point>()
  for index, contact in contacts {
    // Without this, the claim about the contacts needs a long search.
    invariant every landing in landings { contacts.has(landing) }

    if not partners.has(index) { landings.push(contact) }
  }

  landings
}
