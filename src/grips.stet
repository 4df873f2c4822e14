// Gives each photograph's fingers to its own contest between gestures.

import ./event {
  Event, Kind, drag_moves_change_no_life, events_on, events_on_one_more, life_of, moves_nothing,
  opens, replay,
}
import ./finger { Finger, Step }
import ./geometry { PhotoId }
import ./grip { Grip }
import ./hand { hand_on, holding }
import ./interval { Interval }
import ./motion { Motion, Movement }
import ./surface { Surface }
import ./throw { Flight }

// A photograph is only here while there's something to remember about it.
pub type Grips { by_photo: Map<PhotoId, Grip> = Map() }
  claim every _, grip in @by_photo { not grip.is_over() }

pub fn Grips.new() -> Grips { Grips {} }

pub fn Grips.is_empty(self) -> Bool {
  claim result == every photo: PhotoId { @on(photo).is_over() }

  @by_photo.is_empty()
}

// Returns the part of its fingers' motion that a photograph follows.
pub fn Grips.share_of(self, photo: PhotoId, movement: Movement, surface: Surface) -> Motion {
  (@by_photo.get(photo) else Grip.new()).share_of(photo, movement, surface)
}

// Returns what a throw does to a photograph in this frame, given its fingers.
pub fn Grips.flight(
  self,
  photo: PhotoId,
  fingers: [Finger],
  surface: Surface,
  elapsed: Interval,
) -> Flight? {
  (try @by_photo.get(photo)).flight(photo, fingers, surface, elapsed)
}

pub fn Grips.is_dragged(self, photo: PhotoId) -> Bool {
  claim result == @on(photo).has(:drag)

  @by_photo.get(photo) is some(grip) and grip.is_dragged()
}

pub fn Grips.follows_fingers(self, photo: PhotoId) -> Bool {
  claim result == @on(photo).is_moved_by_fingers()

  @by_photo.get(photo) is some(grip) and grip.follows_fingers()
}

pub spec fn Grips.on(self, photo: PhotoId) -> Grip { @by_photo.get(photo) else Grip.new() }

pub spec fn Grips.has_no_gestures(self) -> Bool {
  every photo: PhotoId, kind: Kind { not @on(photo).has(kind) }
}

pub spec fn Grips.has_only_glides(self) -> Bool {
  every photo: PhotoId, kind: Kind { kind is :glide or not @on(photo).has(kind) }
}

// The events tell the caller, in an order that's allowed, of exactly the gestures that began and
// ended between two states.
pub spec fn accounts_for(events: [Event], before: Grips, after: Grips) -> Bool {
  every photo: PhotoId, kind: Kind {
    replay(life_of(before.on(photo).has(kind)), events, photo, kind)
      == life_of(after.on(photo).has(kind))
  }
}

// No gesture both ends and begins, so one that's under way in both states was never interrupted.
pub spec fn is_unbroken(events: [Event], before: Grips, after: Grips) -> Bool {
  every event in events {
    event.phase is :moved
      or before.on(event.photo).has(event.kind) != after.on(event.photo).has(event.kind)
  }
}

// Returns the events that make up steps which were held back.
pub fn make_up(steps: [Step]) -> List<Event> {
  claim result.size == steps.size and makes_up(result, steps)

  steps.map(step => {
    (from, to) = (step.stride.from, step.stride.to)
    motion = Motion { ..Motion.still(from), shift: to - from }
    Event { photo: step.photo, kind: :drag, phase: :moved, motion }
  })
}

pub proof fn making_up_ends_nothing(events: [Event], steps: [Step], grips: Grips) {
  require events.size == steps.size and makes_up(events, steps)
  require every step in steps { grips.on(step.photo).has(:drag) }

  claim every event in events { event.phase is :moved }
  claim accounts_for(events, grips, grips)

  prove every photo: PhotoId, kind: Kind {
    replay(life_of(grips.on(photo).has(kind)), events, photo, kind)
      == life_of(grips.on(photo).has(kind))
  } by {
    drag_moves_change_no_life(life_of(grips.on(photo).has(kind)), events, photo, kind)
  }
}

// Whether the events begin with one for each step, which drags its photograph by just that step.
pub spec fn makes_up(events: [Event], steps: [Step]) -> Bool {
  steps.size <= events.size and every at in 0..steps.size {
    (move, step) = (events[at], steps[at])
    move.photo == step.photo
      and move.kind is :drag
      and move.phase is :moved
      and move.motion.is_slide()
      and identical(move.motion.shift, step.stride.to - step.stride.from)
  }
}

// Takes a frame into account, given all of the table's fingers.
pub fn Grips.advance(
  edit self,
  fingers: [Finger],
  surface: Surface,
  elapsed: Interval,
) -> List<Event> {
  claim accounts_for(result, old self, self)
  claim is_unbroken(result, old self, self)
  claim if fingers.all(finger => not finger.is_down()) { @has_only_glides() }

  // What happens to a photograph depends on its own fingers alone.
  claim every photo: PhotoId {
    @on(photo)
      .follows((old self).on(photo), events_on(photo, result), holding(photo, fingers), elapsed)
  }

  claim every photo: PhotoId {
    (before, theirs) = ((old self).on(photo), holding(photo, fingers))
    flight = before.flight_in(photo, theirs, surface, elapsed)
    before.keeps_up(
      photo,
      surface,
      events_on(photo, result),
      before.picture_movement(theirs),
      flight,
    )
      and @on(photo).flies_on(before, theirs, flight)
      and @on(photo).throw_us() <= before.most_throw_us_after(theirs, elapsed)
  }

  claim every event in result { surface.allows(event.photo, event.motion.scale) }

  spec is_still = (surface.edges is none or (old self).has_no_gestures())
    and fingers.all(finger => not finger.has_moved())
  claim if is_still { moves_nothing(result) }

  claim every photo: PhotoId {
    has_tapped = holding(photo, fingers) is [only] and only.has_tapped()
    opens(result, photo) == ((old self).on(photo).has(:tap) and has_tapped)
  }

  for finger in fingers {
    if finger.photo is some(photo) and not @by_photo.has(photo) { @by_photo[photo] = Grip.new() }
  }

  prove every photo: PhotoId { identical(@on(photo), (old self).on(photo)) }
  prove every photo: PhotoId { @by_photo.has(photo) or holding(photo, fingers).is_empty() }

  var events = List<Event>()
  for photo, edit grip in @by_photo {
    invariant every other: PhotoId {
      if _rest.has(other) or not @by_photo.has(other) {
        events_on(other, events).is_empty()
      } else {
        @on(other)
          .follows((old self).on(other), events_on(other, events), holding(other, fingers), elapsed)
      }
    }

    invariant every other: PhotoId {
      (before, theirs) = ((old self).on(other), holding(other, fingers))
      flight = before.flight_in(other, theirs, surface, elapsed)
      _rest.has(other)
        or not @by_photo.has(other)
        or (before.keeps_up(
          other,
          surface,
          events_on(other, events),
          before.picture_movement(theirs),
          flight,
        )
          and @on(other).flies_on(before, theirs, flight)
          and @on(other).throw_us() <= before.most_throw_us_after(theirs, elapsed))
    }

    invariant every event in events { @by_photo.has(event.photo) and not _rest.has(event.photo) }
    invariant every event in events {
      event.phase is :moved
        or (old self).on(event.photo).has(event.kind) != @on(event.photo).has(event.kind)
    }

    more = grip.advance(photo, hand_on(photo, fingers), surface, elapsed)
    prove every other: PhotoId {
      identical(
        events_on(other, events + more),
        events_on(other, events) + if other == photo { more[..] } else { [] },
      )
    } by {
      events_on_one_more(events, more, photo, other)
    }

    events.append(more)
  }

  spec advanced = @by_photo
  @by_photo.retain((_, grip) => not grip.is_over())

  // A grip that's over is as good as none. Saying so keeps the search short.
  prove every photo: PhotoId {
    @on(photo)
      .follows((old self).on(photo), events_on(photo, events), holding(photo, fingers), elapsed)
  } by {
    spec grip = advanced.get(photo) else Grip.new()
    prove grip.follows(
      (old self).on(photo),
      events_on(photo, events),
      holding(photo, fingers),
      elapsed,
    )
  }

  events
}
