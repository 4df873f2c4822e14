// Keeps the table's fingers and sleeves up to date, from one frame to the next.

part tracking/rules, proofs/tracking

import ./finger { Conduct, Doubt, Encounter, Finger, Step }
import ./geometry { Photo, PhotoId, Point, is_within_mm, top_photo_at }
import ./grips { Grips }
import ./hand { followed_movement, hand_on, holding }
import ./interval { Interval }
import ./matching { find_resumption, pair_up }
import ./sleeves { Sleeves }
import ./surface { Surface }

// For this long after fingers were cut off, any new contact may be one of them.
const cut_off_doubt_ms = 250

pub type Tracking {
  pub readonly fingers: List<Finger> = [],
  pub readonly sleeves: Sleeves = Sleeves.new(),
  // Fingers that lifted a moment ago.
  departed: List<Finger> = [],
  // Whether fingers were forgotten since the last frame. They may still be down, anywhere.
  was_cut_off: Bool = false,
  // How much longer every new finger is in doubt because of that.
  doubt_ms: Interval = 0,
}

pub fn Tracking.new() -> Tracking { Tracking {} }

// Brings the fingers up to date with a frame. One that has just lifted stays in the list until the
// next frame, so that its gestures can end. The grips are as the last frame left them, since how
// a finger is treated depends on the gestures that its photograph has.
pub fn Tracking.advance(
  edit self,
  contacts: [Point],
  surface: Surface,
  grips: Grips,
  elapsed: Interval,
) {
  claim @follows(old self, contacts, surface.photos, elapsed)
  claim @keeps_pace(old self, elapsed, grips)
  claim @knows_flicks()

  // Nothing can take over a drag while its step is held back.
  claim every finger in @fingers {
    if finger.held_step() is some(step) {
      grips.on(step.photo).has(:drag) and @is_unshared(step.photo)
    }
  }

  claim every finger in @fingers {
    if finger.presence is :landed { @has_its_chance(finger, grips) }
  }

  claim if (old self).is_idle() { @is_free_of_doubt() }

  // Empty frames wind everything down, and the second of them lifts any finger after 80 ms.
  claim every ms: Size {
    if contacts.is_empty() and (old self).is_quiet_for(ms) { @is_quiet_for(ms + elapsed) }
  }

  claim every ms: Size {
    if contacts.is_empty() and (old self).is_quiet_for(ms) and ms > 0 and ms + elapsed >= 80 {
      every finger in @fingers { not finger.is_down() }
    }
  }

  // A photograph that no finger was on can only have new ones.
  claim every photo: PhotoId {
    (old self).holding(photo).any(finger => finger.is_down())
      or @holding(photo).all(finger => finger.has_just_landed())
  }

  // No finger that's joined to a sleeve while it's under 250 ms old has a photograph.
  claim every finger in @fingers, chain: [Point] {
    if @sleeves.is_chain(chain, contacts) and chain.has(finger.position) {
      if finger.is_seen_before(250) { finger.photo is none }
    }
  }

  @pass_time(elapsed)
  spec down = @fingers
  @sleeves.advance(contacts, elapsed)
  survey = @sleeves.survey(contacts)
  landings = @follow_fingers(survey.uncovered, survey.joined, elapsed, grips)
  spec followed = @fingers
  @check_fingers(surface.photos, survey.joined, elapsed)
  @add_fingers(landings, surface.photos, survey.joined, grips)
  spec added = self
  @carry_missing(surface, grips, elapsed)
  @find_flicks()

  // Carrying fingers and finding flicks change nothing that decides a new finger's chance.
  prove every at in 0..@fingers.size {
    (finger, earlier) = (@fingers[at], added.fingers[at])
    identical(finger.presence, earlier.presence)
      and finger.position == earlier.position
      and finger.photo == earlier.photo
      and finger.unseen_ms == earlier.unseen_ms
      and finger.may_tap() == earlier.may_tap()
      and finger.casts_no_doubt() == earlier.casts_no_doubt()
  }

  prove if @is_free_of_doubt() { added.is_free_of_doubt() }
  prove every point: Point {
    @may_be_shove(point, grips) == added.may_be_shove(point, grips)
  }

  spec scene = Scene { contacts, photos: surface.photos, sleeves: @sleeves }

  // Each part of `follows` in turn.
  prove every at in 0..down.size { @fingers[at].continues(down[at], elapsed) }
  prove every at in 0..down.size { keeps_photo(down[at], @fingers[at], scene) }
  prove every at in 0..down.size { keeps_tap(down[at], @fingers[at], scene) }
  prove every at in 0..down.size { keeps_conduct(down[at], @fingers[at], scene) }
  prove every at in down.size..@fingers.size { has_landed(@fingers[at], scene) }
  prove every at in 0..down.size {
    @fingers[at].position == followed[at].position
      and @fingers[at].is_seen() == followed[at].is_seen()
  }

  prove every point: Point {
    if is_seen_at(followed, point) { is_seen_at(@fingers, point) }
  }

  prove every at in 0..landings.size { @fingers[down.size + at].position == landings[at] }
  prove every point in landings { is_seen_at(@fingers, point) }

  prove identical(down, (old @fingers).filter(finger => finger.is_down()))
  prove every at in 0..down.size {
    identical(@fingers[at].late_step, followed[at].late_step)
      and ((@fingers[at].presence is :covered and followed[at].presence is :lifted)
        or identical(@fingers[at].presence, followed[at].presence))
  }

  prove every at in 0..down.size {
    @fingers[at].keeps_pace(down[at], elapsed, drags_alone(down[at], down, grips))
  }

  prove every photo: PhotoId {
    if down.count(other => other.photo == photo) == 1 { @is_unshared(photo) }
  } by {
    if not @holding(photo).any(finger => finger.has_just_landed()) {
      no_finger_joins(down, @fingers, photo)
    }
  }

  prove every at in 0..@fingers.size {
    if @fingers[at].held_step() is some(step) {
      at < down.size and down[at].photo == step.photo and drags_alone(down[at], down, grips)
    }
  }

  // Without these, the claim about a photograph that no finger was on needs a long search.
  prove every at in 0..down.size {
    if @fingers[at].photo is some(photo) {
      (old self).holding(photo).any(finger => finger.is_down())
    }
  }

  prove every finger in @fingers {
    if finger.photo is some(photo) and not finger.has_just_landed() {
      (old self).holding(photo).any(other => other.is_down())
    }
  }
}

// Takes from each finger what a sleeve, or the loss of its photograph, costs it.
fn Tracking.check_fingers(edit self, photos: [Photo], joined: [Point], elapsed: Interval) {
  claim identical(self, Tracking { ..old self, fingers: @fingers })
  claim @fingers.size == (old @fingers).size
  claim every at in 0..@fingers.size {
    before = (old @fingers)[at]
    is_shown = before.photo is some(id) and any photo in photos { photo.id == id }
    is_near = @sleeves.lies_within_mm(60, before.position)
    @fingers[at].is_checked_from(before, is_shown, is_near, joined.has(before.position))
  }

  for at, edit finger in @fingers {
    // These keep the search short.
    invariant every later in at..@fingers.size { identical(@fingers[later], (old @fingers)[later]) }
    invariant every done in 0..at {
      before = (old @fingers)[done]
      is_shown = before.photo is some(id) and any photo in photos { photo.id == id }
      is_near = @sleeves.lies_within_mm(60, before.position)
      @fingers[done].is_checked_from(before, is_shown, is_near, joined.has(before.position))
    }

    if finger.photo is some(id) and not photos.any(photo => photo.id == id) { finger.let_go() }
    finger.meet_sleeves(encounter_of(finger, @sleeves, joined, elapsed))
    if is_lost_thread(finger, @sleeves, joined) { finger.forget_course() }
  }
}

fn Tracking.add_fingers(
  edit self,
  landings: [Point],
  photos: [Photo],
  joined: [Point],
  grips: Grips,
) {
  spec first = (old @fingers).size
  claim identical(self, Tracking { ..old self, fingers: @fingers })
  claim @fingers.size == first + landings.size and identical(@fingers[..first], old @fingers)
  claim every at in first..@fingers.size {
    @is_new_at(@fingers[at], landings[at - first], photos, joined)
  }

  claim every at in first..@fingers.size { @has_its_chance(@fingers[at], grips) }

  for done, contact in landings {
    // The fingers that were already there are left alone.
    invariant @fingers.size == first + done and identical(@fingers[..first], old @fingers)

    is_thread = @sleeves.is_near(contact) or joined.has(contact)
    photo = if is_thread { none } else { top_photo_at(photos, contact) }
    var finger = @new_finger(contact, photo, grips)
    if is_thread { finger.take_for_cloth() }
    @fingers.push(finger)
  }
}

spec fn Tracking.is_new_at(
  self,
  finger: Finger,
  contact: Point,
  photos: [Photo],
  joined: [Point],
) -> Bool {
  is_cloth = @sleeves.lies_within_mm(60, contact) or joined.has(contact)
  finger.has_just_landed()
    and finger.position == contact
    and finger.conduct == if is_cloth { Conduct.cloth } else { Conduct.steady }
    and if is_cloth { finger.photo is none } else { finger.photo == top_photo_at(photos, contact) }
}

// Whatever landed after a finger was last seen is still in the list when that finger lifts.
fn Tracking.find_flicks(edit self) {
  claim identical(self, Tracking { ..old self, fingers: @fingers })
  claim @fingers.size == (old @fingers).size
  claim every at in 0..@fingers.size { @fingers[at].differs_only_in_flick((old @fingers)[at]) }
  claim @knows_flicks()

  for at in 0..@fingers.size {
    has_flicked = @fingers[at].presence is :lifted
      and @fingers.any(other => @fingers[at].may_have_become(other))
    @fingers[at].set_has_flicked(has_flicked)
  }
}

fn encounter_of(finger: Finger, sleeves: Sleeves, joined: [Point], elapsed: Interval) -> Encounter {
  if sleeves.is_near(finger.position) { return :near }
  if finger.is_seen() and joined.has(finger.position) { return :joined }

  // A course only matters to a throw, which takes a photograph and starts as the finger vanishes.
  is_heading_under = finger.has_just_vanished(elapsed)
    and finger.photo is not none
    and finger.parting_courses().any(course => sleeves.is_near_course(course))
  if is_heading_under { :heading_under } else { :clear }
}

// A finger that holds nothing, and that both landed and vanished beside a sleeve, was a thread. Its
// speed was only flicker, so it mustn't cast doubt on taps that lie in that direction.
fn is_lost_thread(finger: Finger, sleeves: Sleeves, joined: [Point]) -> Bool {
  finger.photo is none
    and not finger.is_seen()
    and sleeves.is_beside(finger.position, joined)
    and sleeves.is_beside(finger.origin, joined)
}

// Returns the contacts that belong to none of the fingers.
fn Tracking.follow_fingers(
  edit self,
  contacts: [Point],
  joined: [Point],
  elapsed: Interval,
  grips: Grips,
) -> List<Point> {
  proved require every finger in @fingers { finger.is_down() }

  claim identical(self, Tracking { ..old self, fingers: @fingers })
  claim @fingers.size == (old @fingers).size and result.size <= contacts.size
  claim every at in 0..@fingers.size { @fingers[at].is_tracked_from((old @fingers)[at], elapsed) }
  claim every at in 0..@fingers.size {
    before = (old @fingers)[at]
    @fingers[at].keeps_pace(before, elapsed, drags_alone(before, old @fingers, grips))
  }

  claim every point: Point {
    contacts.has(point) == (result.has(point) or is_seen_at(@fingers, point))
  }

  is_lone_drag = @fingers.map(finger => {
    finger.photo is some(photo)
      and grips.is_dragged(photo)
      and @fingers.count(other => other.photo == photo) == 1
  })

  var partners = pair_up(@fingers, contacts, elapsed)
  for at, edit finger in @fingers {
    invariant every done in 0..at {
      @fingers[done].is_seen() == (partners[done] is not none)
        and if partners[done] is some(index) {
          @fingers[done].position == contacts[index]
        } else {
          true
        }
    }

    // Each finger is dealt with once.
    invariant every done in 0..at {
      @fingers[done].keeps_pace((old @fingers)[done], elapsed, is_lone_drag[done])
        and @fingers[done].is_tracked_from((old @fingers)[done], elapsed)
    }

    invariant every later in at..@fingers.size { identical(@fingers[later], (old @fingers)[later]) }

    if partners[at] is some(index) {
      resumption = find_resumption(finger, index, contacts, partners, elapsed, contact => {
        @sleeves.is_near(contact) or joined.has(contact)
      })

      if resumption is some(on_course) {
        partners[at] = on_course
        finger.resume(contacts[on_course], elapsed, is_lone_drag[at])
      } else {
        finger.follow(contacts[index], elapsed, is_lone_drag[at])
      }
    } else {
      finger.miss(elapsed)
    }

    // These two steps keep the search short.
    prove finger.keeps_pace((old @fingers)[at], elapsed, is_lone_drag[at])
    prove finger.is_tracked_from((old @fingers)[at], elapsed)
  }

  var landings = List<Point>()
  for index, contact in contacts {
    // Without this, the claim about the contacts needs a long search.
    invariant every landing in landings { contacts.has(landing) }

    if not partners.has(index) { landings.push(contact) }
  }

  landings
}

fn Tracking.pass_time(edit self, elapsed: Interval) {
  claim every ms: Size {
    if (old self).is_quiet_for(ms) {
      every finger in @departed { ms + elapsed <= finger.unseen_ms < 400 }
    }
  }

  @set_aside_lifted()
  spec earlier = @departed
  prove every ms: Size {
    if (old self).is_quiet_for(ms) {
      every finger in earlier { ms <= finger.unseen_ms }
    }
  }

  for edit finger in @departed { finger.miss(elapsed) }
  prove every at in 0..@departed.size { @departed[at].unseen_ms == earlier[at].unseen_ms + elapsed }
  @departed.retain(finger => not finger.is_long_gone())

  @doubt_ms = if @was_cut_off { cut_off_doubt_ms } else { max(@doubt_ms - elapsed, 0) }
  @was_cut_off = false
}

fn Tracking.set_aside_lifted(edit self) {
  @departed.append(@fingers.filter(finger => not finger.is_down()))
  @fingers.retain(finger => finger.is_down())
}

// A new contact carries on from the lost finger that casts the most doubt on it, if any does.
fn Tracking.new_finger(self, contact: Point, photo: PhotoId?, grips: Grips) -> Finger {
  claim result.has_just_landed() and result.position == contact and result.photo == photo
  claim result.conduct is :steady
  claim @has_its_chance(result, grips)

  var doubt: Doubt = 0, lost: Finger? = none
  for group in [@fingers[..], @departed[..]] {
    for other in group {
      cast = other.doubt_cast_on(contact)
      if cast > doubt { (doubt, lost) = (cast, other) }
    }
  }

  is_shoved = @fingers.any(other => {
    other.may_have_reached(contact) and other.photo is some(held) and grips.follows_fingers(held)
  })

  var finger = Finger(contact, photo, max(doubt, @doubt_ms), is_shoved)
  if lost is some(found) { finger.take_course_of(found) }
  finger
}

pub fn Tracking.is_idle(self) -> Bool {
  @fingers.is_empty()
    and @departed.is_empty()
    and @sleeves.is_empty()
    and not @was_cut_off
    and @doubt_ms == 0
}

// Has the next strides of a photograph's fingers all start at the same moment. Otherwise one that
// catches up would seem to stretch and turn the hand. They start from where a throw has taken the
// picture too, so that it comes back under a finger that was only missed.
fn Tracking.carry_missing(edit self, surface: Surface, grips: Grips, elapsed: Interval) {
  claim identical(self, Tracking { ..old self, fingers: @fingers })
  claim @fingers.size == (old @fingers).size
  claim every at in 0..@fingers.size { @fingers[at].differs_only_in_anchor((old @fingers)[at]) }

  for at in 0..@fingers.size {
    if @fingers[at].presence is not :missing { continue }
    photo = @fingers[at].photo else continue
    theirs = hand_on(photo, @fingers)
    if followed_movement(theirs) is some(movement) {
      @fingers[at].carry(grips.share_of(photo, movement, surface))
    } else if are_only_landings_seen(theirs) {
      @fingers[at].skip_ahead()
    } else if grips.flight(photo, theirs, surface, elapsed) is some(flight) {
      @fingers[at].carry(flight.step)
    }
  }
}

fn are_only_landings_seen(fingers: [Finger]) -> Bool {
  fingers.any(finger => finger.presence is :landed)
    and fingers.all(finger => finger.stride() is none)
}

pub spec fn Tracking.holding(self, photo: PhotoId) -> [Finger] { holding(photo, @fingers) }

// Returns the steps that this frame has held back.
pub fn Tracking.held_steps(self) -> List<Step> { @fingers.filter_map(finger => finger.held_step()) }

// Returns the last frame's, apart from those that proved to be another finger's landing.
pub fn Tracking.late_steps(self) -> List<Step> { @fingers.filter_map(finger => finger.late_step) }

// Forgets the fingers that are down, when they can't be followed any further. One that has just
// lifted is remembered as usual, since the sensor may only have lost it.
pub fn Tracking.cut_off(edit self) {
  claim every ms: Size {
    if (old self).is_quiet_for(ms) { @is_quiet_for(ms) }
  }

  @set_aside_lifted()
  if not @fingers.is_empty() { @was_cut_off = true }
  @fingers.clear()
}
