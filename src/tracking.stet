// Keeps the table's fingers and sleeves up to date, from one frame to the next. `advance`
// gives the order of a frame's steps, and the larger ones each have a file in tracking/.

part tracking/following, tracking/checking, tracking/landing, tracking/carrying
part tracking/rules, proofs/tracking

import ./finger { Conduct, Doubt, Encounter, Finger, Step }
import ./geometry { Photo, PhotoId, Point, is_within_mm, top_photo_at }
import ./grips { Grips }
import ./hand { followed_movement, hand_on, holding }
import ./interval { Interval }
import ./matching { find_resumption, pair_up }
import ./sleeves { Sleeves }
import ./surface { Surface }

// For this long after fingers were cut off, any new contact may be one of them.
const cut_off_doubt_ms = 250

pub type Tracking {
  pub readonly fingers: List<Finger> = [],
  pub readonly sleeves: Sleeves = Sleeves.new(),
  // Fingers that lifted a moment ago.
  departed: List<Finger> = [],
  // Whether fingers were forgotten since the last frame. They may still be down, anywhere.
  was_cut_off: Bool = false,
  // How much longer every new finger is in doubt because of that.
  doubt_ms: Interval = 0,
}

pub fn Tracking.new() -> Tracking { Tracking {} }

// Brings the fingers up to date with a frame. One that has just lifted stays in the list until the
// next frame, so that its gestures can end. The grips are as the last frame left them, since how
// a finger is treated depends on the gestures that its photograph has.
pub fn Tracking.advance(
  edit self,
  contacts: [Point],
  surface: Surface,
  grips: Grips,
  elapsed: Interval,
) {
  claim @follows(old self, contacts, surface.photos, elapsed)
  claim @keeps_pace(old self, elapsed, grips)
  claim @knows_flicks()

  // Nothing can take over a drag while its step is held back.
  claim every finger in @fingers {
    if finger.held_step() is some(step) {
      grips.on(step.photo).has(:drag) and @is_unshared(step.photo)
    }
  }

  claim every finger in @fingers {
    if finger.presence is :landed { @has_its_chance(finger, grips) }
  }

  claim if (old self).is_idle() { @is_free_of_doubt() }

  // Empty frames wind everything down, and the second of them lifts any finger after 80 ms.
  claim every ms: Size {
    if contacts.is_empty() and (old self).is_quiet_for(ms) { @is_quiet_for(ms + elapsed) }
  }

  claim every ms: Size {
    if contacts.is_empty() and (old self).is_quiet_for(ms) and ms > 0 and ms + elapsed >= 80 {
      every finger in @fingers { not finger.is_down() }
    }
  }

  // A photograph that no finger was on can only have new ones.
  claim every photo: PhotoId {
    (old self).holding(photo).any(finger => finger.is_down())
      or @holding(photo).all(finger => finger.has_just_landed())
  }

  // No finger that's joined to a sleeve while it's under 250 ms old has a photograph.
  claim every finger in @fingers, chain: [Point] {
    if @sleeves.is_chain(chain, contacts) and chain.has(finger.position) {
      if finger.is_seen_before(250) { finger.photo is none }
    }
  }

  @pass_time(elapsed)
  spec down = @fingers
  @sleeves.advance(contacts, elapsed)
  survey = @sleeves.survey(contacts)
  landings = @follow_fingers(survey.uncovered, survey.joined, elapsed, grips)
  spec followed = @fingers
  @check_fingers(surface.photos, survey.joined, elapsed)
  @add_fingers(landings, surface.photos, survey.joined, grips)
  spec added = self
  @carry_missing(surface, grips, elapsed)
  @find_flicks()

  // Carrying fingers and finding flicks change nothing that decides a new finger's chance.
  prove every at in 0..@fingers.size {
    (finger, earlier) = (@fingers[at], added.fingers[at])
    identical(finger.presence, earlier.presence)
      and finger.position == earlier.position
      and finger.photo == earlier.photo
      and finger.unseen_ms == earlier.unseen_ms
      and finger.may_tap() == earlier.may_tap()
      and finger.casts_no_doubt() == earlier.casts_no_doubt()
  }

  prove if @is_free_of_doubt() { added.is_free_of_doubt() }
  prove every point: Point {
    @may_be_shove(point, grips) == added.may_be_shove(point, grips)
  }

  spec scene = Scene { contacts, photos: surface.photos, sleeves: @sleeves }

  // Each part of `follows` in turn.
  prove every at in 0..down.size { @fingers[at].continues(down[at], elapsed) }
  prove every at in 0..down.size { keeps_photo(down[at], @fingers[at], scene) }
  prove every at in 0..down.size { keeps_tap(down[at], @fingers[at], scene) }
  prove every at in 0..down.size { keeps_conduct(down[at], @fingers[at], scene) }
  prove every at in down.size..@fingers.size { has_landed(@fingers[at], scene) }
  prove every at in 0..down.size {
    @fingers[at].position == followed[at].position
      and @fingers[at].is_seen() == followed[at].is_seen()
  }

  prove every point: Point {
    if is_seen_at(followed, point) { is_seen_at(@fingers, point) }
  }

  prove every at in 0..landings.size { @fingers[down.size + at].position == landings[at] }
  prove every point in landings { is_seen_at(@fingers, point) }

  prove identical(down, (old @fingers).filter(finger => finger.is_down()))
  prove every at in 0..down.size {
    identical(@fingers[at].late_step, followed[at].late_step)
      and ((@fingers[at].presence is :covered and followed[at].presence is :lifted)
        or identical(@fingers[at].presence, followed[at].presence))
  }

  prove every at in 0..down.size {
    @fingers[at].keeps_pace(down[at], elapsed, drags_alone(down[at], down, grips))
  }

  prove every photo: PhotoId {
    if down.count(other => other.photo == photo) == 1 { @is_unshared(photo) }
  } by {
    if not @holding(photo).any(finger => finger.has_just_landed()) {
      no_finger_joins(down, @fingers, photo)
    }
  }

  prove every at in 0..@fingers.size {
    if @fingers[at].held_step() is some(step) {
      at < down.size and down[at].photo == step.photo and drags_alone(down[at], down, grips)
    }
  }

  // Without these, the claim about a photograph that no finger was on needs a long search.
  prove every at in 0..down.size {
    if @fingers[at].photo is some(photo) {
      (old self).holding(photo).any(finger => finger.is_down())
    }
  }

  prove every finger in @fingers {
    if finger.photo is some(photo) and not finger.has_just_landed() {
      (old self).holding(photo).any(other => other.is_down())
    }
  }
}

// Sets aside the fingers that have lifted, and ages them and the doubt that a cut-off left.
fn Tracking.pass_time(edit self, elapsed: Interval) {
  claim every finger in @fingers { finger.is_down() }
  claim identical(@fingers, (old @fingers).filter(finger => finger.is_down()))
  claim if (old self).is_idle() { @is_idle() }
  claim every ms: Size {
    if (old self).is_quiet_for(ms) {
      every finger in @departed { ms + elapsed <= finger.unseen_ms < 400 }
    }
  }

  @set_aside_lifted()
  spec earlier = @departed
  prove every ms: Size {
    if (old self).is_quiet_for(ms) {
      every finger in earlier { ms <= finger.unseen_ms }
    }
  }

  for edit finger in @departed { finger.miss(elapsed) }
  prove every at in 0..@departed.size { @departed[at].unseen_ms == earlier[at].unseen_ms + elapsed }
  @departed.retain(finger => not finger.is_long_gone())

  @doubt_ms = if @was_cut_off { cut_off_doubt_ms } else { max(@doubt_ms - elapsed, 0) }
  @was_cut_off = false
}

fn Tracking.set_aside_lifted(edit self) {
  @departed.append(@fingers.filter(finger => not finger.is_down()))
  @fingers.retain(finger => finger.is_down())
}

pub fn Tracking.is_idle(self) -> Bool {
  @fingers.is_empty()
    and @departed.is_empty()
    and @sleeves.is_empty()
    and not @was_cut_off
    and @doubt_ms == 0
}

pub spec fn Tracking.holding(self, photo: PhotoId) -> [Finger] { holding(photo, @fingers) }

// Returns the steps that this frame has held back.
pub fn Tracking.held_steps(self) -> List<Step> { @fingers.filter_map(finger => finger.held_step()) }

// Returns the last frame's, apart from those that proved to be another finger's landing.
pub fn Tracking.late_steps(self) -> List<Step> { @fingers.filter_map(finger => finger.late_step) }

// Forgets the fingers that are down, when they can't be followed any further. One that has just
// lifted is remembered as usual, since the sensor may only have lost it.
pub fn Tracking.cut_off(edit self) {
  claim every ms: Size {
    if (old self).is_quiet_for(ms) { @is_quiet_for(ms) }
  }

  @set_aside_lifted()
  if not @fingers.is_empty() { @was_cut_off = true }
  @fingers.clear()
}
