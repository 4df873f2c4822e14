// What's known about one finger, from the frame in which it lands until it's gone.

import vectors { vec2 }
import ./course { Course }
import ./geometry { PhotoId, Point, Vector, is_within_mm, units_per_mm }
import ./interval { Interval }
import ./motion { Motion, Stride }

// The sensor sometimes misses a finger that's still down, so it has lifted only after this long.
const lift_delay_ms = 80

// A tap stays this close to where it landed. A briefer touch is noise, and a longer one is a rest.
const max_wobble = 6 * units_per_mm
const min_tap_ms = 15
const max_tap_ms = 800

// A finger that sets off too quickly to be followed covers up to this much in a millisecond.
const max_flick_speed = 2 * units_per_mm

// A settling sleeve adds contacts in every frame, so a new one has this long to turn out to be
// cloth.
const probation_ms = 48

// A finger that has been down this long is too old to be taken for a thread of a sleeve.
const safe_age_ms = 250

// A finger is remembered for this long after it was last seen, and a new contact may be that finger
// if it's this close to where it was heading.
const memory_ms = 400
const doubt_radius = 50 * units_per_mm

// The sensor may lose the same finger again and again, so the doubt is handed from one contact to
// the next. It runs out after this long, or a child who kept tapping would never get in.
const max_doubt_ms = 1000

pub type Doubt = Int where 0 <= it <= max_doubt_ms

// A lone drag's step that ends further than this from its course may be a second finger.
const max_course_error = 10.0 * F64(units_per_mm)

// What became of a finger in the latest frame. It's `covered` if it vanished beside a sleeve, where
// there's no telling whether it lifted.
pub type Presence = landed | followed(Stride) | swerved(Swerve) | missing | lifted | covered

// A stride that's held back for a frame, and the course that it left.
pub data Swerve { stride: Stride, course: Course }

// A stride that a photograph gets a frame late.
pub data Step { photo: PhotoId, stride: Stride }

// A finger is `doubtful` if it may have been down before it was first seen. One that may have been
// `shoved` there only loses its tap, and passes no doubt on. It's `ruled_out` by what it went on to
// do.
type TapChance = possible | doubtful | shoved | ruled_out

// A finger is `steady` until it has strayed over 6 mm from where it landed, or has been taken for
// cloth. Whichever comes first is final.
pub type Conduct = steady | strayed | cloth

// How a finger stands with the sleeves. It's `near` within 60 mm of one. Beyond that, it's `joined`
// if it's seen in a thin end, and `heading_under` if it has just vanished on a course that gets
// near.
pub type Encounter = clear | near | joined | heading_under

pub type Finger {
  // The photograph that it landed on, which it keeps wherever it goes.
  pub readonly photo: PhotoId?,
  // Where it was last seen.
  pub readonly position: Point,
  pub readonly presence: Presence = :landed,
  // The step that was held back in the frame before, unless that proved to be another finger's.
  pub readonly late_step: Step? = none,
  // Where the spot that it was last seen on is now. Other fingers or a throw may have moved it.
  pub readonly anchor: Vector,
  // Where that spot was before they last moved it.
  pub readonly carried_from: Vector = vec2(0.0, 0.0),
  // In units per millisecond.
  velocity: Vector = vec2(0.0, 0.0),
  // What it would have thrown its photograph at, when it last vanished.
  pub readonly parting_velocity: Vector = vec2(0.0, 0.0),
  pub readonly unseen_ms: Size = 0,
  // Where it landed.
  pub readonly origin: Point,
  // The time from its first sighting to its last.
  pub readonly held_ms: Size = 0,
  tap_chance: TapChance,
  pub readonly conduct: Conduct = :steady,
  // Whether it only seems to have lifted, and has really set off too quickly to be followed.
  pub readonly has_flicked: Bool = false,
  // What the latest frame found. But `near` lasts for as long as the finger stays out of sight.
  pub readonly encounter: Encounter = :clear,
  // How much longer a contact that takes its place is doubtful.
  doubt_ms: Doubt,
}
  // A finger that can still tap is within 6 mm of where it landed, no more than 800 ms later.
  claim if @may_tap() { is_within_mm(6, @origin, @position) and @held_ms <= 800 }

  claim if @may_tap() { @doubt_ms == 0 }
  claim if @conduct is :steady { is_within_mm(6, @origin, @position) }

  // The next stride starts where the finger was seen, unless it goes missing.
  claim if @is_seen() { identical(@anchor, @position.vector()) }

  // A finger that has lost its chance to tap never gets it back, or changes photographs.
  claim every method {
    if @may_tap() { (old self).may_tap() }
  }
  claim every method { @photo is none or @photo == old @photo }

  // It only loses that chance by where or when it is seen, or to a sleeve.
  claim every method except [follow, resume, meet_sleeves] { @may_tap() == (old self).may_tap() }

pub fn Finger.new(position: Point, photo: PhotoId?, doubt_ms: Doubt, is_shoved: Bool) -> Finger {
  claim result.may_tap() == (doubt_ms == 0 and not is_shoved)
  claim result.origin == position and result.held_ms == 0 and result.stride() is none

  tap_chance: TapChance = if doubt_ms > 0 {
    :doubtful
  } else if is_shoved {
    :shoved
  } else {
    :possible
  }

  Finger { photo, position, anchor: position.vector(), origin: position, tap_chance, doubt_ms }
}

pub fn Finger.is_down(self) -> Bool { @presence is not :lifted | :covered }

pub fn Finger.is_seen(self) -> Bool { @presence is :landed | :followed(_) | :swerved(_) }

pub fn Finger.held_step(self) -> Step? {
  claim if @presence is :swerved(swerve) and @photo is some(photo) {
    result is some(step) and step.photo == photo and identical(step.stride, swerve.stride)
  } else {
    result is none
  }

  :swerved(swerve) = @presence else return none
  Step { photo: try @photo, stride: swerve.stride }
}

// A finger that has only just landed has no stride, and one that has swerved has none yet.
pub fn Finger.stride(self) -> Stride? {
  if @presence is :followed(stride) { stride } else { none }
}

pub spec fn Finger.has_moved(self) -> Bool {
  @presence is :followed(stride) and stride.from != stride.to
}

pub spec fn Finger.is_seen_before(self, age_ms: Int) -> Bool { @is_seen() and @held_ms < age_ms }

// Whether this is the same finger a frame later. One that isn't seen stays where it was, and has
// lifted once it has been unseen for 80 ms, and for two frames.
pub spec fn Finger.continues(self, before: Finger, elapsed: Int) -> Bool {
  since_seen_ms = before.unseen_ms + elapsed
  @origin == before.origin
    and if @is_seen() {
      may_start_elsewhere = not before.is_seen() or @drops_step_of(before)
      @presence is :followed(stride) | :swerved(Swerve { stride, .. })
        and identical(stride.to, @position.vector())
        and (may_start_elsewhere or identical(stride.from, before.position.vector()))
        and @held_ms == before.held_ms + since_seen_ms
        and @unseen_ms == 0
    } else {
      @position == before.position
        and @held_ms == before.held_ms
        and @unseen_ms == since_seen_ms
        and @is_down() == (before.is_seen() or since_seen_ms < 80)
    }
}

spec fn Finger.drops_step_of(self, before: Finger) -> Bool {
  before.held_step() is not none and @late_step is none
}

// A step is held back exactly if the finger drags alone, and ends over 10 mm from its course. It's
// made up in the next frame, unless the finger is then within 10 mm of the course that it left. In
// that case its stride starts where the dropped one did, or in company, a frame further on.
pub spec fn Finger.keeps_pace(self, before: Finger, elapsed: Interval, drags_alone: Bool) -> Bool {
  opaque

  if @drops_step_of(before) {
    before.presence is :swerved(Swerve { stride: dropped, course })
      and course.distance_to(@position, elapsed) <= 100.0
      and @presence is :followed(stride)
      and identical(stride.from, if drags_alone { dropped.from } else { course.expected_spot(0) })
  } else {
    is_off_course = @is_seen() and before.course().distance_to(@position, elapsed) > 100.0
    identical(@late_step, before.held_step())
      and (@presence is :swerved(_)) == (drags_alone and is_off_course)
      and (@presence is not :swerved(_) or @remembers_course_of(before, elapsed))
  }
}

spec fn Finger.remembers_course_of(self, before: Finger, elapsed: Int) -> Bool {
  @presence is :swerved(Swerve { course, .. })
    and course.start == before.position
    and identical(course.velocity, before.velocity)
    and course.unseen_ms == before.unseen_ms + elapsed
}

// The same as `continues`, before sleeves and photographs are taken into account.
pub spec fn Finger.is_tracked_from(self, before: Finger, elapsed: Int) -> Bool {
  is_steady = is_within_mm(6, @origin, @position) and @held_ms <= 800
  @continues(before, elapsed)
    and @presence is not :covered
    and @photo == before.photo
    and @may_tap() == (before.may_tap() and is_steady)
    and @conduct == @conduct_after(before, is_cloth: false)
}

pub spec fn Finger.conduct_after(self, before: Finger, is_cloth: Bool) -> Conduct {
  if before.conduct is not :steady { return before.conduct }
  if not is_within_mm(6, @origin, @position) { return :strayed }
  if is_cloth { :cloth } else { :steady }
}

// What's left of a finger after it has been checked against the photographs and the sleeves.
pub spec fn Finger.is_checked_from(
  self,
  before: Finger,
  is_shown: Bool,
  is_near: Bool,
  is_joined: Bool,
) -> Bool {
  is_cloth = @held_ms < 250 and (is_near or (is_joined and before.is_seen()))
  is_covered = is_near and before.presence is :lifted
  @position == before.position
    and @origin == before.origin
    and @held_ms == before.held_ms
    and @unseen_ms == before.unseen_ms
    and identical(@late_step, before.late_step)
    and @may_tap() == (before.may_tap() and not is_near)
    and @conduct == @conduct_after(before, is_cloth)
    and if is_covered { @presence is :covered } else { identical(@presence, before.presence) }
    and if is_shown and not is_cloth { @photo == before.photo } else { @photo is none }
}

pub spec fn Finger.has_just_landed(self) -> Bool {
  @presence is :landed
    and @origin == @position
    and @held_ms == 0
    and @unseen_ms == 0
    and @late_step is none
}

pub spec fn Finger.differs_only_in_anchor(self, other: Finger) -> Bool {
  identical(self, Finger { ..other, anchor: @anchor, carried_from: @carried_from })
}

pub spec fn Finger.differs_only_in_flick(self, other: Finger) -> Bool {
  identical(self, Finger { ..other, has_flicked: @has_flicked })
}

// Whether this landed after another finger was last seen, no further from there than 2 mm for each
// millisecond since, and has strayed or isn't seen. Cloth doesn't count.
pub spec fn Finger.is_flick_of(self, other: Finger) -> Bool {
  ms = other.unseen_ms - @unseen_ms - @held_ms
  ms > 0
    and is_within_mm(2 * ms, other.position, @origin)
    and (@conduct is :strayed or (@conduct is :steady and not @is_seen()))
}

pub fn Finger.is_new(self) -> Bool { @held_ms + @unseen_ms < probation_ms }

pub fn Finger.may_tap(self) -> Bool { @tap_chance is :possible }

pub fn Finger.has_tapped(self) -> Bool {
  claim result == (@presence is :lifted and @may_tap() and @held_ms >= 15 and not @has_flicked)

  @presence is :lifted and @may_tap() and @held_ms >= min_tap_ms and not @has_flicked
}

// Returns whether a newer finger may be this one in flight. One that stays put and in view is a
// neighbor's.
pub fn Finger.may_have_become(self, newer: Finger) -> Bool {
  claim result == newer.is_flick_of(self)

  flight_ms = @unseen_ms - (newer.held_ms + newer.unseen_ms)
  if flight_ms <= 0 or not newer.origin.is_within(max_flick_speed * flight_ms, @position) {
    return false
  }

  match newer.conduct {
    :steady => not newer.is_seen()
    :strayed => true
    :cloth => false
  }
}

// Returns whether the finger is out of sight, and a shove could have taken it to a contact by now.
pub fn Finger.may_have_reached(self, contact: Point) -> Bool {
  claim result == (not @is_seen() and is_within_mm(2 * @unseen_ms, @position, contact))

  not @is_seen() and contact.is_within(max_flick_speed * @unseen_ms, @position)
}

pub fn Finger.set_has_flicked(edit self, has_flicked: Bool) { @has_flicked = has_flicked }

// Takes over the course of a lost finger that this one may be. If it's lost again before its own
// speed is known, it's then still looked for in the right place.
pub fn Finger.take_course_of(edit self, lost: Finger) { @velocity = lost.velocity }

pub fn Finger.forget_course(edit self) { @velocity = vec2(0.0, 0.0) }

// Parts the finger from a photograph that has left the table.
pub fn Finger.let_go(edit self) { @photo = none }

// Records that the finger was seen in this frame.
pub fn Finger.follow(edit self, contact: Point, elapsed: Interval, drags_alone: Bool) {
  claim @keeps_pace(old self, elapsed, drags_alone)
  claim @is_tracked_from(old self, elapsed)

  // It can still tap exactly when it's within 6 mm of where it landed, no more than 800 ms later.
  spec dx = contact.x - (old @origin).x
  spec dy = contact.y - (old @origin).y
  claim @may_tap() == ((old self).may_tap() and dx * dx + dy * dy <= 60 * 60 and @held_ms <= 800)
  claim @origin == old @origin and @held_ms == old @held_ms + old @unseen_ms + elapsed

  ms = add_ms(@unseen_ms, elapsed)
  (course, stride) = (@course(), Stride { from: @anchor, to: contact.vector() })
  @late_step = @held_step()
  @presence = if drags_alone and course.distance_to(contact, elapsed) > max_course_error {
    :swerved(Swerve { stride, course: Course { ..course, unseen_ms: ms } })
  } else {
    :followed(stride)
  }

  @velocity = course.velocity_after(contact, elapsed)
  @position = contact
  @anchor = contact.vector()
  @unseen_ms = 0
  @encounter = :clear
  @held_ms = add_ms(@held_ms, ms)
  has_strayed = not contact.is_within(max_wobble, @origin)
  if has_strayed and @conduct is :steady { @conduct = :strayed }
  if has_strayed or @held_ms > max_tap_ms { @tap_chance = :ruled_out }
  @doubt_ms = if @tap_chance is :ruled_out { max_doubt_ms } else { max(@doubt_ms - elapsed, 0) }
}

// Returns whether the finger has just swerved, and a contact is on the course that it left.
pub fn Finger.may_resume_at(self, contact: Point, elapsed: Interval) -> Bool {
  @presence is :swerved(swerve)
    and @photo is not none
    and swerve.course.distance_to(contact, elapsed) <= max_course_error
}

// Records that the swerve was another finger's landing, so this one was only missed. As in
// `skip_ahead`, it gives up that frame's ground if its photograph had a newer finger by then.
pub fn Finger.resume(edit self, contact: Point, elapsed: Interval, drags_alone: Bool) {
  proved require @may_resume_at(contact, elapsed)

  claim @keeps_pace(old self, elapsed, drags_alone)
  claim @is_tracked_from(old self, elapsed)

  :swerved(Swerve { stride, course }) = @presence else panic("only a finger that swerved resumes")
  from = if drags_alone { stride.from } else { course.expected_spot(0) }
  @follow(contact, elapsed, drags_alone)
  @late_step = none
  @presence = :followed(Stride { from, to: contact.vector() })
  @velocity = course.velocity_after(contact, elapsed)
}

// Records that the finger wasn't seen in this frame. One frame never decides that it has lifted,
// however many were dropped before it.
pub fn Finger.miss(edit self, elapsed: Interval) {
  claim @may_tap() == (old self).may_tap()
  claim every drags_alone: Bool { @keeps_pace(old self, elapsed, drags_alone) }
  claim if (old self).is_down() { @is_tracked_from(old self, elapsed) }
  claim if old @presence is :missing and old @unseen_ms + elapsed >= 80 { @presence is :lifted }

  if @is_seen() {
    @parting_velocity = @trusted_velocity()
    @encounter = :clear
  }

  @unseen_ms = add_ms(@unseen_ms, elapsed)
  @doubt_ms = max(@doubt_ms - elapsed, 0)
  @late_step = @held_step()
  @presence = match @presence {
    :landed | :followed(_) | :swerved(_) => :missing
    :missing => if @unseen_ms >= lift_delay_ms { :lifted } else { :missing }
    :lifted | :covered => @presence
  }
}

// A step that's held back may be another finger's, and so may a doubtful finger's course.
fn Finger.trusted_velocity(self) -> Vector {
  if @presence is :swerved(swerve) { return swerve.course.velocity }
  if @tap_chance is :doubtful { vec2(0.0, 0.0) } else { @velocity }
}

fn add_ms(total: Size, more: Size) -> Size {
  Size.of(total + more) else panic("no touch lasts two million years")
}

// Records how the finger stands with the sleeves in this frame. One that came a moment ago and is
// near or joined is taken for a thread, while an older one is only passing by.
pub fn Finger.meet_sleeves(edit self, encounter: Encounter) {
  if @encounter is not :near { @encounter = encounter }
  if encounter is :near | :joined and @held_ms < safe_age_ms { @take_for_cloth() }
  if encounter is :near {
    @tap_chance = :ruled_out
    if @presence is :lifted { @presence = :covered }
  }
}

// Returns whether the finger is out of sight, but may still be down under a sleeve.
pub fn Finger.may_be_under_sleeve(self) -> Bool {
  not @is_seen() and @encounter is :near | :heading_under
}

// Returns whether this is the first frame to miss the finger.
pub fn Finger.has_just_vanished(self, elapsed: Interval) -> Bool {
  not @is_seen() and @unseen_ms == elapsed
}

// Returns the ways that a missing finger may have gone. They differ if its last step was held back,
// since a throw goes by the course that it left.
pub fn Finger.parting_courses(self) -> [Course; 2] {
  [@course(), Course { ..@course(), velocity: @parting_velocity }]
}

pub fn Finger.take_for_cloth(edit self) {
  @photo = none
  if @conduct is :steady { @conduct = :cloth }
}

pub fn Finger.is_long_gone(self) -> Bool { @unseen_ms >= memory_ms }

// A finger that's in view, or that did no more than tap, never costs another its tap.
pub spec fn Finger.casts_no_doubt(self) -> Bool { @is_seen() or (@may_tap() and @held_ms > 0) }

// Returns the doubt that a new contact inherits if it could be this finger, found again after it
// was lost in a drag or was too quick to follow. Otherwise it returns 0.
pub fn Finger.doubt_cast_on(self, contact: Point) -> Doubt {
  claim if @casts_no_doubt() { result == 0 }

  if @is_seen() { return 0 }
  if @course().distance_to(contact, 0) > F64(doubt_radius) { return 0 }
  was_glimpsed = @presence is :missing and @held_ms == 0
  if was_glimpsed { max(@doubt_ms, lift_delay_ms) } else { @doubt_ms }
}

// Accounts for what the other fingers or a throw did to the photograph while this one was missing,
// so that if it's seen again, the picture neither slips nor moves twice.
pub fn Finger.carry(edit self, motion: Motion) {
  proved require @presence is :missing

  @carried_from = @anchor
  @anchor = motion.apply(@anchor)
}

// Gives up the ground that the finger has covered unseen, so that its next stride starts now.
pub fn Finger.skip_ahead(edit self) {
  proved require @presence is :missing

  @anchor = @course().expected_spot(0)
}

pub fn Finger.course(self) -> Course {
  Course { start: @position, velocity: @velocity, unseen_ms: @unseen_ms }
}
