// The contest between gestures for the fingers that are on one photograph.

part proofs/grip

import vectors { vec2 }
import ./event { Event, Kind, Phase, life_of, motions_of, moves_nothing, replay }
import ./finger { Finger }
import ./geometry { PhotoId, Vector, center_of, units_per_mm }
import ./hand { frame_movement, picture_movement, span_of, whole_movement, whole_strides }
import ./interval { Interval }
import ./motion { Motion, Movement, Stride, min_span }
import ./shape { Shape }
import ./size_limits { Scaling }
import ./surface { Surface }
import ./throw { Flight, Throw }

// A drag begins once the fingers have slid further than this.
const min_travel = 6.0 * F64(units_per_mm)

// A pinch begins once their span has changed by more than this.
const min_stretch = 8.0 * F64(units_per_mm)

// A rotation needs both an angle and a length of arc, since jitter alone turns fingers that are
// close together through a wide angle.
const min_twist_degrees = 12.0
const min_arc = 10.0 * F64(units_per_mm)

// Fingers that have come closer than `min_span` don't turn the picture again until they're this far
// apart. With just one limit, jitter would keep crossing it, and the turns beyond it would add up.
const unbunched_span = 21.0 * F64(units_per_mm)

// A photograph can't be tapped for this long after a gesture has moved it, since the new contact
// may be a finger that was only lost.
const settling_ms = 250

// Which gestures have the fingers. They're `held` while none does, and a glide has none.
type Mode = free | held | pressed | dragged | pinched | rotated | pinched_and_rotated | gliding

table has_gesture(mode: Mode, kind: Kind) -> Bool {
  :pressed                         | :tap    => true
  :dragged                         | :drag   => true
  :pinched or :pinched_and_rotated | :pinch  => true
  :rotated or :pinched_and_rotated | :rotate => true
  :gliding                         | :glide  => true
  _                                | _       => false
}

fn follows_fingers(mode: Mode) -> Bool {
  mode is :dragged | :pinched | :rotated | :pinched_and_rotated
}

fn follows_fingers_or_glides(mode: Mode) -> Bool { follows_fingers(mode) or mode is :gliding }

pub type Grip {
  mode: Mode = :free,
  // The center of the fingers that it last had.
  center: Vector = vec2(0.0, 0.0),
  evidence: Evidence = Evidence {},
  // What the turn of three or more fingers is measured against.
  shape: Shape = Shape.new(),
  // Whether the fingers are too close together for their angle to count.
  is_bunched: Bool = false,
  // The change of span that the pinch has to take back, while the photograph is past a size limit.
  slack: F64 = 0.0,
  // What's left of the throw that's moving the photograph.
  throw: Throw? = none,
  // How much longer taps are refused because the photograph was being moved.
  pub readonly settle_ms: Interval = 0,
  // Whether a glide was canceled since the last frame. There's no telling when, so the settling
  // starts with the next.
  was_cut_off: Bool = false,
}
  // No tap is under way while the photograph is settling.
  claim if @mode is :pressed { @settle_ms == 0 }
  claim if @was_cut_off { @mode is :free and @settle_ms > 0 }

  // Only a pinch remembers what was cut.
  claim @slack == 0.0 or has_gesture(@mode, :pinch)

  // A throw belongs to a drag or a glide, and a glide always has one.
  claim @mode is :dragged or (@mode is :gliding) == (@throw is not none)

// What the fingers have done toward starting a gesture. These are net amounts, so that jitter
// cancels out however long it goes on.
type Evidence {
  travel: Vector = vec2(0.0, 0.0),
  stretch: F64 = 0.0,
  twist: F64 = 0.0,
  span: F64 = 0.0,
}

// What a frame's fingers do to a photograph. `share` is the part of their motion that the picture
// follows, `scaling` is how the size limits treated that, and `whole` is what the whole hand did.
data Handling { share: Motion, scaling: Scaling, whole: Movement }

pub fn Grip.new() -> Grip { Grip {} }

pub spec fn Grip.has(self, kind: Kind) -> Bool { has_gesture(@mode, kind) }

// Returns whether there's nothing left to remember.
pub fn Grip.is_over(self) -> Bool { @mode is :free and @settle_ms == 0 }

pub fn Grip.is_dragged(self) -> Bool { @mode is :dragged }

// Returns whether a drag, a pinch or a rotation is under way.
pub fn Grip.follows_fingers(self) -> Bool { follows_fingers(@mode) }

// Returns the part of the fingers' motion that the picture follows while any gesture is moving it.
pub fn Grip.share_of(self, photo: PhotoId, movement: Movement, surface: Surface) -> Motion {
  @share_with(@scaling(photo, movement, surface), movement.motion)
}

fn Grip.scaling(self, photo: PhotoId, movement: Movement, surface: Surface) -> Scaling {
  if not has_gesture(@mode, :pinch) { return Scaling { scale: 1.0, fit: :fitting } }
  surface.scaling(photo, movement, @slack)
}

fn Grip.share_with(self, scaling: Scaling, motion: Motion) -> Motion {
  Motion { ..motion, scale: scaling.scale, angle: if @is_turning() { motion.angle } else { 0.0 } }
}

fn Grip.is_turning(self) -> Bool { has_gesture(@mode, :rotate) and not @is_bunched }

// The same as `picture_movement` with this grip's shape. It's for claims, whose proofs are much
// quicker without the arithmetic.
pub spec fn Grip.picture_movement(self, fingers: [Finger]) -> Movement? {
  opaque

  claim (result is none) == fingers.all(finger => not finger.has_moved())
  claim if fingers.size < 3 { identical(result, frame_movement(fingers)) }

  picture_movement(fingers, @shape)
}

// Returns what a throw does to the photograph in this frame. Any finger that's seen on it stops
// that, whether it's one that was only missed or a new one that catches it.
pub fn Grip.flight(
  self,
  photo: PhotoId,
  fingers: [Finger],
  surface: Surface,
  elapsed: Interval,
) -> Flight? {
  claim if result is some(Flight { step, .. }) {
    (@has(:drag) or @has(:glide))
      and fingers.all(finger => not finger.is_seen())
      and identical(surface.middle(photo, fingers), some(step.pivot))
      and surface.edges is some(given)
      and given.allows(step)
  }

  claim (result?.rest?.left_us else 0) <= @most_throw_us_after(fingers, elapsed)

  edges = try surface.edges
  if @mode is not :dragged | :gliding or fingers.any(finger => finger.is_seen()) { return none }
  throw = try (@throw else Throw.by(fingers, elapsed))
  throw.fly(try surface.middle(photo, fingers), edges, elapsed)
}

// The same for claims, whose proofs are much quicker without the arithmetic.
pub spec fn Grip.flight_in(
  self,
  photo: PhotoId,
  fingers: [Finger],
  surface: Surface,
  elapsed: Interval,
) -> Flight? {
  opaque

  claim result is none or (surface.edges is not none and (@has(:drag) or @has(:glide)))

  @flight(photo, fingers, surface, elapsed)
}

pub spec fn Grip.is_held(self) -> Bool { @mode is not :free | :gliding }
pub spec fn Grip.is_moved_by_fingers(self) -> Bool { @has(:drag) or @has(:pinch) or @has(:rotate) }
pub spec fn Grip.has_just_glided(self) -> Bool { @has(:glide) or @was_cut_off }

// How much longer its throw can last.
pub spec fn Grip.throw_us(self) -> Int { @throw?.left_us else 0 }

// A throw starts as a finger vanishes, and lasts no more than a second from its last sighting.
pub spec fn Grip.most_throw_us_after(self, fingers: [Finger], elapsed: Int) -> Int {
  may_start = @throw is none and any finger in fingers { finger.unseen_ms == elapsed }
  max((if may_start { 1_000_000 } else { @throw_us() }) - 1000 * elapsed, 0)
}

// Whether a tap could begin in a frame that comes this much later.
pub spec fn Grip.is_at_rest_after(self, ms: Int) -> Bool {
  not @is_held() and not @has_just_glided() and @settle_ms <= ms
}

// What a frame does to one photograph, given its fingers and its events. A lone finger that can
// still tap begins a tap on a photograph at rest, and keeps it. The photograph opens exactly when
// that finger has tapped. No tap begins until 250 ms after a drag, a pinch, a rotation or a glide.
pub spec fn Grip.follows(
  self,
  before: Grip,
  events: [Event],
  fingers: [Finger],
  elapsed: Int,
) -> Bool {
  is_at_rest = before.is_at_rest_after(elapsed)
  was_moving = before.is_moved_by_fingers() or before.has_just_glided()
  is_pressed = fingers is [only] and only.is_down() and only.may_tap()
  may_take_over = fingers.size >= 2 and every finger in fingers { not finger.has_just_landed() }
  is_opened = events.any(event => event.kind is :tap and event.phase is :finished)
  @is_held() == fingers.any(finger => finger.is_down())
    and @has(:tap) == (is_pressed and (is_at_rest or before.has(:tap)))
    and is_opened == (before.has(:tap) and fingers is [only] and only.has_tapped())
    and (@is_moved_by_fingers() or not before.has(:drag) or not @is_held())
    and (@has(:drag) or not before.has(:drag) or not @is_held() or may_take_over)
    and @was_cut_off
      == (elapsed == 0 and not @is_held() and not @has(:glide) and before.has_just_glided())
    and @settle_ms == if was_moving { 250 } else { max(before.settle_ms - elapsed, 0) }
}

// What's left of a throw after a frame. The photograph glides exactly when it has speed left and no
// finger, unless its drag was canceled.
pub spec fn Grip.flies_on(self, before: Grip, fingers: [Finger], flight: Flight?) -> Bool {
  opaque

  left_us = flight?.rest?.left_us else 0
  is_let_go = before.has(:glide) or fingers.any(finger => finger.presence is :lifted)
  @has(:glide) == (left_us > 0 and not @is_held() and is_let_go)
    and @throw_us() == if @has(:drag) or @has(:glide) { left_us } else { 0 }
}

// Whether the events keep the picture under fingers that made this movement. While any gesture is
// moving it, it slides as they do. It also scales with them in a pinch, as far as the size limits
// allow, and turns in a rotation unless they're too close together. Otherwise only a throw's step
// moves it.
pub spec fn Grip.keeps_up(
  self,
  photo: PhotoId,
  surface: Surface,
  events: [Event],
  movement: Movement?,
  flight: Flight?,
) -> Bool {
  opaque

  every event in events { event.phase is :moved or event.motion.is_still() }
    and if @is_moved_by_fingers() and movement is some(measured) {
      motion = measured.motion
      scale = if @has(:pinch) { surface.scale_in(photo, measured, @slack) } else { 1.0 }
      angle = if @has(:rotate) and not @is_bunched { motion.angle } else { 0.0 }
      Motion { ..motion, scale, angle }.is_made_of(motions_of(events))
        and motions_of(events).size == if @has(:pinch) and @has(:rotate) { 2 } else { 1 }
    } else if flight is some(Flight { step, .. }) and step.shift != vec2(0.0, 0.0) {
      identical(motions_of(events), [step])
    } else {
      motions_of(events).is_empty()
    }
}

// Takes a frame into account, given the fingers that belong to the photograph. The gestures that
// were under way get the frame's movement, and only then do any end or begin. So a new gesture
// starts from the picture as it lies, and no movement is counted twice or lost in a handover.
// `elapsed` is 0 just when the gestures are cut off between frames.
pub fn Grip.advance(
  edit self,
  photo: PhotoId,
  fingers: [Finger],
  surface: Surface,
  elapsed: Interval,
) -> List<Event> {
  spec thrown = (old self).flight_in(photo, fingers, surface, elapsed)

  claim every event in result { event.photo == photo }
  claim every kind: Kind {
    replay(life_of((old self).has(kind)), result, photo, kind) == life_of(@has(kind))
  }

  claim every event in result {
    event.phase is :moved or (old self).has(event.kind) != @has(event.kind)
  }

  claim @follows(old self, result, fingers, elapsed)
  claim @flies_on(old self, fingers, thrown)
  claim @throw_us() <= (old self).most_throw_us_after(fingers, elapsed)
  claim (old self).keeps_up(photo, surface, result, (old self).picture_movement(fingers), thrown)
  claim every event in result { surface.allows(photo, event.motion.scale) }

  // Only a glide outlasts its fingers.
  claim if not fingers.any(finger => finger.is_down()) {
    every kind: Kind { kind is :glide or not @has(kind) }
  }

  // Beginning or ending a gesture never moves the picture, and nor does landing or lifting a
  // finger, unless that throws it.
  claim every event in result { event.phase is :moved or event.motion.is_still() }
  claim if thrown is none and fingers.all(finger => not finger.has_moved()) {
    result.all(event => event.phase is not :moved)
  }

  // Whatever ends or begins in a frame, the picture gets that frame's movement and nothing more.
  claim if (old self).picture_movement(fingers) is some(movement) {
    identical(
      result.filter(event => event.phase is :moved),
      moves(photo, old @mode, (old self).share_of(photo, movement, surface)),
    )
  }

  // The gestures that are under way move the picture.
  flight = @flight(photo, fingers, surface, elapsed)
  handling = @handling(photo, fingers, surface)
  prove identical(flight, thrown)
  var events = @move_picture(photo, handling, flight)

  // What the fingers have done by now decides which gestures end and begin.
  @watch_fingers(fingers, handling)
  @settle(elapsed)
  next = if flight?.rest is not none and may_glide(@mode, fingers) {
    Mode.gliding
  } else {
    next_mode(@mode, fingers, @evidence, is_settled: @settle_ms == 0)
  }

  spec moved = events
  events.append(changes(photo, @mode, next, fingers, @center, has_flown: flight is not none))

  // These keep the search for `keeps_up` short.
  prove (old self).keeps_up(photo, surface, moved, (old self).picture_movement(fingers), thrown)
  prove identical(motions_of(events), motions_of(moved))

  // The next mode keeps only what it has a use for.
  @slack = @slack_for(next, photo, surface, handling)
  @throw = if next is :dragged | :gliding { flight?.rest } else { none }
  @was_cut_off = elapsed == 0 and next is :free and (@mode is :gliding or @was_cut_off)
  @mode = next
  events
}

// Returns none if no finger moved.
fn Grip.handling(self, photo: PhotoId, fingers: [Finger], surface: Surface) -> Handling? {
  movement = try picture_movement(fingers, @shape)
  scaling = @scaling(photo, movement, surface)
  Handling {
    share: @share_with(scaling, movement.motion),
    scaling,
    whole: try whole_movement(fingers),
  }
}

// Returns the events that move the picture, with its fingers or else by a throw's step.
fn Grip.move_picture(self, photo: PhotoId, handling: Handling?, flight: Flight?) -> List<Event> {
  if handling is some(Handling { share, .. }) { return moves(photo, @mode, share) }
  step = flight?.step else return []
  if step.shift == vec2(0.0, 0.0) { return [] }
  [
    Event {
      photo,
      kind: if @mode is :gliding { :glide } else { :drag },
      phase: :moved,
      motion: step,
    },
  ]
}

// Brings what's known of the hand up to date: its shape, its center, whether it's bunched, and what
// it has done toward starting a gesture.
fn Grip.watch_fingers(edit self, fingers: [Finger], handling: Handling?) {
  if handling is some(Handling { share, whole, .. }) {
    picture_angle = if @is_turning() { some(share.angle) } else { none }
    angle = @shape.follow(whole_strides(fingers), whole, picture_angle)
    @evidence.add(whole.with_angle(angle), @is_bunched)
  }

  @evidence.forget_stale(@mode, fingers)
  least_span = if @is_bunched { unbunched_span } else { min_span }
  @is_bunched = count_down(fingers) >= 2 and span_of(fingers) < least_span
  if center_of(fingers.map(finger => finger.position.vector())) is some(center) { @center = center }
}

fn Grip.settle(edit self, elapsed: Interval) {
  was_moving = follows_fingers_or_glides(@mode) or @was_cut_off
  @settle_ms = if was_moving { settling_ms } else { max(@settle_ms - elapsed, 0) }
}

// Returns the slack that the next mode starts with.
fn Grip.slack_for(self, next: Mode, photo: PhotoId, surface: Surface, handling: Handling?) -> F64 {
  if not has_gesture(next, :pinch) { return 0.0 }
  if handling is some(Handling { scaling, whole, .. }) { return scaling.slack_after(whole, @slack) }

  // Even under still fingers, new limits or outlines can leave the photograph no longer past a
  // limit. Measuring it is slow, so that's only done if there's slack to lose.
  if @slack == 0.0 { 0.0 } else { surface.fit_of(photo).keep(@slack) }
}

fn Evidence.add(edit self, movement: Movement, is_bunched: Bool) {
  @travel += movement.motion.shift
  @stretch += movement.span_after - movement.span_before
  if not is_bunched { @twist += movement.motion.angle }
  @span = movement.span_after
}

// Each drag and each pinch has to be earned afresh, even by a finger that's left from the last one.
fn Evidence.forget_stale(edit self, mode: Mode, fingers: [Finger]) {
  if mode is not :pressed | :held { @travel = vec2(0.0, 0.0) }
  if count_down(fingers) < 2 { (@stretch, @twist) = (0.0, 0.0) }
}

fn Evidence.shows_drag(self) -> Bool { @travel.length() > min_travel }
fn Evidence.shows_pinch(self) -> Bool { @stretch.abs() > min_stretch }

fn Evidence.shows_rotation(self) -> Bool {
  @twist.abs().to_degrees() > min_twist_degrees and @twist.abs() * @span > min_arc
}

fn count_down(fingers: [Finger]) -> Int { fingers.count(finger => finger.is_down()) }

// A throw only outlasts a drag that finishes by lifting.
fn may_glide(mode: Mode, fingers: [Finger]) -> Bool {
  count_down(fingers) == 0
    and (mode is :gliding or fingers.any(finger => finger.presence is :lifted))
}

// A tap gives way to anything, and a drag to a pinch or a rotation. Those two can run together.
fn next_mode(mode: Mode, fingers: [Finger], evidence: Evidence, is_settled: Bool) -> Mode {
  down = count_down(fingers)
  if down == 0 { return :free }
  if is_settled and mode is :free | :pressed and fingers is [only] and only.may_tap() {
    return :pressed
  }

  may_begin = not fingers.any(finger => finger.is_new())
  if down >= 2 {
    is_pinched = has_gesture(mode, :pinch) or (may_begin and evidence.shows_pinch())
    is_rotated = has_gesture(mode, :rotate) or (may_begin and evidence.shows_rotation())
    if is_pinched and is_rotated { return :pinched_and_rotated }
    if is_pinched { return :pinched }
    if is_rotated { return :rotated }
  }

  if mode is :dragged or (may_begin and evidence.shows_drag()) { :dragged } else { :held }
}

// Shares the picture's motion among the gestures that are under way. The first of them carries
// the slide, so the picture goes on following the fingers after a drag has given way.
fn moves(photo: PhotoId, mode: Mode, motion: Motion) -> List<Event> {
  claim every event in result { event.photo == photo and event.phase is :moved }
  claim every kind: Kind {
    replay(life_of(has_gesture(mode, kind)), result, photo, kind)
      == life_of(has_gesture(mode, kind))
  }

  whole = Event { photo, kind: :drag, phase: :moved, motion }
  match mode {
    :free | :held | :pressed | :gliding => []
    :dragged => [whole]
    :pinched => [Event { ..whole, kind: :pinch }]
    :rotated => [Event { ..whole, kind: :rotate }]
    :pinched_and_rotated => {
      stretch = Motion { ..motion, angle: 0.0 }
      turn = Motion { ..Motion.still(motion.pivot + motion.shift), angle: motion.angle }
      [
        Event { ..whole, kind: :pinch, motion: stretch },
        Event { ..whole, kind: :rotate, motion: turn },
      ]
    }
  }
}

// Ends the gestures that the next mode doesn't have, and then begins those that it adds.
fn changes(
  photo: PhotoId,
  mode: Mode,
  next: Mode,
  fingers: [Finger],
  center: Vector,
  has_flown: Bool,
) -> List<Event> {
  claim every event in result { event.photo == photo and event.phase is not :moved }
  claim every event in result { event.motion.is_still() }
  claim every event in result {
    has_gesture(mode, event.kind) != has_gesture(next, event.kind)
  }

  claim result.any(event => event.kind is :tap and event.phase is :finished)
    == (mode is :pressed and next is not :pressed and fingers is [only] and only.has_tapped())
  claim every kind: Kind {
    replay(life_of(has_gesture(mode, kind)), result, photo, kind)
      == life_of(has_gesture(next, kind))
  }

  motion = Motion.still(center)
  var events = List<Event>()
  for kind in Kind.all {
    if has_gesture(mode, kind) and not has_gesture(next, kind) {
      events.push(Event { photo, kind, phase: ending(kind, next, fingers, has_flown), motion })
    }
  }

  for kind in Kind.all {
    if has_gesture(next, kind) and not has_gesture(mode, kind) {
      events.push(Event { photo, kind, phase: :began, motion })
    }
  }

  events
}

// A gesture finishes if the visitor ended it, and is canceled if it lost its fingers another way.
// A glide finishes if it made its last step.
fn ending(kind: Kind, next: Mode, fingers: [Finger], has_flown: Bool) -> Phase {
  has_lifted = fingers.any(finger => finger.presence is :lifted)
  is_finished = match kind {
    :tap => fingers is [only] and only.has_tapped()
    :drag => has_lifted or follows_fingers_or_glides(next)
    :pinch | :rotate => has_lifted
    :glide => has_flown
  }

  if is_finished { :finished } else { :canceled }
}
