// The contest between gestures for the fingers that are on one photograph.

import vectors { vec2 }
import ./event { Event, Kind, Phase }
import ./finger { Finger }
import ./geometry { PhotoId, Vector, units_per_mm }
import ./motion { Motion, Movement, measure }

// A drag begins once the fingers have slid further than this.
const min_travel = 6.0 * F64(units_per_mm)

// Which gestures have the fingers. They're `held` while none does.
type Mode = free | held | pressed | dragged

table has_gesture(mode: Mode, kind: Kind) -> Bool {
  :pressed | :tap  => true
  :dragged | :drag => true
  _        | _     => false
}

pub type Grip {
  mode: Mode = :free,
  // The middle of the fingers that it last had.
  center: Vector = vec2(0.0, 0.0),
  evidence: Evidence = Evidence {},
}

// What the fingers have done toward starting a gesture. These are net amounts, so that jitter
// cancels out however long it goes on.
type Evidence { travel: Vector = vec2(0.0, 0.0) }

pub fn Grip.new() -> Grip { Grip {} }

// Returns whether there's nothing left to remember.
pub fn Grip.is_over(self) -> Bool { @mode is :free }

// Takes a frame into account, given the fingers that belong to the photograph. The gestures that
// were under way get the frame's movement, and only then do any end or begin. So a new gesture
// starts from the picture as it lies, and no movement is counted twice or lost in a handover.
pub fn Grip.advance(edit self, photo: PhotoId, fingers: [Finger]) -> List<Event> {
  var events = List<Event>()
  if measure(fingers.filter_map(finger => finger.stride())) is some(movement) {
    events = moves(photo, @mode, movement.motion)
    @evidence.add(movement)
  }

  if center_of(fingers) is some(center) { @center = center }
  next = next_mode(@mode, fingers, @evidence)
  events.append(changes(photo, @mode, next, fingers, @center))
  @mode = next
  events
}

fn Evidence.add(edit self, movement: Movement) { @travel += movement.motion.shift }

fn center_of(fingers: [Finger]) -> Vector? {
  if fingers.is_empty() { return none }
  var sum = vec2(0.0, 0.0)
  for finger in fingers { sum += finger.position.vector() }
  sum / F64(fingers.size)
}

fn next_mode(mode: Mode, fingers: [Finger], evidence: Evidence) -> Mode {
  if not fingers.any(finger => finger.is_down()) { return :free }
  if mode is :free | :pressed and fingers is [only] and only.may_tap() { return :pressed }
  if mode is :dragged or evidence.travel.length() > min_travel { :dragged } else { :held }
}

// Shares the fingers' motion among the gestures that are under way.
fn moves(photo: PhotoId, mode: Mode, motion: Motion) -> List<Event> {
  slide = Motion { ..motion, scale: 1.0, angle: 0.0 }
  match mode {
    :free | :held | :pressed => []
    :dragged => [Event { photo, kind: :drag, phase: :moved, motion: slide }]
  }
}

// Ends the gestures that the next mode doesn't have, and then begins those that it adds.
fn changes(
  photo: PhotoId,
  mode: Mode,
  next: Mode,
  fingers: [Finger],
  center: Vector,
) -> List<Event> {
  motion = Motion.still(center)
  var events = List<Event>()
  for kind in Kind.all {
    if has_gesture(mode, kind) and not has_gesture(next, kind) {
      events.push(Event { photo, kind, phase: ending(kind, fingers), motion })
    }
  }

  for kind in Kind.all {
    if has_gesture(next, kind) and not has_gesture(mode, kind) {
      events.push(Event { photo, kind, phase: :began, motion })
    }
  }

  events
}

// A gesture finishes if the visitor ended it, and is canceled if it lost its fingers another way.
fn ending(kind: Kind, fingers: [Finger]) -> Phase {
  is_finished = match kind {
    :tap => fingers is [only] and only.has_tapped()
    :drag | :pinch | :rotate => not fingers.is_empty()
  }

  if is_finished { :finished } else { :canceled }
}
