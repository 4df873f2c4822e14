// The contest between gestures for the fingers that are on one photograph.

import ./event { Event, Kind, Phase }
import ./finger { Finger }
import ./geometry { PhotoId }

// Which gestures have the fingers. They're `held` while none does.
type Mode = free | held | pressed

table has_gesture(mode: Mode, kind: Kind) -> Bool {
  :pressed | :tap => true
  _        | _    => false
}

pub type Grip { mode: Mode = :free }

pub fn Grip.new() -> Grip { Grip {} }

// Returns whether there's nothing left to remember.
pub fn Grip.is_over(self) -> Bool { @mode is :free }

// Takes a frame into account, given the fingers that belong to the photograph.
pub fn Grip.advance(edit self, photo: PhotoId, fingers: [Finger]) -> List<Event> {
  var events = List<Event>()
  next = @next_mode(fingers)
  for kind in Kind.all {
    if has_gesture(@mode, kind) and not has_gesture(next, kind) {
      events.push(Event { photo, kind, phase: ending(fingers) })
    }
  }

  for kind in Kind.all {
    if has_gesture(next, kind) and not has_gesture(@mode, kind) {
      events.push(Event { photo, kind, phase: :began })
    }
  }

  @mode = next
  events
}

fn Grip.next_mode(self, fingers: [Finger]) -> Mode {
  if not fingers.any(finger => finger.is_down()) { return :free }
  if @mode is :free | :pressed and fingers is [only] and only.may_tap() { :pressed } else { :held }
}

fn ending(fingers: [Finger]) -> Phase {
  if fingers is [only] and only.has_tapped() { :finished } else { :canceled }
}
