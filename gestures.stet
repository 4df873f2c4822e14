// Follows the fingers on a table of photographs, and decides which gestures they're making.

pub module

// A panic would stop the controller.
must only panic explicitly

import ./src/event
import ./src/finger { Interval, max_frame_gap_ms }
import ./src/geometry { in_fixed_order }
import ./src/grips { Grips, accounts_for }
import ./src/motion
import ./src/tracking { Tracking }

pub type Point = geometry.Point
pub type Photo = geometry.Photo
pub type Vector = geometry.Vector
pub type Motion = motion.Motion
pub type Event = event.Event
pub type Kind = event.Kind
pub type Phase = event.Phase

// The state of one table.
pub type Table {
  last_frame_ms: u32 = 0,
  tracking: Tracking = Tracking.new(),
  grips: Grips = Grips.new(),
}

// The time from the last frame, which counts as at least 1 ms. The clock wraps around.
spec fn Table.ms_until(self, time_ms: u32) -> Int {
  max((Int(time_ms) - @last_frame_ms).floor_mod(1 << 32), 1)
}

export fn Table.new() -> Table {
  claim result.grips.has_no_gestures()

  Table {}
}

// Takes one frame from the sensor, and calls `on_event` for each thing that happened in it.
//
// `time_ms` is a counter of milliseconds, which may wrap around. The contacts are in any order, and
// the photographs are listed from the bottom of the stack to the top. Frames with no contacts count
// too, since they're how a lift is noticed. `on_event` must not use this table, or change the
// contacts or the photographs that were passed in.
export fn Table.frame(
  edit self,
  time_ms: u32,
  contacts: [Point],
  photos: [Photo],
  on_event: fn(Event),
) {
  for each_event in @advance(time_ms, contacts, photos) { on_event(each_event) }
}

// Cancels every gesture that's under way. Call it if the sensor stops, and before freeing the
// table.
export fn Table.cancel_all(edit self, on_event: fn(Event)) {
  for each_event in @cut_off() { on_event(each_event) }
}

// Returns whether the last touch has been dealt with, so that empty frames may be left out.
export fn Table.is_idle(self) -> Bool {
  claim if result { @grips.has_no_gestures() }

  @grips.is_empty() and @tracking.is_idle()
}

fn Table.advance(edit self, time_ms: u32, contacts: [Point], photos: [Photo]) -> List<Event> {
  spec ms = (old self).ms_until(time_ms)

  claim accounts_for(result, old @grips, @grips)

  // The fingers carry on from the last frame, unless there has been an outage.
  claim if ms <= 250 {
    @tracking.follows(old @tracking, in_fixed_order(contacts), photos, ms)
  }

  claim if ms > 250 { @tracking.fingers.all(finger => finger.has_just_landed()) }

  // A clock that goes backward looks like a very long gap.
  gap = time_ms -% @last_frame_ms
  @last_frame_ms = time_ms
  canceled = if gap > max_frame_gap_ms { @cut_off() } else { List<Event>() }

  // Every frame takes some time, so that fingers still lift if the clock is stuck.
  elapsed: Interval = Int(gap).clamp(1, max_frame_gap_ms)

  // Where patches of cloth go, and how a tie between contacts is broken, depend on their order.
  @tracking.advance(in_fixed_order(contacts), photos, elapsed)
  canceled + @grips.advance(@tracking, elapsed)
}

fn Table.cut_off(edit self) -> List<Event> {
  claim accounts_for(result, old @grips, @grips)
  claim @grips.has_no_gestures()

  @tracking.cut_off()
  @grips.advance(@tracking, elapsed: 0)
}
