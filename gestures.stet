// Follows the fingers on a table of photographs, and decides which gestures they're making.

pub module

// A panic would stop the controller.
must only panic explicitly

part proofs/visits

import ./src/event { events_on, motions_of, moves_nothing, opens }
import ./src/finger { Step }
import ./src/geometry { PhotoId, in_fixed_order, is_within_mm, top_photo_at }
import ./src/grip { drag_follows_first_finger, keeps_up_with_no_movement }
import ./src/grips { Grips, accounts_for, is_unbroken, make_up, makes_up, making_up_ends_nothing }
import ./src/hand { hand_on }
import ./src/interval { Interval, max_frame_gap_ms }
import ./src/motion
import ./src/size_limits { SizeLimits }
import ./src/surface { Surface }
import ./src/throw { Edges, Flight }
import ./src/tracking { Tracking }

pub type Point = geometry.Point
pub type Photo = geometry.Photo
pub type Vector = geometry.Vector
pub type Motion = motion.Motion
pub type Event = event.Event
pub type Kind = event.Kind
pub type Phase = event.Phase

// The state of one table.
pub type Table {
  last_frame_ms: u32 = 0,
  edges: Edges? = none,
  size_limits: SizeLimits? = none,
  tracking: Tracking = Tracking.new(),
  grips: Grips = Grips.new(),
}
  // Between frames, the gestures agree with the fingers.
  claim every photo: PhotoId {
    @grips.on(photo).is_held() == @tracking.holding(photo).any(finger => finger.is_down())
  }

  claim every photo: PhotoId {
    if @is_tapping(photo) { @is_pressed(photo) }
  }

  // A step that's held back has a drag to make it up.
  claim every finger in @tracking.fingers {
    if finger.held_step() is some(step) { @grips.on(step.photo).has(:drag) }
  }

  // Nothing glides until the table has edges.
  claim if @edges is none { not @has_just_glided() }

spec fn Table.has_just_glided(self) -> Bool {
  any photo: PhotoId { @grips.on(photo).has_just_glided() }
}

spec fn Table.is_tapping(self, photo: PhotoId) -> Bool { @grips.on(photo).has(:tap) }

// Whether the photograph has just one finger, which can still tap.
spec fn Table.is_pressed(self, photo: PhotoId) -> Bool {
  @tracking.holding(photo) is [only] and only.is_down() and only.may_tap()
}

// What's left once nothing has touched the table for this long. A throw lasts up to a second, its
// last frame may take 250 ms, and the photograph then has to settle.
spec fn Table.is_quiet_for(self, ms: Int) -> Bool {
  @tracking.is_quiet_for(ms)
    and @settles_within(1500 - ms)
    and every photo: PhotoId { @grips.on(photo).throw_us() <= 1000 * max(1000 - ms, 0) }
    and (ms < 1000 or not @has_just_glided())
}

spec fn Table.settles_within(self, ms: Int) -> Bool {
  every photo: PhotoId { @grips.on(photo).settle_ms <= max(ms, 0) }
}

// The steps that a frame has to make up. An outage leaves no way to tell that one wasn't real.
spec fn Table.steps_due(self, before: Table, ms: Int) -> [Step] {
  if ms <= 250 {
    @tracking.fingers.filter_map(finger => finger.late_step)
  } else {
    before.tracking.fingers.filter_map(finger => finger.held_step())
  }
}

spec fn Table.surface(self, photos: [Photo]) -> Surface {
  Surface { edges: @edges, size_limits: @size_limits, photos }
}

// What a throw did to a photograph in a frame. None outlasts an outage.
spec fn Table.flight(self, before: Table, photo: PhotoId, photos: [Photo], ms: Int) -> Flight? {
  if not 1 <= ms <= 250 { return none }
  before.grips.on(photo).flight_in(photo, @tracking.holding(photo), @surface(photos), ms)
}

// The time from the last frame, which counts as at least 1 ms. The clock wraps around.
spec fn Table.ms_until(self, time_ms: u32) -> Int {
  max((Int(time_ms) - @last_frame_ms).floor_mod(1 << 32), 1)
}

export fn Table.new() -> Table {
  claim result.grips.has_no_gestures()

  Table {}
}

// Gives the table's least and greatest x and y, from the next frame until they're replaced. Nothing
// is thrown without them. Returns false, and changes nothing, unless each least is below its
// greatest.
export fn Table.set_edges(edit self, least: Point, greatest: Point) -> Bool {
  claim result == (least.x < greatest.x and least.y < greatest.y)
  claim @edges == if result { some(Edges { least, greatest }) } else { old @edges }
  claim identical(self, Table { ..old self, edges: @edges })

  if least.x >= greatest.x or least.y >= greatest.y { return false }
  @edges = Edges { least, greatest }
  true
}

// Gives the least and the greatest size that a pinch may make any photograph, from the next frame
// until they're replaced. A photograph's size is the greatest distance between two corners of its
// outlines. Returns false, and changes nothing, unless the least is above 0 and below the greatest.
export fn Table.set_size_limits(edit self, least: i32, greatest: i32) -> Bool {
  claim result == (0 < least < greatest)
  claim @size_limits == if result { some(SizeLimits { least, greatest }) } else { old @size_limits }
  claim identical(self, Table { ..old self, size_limits: @size_limits })

  if least <= 0 or least >= greatest { return false }
  @size_limits = SizeLimits { least, greatest }
  true
}

// Takes one frame from the sensor, and calls `on_event` for each thing that happened in it.
//
// `time_ms` is a counter of milliseconds, which may wrap around. The contacts are in any order, and
// the photographs are listed from the bottom of the stack to the top. Frames with no contacts count
// too, since they're how a lift is noticed. `on_event` must not use this table, or change the
// contacts or the photographs that were passed in.
export fn Table.frame(
  edit self,
  time_ms: u32,
  contacts: [Point],
  photos: [Photo],
  on_event: fn(Event),
) {
  for each_event in @advance(time_ms, contacts, photos) { on_event(each_event) }
}

// Cancels every gesture that's under way. Call it if the sensor stops, and before freeing the
// table.
export fn Table.cancel_all(edit self, on_event: fn(Event)) {
  for each_event in @cut_off() { on_event(each_event) }
}

// Returns whether the last touch and the last glide have been dealt with, so that empty frames may
// be left out.
export fn Table.is_idle(self) -> Bool {
  claim if result { @grips.has_no_gestures() }

  @grips.is_empty() and @tracking.is_idle()
}

fn Table.advance(edit self, time_ms: u32, contacts: [Point], photos: [Photo]) -> List<Event> {
  spec ms = (old self).ms_until(time_ms)

  claim accounts_for(result, old @grips, @grips)
  claim if ms <= 250 { is_unbroken(result, old @grips, @grips) }

  // The fingers carry on from the last frame, unless there has been an outage.
  claim if ms <= 250 {
    @tracking.follows(old @tracking, in_fixed_order(contacts), photos, ms)
  }

  claim if ms > 250 {
    @tracking.starts_afresh(old @tracking, in_fixed_order(contacts), photos)
  }

  // A new finger can't tap if it may be the end of a shove. Otherwise it can, unless it may be one
  // that was lost.
  claim every finger in @tracking.fingers {
    if finger.presence is :landed { @tracking.has_its_chance(finger, old @grips) }
  }

  claim if (old self).is_idle() { @tracking.is_free_of_doubt() }

  // A lone finger that can tap begins a tap on a photograph at rest, and keeps it.
  claim every photo: PhotoId {
    before = (old @grips).on(photo)
    is_at_rest = before.is_at_rest_after(ms)
    if @is_pressed(photo) and (is_at_rest or before.has(:tap)) { @is_tapping(photo) }
  }

  // The photograph opens exactly when that finger has tapped.
  claim every photo: PhotoId {
    has_tapped = @tracking.holding(photo) is [only] and only.has_tapped()
    opens(result, photo) == ((old self).is_tapping(photo) and has_tapped)
  }

  // A finger that only seems to lift, because it has set off as a flick, hasn't.
  claim @tracking.knows_flicks()

  // So no finger that has strayed, rested or flicked opens one.
  claim every photo: PhotoId {
    if opens(result, photo) {
      @tracking.holding(photo) is [only]
        and is_within_mm(6, only.origin, only.position)
        and only.held_ms <= 800
        and every other in @tracking.fingers { not other.is_flick_of(only) }
    }
  }

  // Nor does one that was there while the photograph moved, since only a new finger begins a tap.
  claim every photo: PhotoId {
    if @is_tapping(photo) and not (old self).is_tapping(photo) {
      @tracking.holding(photo) is [only] and only.has_just_landed()
    }
  }

  // A drag carries on while its photograph has a finger, unless a pinch or a rotation takes over.
  claim every photo: PhotoId {
    has_finger = @tracking.holding(photo).any(finger => finger.is_down())
    if ms <= 250 and (old @grips).on(photo).has(:drag) and has_finger {
      @grips.on(photo).is_moved_by_fingers()
    }
  }

  // A lone drag's step that leaves its course is held back, and the next frame begins by making it
  // up, even after an outage.
  claim makes_up(result, @steps_due(old self, ms))
  claim if ms <= 250 { @tracking.keeps_pace(old @tracking, ms, old @grips) }

  // After that, whatever ends or begins in a frame, each picture keeps up with its own fingers,
  // or with its throw.
  claim every photo: PhotoId {
    rest = events_on(photo, result[@steps_due(old self, ms).size..])
    flight = @flight(old self, photo, photos, ms)
    before = (old @grips).on(photo)
    before.keeps_up(
      photo,
      @surface(photos),
      rest,
      before.picture_movement(@tracking.holding(photo)),
      flight,
    )
  }

  // No event takes a photograph past a size limit, or further past.
  claim @size_limits == old @size_limits
  claim every each_event in result {
    @surface(photos).allows(each_event.photo, each_event.motion.scale)
  }

  // A throw only moves a picture that was being dragged or was gliding, and that has no finger in
  // view. It never carries its middle off the table, or further off.
  claim @edges == old @edges
  claim every photo: PhotoId {
    if @flight(old self, photo, photos, ms) is some(Flight { step, .. }) {
      (before, fingers) = ((old @grips).on(photo), @tracking.holding(photo))
      (before.has(:drag) or before.has(:glide))
        and fingers.all(finger => not finger.is_seen())
        and identical(@surface(photos).middle(photo, fingers), some(step.pivot))
        and @edges is some(edges)
        and edges.allows(step)
    }
  }

  claim every photo: PhotoId {
    flight = @flight(old self, photo, photos, ms)
    @grips.on(photo).flies_on((old @grips).on(photo), @tracking.holding(photo), flight)
  }

  // A finger that catches a photograph begins no tap, so it can't open it.
  claim every photo: PhotoId {
    before = (old @grips).on(photo)
    if before.has_just_glided() or (ms <= 250 and before.has(:drag)) { not @is_tapping(photo) }
  }

  // Each empty frame brings the table closer to being idle.
  claim every quiet_ms: Size {
    if contacts.is_empty() and (old self).is_quiet_for(quiet_ms) {
      @is_quiet_for(quiet_ms + min(ms, 250))
    }
  }

  // That takes half as long without a glide.
  claim every quiet_ms: Size {
    if (old self).is_quiet_for(quiet_ms) and (old self).settles_within(750 - quiet_ms) {
      (old self).has_just_glided() or @settles_within(750 - quiet_ms - min(ms, 250))
    }
  }

  // The second in a row ends every gesture but a glide, once they cover 80 ms.
  claim every quiet_ms: Size {
    if contacts.is_empty() and (old self).is_quiet_for(quiet_ms) and quiet_ms > 0 {
      if quiet_ms + ms >= 80 { @grips.has_only_glides() }
    }
  }

  // A clock that goes backward looks like a very long gap.
  gap = time_ms -% @last_frame_ms
  @last_frame_ms = time_ms
  canceled = if gap > max_frame_gap_ms { @cut_off() } else { List<Event>() }

  // Every frame takes some time, so that fingers still lift if the clock is stuck.
  elapsed: Interval = Int(gap).clamp(1, max_frame_gap_ms)

  // Where a sleeve's marks go, and how a tie between contacts is broken, depend on their order.
  ordered = in_fixed_order(contacts)
  surface = Surface { edges: @edges, size_limits: @size_limits, photos }
  @tracking.advance(ordered, surface, @grips, elapsed)
  made_up = make_up(@tracking.late_steps())
  prove every finger in @tracking.fingers {
    if finger.late_step is some(step) { ms <= 250 and @grips.on(step.photo).has(:drag) }
  }

  proof making_up_ends_nothing(made_up, @tracking.late_steps(), @grips)
  spec earlier = @grips
  events = @grips.advance(@tracking.fingers, surface, elapsed)

  prove every finger in @tracking.fingers {
    if finger.held_step() is some(step) { @grips.on(step.photo).has(:drag) }
  }

  // This step and the next keep the search for the claims on empty frames short.
  prove every photo: PhotoId {
    before = (old @grips).on(photo)
    @grips.on(photo).settle_ms
      <= if before.is_moved_by_fingers() or before.has_just_glided() {
        250
      } else {
        max(before.settle_ms - elapsed, 0)
      }
  }

  // A photograph that's being moved has a finger down.
  prove every quiet_ms: Size, photo: PhotoId {
    if (old self).is_quiet_for(quiet_ms) and (old @grips).on(photo).is_moved_by_fingers() {
      quiet_ms <= 250
    }
  }

  prove every photo: PhotoId {
    before = (old @grips).on(photo)
    if before.is_at_rest_after(ms) or before.has(:tap) {
      earlier.on(photo).is_at_rest_after(elapsed) or earlier.on(photo).has(:tap)
    }
  }

  prove every photo: PhotoId {
    has_tapped = @tracking.holding(photo) is [only] and only.has_tapped()
    opens(events, photo) == ((old self).is_tapping(photo) and has_tapped)
  }

  // Only the first empty frame can start a throw.
  prove every quiet_ms: Size, photo: PhotoId {
    if contacts.is_empty() and (old self).is_quiet_for(quiet_ms) {
      @grips.on(photo).throw_us() <= 1000 * max(1000 - quiet_ms - elapsed, 0)
    }
  } by {
    prove every finger in @tracking.holding(photo) { quiet_ms + elapsed <= finger.unseen_ms }
  }

  prove every photo: PhotoId {
    if ms > 250 {
      @grips.on(photo).flies_on((old @grips).on(photo), @tracking.holding(photo), none)
    }
  } by {
    prove earlier.on(photo).flight_in(photo, @tracking.holding(photo), surface, elapsed) is none
  }

  spec rest = (canceled + made_up + events)[@steps_due(old self, ms).size..]
  prove if ms > 250 { made_up.is_empty() and moves_nothing(rest) }
  prove every photo: PhotoId {
    if ms > 250 {
      (old @grips).on(photo).keeps_up(
        photo,
        surface,
        events_on(photo, rest),
        (old @grips).on(photo).picture_movement(@tracking.holding(photo)),
        none,
      )
    }
  } by {
    prove (old @grips).on(photo).picture_movement(@tracking.holding(photo)) is none
    keeps_up_with_no_movement((old @grips).on(photo), photo, surface, events_on(photo, rest))
  }

  canceled + made_up + events
}

fn Table.cut_off(edit self) -> List<Event> {
  claim accounts_for(result, old @grips, @grips)
  claim @grips.has_no_gestures() and @tracking.fingers.is_empty()
  claim every photo: PhotoId {
    (before, after) = ((old @grips).on(photo), @grips.on(photo))
    was_moving = before.is_moved_by_fingers() or before.has_just_glided()
    not after.is_held()
      and after.throw_us() == 0
      and after.has_just_glided() == before.has_just_glided()
      and after.settle_ms == if was_moving { 250 } else { before.settle_ms }
  }

  claim identical(@tracking.sleeves, old @tracking.sleeves)
  claim every photo: PhotoId { not opens(result, photo) }
  claim every each_event in result { each_event.motion.is_slide() }
  spec held = (old @tracking.fingers).filter_map(finger => finger.held_step())
  claim makes_up(result, held) and moves_nothing(result[held.size..])
  claim every ms: Size {
    if (old self).is_quiet_for(ms) { @is_quiet_for(ms) }
  }

  made_up = make_up(@tracking.held_steps())
  proof making_up_ends_nothing(made_up, @tracking.held_steps(), @grips)
  @tracking.cut_off()

  // With no fingers and no surface, every gesture is canceled.
  made_up + @grips.advance(
    @tracking.fingers,
    Surface { edges: none, size_limits: none, photos: [] },
    elapsed: 0,
  )
}
