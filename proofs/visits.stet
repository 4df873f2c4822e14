// Rules about whole visits. Each function that claims its result plays one on the real table, and
// is proved for every such visit. None of them is ever run.

part of gestures

// A frame that follows the last one without an outage.
type Gap = u32 where 1 <= it <= 250
data Frame { after_ms: Gap, contacts: List<Point>, photos: [Photo] }

// The callback gets each of a frame's events once, and in order.
fn callback_hears_frame(table: Table, time_ms: u32, frame: Frame) -> ProofOnly<Bool> {
  claim result

  var one = copy table, other = copy table, heard = List<Event>()
  one.frame(time_ms, frame.contacts, frame.photos, each_event => heard.push(each_event))
  events = other.advance(time_ms, frame.contacts, frame.photos)
  proof_only(identical(heard, events) and identical(one, other))
}

fn callback_hears_cancel_all(table: Table) -> ProofOnly<Bool> {
  claim result

  var one = copy table, other = copy table, heard = List<Event>()
  one.cancel_all(each_event => heard.push(each_event))
  events = other.cut_off()
  proof_only(identical(heard, events) and identical(one, other))
}

// Nothing is left stuck. From any state, and whatever the clock does, two empty frames that cover
// 80 ms end every gesture but a glide, 1,000 ms of them end that too, and 1,500 ms make the table
// idle. If nothing glides, 750 ms do. A frame counts as 1 to 250 ms.
fn empty_frames_end_everything(take table: Table, frames: [(u32, [Photo])]) -> ProofOnly<Bool> {
  claim result

  spec var quiet_ms = 0
  spec var has_glided = table.has_just_glided()
  for done, (time_ms, photos) in frames {
    invariant done <= quiet_ms <= 250 * done and table.is_quiet_for(quiet_ms)
    invariant if done >= 2 and quiet_ms >= 80 { table.grips.has_only_glides() }
    invariant has_glided or (not table.has_just_glided() and table.settles_within(750 - quiet_ms))

    spec quiet_ms += min(table.ms_until(time_ms), 250)
    _ = table.advance(time_ms, [], photos)
    spec has_glided = has_glided or table.has_just_glided()
  }

  spec has_ended = (frames.size < 2 or quiet_ms < 80 or table.grips.has_only_glides())
    and (quiet_ms < 1000 or table.grips.has_no_gestures())
  spec idle_ms = if has_glided { 1500 } else { 750 }
  proof_only(has_ended and (quiet_ms < idle_ms or table.is_idle()))
}

// The picture doesn't jump when a second finger lands on a drag, wherever it lands. That frame
// slides it by the first finger's own stride, unless that's held back, and does nothing else to it
// but make up a step from the frame before.
fn second_finger_adds_nothing(take table: Table, photo: PhotoId, frame: Frame) -> ProofOnly<Bool> {
  claim result

  spec before = table.grips.on(photo)
  all_events = table.play(frame)
  spec events = all_events[table.tracking.late_steps().size..]
  [first, second] = hand_on(photo, table.tracking.fingers) else return proof_only(true)
  stride = first.stride() else return proof_only(true)
  if second.presence is not :landed or stride.from == stride.to { return proof_only(true) }

  proof drag_follows_first_finger(
    before,
    photo,
    table.surface(frame.photos),
    events_on(photo, events),
    first,
    second,
    stride,
  )
  spec is_slid = motions_of(events_on(photo, events)) is [only]
    and only.is_slide()
    and only.shift == stride.to - stride.from
  proof_only(is_slid or not before.has(:drag) or not stride.is_in_range())
}

fn Table.play(edit self, frame: Frame) -> List<Event> {
  @advance(@last_frame_ms +% frame.after_ms, frame.contacts, frame.photos)
}

// A wobbly tap opens the photograph, and a drag opens nothing. One finger lands on a photograph of
// an idle table. Each later frame has one contact or none, and any outlines that include that
// photograph. The only frame that opens anything is the one in which the finger lifts, and that
// opens this photograph exactly if the finger stayed within 6 mm, for 15 to 800 ms.
fn lone_touch_opens_if_steady(
  take table: Table,
  photo: PhotoId,
  landing_ms: u32,
  landing: Point,
  photos: [Photo],
  frames: [Frame],
) -> ProofOnly<Bool> {
  require table.is_idle() and top_photo_at(photos, landing) == photo
  require frames.all(frame => frame.contacts.size <= 1 and frame.shows(photo))

  claim result

  if opens_any(table.land_alone(landing_ms, landing, photos, photo)) { return proof_only(false) }
  var held_ms = 0, unseen_ms = 0, was_seen = true
  spec var is_steady = true
  for frame in frames {
    // The table has the one finger, and knows just what the frames so far have shown of it.
    invariant table.has_lone_finger(photo)
    invariant table.tracking.fingers is [only]
      and only.origin == landing
      and only.held_ms == held_ms
      and only.unseen_ms == unseen_ms
      and only.is_seen() == was_seen
      and only.may_tap() == (is_steady and held_ms <= 800)

    events = table.play_alone(frame, photo)

    // That the contact is matched to the finger is only tested.
    if table.tracking.fingers.size > 1 { return proof_only(true) }

    unseen_ms += frame.after_ms
    if frame.contacts is [contact] {
      spec is_steady = is_steady and is_within_mm(6, landing, contact)
      (held_ms, unseen_ms) = (held_ms + unseen_ms, 0)
    } else if not was_seen and unseen_ms >= 80 {
      spec is_tap = is_steady and 15 <= held_ms <= 800
      return proof_only(
        every any_photo: PhotoId { opens(events, any_photo) == (any_photo == photo and is_tap) }
      )
    }

    if opens_any(events) { return proof_only(false) }
    was_seen = not frame.contacts.is_empty()
  }

  proof_only(true)
}

fn Frame.shows(self, photo: PhotoId) -> Bool { @photos.any(shown => shown.id == photo) }

fn opens_any(events: [Event]) -> Bool {
  claim result == any photo: PhotoId { opens(events, photo) }

  prove every each_event in events {
    if each_event.kind is :tap and each_event.phase is :finished { opens(events, each_event.photo) }
  }

  events.any(each_event => each_event.kind is :tap and each_event.phase is :finished)
}

spec fn Table.has_lone_finger(self, photo: PhotoId) -> Bool {
  @tracking.sleeves.is_empty()
    and @tracking.fingers is [only]
    and only.is_down()
    and only.photo == photo
    and @is_tapping(photo) == only.may_tap()
}

fn Table.land_alone(
  edit self,
  time_ms: u32,
  landing: Point,
  photos: [Photo],
  photo: PhotoId,
) -> List<Event> {
  proved require @is_idle() and top_photo_at(photos, landing) == photo

  claim @has_lone_finger(photo) and not opens_any(result)
  claim @tracking.fingers is [only]
    and only.has_just_landed()
    and only.origin == landing
    and only.may_tap()

  events = @advance(time_ms, [landing], photos)
  prove in_fixed_order([landing]) == [landing]
  prove @tracking.sleeves.is_empty()
  prove @tracking.fingers.size == 1
  prove @tracking.fingers[0].has_just_landed() and @tracking.fingers[0].position == landing
  prove @tracking.fingers[0].photo == photo
  prove identical(@tracking.holding(photo), @tracking.fingers)
  events
}

fn Table.play_alone(edit self, frame: Frame, photo: PhotoId) -> List<Event> {
  proved require @has_lone_finger(photo)
  proved require frame.contacts.size <= 1 and frame.shows(photo)

  spec before = (old @tracking.fingers)[0]
  claim 1 <= @tracking.fingers.size <= 1 + frame.contacts.size
  claim if @tracking.fingers is [only] {
    is_steady = is_within_mm(6, only.origin, only.position) and only.held_ms <= 800
    only.continues(before, frame.after_ms)
      and only.presence is not :covered
      and not only.has_flicked
      and only.may_tap() == (before.may_tap() and is_steady)
      and if frame.contacts is [contact] {
        only.is_seen() and only.position == contact
      } else {
        not only.is_seen()
      }
  }

  claim if @tracking.fingers is [only] and only.is_down() { @has_lone_finger(photo) }
  claim if @tracking.fingers is [only] {
    every other: PhotoId {
      opens(result, other) == (other == photo and only.has_tapped())
    }
  }

  prove @ms_until(@last_frame_ms +% frame.after_ms) == frame.after_ms
  prove identical(@tracking.fingers.filter(finger => finger.is_down()), @tracking.fingers)
  events = @play(frame)
  prove in_fixed_order(frame.contacts) == frame.contacts
  prove @tracking.sleeves.is_empty()
  prove @tracking.fingers[0].photo == photo

  // This keeps the search short.
  prove if frame.contacts is [contact] {
    in_fixed_order(frame.contacts).has(contact)
      and any finger in @tracking.fingers { finger.is_seen() and finger.position == contact }
  }

  prove if @tracking.fingers.size == 1 { identical(@tracking.holding(photo), @tracking.fingers) }
  events
}
