// Works out which of a frame's unlabeled contacts belongs to which finger.

import graph
import ./finger { Doubt, Finger, Interval, movement_of, wary_ms }
import ./geometry { Photo, PhotoId, Point, top_photo_at, units_per_mm }
import ./sleeves { Sleeves }

// A finger may be this far off its course, and further for each millisecond since the last frame.
const base_reach = 20.0 * F64(units_per_mm)
const reach_per_ms = 0.5 * F64(units_per_mm)

// Every possible pairing costs less than this. It isn't huge, because then a row of fingers would
// each take a neighbor's contact just so that one more could be paired.
const unpaired_cost: u32 = 1_000_000

pub type Tracking {
  pub readonly fingers: List<Finger> = [],
  sleeves: Sleeves = Sleeves.new(),
  // Fingers that lifted a moment ago.
  departed: List<Finger> = [],
  // Whether fingers were forgotten since the last frame. They may still be down, anywhere.
  was_cut_off: Bool = false,
  // How much longer every new finger is in doubt because of that.
  doubt_ms: Interval = 0,
}

pub fn Tracking.new() -> Tracking { Tracking {} }

// Brings the fingers up to date with a frame. One that has just lifted stays in the list until the
// next frame, so that its gestures can end.
pub fn Tracking.advance(edit self, contacts: [Point], photos: [Photo], elapsed: Interval) {
  // No finger that's joined to a sleeve while it's under 250 ms old has a photograph.
  claim every finger in @fingers, chain: [Point] {
    if @sleeves.is_chain(chain, contacts) and chain.has(finger.position) {
      if finger.is_seen_before(250) { finger.photo is none }
    }
  }

  @pass_time(elapsed)
  @sleeves.advance(contacts, elapsed)
  survey = @sleeves.survey(contacts)
  landings = @follow_fingers(survey.uncovered, elapsed)
  for at, edit finger in @fingers {
    invariant every done in @fingers[..at] { is_kept_off(done, survey.joined) }

    if finger.photo is some(id) and not photos.any(photo => photo.id == id) { finger.let_go() }
    if @sleeves.is_near(finger.position) { finger.meet_sleeve() }
    if survey.joined.has(finger.position) { finger.join_sleeve() }
    if is_lost_thread(finger, @sleeves, survey.joined) { finger.forget_course() }
  }

  @carry_missing()
  for contact in landings {
    is_thread = @sleeves.is_near(contact) or survey.joined.has(contact)
    photo = if is_thread { none } else { top_photo_at(photos, contact) }
    @fingers.push(@new_finger(contact, photo))
  }
}

// A finger that holds nothing, and that both landed and vanished beside a sleeve, was a thread. Its
// speed was only flicker, so it mustn't cast doubt on taps that lie in that direction.
fn is_lost_thread(finger: Finger, sleeves: Sleeves, joined: [Point]) -> Bool {
  finger.photo is none
    and not finger.is_seen()
    and sleeves.is_beside(finger.position, joined)
    and sleeves.is_beside(finger.origin, joined)
}

spec fn is_kept_off(finger: Finger, joined: [Point]) -> Bool {
  if finger.is_seen_before(250) and joined.has(finger.position) {
    finger.photo is none
  } else {
    true
  }
}

// Returns the contacts that belong to none of the fingers.
fn Tracking.follow_fingers(edit self, contacts: [Point], elapsed: Interval) -> List<Point> {
  partners = pair_up(@fingers, contacts, elapsed)
  for at, edit finger in @fingers {
    if partners[at] is some(index) {
      finger.follow(contacts[index], elapsed)
    } else {
      finger.miss(elapsed)
    }
  }

  var landings = List<Point>()
  for index, contact in contacts {
    if not partners.has(index) { landings.push(contact) }
  }

  landings
}

fn Tracking.pass_time(edit self, elapsed: Interval) {
  @set_aside_lifted()
  for edit finger in @departed { finger.miss(elapsed) }
  @departed.retain(finger => not finger.is_long_gone())

  @doubt_ms = if @was_cut_off { wary_ms } else { max(@doubt_ms - elapsed, 0) }
  @was_cut_off = false
}

fn Tracking.set_aside_lifted(edit self) {
  @departed.append(@fingers.filter(finger => not finger.is_down()))
  @fingers.retain(finger => finger.is_down())
}

// A new contact carries on from the lost finger that casts the most doubt on it, if any does.
fn Tracking.new_finger(self, contact: Point, photo: PhotoId?) -> Finger {
  var doubt: Doubt = 0, lost: Finger? = none
  for group in [@fingers[..], @departed[..]] {
    for other in group {
      cast = other.doubt_cast_on(contact)
      if cast > doubt { (doubt, lost) = (cast, other) }
    }
  }

  var finger = Finger(contact, photo, max(doubt, @doubt_ms))
  if lost is some(found) { finger.take_course_of(found) }
  finger
}

pub fn Tracking.is_idle(self) -> Bool {
  @fingers.is_empty()
    and @departed.is_empty()
    and @sleeves.is_empty()
    and not @was_cut_off
    and @doubt_ms == 0
}

fn Tracking.carry_missing(edit self) {
  claim every finger in @fingers {
    finger.presence is :missing or any before in old @fingers { identical(finger, before) }
  }

  for at in 0..@fingers.size {
    if @fingers[at].presence is not :missing { continue }
    photo = @fingers[at].photo else continue
    if movement_of(@fingers_on(photo)) is some(movement) { @fingers[at].carry(movement.motion) }
  }
}

pub fn Tracking.fingers_on(self, photo: PhotoId) -> List<Finger> {
  @fingers.filter(finger => finger.photo == photo)
}

// Forgets the fingers that are down, when they can't be followed any further. One that has just
// lifted is remembered as usual, since the sensor may only have lost it.
pub fn Tracking.cut_off(edit self) {
  @set_aside_lifted()
  if not @fingers.is_empty() { @was_cut_off = true }
  @fingers.clear()
}

// Returns the index of each finger's contact. The pairs are chosen together, for the least total
// cost, since taking the nearest first would swap fingers that pass each other.
fn pair_up(fingers: [Finger], contacts: [Point], elapsed: Interval) -> List<Size?> {
  claim result.size == fingers.size
  claim every partner in result {
    if partner is some(index) { index < contacts.size }
  }

  rows = graph.Count.of(fingers.size) else panic("there's no memory for so many fingers")
  columns = graph.Count.of(contacts.size) else panic("there's no memory for so many contacts")
  var costs = List<u32>()
  for finger in fingers {
    for contact in contacts { costs.push(pairing_cost(finger, contact, elapsed)) }
  }

  var partners = List<Size?>()
  for row, assigned in graph.min_cost_assignment(rows, columns, costs) {
    if assigned is some(column) {
      if column >= columns { panic("the solver only assigns columns that it was given") }
      partners.push(if costs[row * columns + column] < unpaired_cost { Size(column) } else { none })
    } else {
      partners.push(none)
    }
  }

  partners
}

// The cost grows with the square of the distance from where the finger was expected, as a share of
// how far from there it could be.
fn pairing_cost(finger: Finger, contact: Point, elapsed: Interval) -> u32 {
  reach = base_reach + reach_per_ms * F64(elapsed)
  if finger.distance_from_course(contact, elapsed) > reach { return unpaired_cost }

  travel = finger.expected_travel(elapsed)
  error =
    (contact.vector() - finger.position.vector() - travel).length() / (reach + travel.length())

  // A finger that's missing has probably lifted, so one that was just seen has the better claim.
  share = if finger.presence is :missing { 0.5 + 0.5 * error * error } else { error * error }
  u32((share * F64(unpaired_cost)).to_int_clamped(0, unpaired_cost - 1))
}
