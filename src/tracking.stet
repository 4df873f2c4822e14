// Works out which of a frame's unlabeled contacts belongs to which finger.

import graph
import ./finger { Finger, Interval }
import ./geometry { Photo, PhotoId, Point, top_photo_at, units_per_mm }
import ./motion { measure }

// A finger may be this far off its course, and further for each millisecond since the last frame.
const base_reach = 20.0 * F64(units_per_mm)
const reach_per_ms = 0.5 * F64(units_per_mm)

// Every possible pairing costs less than this. It isn't huge, because then a row of fingers would
// each take a neighbor's contact just so that one more could be paired.
const unpaired_cost: u32 = 1_000_000

pub type Tracking { pub readonly fingers: List<Finger> = [] }

pub fn Tracking.new() -> Tracking { Tracking {} }

// Brings the fingers up to date with a frame. One that has just lifted stays in the list until the
// next frame, so that its gestures can end.
pub fn Tracking.advance(edit self, contacts: [Point], photos: [Photo], elapsed: Interval) {
  @fingers.retain(finger => finger.is_down())
  for edit finger in @fingers {
    if finger.photo is some(id) and not photos.any(photo => photo.id == id) { finger.let_go() }
  }

  var is_paired = List.filled(contacts.size, false)
  for at, partner in pair_up(@fingers, contacts, elapsed) {
    if partner is some(index) {
      @fingers[at].follow(contacts[index], elapsed)
      is_paired[index] = true
    } else {
      @fingers[at].miss(elapsed)
    }
  }

  @carry_missing()
  for index, contact in contacts {
    if not is_paired[index] {
      @fingers.push(Finger(contact, top_photo_at(photos, contact)))
    }
  }
}

fn Tracking.carry_missing(edit self) {
  for at in 0..@fingers.size {
    if @fingers[at].presence is not :missing { continue }
    photo = @fingers[at].photo else continue
    strides = @fingers_on(photo).filter_map(finger => finger.stride())
    if measure(strides) is some(movement) { @fingers[at].carry(movement.motion) }
  }
}

pub fn Tracking.fingers_on(self, photo: PhotoId) -> List<Finger> {
  @fingers.filter(finger => finger.photo == photo)
}

// Forgets the fingers, when they can't be followed any further.
pub fn Tracking.cut_off(edit self) { @fingers.clear() }

// Returns the index of each finger's contact. The pairs are chosen together, for the least total
// cost, since taking the nearest first would swap fingers that pass each other.
fn pair_up(fingers: [Finger], contacts: [Point], elapsed: Interval) -> List<Size?> {
  var costs = List<u32>()
  costs.reserve(fingers.size * contacts.size)
  for finger in fingers {
    for contact in contacts { costs.push(pairing_cost(finger, contact, elapsed)) }
  }

  var partners = List<Size?>()
  for row, assigned in graph.min_cost_assignment(fingers.size, contacts.size, costs) {
    if assigned is some(column) and costs[row * contacts.size + column] < unpaired_cost {
      partners.push(Size(column))
    } else {
      partners.push(none)
    }
  }

  partners
}

// The cost grows with the square of the distance from where the finger was expected, as a share of
// how far from there it could be.
fn pairing_cost(finger: Finger, contact: Point, elapsed: Interval) -> u32 {
  reach = base_reach + reach_per_ms * F64(elapsed)
  if finger.distance_from_course(contact, elapsed) > reach { return unpaired_cost }

  travel = finger.expected_travel(elapsed)
  error =
    (contact.vector() - finger.position.vector() - travel).length() / (reach + travel.length())

  // A finger that's missing has probably lifted, so one that was just seen has the better claim.
  share = if finger.presence is :missing { 0.5 + 0.5 * error * error } else { error * error }
  u32((share * F64(unpaired_cost)).to_int_clamped(0, unpaired_cost - 1))
}
