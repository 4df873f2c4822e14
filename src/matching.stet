// Works out which of a frame's unlabeled contacts belongs to which finger.

import graph
import ./finger { Finger }
import ./geometry { Point, units_per_mm }
import ./interval { Interval }

// A finger may be this far off its course, and further for each millisecond since the last frame.
const base_reach = 20.0 * F64(units_per_mm)
const reach_per_ms = 0.5 * F64(units_per_mm)

// Every possible pairing costs less than this. It isn't huge, because then a row of fingers would
// each take a neighbor's contact just so that one more could be paired.
const unpaired_cost: u32 = 1_000_000

// Returns the index of each finger's contact. The pairs are chosen together, for the least total
// cost, since taking the nearest first would swap fingers that pass each other.
pub fn pair_up(fingers: [Finger], contacts: [Point], elapsed: Interval) -> List<Size?> {
  claim result.size == fingers.size
  claim every partner in result {
    if partner is some(index) { index < contacts.size }
  }

  rows = graph.Count.of(fingers.size) else panic("there's no memory for so many fingers")
  columns = graph.Count.of(contacts.size) else panic("there's no memory for so many contacts")
  var costs = List<u32>()
  for finger in fingers {
    for contact in contacts { costs.push(pairing_cost(finger, contact, elapsed)) }
  }

  var partners = List<Size?>()
  for row, assigned in graph.min_cost_assignment(rows, columns, costs) {
    if assigned is some(column) {
      if column >= columns { panic("the solver only assigns columns that it was given") }
      partners.push(if costs[row * columns + column] < unpaired_cost { Size(column) } else { none })
    } else {
      partners.push(none)
    }
  }

  partners
}

// The cost grows with the square of the distance from where the finger was expected, as a share of
// how far from there it could be.
fn pairing_cost(finger: Finger, contact: Point, elapsed: Interval) -> u32 {
  reach = base_reach + reach_per_ms * F64(elapsed)
  if finger.course().distance_to(contact, elapsed) > reach { return unpaired_cost }

  travel = finger.course().expected_travel(elapsed)
  error =
    (contact.vector() - finger.position.vector() - travel).length() / (reach + travel.length())

  // A finger that's missing has probably lifted, so one that was just seen has the better claim.
  share = if finger.presence is :missing { 0.5 + 0.5 * error * error } else { error * error }
  u32((share * F64(unpaired_cost)).to_int_clamped(0, unpaired_cost - 1))
}

// If a finger that swerved in the last frame now shows as two contacts, returns the one that's on
// its old course. Either may have been paired with it, and the other with no finger.
pub fn find_resumption(
  finger: Finger,
  paired: Size,
  contacts: [Point],
  partners: [Size?],
  elapsed: Interval,
  may_be_thread: pure fn(Point) -> Bool,
) -> Size? {
  proved require paired < contacts.size

  claim if result is some(index) {
    index < contacts.size and finger.may_resume_at(contacts[index], elapsed)
  }

  if finger.held_step() is none { return none }
  var candidates = List<Size>()
  for index in 0..contacts.size {
    if not partners.has(index) { candidates.push(index) }
  }

  if candidates.any(index => pairing_cost(finger, contacts[index], elapsed) < unpaired_cost) {
    candidates.push(paired)
  }

  // A finger that swerved clear of a sleeve isn't given up for one of its threads.
  candidates.retain(index => finger.encounter is not :clear or not may_be_thread(contacts[index]))

  // If both are on course by now, the stray one is the nearer to where it was.
  candidates
    .filter(index => finger.may_resume_at(contacts[index], elapsed))
    .max_by(index => (contacts[index].vector() - finger.position.vector()).length())
}
