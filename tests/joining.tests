// A finger that joins a drag and slides along with it doesn't pinch or turn the picture.

import gestures { Point, Vector }
import random
import ../src/helpers { mm }
import ./helpers/contacts { direction, nearest_point }
import ./helpers/visit { Visit, one_square, two_squares }

// A drag at half a meter a second, which has reached (180, 100).
fn dragging() -> Visit {
  var visit = two_squares()
  visit.slide(mm(20, 100), mm(180, 100))
  visit.events.clear()
  visit
}

test "a finger that lands just ahead of a drag begins no rotation if frames are then dropped" {
  var visit = dragging()
  visit.frame([mm(188, 100), mm(208, 100)])
  visit.time_ms += 48
  for x in 220..=260 by 8 { visit.frame([mm(x, 100), mm(x + 20, 100)]) }
  expect visit.story() == ""
}

test "nor does one that lands while the sensor is missing the first" {
  var visit = dragging()
  visit.frame([])
  visit.frame([mm(196, 160)])
  for x in 204..=260 by 8 { visit.frame([mm(x, 100), mm(x, 160)]) }
  expect visit.story() == ""
}

// Two fingers that slide as one. The first sets off from (0, 0), and the second is an arm from it.
data Hand { velocity: Vector, arm: Vector }

fn invent_hand(edit rng: random.Rng, least_mm: Int, most_mm: Int) -> Hand {
  velocity = direction(edit rng) * F64(rng.between(2, 7))
  Hand { velocity, arm: direction(edit rng) * F64(rng.between(least_mm, most_mm) * 10) }
}

fn Hand.contacts_at(self, time_ms: u32) -> [Point; 2] {
  first = @velocity * F64(time_ms)
  [nearest_point(first), nearest_point(first + @arm)]
}

// Sends a frame in which the sensor sees these of the hand's fingers.
fn Visit.see(edit self, hand: Hand, fingers: [Int], after_ms: u32 = 16) {
  contacts = hand.contacts_at(@time_ms + after_ms)
  @frame(fingers.map(finger => contacts[finger]), after_ms)
}

fn dragged_by_first_finger(hand: Hand) -> Visit {
  var visit = one_square(1800)
  for _ in 0..10 { visit.see(hand, [0]) }
  expect visit.story().ends_with("drag began")
  visit.events.clear()
  visit
}

test "two fingers that slide as one only slide the picture, whichever frames are dropped" (
  seed: u32,
) {
  var rng = random.new(seed)
  hand = invent_hand(edit rng, 12, 60)
  var visit = dragged_by_first_finger(hand)
  held = hand.contacts_at(visit.time_ms)[0]
  for _ in 0..10 {
    visit.see(hand, [0, 1], u32(16 * rng.between(1, 4)))
    expect (visit.spot(held) - hand.contacts_at(visit.time_ms)[0].vector()).length() < 2.0
  }

  expect visit.story() == ""
}

test "nor do they begin anything, whichever of them the sensor misses" (seed: u32) {
  var rng = random.new(seed)

  // They're far enough apart that it's plain which is which.
  hand = invent_hand(edit rng, 70, 120)
  var visit = dragged_by_first_finger(hand)
  for frame in 1..=12 {
    visit.see(hand, [0, 1].filter(_ => frame % 3 == 0 or rng.chance(0.5)))
  }

  expect visit.story() == ""
}

test "the picture stays under the first finger if it's missed just as the second lands" (
  seed: u32,
) {
  var rng = random.new(seed)
  velocity = direction(edit rng) * F64(rng.between(2, 7))

  // The second is within the first one's reach, and over 10 mm from any part of its course.
  least_arm = 105 + (16.0 * velocity.length()).to_int_clamped(0, 112)
  hand = Hand { velocity, arm: direction(edit rng) * F64(rng.between(least_arm, 275)) }
  var visit = dragged_by_first_finger(hand)
  held = hand.contacts_at(visit.time_ms)[0]
  visit.see(hand, [1])
  expect visit.events.is_empty()
  for frame in 0..10 {
    visit.see(hand, [0, 1], if frame == 0 { each(u32(8), 16, 48) } else { 16 })
    expect (visit.spot(held) - hand.contacts_at(visit.time_ms)[0].vector()).length() < 2.0
  }

  expect visit.story() == ""
}
