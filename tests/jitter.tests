// Jitter cancels out however long it goes on, so it neither begins a gesture nor moves a picture.

import gestures { Motion, Point }
import random
import vectors { vec2 }
import ../src/helpers { mm }
import ./helpers/contacts { grid, mean_of, nearest_point, trembling }
import ./helpers/visit { Visit, one_square, two_squares }

// Two fingers side by side, and a thumb.
const hand = [mm(100, 100), mm(120, 100), mm(110, 200)]

test "a resting hand begins nothing if its thumb is missed as the fingers tremble" {
  var visit = two_squares()
  for _ in 0..5 {
    visit.hold(hand, 5)
    visit.frame([mm(99, 100), mm(121, 100)])
  }

  expect visit.story() == ""
}

test "nor does the picture that it has dragged slip" {
  var visit = two_squares()
  for y in 0..=40 by 4 {
    visit.frame([mm(100, 60 + y), mm(120, 60 + y), mm(110, 160 + y)])
  }

  visit.events.clear()
  visit.frame([mm(100, 99), mm(120, 101)])
  visit.frame(hand)
  expect visit.has_carried(mm(100, 100), mm(100, 100))
}

// What a hand does before it only trembles, and the beginnings that come of it.
table Opening | slide: F64 | scale: F64 | angle: F64 | story: Str {
  rest        | 0.0        | 1.0        | 0.0        | ""
  drag        | 300.0      | 1.0        | 0.0        | "1 drag began"
  pinch       | 0.0        | 0.5        | 0.0        | "1 pinch began"
  rotate      | 0.0        | 1.0        | 1.0        | "1 rotate began"
  both        | 0.0        | 0.3        | 1.2        | "1 pinch began, 1 rotate began"
}

// Moves the fingers into their places, from where the opening starts.
fn arriving(opening: Opening, places: [Point]) -> Visit {
  var visit = one_square(800)
  pivot = mean_of(places.map(place => place.vector()))
  for step in reverse 0..=30 {
    left = F64(step) / 30.0
    motion = Motion {
      pivot,
      shift: vec2(opening.slide * left, 0.0),
      scale: 1.0 / opening.scale.pow(left),
      angle: opening.angle * left,
    }

    visit.frame(places.map(place => nearest_point(motion.apply(place.vector()))))
  }

  expect visit.story().split_text(", ").sorted().join(", ") == opening.story
  visit.events.clear()
  visit
}

test "a hand that only trembles begins nothing, and leaves the picture where it was" (seed: u32) {
  var rng = random.new(seed)
  spots = grid(mm(0, 0), columns: 2, rows: 6, apart_mm: 20)
  places = rng.sample(spots, Size(rng.between(2, 5)))
  var visit = arriving(Opening.all[rng.below(Opening.all.size)], places)
  for contacts in trembling(edit rng, places, 120) { visit.frame(contacts) }
  expect visit.story() == ""
  for place in places { expect (visit.spot(place) - place.vector()).length() < 5.0 }
}

test "however close together its fingers are, the turns that jitter gives them never add up" (
  seed: u32,
) {
  var rng = random.new(seed)
  gap = i32(rng.between(120, 240))
  corners = [Point { x: 0, y: 0 }, Point { x: gap, y: 0 }, Point { x: 0, y: gap }]
  places = corners[..rng.between(2, 3)]
  var visit = arriving(each(Opening.rest, :drag, :both), places)
  for contacts in trembling(edit rng, places, 600) { visit.frame(contacts) }
  expect visit.story() == ""

  // One frame's jitter can turn fingers that are 15 mm apart by up to 11 degrees.
  expect visit.events.sum(event => event.motion.angle).to_degrees().abs() < 11.0
}

// The fingers close to 14 mm with a twitch one way, and part to 16 mm before they twitch back.
fn Visit.twitch_side_by_side(edit self, times: Int) {
  for _ in 0..times {
    for (x, y) in [(116, 101), (114, 101), (114, 100), (116, 100)] {
      @frame([mm(100, 100), mm(x, y)])
    }
  }
}

test "two fingers that rest side by side don't begin a rotation" {
  var visit = two_squares()
  visit.twitch_side_by_side(20)
  expect visit.story() == ""
}

test "nor do they spin a picture that they have turned" {
  var visit = two_squares()
  for y in reverse 100..=130 { visit.frame([mm(100, 100), mm(116, y)]) }
  expect visit.story().ends_with("rotate began")
  visit.events.clear()
  visit.twitch_side_by_side(20)
  expect visit.events.sum(event => event.motion.angle).to_degrees().abs() < 4.0
}
