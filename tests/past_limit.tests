// Fingers that tremble don't pull back a photograph that's past a size limit.

import gestures { Point }
import random
import ../src/helpers { mm }
import ./helpers/contacts { grid, mean_of, nearest_point, pair, trembling }
import ./helpers/visit { Visit, showing }

// The limits are 100 and 400, and the photograph's sides are as 4 to 3.
fn of_size(size: Int) -> Visit {
  var visit = showing(size * 4 / 5, size * 3 / 5)
  expect visit.set_limits(100, 400)
  visit
}

test "a pinch that only trembles leaves a photograph too large, or too small" {
  (size, from, to, twitch) = each((800, 40, 50, 49.5), (50, 18, 10, 10.5))
  var visit = of_size(size)
  visit.hold(pair(F64(from)))
  visit.pinch(from, to)
  for _ in 0..100 {
    visit.frame(pair(twitch))
    visit.frame(pair(F64(to)))
  }

  visit.finish()
  expect visit.has_size(F64(size))
}

test "the fingers take back 8 mm of what was cut, and then the picture follows them" {
  var visit = of_size(800)
  visit.hold(pair(40.0))
  visit.pinch(40, 60)
  visit.pinch(60, 56)
  expect visit.has_size(800.0)
  visit.pinch(56, 54)
  expect visit.has_size(771.4)
  visit.pinch(54, 42)
  expect visit.has_size(600.0)
  visit.pinch(42, 50)
  visit.finish()
  expect visit.has_size(600.0)
}

test "what they have to take back is kept as a third finger lands and lifts" {
  var visit = of_size(800)
  visit.hold(pair(40.0))
  visit.pinch(40, 60)
  visit.hold(pair(60.0) + [mm(0, 100)], 10)
  visit.hold(pair(60.0), 10)
  visit.pinch(60, 56)
  expect visit.has_size(800.0)
  visit.pinch(56, 54)
  expect visit.has_size(771.4)
  visit.finish()
  expect visit.story() == "1 pinch began, 1 pinch finished"
}

// The hand pushes the picture further past its limit before it rests. In a hand that's as long as
// these, the fingers that are seen can have a very different span from the whole.
test "no trembling hand pulls one back, whichever of its fingers are missed" (seed: u32) {
  var rng = random.new(seed)
  (width, height, first_scale) = each((640, 480, 0.3), (300, 300, 2.0))
  var visit = showing(width, height)
  expect visit.set_limits(500, 600)
  size = visit.size()
  spots = grid(mm(-15, -45), columns: 2, rows: 4, apart_mm: 30)
  places = rng.sample(spots, Size(rng.between(2, 5)))
  pivot = mean_of(places.map(place => place.vector()))
  for left in reverse 0..=30 {
    scale = first_scale.pow(F64(left) / 30.0)
    visit.frame(places.map(place => nearest_point(pivot + (place.vector() - pivot) * scale)))
  }

  expect visit.story() == "1 pinch began"
  for contacts in trembling(edit rng, places, 300) { visit.frame(contacts) }
  expect visit.has_size(size)
}

// The fingers are 60 mm from the center, and have 8 mm to take back.
fn tugged() -> Visit {
  var visit = of_size(800)
  visit.spread(20)
  visit
}

test "a photograph has to be over 1 mm past a limit for anything to be remembered" {
  greatest = each(i32(7989), 7990)
  var visit = of_size(800)
  expect visit.table.set_size_limits(1000, greatest)
  visit.spread(20)
  visit.pinch(60, 58)
  expect visit.has_size(if greatest == 7989 { 800.0 } else { 773.3 })
}

test "it's forgotten once the photograph isn't that far past, even for a frame with no movement" {
  var visit = tugged()
  expect visit.set_limits(each(i32(100), 900), 1000)
  visit.frame(pair(60.0))
  expect visit.set_limits(100, 400)
  visit.pinch(60, 58)
  expect visit.has_size(773.3)
}

test "it's forgotten when the pinch ends, though a finger stays" {
  var visit = tugged()
  visit.hold(pair(60.0)[..1], 10)
  visit.hold(pair(60.0))
  visit.pinch(60, 52)
  expect visit.has_size(800.0 * 52.0 / 54.0)
}
