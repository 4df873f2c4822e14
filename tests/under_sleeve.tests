// A finger that may have slid under a sleeve throws nothing, since it may still be down.

import gestures { Point }
import random
import ../src/helpers { mm }
import ./helpers/contacts { cuff, direction, nearest_point }
import ./helpers/stories { glided, one_drag }
import ./helpers/visit { Visit, large_with_edges, showing }

// A finger slides toward a cuff at an x of 395, as far as this.
fn sliding_to(end: Int) -> Visit {
  var visit = large_with_edges()
  visit.hold(cuff(395) + [mm(10, 0)])
  for x in 20..=end by 10 { visit.frame(cuff(395) + [mm(x, 0)]) }
  visit
}

test "a finger that slides under a sleeve while frames are dropped throws nothing" {
  var visit = sliding_to(330)
  visit.frame(cuff(395) + [mm(360, 0)], after_ms: 30)
  visit.hold(cuff(395) + [mm(370, 0)], 31)
  visit.hold(cuff(395), 20)
  visit.finish()
  expect visit.is_at(310.0, 0.0) and visit.story() == one_drag
}

test "one that lifts short of it throws its photograph" {
  var visit = sliding_to(300)
  visit.hold(cuff(395), 20)
  visit.wait(75)
  expect visit.table.is_idle()
  expect visit.is_at(530.0, 0.0) and visit.story().ends_with("glide finished")
}

// Six contacts in one spot, which leave a single mark.
fn knot(place: Point) -> List<Point> { List.filled(6, place) }

test "after a step that's held back, neither its course nor the one that it left may go under" {
  (place, is_thrown) = each((mm(350, 75), false), (mm(360, -35), false), (mm(360, -45), true))
  var visit = large_with_edges()
  for x in 0..=290 by 10 { visit.frame(knot(place) + [mm(x, 0)]) }
  visit.frame(knot(place) + [mm(300, 20)])
  visit.frame(knot(place), after_ms: 60)
  visit.wait(75)
  expect visit.table.is_idle() and visit.story().contains("glide") == is_thrown
}

test "a finger that vanished earlier doesn't stop another's throw" {
  var visit = large_with_edges()
  cloth = knot(mm(375, 100))
  for x in 0..=300 by 10 { visit.frame(cloth + [mm(x, 100), mm(x, 0)]) }
  visit.frame(cloth + [mm(330, 0)], after_ms: 30)
  visit.hold(cloth, 10)
  expect visit.story().ends_with("glide began")
}

test "but it does if it was last seen within 60 mm of a sleeve" {
  (y, end, ending) = each((110, 270.0, "drag finished"), (121, 520.0, "glide finished"))
  var visit = large_with_edges()
  for x in 0..=300 by 10 { visit.frame(cuff(300, y) + [mm(x, 50), mm(x, -50)]) }
  for x in [310, 320] { visit.frame(cuff(300, y) + [mm(x, -50)]) }
  visit.hold(cuff(300, y), 20)
  visit.finish()
  expect visit.is_at(end, 0.0) and visit.story().ends_with(ending)
}

test "a finger that's missed beside a sleeve throws nothing then, but can once it's clear" {
  var visit = large_with_edges()
  for x in 0..=450 by 10 {
    is_missed = x is 300 | 310
    visit.frame(if is_missed { cuff(300, 110) } else { cuff(300, 110) + [mm(x, 50)] })
    if is_missed { expect visit.is_at(240.0, 0.0) }
    if x == 320 { expect visit.is_at(270.0, 0.0) }
  }

  visit.hold(cuff(300, 110), 20)
  visit.finish()
  expect visit.is_at(650.0, 0.0) and visit.story() == glided
}

// One or two fingers run side by side, and vanish together. The sleeve lands as they do, somewhere
// near the first one's course. Its nearest approach is found by trying each millisecond.
test "a drag ends as it would without edges just if a course comes within 60 mm of a sleeve" (
  seed: u32,
) {
  var rng = random.new(seed), edged = showing(), plain = showing()
  expect edged.table.set_edges(mm(-2000, -2000), mm(2000, 2000))
  velocity = direction(edit rng) * F64(rng.between(6, 15))
  starts = [mm(0, 0).vector(), direction(edit rng) * 900.0][..rng.between(1, 2)]
  for ms in 0..=300 by 10 {
    contacts = starts.map(start => nearest_point(start + velocity * F64(ms)))
    edged.frame(contacts)
    plain.frame(contacts)
  }

  gap = rng.between(10, 200)
  place = nearest_point(
    velocity * F64(300 + rng.between(0, gap)) + direction(edit rng) * F64(rng.between(400, 900))
  )

  edged.frame(knot(place), u32(gap))
  plain.frame(knot(place), u32(gap))
  edged.wait(150)
  plain.wait(150)

  var nearest = F64.infinity()
  for start in starts {
    for ms in 300..=300 + gap {
      nearest = min(nearest, (start + velocity * F64(ms) - place.vector()).length())
    }
  }

  // Rounding the contacts can turn a course by about a millimeter at its far end.
  if nearest < 588.0 { expect edged.events == plain.events }
  if nearest > 612.0 { expect edged.story().ends_with("glide finished") }
}
