// A press that sets off too quickly to be followed doesn't open its photograph, and a neighbor's
// touch isn't mistaken for that.

import gestures { Point }
import random
import ../src/helpers { mm }
import ./helpers/contacts { direction, nearest_point, scrap }
import ./helpers/visit { Visit, centered, pinned, side_by_side }

const canceled = "1 tap began, 1 tap canceled"
const finished = "1 tap began, 1 tap finished"

// Presses photograph 1 at (80, 0), and then touches these places, at 30 frames a second.
fn press_and_then(xs: [Int]) -> Visit {
  var visit = Visit { ..side_by_side(), stack: [1] }
  for x in [80, 80, 80, 80] + xs { visit.frame([mm(x, 0)], after_ms: 33) }
  visit.lift()
  visit
}

test "a flick that's never followed opens nothing" {
  expect press_and_then([120, 160, 200, 240, 280, 320]).story() == canceled
}

test "nor does one that sets off while frames are dropped" {
  var visit = Visit { ..side_by_side(), stack: [1] }
  visit.hold([mm(0, 0)], 8)
  visit.frame([mm(120, 0)], after_ms: 112)
  for x in 140..=220 by 20 { visit.frame([mm(x, 0)]) }
  visit.lift()
  expect visit.story() == canceled
}

test "a flick covers up to 2 mm in a millisecond" {
  expect press_and_then([146, 166, 186]).story() == canceled
  expect press_and_then([147, 167, 187]).story() == finished
}

test "a neighbor's touch that stays put costs neither tap" {
  var visit = side_by_side()
  visit.hold([mm(90, 0)], 6)
  visit.hold([mm(120, 0)], 6)
  visit.lift()
  expect visit.opened() == [1, 2]
}

// Photograph 1 is 20 mm square, and lies on photograph 2. It has been pressed at (0, 0).
fn pressing() -> Visit {
  var visit = pinned([centered(2, 1800, 1800), centered(1, 20, 20)])
  visit.hold([mm(0, 0)], 4)
  visit
}

test "no press that sets off at up to 2 mm a millisecond opens anything" (seed: u32) {
  var rng = random.new(seed), visit = pressing(), ms = 0
  velocity = direction(edit rng) * F64(rng.between(80, 199)) / 10.0
  for frame in 0..rng.between(1, 6) {
    gap = if rng.chance(0.2) { rng.between(34, 80) } else { rng.between(8, 33) }
    ms += gap
    is_missed = frame > 0 and rng.chance(0.2)
    visit.frame(if is_missed { [] } else { [nearest_point(velocity * F64(ms))] }, u32(gap))
  }

  visit.lift()
  expect visit.opened().is_empty()
}

// The neighbor lands out of reach, and close to the limit if it can. Frame 0 is the last that has
// the tapping finger.
test "a neighbor's touch costs a tap only if it lands like a flick, and strays or is missed" (
  seed: u32,
) {
  var rng = random.new(seed), visit = pressing()
  (gap, first_frame) = (rng.between(8, 50), rng.between(-1, 5))
  last_frame = max(2, 80.ceil_div(gap))
  limit = 20 * gap * first_frame
  x = i32(max(limit + rng.between(-1, 1), 500))
  var has_strayed = false, is_seen = false
  for frame in -1..=last_frame {
    expect visit.opened().is_empty()
    is_seen = frame >= first_frame and (frame <= max(first_frame, 0) or rng.chance(0.7))
    y = if frame == first_frame { 0 } else { [0, 30, 60, 61][rng.below(4)] }
    if is_seen and y > 60 { has_strayed = true }
    var contacts = List<Point>()
    if frame <= 0 { contacts.push(mm(0, 0)) }
    if is_seen { contacts.push(Point { x, y: i32(y) }) }
    visit.frame(contacts, u32(gap))
  }

  is_flick = first_frame <= last_frame and x <= limit and (has_strayed or not is_seen)
  expect visit.story().contains(if is_flick { "1 tap canceled" } else { "1 tap finished" })
}

test "a thread that a sleeve keeps from taking hold costs no tap" {
  // The first is beside the cuff, and the second is joined to it.
  threads = each([mm(110, 0)][..], [mm(125, 0), mm(90, 0)])
  var visit = pressing()
  visit.hold([mm(0, 0)] + scrap(160), 2)
  visit.hold(scrap(160), 3)
  visit.frame(scrap(160) + threads)
  visit.hold(scrap(160), 5)
  expect visit.story() == finished
}

test "nor does one that lands just before its cuff" {
  var visit = pressing()
  visit.wait(2)
  visit.frame([mm(90, 0)])
  visit.hold(scrap(90), 5)
  expect visit.opened() == [1]
}

test "a flick toward a sleeve opens nothing" {
  var visit = pressing()
  visit.hold([mm(0, 0)] + scrap(120), 2)
  for x in [30, 50, 70] { visit.frame(scrap(120) + [mm(x, 0)]) }
  visit.hold(scrap(120), 5)
  expect visit.opened().is_empty()
}
