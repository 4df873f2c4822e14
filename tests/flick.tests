// A press that sets off too quickly to be followed doesn't open its photograph, and a neighbor's
// touch isn't mistaken for that.

import ../src/helpers { mm }
import ./visit { Visit, side_by_side }

const canceled = "1 tap began, 1 tap canceled"
const finished = "1 tap began, 1 tap finished"

// Presses photograph 1 at (80, 0), and then touches these places, at 30 frames a second.
fn press_and_then(xs: [Int]) -> Visit {
  var visit = Visit { ..side_by_side(), photo_ids: [1] }
  for x in [80, 80, 80, 80] + xs { visit.frame([mm(x, 0)], after_ms: 33) }
  visit.lift()
  visit
}

test "a flick that's never followed opens nothing" {
  expect press_and_then([120, 160, 200, 240, 280, 320]).story() == canceled
}

test "nor does one that sets off while frames are dropped" {
  var visit = Visit { ..side_by_side(), photo_ids: [1] }
  visit.hold([mm(0, 0)], 8)
  visit.frame([mm(120, 0)], after_ms: 112)
  for x in 140..=220 by 20 { visit.frame([mm(x, 0)]) }
  visit.lift()
  expect visit.story() == canceled
}

test "a flick covers up to 2 mm in a millisecond" {
  expect press_and_then([146, 166, 186]).story() == canceled
  expect press_and_then([147, 167, 187]).story() == finished
}

test "a neighbor's touch that stays put costs neither tap" {
  var visit = side_by_side()
  visit.hold([mm(90, 0)], 6)
  visit.hold([mm(120, 0)], 6)
  visit.lift()
  expect visit.opened() == [1, 2]
}
