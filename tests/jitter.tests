// Jitter cancels out however long it goes on, so it neither begins a gesture nor moves a picture.

import ../src/helpers { mm }
import ./visit { Visit, is_at }

// Two fingers side by side, and a thumb.
const hand = [mm(100, 100), mm(120, 100), mm(110, 200)]

test "a resting hand begins nothing if its thumb is missed as the fingers tremble" {
  var visit = Visit {}
  for _ in 0..5 {
    visit.hold(hand, 5)
    visit.frame([mm(99, 100), mm(121, 100)])
  }

  expect visit.story() == ""
}

test "nor does the picture that it has dragged slip" {
  var visit = Visit {}
  for y in 0..=40 by 4 {
    visit.frame([mm(100, 60 + y), mm(120, 60 + y), mm(110, 160 + y)])
  }

  visit.events.clear()
  visit.frame([mm(100, 99), mm(120, 101)])
  visit.frame(hand)
  expect is_at(visit.spot(mm(100, 100)), mm(100, 100))
}
