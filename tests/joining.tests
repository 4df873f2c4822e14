// A finger that joins a drag and slides along with it doesn't pinch or turn the picture.

import ../src/helpers { mm }
import ./visit { Visit }

// A drag at half a meter a second, which has reached (180, 100).
fn dragging() -> Visit {
  var visit = Visit {}
  visit.slide(mm(20, 100), mm(180, 100))
  visit.events.clear()
  visit
}

test "a finger that lands just ahead of a drag begins no rotation if frames are then dropped" {
  var visit = dragging()
  visit.frame([mm(188, 100), mm(208, 100)])
  visit.time_ms += 48
  for x in 220..=260 by 8 { visit.frame([mm(x, 100), mm(x + 20, 100)]) }
  expect visit.story() == ""
}
