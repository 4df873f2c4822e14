// A drag's step that leaves its course waits for a frame, in case it's really a second finger.

import ../src/helpers { mm }
import ./visit { Visit, is_at, side_by_side }

// A drag that has reached (40, 0), and has moved photograph 1 by (32, 0).
fn dragging() -> Visit {
  var visit = side_by_side()
  for x in 0..=40 by 2 { visit.frame([mm(x, 0)]) }
  visit
}

fn Visit.has_moved_by(self, x: Int, y: Int) -> Bool { is_at(@spot(mm(0, 0)), mm(x, y)) }

const one_drag = "1 tap began, 1 tap canceled, 1 drag began, 1 drag finished"

test "the picture doesn't jump to a second finger that lands as the first is missed" {
  var visit = dragging()
  visit.frame([mm(42, 25)])
  for x in 44..=78 by 2 { visit.frame([mm(x, 0), mm(x, 25)]) }
  visit.lift()
  expect visit.events.all(event => event.motion.shift.y == 0.0)
  expect visit.has_moved_by(70, 0)
  expect visit.story() == one_drag
}

test "a finger that really swerves moves the picture a frame late" {
  var visit = dragging()
  visit.frame([mm(42, 25)])
  expect visit.has_moved_by(32, 0)
  visit.frame([mm(44, 25)])
  expect visit.has_moved_by(36, 25)
  for x in 46..=78 by 2 { visit.frame([mm(x, 25)]) }
  visit.lift()
  expect visit.has_moved_by(70, 25)
  expect visit.story() == one_drag
}

test "its step is made up even if it has lifted" {
  var visit = dragging()
  visit.frame([mm(42, 25)])
  visit.frame([])
  expect visit.has_moved_by(34, 25)
  visit.lift()
  expect visit.has_moved_by(34, 25)
  expect visit.story() == one_drag and visit.events.last()?.phase == :finished
}

test "a step that ends within 10 mm of the course moves the picture at once" {
  var visit = dragging()
  visit.frame([mm(41, 9)])
  expect visit.has_moved_by(33, 9)
}
