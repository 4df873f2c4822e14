// A finger that ends its gesture with a shove, too quick to be followed, opens nothing where it
// stops.

import gestures { Point }
import random
import ../src/helpers { mm }
import ./helpers/contacts { between, direction, nearest_point }
import ./helpers/visit { Visit, centered, one_square, rectangle, showing }

// A finger has dragged photograph 1, and rests on (160, 0). Photograph 2 begins at an x of 200.
fn after_a_drag() -> Visit {
  var visit = showing()
  visit.add_on_top(rectangle(2, 200, -120, 500, 120))
  visit.hold([mm(120, 0)])
  for x in 122..=160 by 2 { visit.frame([mm(x, 0)]) }
  visit.hold([mm(160, 0)], 10)
  visit
}

test "a shove across dropped frames opens nothing, at up to 2 mm a millisecond" {
  x = each(215, 260, 261)
  var visit = after_a_drag()
  visit.frame([mm(x, 0)], after_ms: 50)
  visit.hold([mm(x, 0)], 9)
  visit.finish()
  expect visit.opened().has(2) == (x == 261)
}

test "nor does one that's found as late as the frame in which its finger lifts" {
  missed = each(7, 8)
  var visit = after_a_drag()
  visit.wait(missed)
  visit.hold([mm(230, 0)], 10)
  visit.finish()
  expect visit.opened().has(2) == (missed == 8)
}

test "such a contact can still drag and throw" {
  var visit = after_a_drag()
  expect visit.table.set_edges(mm(-900, -900), mm(900, 900))
  visit.frame([mm(215, 0)], after_ms: 50)
  for x in 220..=400 by 5 { visit.frame([mm(x, 0)]) }
  visit.wait(75)
  expect visit.table.is_idle()
  expect visit.story().ends_with("2 drag finished, 2 glide began, 2 glide finished")
}

test "if it was a neighbor's tap, her next one opens" {
  var visit = after_a_drag()
  visit.frame([mm(215, 0)], after_ms: 50)
  for _ in 0..2 {
    visit.hold([mm(215, 0)], 9)
    visit.wait(9)
  }

  expect visit.opened() == [2]
}

// What two fingers have done to photograph 1, on their way to (0, 0) and (-700, 0).
table Handling | start: Point | other_start: Point | story: Str {
  rest         | mm(0, 0)     | mm(-700, 0)        | ""
  drag         | mm(0, 40)    | mm(-700, 40)       | "1 drag began"
  drag_along   | mm(0, 0)     | mm(-700, 40)       | "1 drag began"
  pinch        | mm(-40, 0)   | mm(-700, 0)        | "1 pinch began"
  rotate       | mm(-7, 80)   | mm(-693, -80)      | "1 rotate began"
}

fn handled(handling: Handling) -> Visit {
  var visit = one_square(1800)
  for step in 0..=20 {
    visit.frame([
      between(handling.start, mm(0, 0), step),
      between(handling.other_start, mm(-700, 0), step),
    ])
  }

  visit.hold([mm(0, 0), mm(-700, 0)], 10)
  expect visit.story() == handling.story
  visit
}

// The contact lands on photograph 2, too far away to be matched or doubted for any other reason,
// and close to the limit if it can. The other finger stays where it is.
test "a tap is refused just if a finger that's moving a picture could have been shoved to it" (
  seed: u32,
) {
  var rng = random.new(seed), ms = 0, has_lifted = false, is_too_late = false
  handling = Handling.all[rng.below(Handling.all.size)]
  var visit = handled(handling)
  (gap, frames) = (rng.between(8, 50), rng.between(1, 4))
  for frame in 1..=frames {
    ms += gap
    is_too_late = has_lifted
    has_lifted = frame >= 2 and ms >= 80
    if frame < frames { visit.frame([mm(-700, 0)], u32(gap)) }
  }

  contact = nearest_point(direction(edit rng) * F64(max(20 * ms + rng.between(-2, 2), 520)))
  visit.add_on_top(centered(2, 10, 10, contact.x / 10, contact.y / 10))
  for _ in 0..4 { visit.frame([mm(-700, 0), contact], u32(gap)) }
  visit.lift()
  is_in_reach = contact.vector().length() <= F64(20 * ms)
  expect visit.opened().has(2) == (handling is :rest or is_too_late or not is_in_reach)
}
