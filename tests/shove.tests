// A finger that ends its gesture with a shove, too quick to be followed, opens nothing where it
// stops.

import ../src/helpers { mm }
import ./sizing { Gallery, rectangle, showing }

// A finger has dragged photograph 1, and rests on (160, 0). Photograph 2 begins at an x of 200.
fn after_a_drag() -> Gallery {
  var gallery = showing()
  gallery.outlines.push(rectangle(2, 200, -120, 500, 120))
  gallery.hold([mm(120, 0)])
  for x in 122..=160 by 2 { gallery.frame([mm(x, 0)]) }
  gallery.hold([mm(160, 0)], 10)
  gallery
}

test "a shove across dropped frames opens nothing, at up to 2 mm a millisecond" {
  x = each(215, 260, 261)
  var gallery = after_a_drag()
  gallery.frame([mm(x, 0)], after_ms: 50)
  gallery.hold([mm(x, 0)], 9)
  gallery.finish()
  expect gallery.visit.opened().has(2) == (x == 261)
}

test "nor does one that's found as late as the frame in which its finger lifts" {
  missed = each(7, 8)
  var gallery = after_a_drag()
  gallery.hold([], missed)
  gallery.hold([mm(230, 0)], 10)
  gallery.finish()
  expect gallery.visit.opened().has(2) == (missed == 8)
}
