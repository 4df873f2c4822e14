// A sleeve that moves on leaves no mark behind it, so a finger can follow it.

import gestures { Point }
import ../src/helpers { mm }
import ./sizing { cuff, showing }

const one_drag = "1 tap began, 1 tap canceled, 1 drag began, 1 drag finished"

test "a child pulls a photograph after her own cuff" {
  (behind, step, end) = each((150, 3, -291.0), (210, 6, -288.0))
  var gallery = showing()
  gallery.hold([mm(0, 0)] + cuff(-behind), 30)
  for pulled in step..=300 by step { gallery.frame([mm(-pulled, 0)] + cuff(-behind - pulled)) }
  gallery.hold([mm(-300, 0)] + cuff(-behind - 300), 10)
  gallery.finish()
  expect gallery.visit.story() == one_drag and gallery.is_at(end, 0.0)
}

// Whether a tap opens where a cuff lay until 50 ms before, now that this cloth shows instead.
fn opens_beside(cloth: [Point]) -> Bool {
  var gallery = showing()
  gallery.hold(cuff(0), 30)
  gallery.hold(cloth, 5)
  gallery.hold(cloth + [mm(0, 0)], 10)
  gallery.finish()
  gallery.visit.opened() == [1]
}

test "the place that a cuff has left works at once, if the cuff is within 100 mm of it" {
  expect opens_beside(cuff(100))
  expect not opens_beside(cuff(101))
}

test "it stays dead if the cuff vanishes, or is no longer dense" {
  expect not opens_beside([]) and not opens_beside(cuff(100)[..5])
}
