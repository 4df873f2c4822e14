// A sleeve that moves on leaves no mark behind it, so a finger can follow it.

import gestures { Point }
import random
import vectors { vec2 }
import ../src/helpers { mm }
import ./helpers/contacts { cuff, direction, nearest_point }
import ./helpers/stories { one_drag }
import ./helpers/visit { showing }

test "a child pulls a photograph after her own cuff" {
  (behind, step, end) = each((150, 3, -291.0), (210, 6, -288.0))
  var visit = showing()
  visit.hold([mm(0, 0)] + cuff(-behind), 30)
  for pulled in step..=300 by step { visit.frame([mm(-pulled, 0)] + cuff(-behind - pulled)) }
  visit.hold([mm(-300, 0)] + cuff(-behind - 300), 10)
  visit.finish()
  expect visit.story() == one_drag and visit.is_at(end, 0.0)
}

// Whether a tap opens where a cuff lay until 50 ms before, now that this cloth shows instead.
fn opens_beside(cloth: [Point]) -> Bool {
  var visit = showing()
  visit.hold(cuff(0), 30)
  visit.hold(cloth, 5)
  visit.hold(cloth + [mm(0, 0)], 10)
  visit.finish()
  visit.opened() == [1]
}

test "the place that a cuff has left works at once, if the cuff is within 100 mm of it" {
  expect opens_beside(cuff(100))
  expect not opens_beside(cuff(101))
}

test "it stays dead if the cuff vanishes, or is no longer dense" {
  expect not opens_beside([]) and not opens_beside(cuff(100)[..5])
}

// The hand goes toward its cuff, and then wanders, by under 20 mm a frame.
test "a cuff that stays over 100 mm from a finger makes no difference to its drag" (seed: u32) {
  var rng = random.new(seed), sleeved = showing(), bare = showing()
  var heading = direction(edit rng), finger = vec2(0.0, 0.0)
  behind = heading * F64(rng.between(1150, 2500))
  threads = List.filled_by(rng.between(6, 12), _ => {
    behind + direction(edit rng) * F64(rng.between(0, 140))
  })

  speed = F64(rng.between(10, 190))
  for frame in 0..40 {
    if frame >= 6 { finger += heading * speed }
    if frame >= 20 {
      heading = (heading + direction(edit rng) * 0.3).normalize_or_zero()
    }

    touch = [nearest_point(finger)]
    sleeved.frame(touch + threads.map(thread => nearest_point(finger + thread)))
    bare.frame(touch)
  }

  sleeved.finish()
  bare.finish()
  expect sleeved.story() == one_drag and sleeved.events == bare.events
}
