// When drags, pinches and rotations begin, on both sides of each limit and in both directions.

import gestures { Kind, Point }
import ../src/helpers { mm }
import ./helpers/contacts { nudged, pair }
import ./helpers/visit { Visit, one_square }

fn Visit.has_begun(self, kind: Kind) -> Bool { @events.any(event => event.kind == kind) }

fn after_moving(from: [Point], to: [Point]) -> Visit {
  var visit = one_square(300)
  visit.hold(from, 5)
  visit.hold(to, 5)
  visit
}

test "a drag begins once the finger has slid over 6 mm" {
  (tenths, (x, y)) = (each(60, 61), each((1, 0), (-1, 0), (0, 1), (0, -1)))
  visit = after_moving([mm(0, 0)], [nudged(mm(0, 0), tenths * x, tenths * y)])
  expect visit.has_begun(:drag) == (tenths > 60)
}

test "a pinch begins once the span has grown or shrunk by over 8 mm" {
  change = each(8.0, 8.2) * each(1.0, -1.0)
  visit = after_moving(pair(50.0), pair(50.0 + change / 2.0))
  expect visit.story() == if change.abs() > 8.0 { "1 pinch began" } else { "" }
}

test "a rotation begins once the fingers have turned over 12 degrees, either way" {
  degrees = each(11.8, 12.2) * each(1.0, -1.0)
  visit = after_moving(pair(75.0), pair(75.0, degrees))
  expect visit.story() == if degrees.abs() > 12.0 { "1 rotate began" } else { "" }
}

test "fingers that are 30 mm apart have to turn along an arc of over 10 mm" {
  arc = each(9.7, 10.3) * each(1.0, -1.0)
  visit = after_moving(pair(15.0), pair(15.0, (arc / 30.0).to_degrees()))
  expect visit.story() == if arc.abs() > 10.0 { "1 rotate began" } else { "" }
}

test "fingers that have come under 15 mm apart don't turn the picture until they've parted to 21" {
  (closest, widest) = (each(14.8, 15.0), each(20.8, 21.0))
  var visit = after_moving(pair(closest / 2.0), pair(widest / 2.0))
  for degrees in 0..=90 by 10 { visit.frame(pair(9.0, F64(degrees))) }
  expect visit.has_begun(:rotate) == (closest >= 15.0 or widest >= 21.0)
}

test "two fingers that land one after the other, 18 mm apart, turn the picture" {
  var visit = one_square(300)
  visit.hold(pair(9.0)[..1], 5)
  visit.hold(pair(9.0), 5)
  for degrees in 3..=90 by 3 { visit.frame(pair(9.0, F64(degrees))) }
  visit.lift()
  expect visit.story() == "1 tap began, 1 tap canceled, 1 rotate began, 1 rotate finished"
  expect 56.0 <= visit.events.sum(event => event.motion.angle).to_degrees() <= 58.0
}

test "fingers that have never been under 15 mm apart turn it, however they came to be there" {
  radius = each(15.2, 18.0, 20.8) / 2.0
  var visit = one_square(300)

  // The first may have been alone, or beside a finger that has since lifted.
  if each(true, false) {
    visit.hold([pair(radius)[0], nudged(pair(radius)[0], 0, 120)], 5)
  }

  visit.hold(pair(radius)[..1], each(6, 60))
  for degrees in 0..=90 by 3 { visit.frame(pair(radius, F64(degrees))) }
  expect visit.has_begun(:rotate)
}

test "two fingers that tremble for a long time begin nothing" {
  var visit = one_square(300)
  for frame in 0..500 { visit.frame(pair(50.0 + F64(frame % 3), F64(frame % 2 * 3))) }

  expect visit.events.is_empty()
}

test "nothing begins while a finger is under 48 ms old" {
  (kind, moved) = each(
    (Kind.drag, pair(50.0).map(point => Point { ..point, y: point.y + 100 })),
    (Kind.pinch, pair(60.0)),
    (Kind.rotate, pair(50.0, 20.0)),
  )

  var visit = one_square(300)
  visit.frame(pair(50.0))
  visit.frame(moved, after_ms: 47)
  expect visit.events.is_empty()
  visit.frame(moved, after_ms: 1)
  expect visit.story() == "1 {kind.name} began"
}

test "a speck that's seen once holds up a drag for only 48 ms" {
  var visit = one_square(300)
  visit.hold([mm(-50, -50)], 5)
  visit.frame([mm(-50, -50), mm(100, 100)])
  visit.frame([mm(-40, -50)], after_ms: 48)
  expect visit.has_begun(:drag)
}

test "however far a pinch or a rotation has slid, the finger that's left has to slide 6 mm" {
  fingers = each(pair(60.0), pair(50.0, 20.0))
  var visit = after_moving(pair(50.0), fingers)
  for y in 0..=500 by 50 {
    visit.frame(fingers.map(point => Point { ..point, y: point.y + i32(y) }))
  }

  left = Point { ..fingers[0], y: fingers[0].y + 500 }
  visit.hold([left], 8)
  visit.hold([Point { ..left, x: left.x + 60 }], 3)
  expect not visit.has_begun(:drag)
  visit.frame([Point { ..left, x: left.x + 61 }])
  expect visit.has_begun(:drag)
}

test "a beginning or an ending says where the fingers are" {
  var visit = after_moving(pair(50.0), pair(60.0))
  visit.lift()
  expect visit.story() == "1 pinch began, 1 pinch finished"
  expect visit.events.all(event => event.motion.pivot.length() < 1e-6)
}
