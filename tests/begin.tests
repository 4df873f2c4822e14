// When drags, pinches and rotations begin, on both sides of each limit and in both directions.

import gestures { Kind, Point }
import ../src/helpers { mm }
import ./helpers/visit { Visit, is_at }

// A point that's this many tenths of a millimeter from (150, 150).
fn off_center(x: F64, y: F64) -> Point { Point { x: 1500 + rounded(x), y: 1500 + rounded(y) } }

fn rounded(x: F64) -> i32 { i32(x.round().to_int() else panic("it's on the table")) }

// Two fingers on opposite sides of (150, 150), this many tenths of a millimeter apart.
fn pair(span: F64, degrees: F64 = 0.0) -> List<Point> {
  (x, y) = (span / 2.0 * degrees.to_radians().cos(), span / 2.0 * degrees.to_radians().sin())
  [off_center(-x, -y), off_center(x, y)]
}

fn Visit.has_begun(self, kind: Kind) -> Bool { @events.any(event => event.kind == kind) }

fn after_moving(from: [Point], to: [Point]) -> Visit {
  var visit = Visit {}
  visit.hold(from, 5)
  visit.hold(to, 5)
  visit
}

test "a drag begins once the finger has slid over 6 mm" {
  (tenths, (x, y)) = (each(60.0, 61.0), each((1.0, 0.0), (-1.0, 0.0), (0.0, 1.0), (0.0, -1.0)))
  visit = after_moving([off_center(0.0, 0.0)], [off_center(tenths * x, tenths * y)])
  expect visit.has_begun(:drag) == (tenths > 60.0)
}

test "a pinch begins once the span has grown or shrunk by over 8 mm" {
  change = each(80.0, 82.0) * each(1.0, -1.0)
  visit = after_moving(pair(1000.0), pair(1000.0 + change))
  expect visit.story() == if change.abs() > 80.0 { "1 pinch began" } else { "" }
}

test "a rotation begins once the fingers have turned over 12 degrees, either way" {
  degrees = each(11.8, 12.2) * each(1.0, -1.0)
  visit = after_moving(pair(1500.0), pair(1500.0, degrees))
  expect visit.story() == if degrees.abs() > 12.0 { "1 rotate began" } else { "" }
}

test "fingers that are 30 mm apart have to turn along an arc of over 10 mm" {
  arc = each(97.0, 103.0) * each(1.0, -1.0)
  visit = after_moving(pair(300.0), pair(300.0, (arc / 300.0).to_degrees()))
  expect visit.story() == if arc.abs() > 100.0 { "1 rotate began" } else { "" }
}

test "fingers that have come under 15 mm apart don't turn the picture until they've parted to 21" {
  (closest, widest) = (each(148.0, 150.0), each(208.0, 210.0))
  var visit = after_moving(pair(closest), pair(widest))
  for degrees in 0..=90 by 10 { visit.frame(pair(180.0, F64(degrees))) }
  expect visit.has_begun(:rotate) == (closest >= 150.0 or widest >= 210.0)
}

test "two fingers that land one after the other, 18 mm apart, turn the picture" {
  var visit = Visit {}
  visit.hold(pair(180.0)[..1], 5)
  visit.hold(pair(180.0), 5)
  for degrees in 3..=90 by 3 { visit.frame(pair(180.0, F64(degrees))) }
  visit.lift()
  expect visit.story() == "1 tap began, 1 tap canceled, 1 rotate began, 1 rotate finished"
  expect 56.0 <= visit.events.sum(event => event.motion.angle).to_degrees() <= 58.0
}

test "fingers that have never been under 15 mm apart turn it, however they came to be there" {
  span = each(152.0, 180.0, 208.0)
  var visit = Visit {}

  // The first may have been alone, or beside a finger that has since lifted.
  if each(true, false) {
    visit.hold([pair(span)[0], off_center(-span / 2.0, 120.0)], 5)
  }

  visit.hold(pair(span)[..1], each(6, 60))
  for degrees in 0..=90 by 3 { visit.frame(pair(span, F64(degrees))) }
  expect visit.has_begun(:rotate)
}

test "two fingers that tremble for a long time begin nothing" {
  var visit = Visit {}
  for frame in 0..500 {
    visit.frame(pair(1000.0 + F64(frame % 3 * 20), F64(frame % 2 * 3)))
  }

  expect visit.events.is_empty()
}

test "nothing begins while a finger is under 48 ms old" {
  (kind, moved) = each(
    (Kind.drag, pair(1000.0).map(point => Point { ..point, y: point.y + 100 })),
    (Kind.pinch, pair(1200.0)),
    (Kind.rotate, pair(1000.0, 20.0)),
  )

  var visit = Visit {}
  visit.frame(pair(1000.0))
  visit.frame(moved, after_ms: 47)
  expect visit.events.is_empty()
  visit.frame(moved, after_ms: 1)
  expect visit.story() == "1 {kind.name} began"
}

test "a speck that's seen once holds up a drag for only 48 ms" {
  var visit = Visit {}
  visit.hold([mm(100, 100)], 5)
  visit.frame([mm(100, 100), mm(250, 250)])
  visit.frame([mm(110, 100)], after_ms: 48)
  expect visit.has_begun(:drag)
}

test "however far a pinch or a rotation has slid, the finger that's left has to slide 6 mm" {
  fingers = each(pair(1200.0), pair(1000.0, 20.0))
  var visit = after_moving(pair(1000.0), fingers)
  for y in 0..=500 by 50 {
    visit.frame(fingers.map(point => Point { ..point, y: point.y + i32(y) }))
  }

  left = Point { ..fingers[0], y: fingers[0].y + 500 }
  visit.hold([left], 8)
  visit.hold([Point { ..left, x: left.x + 60 }], 3)
  expect not visit.has_begun(:drag)
  visit.frame([Point { ..left, x: left.x + 61 }])
  expect visit.has_begun(:drag)
}

test "a beginning or an ending says where the fingers are" {
  var visit = after_moving(pair(1000.0), pair(1200.0))
  visit.lift()
  expect visit.story() == "1 pinch began, 1 pinch finished"
  expect visit.events.all(event => is_at(event.motion.pivot, mm(150, 150)))
}
