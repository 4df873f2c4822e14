// A drag's step that leaves its course waits for a frame, in case it's really a second finger.

import gestures { Point, Vector }
import random
import vectors { vec2 }
import ../src/helpers { mm }
import ./helpers/contacts { direction, nearest_point }
import ./helpers/stories { one_drag }
import ./helpers/visit { Visit, side_by_side }

// A drag that has reached (40, 0), and has moved photograph 1 by (32, 0).
fn dragging() -> Visit {
  var visit = side_by_side()
  for x in 0..=40 by 2 { visit.frame([mm(x, 0)]) }
  visit
}

fn Visit.has_moved_by(self, x: Int, y: Int) -> Bool { @has_carried(mm(0, 0), mm(x, y)) }

test "the picture doesn't jump to a second finger that lands as the first is missed" {
  var visit = dragging()
  visit.frame([mm(42, 25)])
  for x in 44..=78 by 2 { visit.frame([mm(x, 0), mm(x, 25)]) }
  visit.lift()
  expect visit.events.all(event => event.motion.shift.y == 0.0)
  expect visit.has_moved_by(70, 0)
  expect visit.story() == one_drag
}

test "a finger that really swerves moves the picture a frame late" {
  var visit = dragging()
  visit.frame([mm(42, 25)])
  expect visit.has_moved_by(32, 0)
  visit.frame([mm(44, 25)])
  expect visit.has_moved_by(36, 25)
  for x in 46..=78 by 2 { visit.frame([mm(x, 25)]) }
  visit.lift()
  expect visit.has_moved_by(70, 25)
  expect visit.story() == one_drag
}

test "its step is made up even if it has lifted" {
  var visit = dragging()
  visit.frame([mm(42, 25)])
  visit.frame([])
  expect visit.has_moved_by(34, 25)
  visit.lift()
  expect visit.has_moved_by(34, 25)
  expect visit.story() == one_drag and visit.events.last()?.phase == :finished
}

test "a step that ends within 10 mm of the course moves the picture at once" {
  var visit = dragging()
  visit.frame([mm(41, 9)])
  expect visit.has_moved_by(33, 9)
}

test "the limit is 10 mm, for the step and for the contact that takes its place" {
  (step, later) = (each(i32(100), 101), each(i32(100), 101))
  var visit = dragging()
  visit.frame([Point { x: 410, y: step }])
  expect visit.has_moved_by(32, 0) == (step > 100)
  visit.frame([Point { x: 410, y: step }, Point { x: 430, y: -later }])
  expect visit.has_moved_by(35, -10) == (step > 100 and later == 100)
}

test "the stray contact is a new finger, which can pinch" {
  var visit = dragging()
  visit.frame([mm(42, 25)])
  for y in 25..=45 by 2 { visit.frame([mm(42, 0), mm(42, y)]) }
  expect visit.story() == one_drag + ", 1 pinch began"
}

test "a finger that overtakes the stray contact isn't confused with it" {
  var visit = side_by_side()
  for x in -80..=40 by 8 { visit.frame([mm(x, 0)]) }
  visit.events.clear()
  visit.frame([mm(60, 0)])
  visit.frame([mm(60, 0), mm(72, 0)], after_ms: 48)
  expect visit.has_moved_by(32, 0)
}

test "a third finger that lands with the stray one isn't twisted against the first" {
  var visit = side_by_side()
  for x in -80..=0 by 10 { visit.frame([mm(x, 0)]) }
  visit.events.clear()
  visit.frame([mm(10, 25), mm(10, -40)])
  for x in 20..=90 by 10 { visit.frame([mm(x, 0), mm(x, 25), mm(x, -40)]) }
  expect visit.story() == ""
  expect (visit.spot(mm(0, 0)) - mm(80, 0).vector()).length() < 1.0
}

test "a photograph that's removed as the finger is found doesn't move by the gap" {
  var visit = dragging()
  visit.frame([mm(42, 25)])
  visit.stack = [2]
  visit.frame([mm(44, 0), mm(44, 25)])
  expect visit.has_moved_by(32, 0)
}

test "two fingers that swerve together move the picture at once" {
  var visit = dragging()
  visit.hold([mm(40, 0), mm(-40, 0)], 5)
  visit.frame([mm(40, 20), mm(-40, 20)])
  expect visit.has_moved_by(32, 20)
}

test "two children's steps are held back and settled separately" {
  var visit = side_by_side()
  for x in 0..=40 by 2 { visit.frame([mm(x, 0), mm(200 + x, 0)]) }
  visit.frame([mm(42, 25), mm(242, 25)])
  visit.frame([mm(44, 25), mm(244, 0), mm(244, 25)])
  expect visit.has_moved_by(36, 25)
  expect visit.events.all(event => event.photo == 1 or event.motion.shift.y == 0.0)
}

test "a finger whose speed has just canceled out has only a spot for its course" {
  var visit = dragging()
  visit.frame([mm(38, 0)])
  visit.frame([Point { x: 511, y: -136 }])
  expect visit.has_moved_by(30, 0)
  visit.lift()
  expect visit.has_carried(mm(8, 0), Point { x: 511, y: -136 })
}

// A slow model of a finger's course, which runs from its last sighting to where its speed would
// take it.
fn distance_from_course(contact: Point, last: Point, travel: Vector) -> F64 {
  offset = contact.vector() - last.vector()
  if travel.length_squared() == 0.0 { return offset.length() }
  share = (offset.dot(travel) / travel.length_squared()).clamp(0.0, 1.0)
  (offset - travel * share).length()
}

type Ending = lift | cancel_all | outage | removal | second_finger

test "a jerky drag gets each step once, and late only if it's over 10 mm off course" (seed: u32) {
  var rng = random.new(seed), visit = dragging(), last = mm(40, 0), travel = vec2(20.0, 0.0)
  for _ in 0..rng.between(1, 12) {
    contact = nearest_point(last.vector() + direction(edit rng) * F64(rng.between(10, 200)))
    is_late = distance_from_course(contact, last, travel) > 100.0
    visit.frame([contact])
    expect visit.has_carried(mm(8, 0), if is_late { last } else { contact })
    travel = (travel + contact.vector() - last.vector()) / 2.0
    last = contact
  }

  match each(Ending.all) {
    :lift => visit.frame([])
    :cancel_all => visit.cancel_all()
    :outage => visit.frame([last], after_ms: 251)
    :removal => {
      visit.stack = [2]
      visit.frame([last])
    }
    :second_finger => visit.frame([last, mm(if last.x > 0 { -95 } else { 95 }, 70)])
  }

  expect visit.has_carried(mm(8, 0), last)
  visit.lift()
  visit.cancel_all()
  expect visit.has_carried(mm(8, 0), last)
  expect visit.events.last_where(event => event.kind is :drag)?.phase != :moved
}
