// When a new contact is refused its tap because it may be a finger that was lost, and when it
// isn't.

import gestures { Point }
import ../src/helpers { mm }
import ./helpers/contacts { scrap }
import ./helpers/visit { Visit, pinned, rectangle, two_squares }

// A drag of photograph 1 that has come to rest at (490, 100), over photograph 2, and was seen there
// in the last frame.
fn after_a_drag() -> Visit {
  var visit = two_squares()
  visit.slide(mm(250, 100), mm(490, 100))
  visit.hold([mm(490, 100)], 60)
  visit
}

// Taps, with the first contact this long after the last frame.
fn Visit.tap_after(edit self, ms: u32, contact: Point) {
  for _ in 1..ms { @frame([], after_ms: 1) }
  @frame([contact], after_ms: 1)
  @hold([contact], 4)
  @lift()
}

test "a drag is remembered for 400 ms" {
  var visit = after_a_drag()
  ms = each(u32(399), 400)
  visit.tap_after(ms, mm(490, 100))
  expect visit.opened().size == if ms == 400 { 1 } else { 0 }
}

test "it refuses taps within 50 mm, whether or not it has lifted yet" {
  var visit = after_a_drag()
  tenths = each(i32(499), 501)
  visit.tap_after(each(u32(20), 200), Point { x: 4900, y: 1000 + tenths })
  expect visit.opened().size == if tenths == 501 { 1 } else { 0 }
}

test "it's passed from one contact to the next for a second" {
  var visit = after_a_drag()
  for _ in 0..4 { visit.tap_after(100, mm(490, 100)) }

  // Those took 976 ms.
  ms = each(u32(23), 24)
  visit.tap_after(ms, mm(490, 100))
  expect visit.opened().size == if ms == 24 { 1 } else { 0 }
}

test "a speck beside a lost drag doesn't cut its doubt short" {
  var visit = after_a_drag()
  visit.frame([mm(490, 170)])
  visit.hold([mm(490, 135)], 10)
  visit.wait(16)
  visit.tap(490, 135)
  expect visit.opened().is_empty()
}

test "after an outage with a finger down, no tap begins for 250 ms" {
  var visit = after_a_drag()
  visit.frame([], after_ms: 251)
  ms = each(u32(249), 250)
  visit.tap_after(ms, mm(650, 250))
  expect visit.opened().size == if ms == 250 { 1 } else { 0 }
}

test "a child can tap one photograph just as another child's tap lifts beside it" {
  var visit = pinned([rectangle(1, 0, 0, 300, 300), rectangle(2, 300, 0, 600, 300)])
  visit.hold([mm(280, 100)], 5)
  visit.tap_after(each(u32(20), 200), mm(320, 100))
  expect visit.opened() == [1, 2]
}

test "a child who taps quickly opens the photograph each time" {
  var visit = two_squares()
  for _ in 0..3 { visit.tap(100, 100) }
  expect visit.opened() == [1, 1, 1]
}

test "a flicker of noise refuses taps for only a moment" {
  var visit = two_squares()
  visit.frame([mm(100, 100)])
  visit.frame([mm(140, 100)])
  visit.tap_after(100, mm(140, 100))
  expect visit.opened() == [1]
}

test "a finger that lands beside a sleeve and slides away doesn't open where it's lost and found" {
  var visit = two_squares()
  for x in 150..=310 by 16 { visit.frame(scrap(100, 100) + [mm(x, 100)]) }
  visit.hold(scrap(100, 100), 11)
  visit.tap(490, 100)
  expect visit.opened().is_empty()
}

test "nor does a drag that sets off just as a sleeve lands beside it" {
  var visit = two_squares()
  visit.hold([mm(200, 100)], 20)
  for x in 200..=264 by 16 { visit.frame(scrap(225, 145) + [mm(x, 100)]) }
  visit.hold(scrap(225, 145), 11)
  visit.tap(430, 100)
  expect visit.opened().is_empty()
}
