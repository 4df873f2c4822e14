import gestures { Point }
import ../src/helpers { mm }
import ./helpers/visit { Visit, showing, two_squares }

type Wobble = i8 where -42 <= it <= 42
type Wobbles = List<(Wobble, Wobble)> where 1 <= it.size <= 50

test "a wobbly tap opens the photograph" (wobbles: Wobbles, start_ms: u32) {
  var visit = Visit { ..two_squares(), time_ms: start_ms }
  visit.frame([mm(100, 100)])
  for (dx, dy) in wobbles {
    visit.frame([Point { x: 1000 + i32(dx), y: 1000 + i32(dy) }])
  }

  visit.lift()
  expect visit.story() == "1 tap began, 1 tap finished"
}

test "a tap may wobble by 6 mm and no more" {
  wobble = each(60, 61)
  var visit = two_squares()
  for x in [1000, 1000 + wobble, 1000] { visit.frame([Point { x: i32(x), y: 1000 }]) }
  visit.lift()
  expect visit.opened().size == if wobble == 60 { 1 } else { 0 }
}

test "a tap lasts from 15 to 800 ms" {
  ms = each(14, 15, 800, 801)
  var visit = two_squares()
  for _ in 0..=ms { visit.frame([mm(100, 100)], 1) }
  visit.lift()
  expect visit.story()
    == "1 tap began, 1 tap {if 15 <= ms <= 800 { "finished" } else { "canceled" }}"
}

test "a tap may wobble off the edge of its photograph" {
  var visit = two_squares()
  visit.frame([mm(299, 100)])
  visit.tap(302, 100)
  expect visit.opened() == [1]
}

test "a tap that the sensor loses for a moment opens once" {
  var visit = two_squares()
  visit.hold([mm(100, 100)], 2)
  visit.wait(4)
  visit.tap(101, 100)
  expect visit.story() == "1 tap began, 1 tap finished"
}

test "two photographs can be tapped at once, and the bare table can't" {
  var visit = two_squares()
  visit.hold([mm(100, 100), mm(350, 100), mm(500, 100)], 5)
  visit.lift()
  expect visit.story() == "1 tap began, 2 tap began, 1 tap finished, 2 tap finished"
}

test "a second finger on the photograph cancels the tap" {
  var visit = two_squares()
  visit.hold([mm(100, 100)], 3)
  visit.hold([mm(100, 100), mm(200, 100)], 3)
  visit.hold([mm(200, 100)], 8)
  visit.lift()
  expect visit.story() == "1 tap began, 1 tap canceled"
}

test "so does one that lands before the first has lifted, and then neither opens" {
  pause = each(7, 8)
  var visit = showing()
  visit.hold([mm(0, 0)])
  visit.wait(pause)
  visit.hold([mm(100, 0)], 10)
  visit.finish()
  if pause == 7 { expect visit.story() == "1 tap began, 1 tap canceled" }
  if pause == 8 { expect visit.opened() == [1, 1] }
}

test "a tap survives the clock wrapping around" {
  var visit = Visit { ..two_squares(), time_ms: u32.max_value() - 40 }
  visit.tap(100, 100)
  expect visit.opened() == [1]
}

test "the first tap after a long sleep opens the photograph" {
  var visit = two_squares()
  visit.frame([mm(100, 100)], 3_600_000)
  visit.tap(100, 100)
  expect visit.opened() == [1]
}

test "a tap is canceled when its photograph is removed" {
  var visit = two_squares()
  visit.hold([mm(100, 100)], 3)
  visit.stack = [2]
  visit.tap(100, 100)
  expect visit.story() == "1 tap began, 1 tap canceled"
}

test "a tap is canceled by an outage, or by the caller" {
  var visit = two_squares()
  visit.hold([mm(100, 100)], 3)
  if each(true, false) { visit.frame([], 251) } else { visit.cancel_all() }
  expect visit.story() == "1 tap began, 1 tap canceled"
}
