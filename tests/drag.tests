import ../src/helpers { mm }
import ./helpers/stories { dragged, one_drag }
import ./helpers/visit { two_squares }

test "the picture follows a drag from where it was recognized" {
  var visit = two_squares()
  visit.slide(mm(100, 100), mm(180, 100))
  visit.lift()
  expect visit.story() == one_drag
  expect visit.has_carried(mm(112, 100), mm(180, 100))
}

test "a drag that comes back to where it began doesn't open the photograph" {
  var visit = two_squares()
  for x in [100, 104, 108, 112, 108, 104, 100, 100, 100] { visit.frame([mm(x, 100)]) }
  visit.lift()
  expect visit.story() == one_drag
}

test "nor does a twitch that's over before a drag can begin" {
  var visit = two_squares()
  for x in [100, 104, 108, 104, 100, 100, 100] { visit.frame([mm(x, 100)]) }
  visit.lift()
  expect visit.story() == "1 tap began, 1 tap canceled"
}

test "a drag keeps its photograph as it passes over another" {
  var visit = two_squares()
  visit.slide(mm(250, 100), mm(500, 100))
  visit.tap(500, 100)
  expect visit.story() == one_drag
}

test "a finger that slides in from the bare table takes hold of nothing" {
  var visit = two_squares()
  visit.slide(mm(350, 100), mm(200, 100))
  visit.tap(200, 100)
  expect visit.events.is_empty()
}

test "a finger may rest for any time, jittering, and then drag" {
  var visit = two_squares()
  for frame in 0..1000 { visit.frame([mm(100 + frame % 3, 100 - frame % 2)]) }
  expect visit.story() == "1 tap began, 1 tap canceled"
  visit.slide(mm(100, 100), mm(180, 100))
  visit.lift()
  expect visit.story() == one_drag
}

test "a drag loses no ground to dropped frames or a missed contact" {
  var visit = two_squares()
  visit.slide(mm(100, 100), mm(180, 100))
  if each(true, false) { visit.wait(4) } else { visit.time_ms += 64 }
  visit.frame([mm(200, 100)])
  visit.lift()
  expect visit.story() == one_drag
  expect visit.has_carried(mm(112, 100), mm(200, 100))
}

test "two fingers that slide together drag" {
  var visit = two_squares()
  for x in 100..=180 by 4 { visit.frame([mm(x, 100), mm(x, 160)]) }
  visit.lift()
  expect visit.story() == "1 drag began, 1 drag finished"
  expect visit.has_carried(mm(112, 100), mm(180, 100))
}

test "a drag is canceled when its photograph is removed, and doesn't resume" {
  var visit = two_squares()
  visit.slide(mm(100, 100), mm(180, 100))
  visit.stack = [2]
  visit.frame([mm(180, 100)])
  visit.stack = [1, 2]
  visit.slide(mm(180, 100), mm(100, 100))
  visit.lift()
  expect visit.story() == "{dragged}, 1 drag canceled"
}

test "a drag ends even if the clock is stuck" {
  var visit = two_squares()
  visit.slide(mm(100, 100), mm(180, 100))
  for _ in 0..80 { visit.frame([], 0) }
  expect visit.story() == one_drag
}

test "a drag that the sensor loses and finds again doesn't open the photograph" {
  frames = each(0..20)
  var visit = two_squares()
  visit.slide(mm(100, 100), mm(180, 100))
  visit.wait(frames)
  visit.tap(each(185, 20), 100)
  expect visit.opened().is_empty()
}

test "nor does it open another photograph that the finger had reached" {
  frames = each(0..24)
  var visit = two_squares()
  visit.slide(mm(250, 100), mm(490, 100))
  visit.wait(frames)
  visit.tap(each(490, 490 + 12 * frames), 100)
  expect visit.opened().is_empty()
}

test "a flick that's too quick to follow doesn't open the photograph where it stops" {
  var visit = two_squares()
  for x in 210..=410 by 40 { visit.frame([mm(x, 100)]) }
  visit.tap(410, 100)
  expect visit.opened().is_empty()
}

test "a drag that's cut off doesn't open anything, wherever the finger has got to" {
  var visit = two_squares()
  visit.slide(mm(100, 100), mm(180, 100))
  if each(true, false) { visit.cancel_all() }
  visit.time_ms += 5000
  visit.wait(each(0, 3))
  visit.tap(600, 250)
  expect visit.opened().is_empty()
}

test "a drag that's lost just before the table is cut off doesn't open where it's found" {
  var visit = two_squares()
  visit.slide(mm(250, 100), mm(490, 100))
  visit.wait(each(0..8))
  if each(true, false) { visit.cancel_all() } else { visit.time_ms += 235 }
  visit.tap(490, 100)
  expect visit.opened().is_empty()
}

test "a photograph can be tapped 400 ms after its drag" {
  var visit = two_squares()
  visit.slide(mm(100, 100), mm(180, 100))
  visit.wait(24)
  visit.tap(180, 100)
  expect visit.opened() == [1]
}

test "a drag that's lost several times as it comes to rest doesn't open the photograph" {
  var visit = two_squares()
  visit.slide(mm(100, 100), mm(180, 100))
  for _ in 0..3 {
    visit.wait(12)
    visit.hold([mm(182, 100)], 7)
  }

  visit.lift()
  expect visit.opened().is_empty()
}

test "a quick drag that's only glimpsed between two losses doesn't open where it stops" {
  var visit = two_squares()
  for x in 20..=180 by 16 { visit.frame([mm(x, 100)]) }
  visit.wait(11)
  visit.frame([mm(372, 100)])
  visit.wait(14)
  visit.tap(520, 100)
  expect visit.opened().is_empty()
}

test "a child who keeps tapping after a drag gets in after a second" {
  var visit = two_squares()
  visit.slide(mm(100, 100), mm(180, 100))
  visit.lift()
  for _ in 0..7 { visit.tap(180, 100) }
  expect visit.opened() == [1]
}

test "someone else can tap just as a drag ends" {
  var visit = two_squares()
  visit.slide(mm(100, 100), mm(180, 100))
  visit.tap(500, 100)
  expect visit.opened() == [2]
}

test "once the table is idle, frames can stop until the next tap" {
  var visit = two_squares()
  visit.slide(mm(100, 100), mm(180, 100))
  if each(true, false) { visit.cancel_all() }
  while not visit.table.is_idle() { visit.frame([]) }
  visit.time_ms += each(u32(0), 60_000)
  visit.tap(180, 100)
  expect visit.opened() == [1]
}
