// Where a thrown photograph goes once its drag has finished.

import gestures { Point }
import ../src/helpers { mm }
import ./helpers/stories { dragged, glided, gliding }
import ./helpers/visit { centered, with_edges }

test "a glide begins as the drag finishes, and finishes when no speed is left" {
  var visit = with_edges()
  visit.run()
  visit.wait(7)
  expect visit.story() == dragged
  visit.wait(1)
  expect visit.story() == gliding
  visit.events.clear()
  visit.wait(41)
  expect visit.story() == "" and not visit.table.is_idle()
  visit.wait(1)
  expect visit.is_at(500.0, 0.0) and visit.events.last()?.phase == :finished
  visit.finish()
  expect visit.events.size == 43
  expect visit.events.all(event => {
    event.kind is :glide and event.motion.scale == 1.0 and event.motion.angle == 0.0
  })
}

test "it goes by the drag's speed, up to 2 mm a millisecond" {
  (step, end) = each((i32(31), 101.5), (i32(240), 1600.0))
  var visit = with_edges()
  visit.run(Point { x: step, y: 0 })
  visit.finish()
  expect visit.is_at(end, 0.0) and visit.story() == glided
}

test "at any frame rate it ends in the same place, and the table is idle in 1,500 ms" {
  frame_ms = each(1, 7, 16, 33, 83, 111, 249, 250)
  var visit = with_edges()
  visit.run(mm(24, 0))
  for _ in 0..1500.ceil_div(frame_ms) { visit.frame([], after_ms: u32(frame_ms)) }
  expect visit.is_at(1600.0, 0.0) and visit.story() == glided
  expect visit.table.is_idle()
}

test "a drag that was missed on its way makes one glide" {
  var visit = with_edges()
  for x in 0..=300 by 10 {
    if 200 <= x <= 220 { visit.wait(1) } else { visit.frame([mm(x, 0)]) }
  }

  visit.finish()
  expect visit.is_at(500.0, 0.0) and visit.story() == glided
}

test "it finishes at an edge that it meets squarely" {
  var visit = with_edges(greatest: mm(400, 500))
  visit.run()
  visit.wait(18)
  expect visit.story() == gliding
  visit.wait(1)
  expect visit.is_at(400.0, 0.0) and visit.story() == glided
}

test "it slides along one that it meets at a slant" {
  var visit = with_edges(greatest: mm(2000, 280))
  visit.run(mm(6, 8))
  expect visit.is_at(150.0, 200.0)
  visit.wait(11)
  expect visit.is_at(208.74, 278.32)
  visit.wait(1)
  expect visit.is_at(213.36, 280.0)
  visit.finish()
  expect visit.is_at(265.34, 280.0) and visit.story() == glided
}

test "a picture can be thrown onto the table from beyond it" {
  var visit = with_edges(least: mm(300, -500))
  visit.run()
  visit.finish()
  expect visit.is_at(500.0, 0.0)
}

test "new edges count from the next frame, unless they're refused" {
  (right, end) = each((0, 500.0), (100, 410.0), (450, 450.0))
  var visit = with_edges()
  visit.run()
  visit.wait(20)
  expect visit.table.set_edges(mm(0, -500), mm(right, 500)) == (right > 0)
  visit.finish()
  expect visit.is_at(end, 0.0) and visit.story() == glided
}

test "a step that was held back is made up once, and doesn't aim the throw" {
  var visit = with_edges()
  visit.run()
  visit.frame([mm(310, 20)])
  visit.finish()
  expect visit.is_at(510.0, 20.0) and visit.story() == glided
}

test "two fingers throw it at the mean of their courses" {
  (y, last_step, end) = each((20, 10, 500.0), (60, 23, 250.0 + 6.5 + 390.625))
  var visit = with_edges()
  for x in 0..=290 by 10 { visit.frame([mm(x, -y), mm(x, y)]) }
  visit.frame([mm(290 + last_step, -y), mm(300, y)])
  visit.finish()
  expect visit.is_at(end, 0.0)
}

test "a finger that vanished earlier takes no part" {
  var visit = with_edges()
  for x in 0..=280 by 10 { visit.frame([mm(x, 0)]) }
  visit.frame([mm(290, 0), mm(200, 60)])
  visit.frame([mm(300, 0)])
  visit.finish()
  expect visit.is_at(500.0, 0.0)
}

test "two photographs glide through each other" {
  var visit = with_edges()
  visit.add_on_top(centered(2, 200, 150, x: 400))
  for x in 0..=100 by 10 { visit.frame([mm(x, 0), mm(400 - x, 0)]) }
  visit.finish()
  expect visit.is_at(296.12, 0.0) and visit.is_at(103.88, 0.0, photo: 2)
  expect visit.story().ends_with("1 glide finished, 2 glide finished")
}
