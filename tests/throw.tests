// What throws a photograph, and how it moves while the lift is in doubt.

import gestures { Point }
import random
import ../src/helpers { mm }
import ./helpers/stories { dragged, one_drag }
import ./helpers/visit { showing, with_edges }

test "the picture doesn't stall while the lift is in doubt" {
  var visit = with_edges()
  visit.run()
  expect visit.is_at(250.0, 0.0)
  visit.wait(1)
  expect visit.is_at(259.9, 0.0)
  visit.wait(7)
  expect visit.is_at(323.6, 0.0)
  expect visit.events.all(event => event.phase is not :moved or event.kind is :drag)
}

test "nothing is thrown without edges, and those that enclose nothing are refused" {
  var visit = showing(200, 150)
  expect not visit.table.set_edges(mm(0, 0), each(mm(0, 9), mm(900, 0), mm(-9, 9), mm(900, -9)))
  visit.run()
  visit.finish()
  expect visit.is_at(250.0, 0.0) and visit.story() == one_drag
}

test "a finger that was only missed gets its picture back" {
  var visit = with_edges()
  for x in 0..=190 by 10 { visit.frame([mm(x, 0)]) }
  for x in [149.9, 159.6, 169.1] {
    visit.wait(1)
    expect visit.is_at(x, 0.0)
  }

  visit.frame([mm(230, 0)])
  expect visit.is_at(180.0, 0.0) and visit.story() == dragged
}

test "it does however often it's missed, if it slows, swerves or crosses an edge" (seed: u32) {
  var rng = random.new(seed), x = 300, y = 0
  var visit = with_edges(greatest: mm(rng.between(200, 600), rng.between(1, 60)))
  visit.run()
  for _ in 0..4 {
    missed = rng.between(1, 7)
    visit.wait(missed)
    x += rng.between(0, 8 * missed)
    y += rng.between(-15, 15)
    visit.frame([mm(x, y)])
    for _ in 0..6 {
      x += 10
      visit.frame([mm(x, y)])
    }

    expect visit.is_at(F64(x - 50), F64(y))
  }

  expect visit.story() == dragged
}

test "two fingers that are missed get it back, together or one at a time" {
  (first, second) = (each(1..=7), each(1..=7))
  var visit = with_edges()
  for step in 0..=30 {
    seen = [(first, -20), (second, 20)].filter(((missed, _)) => not 20 <= step < 20 + missed)
    visit.frame(seen.map(((_, y)) => mm(10 * step, y)))
  }

  expect visit.is_at(250.0, 0.0) and visit.story() == "1 drag began"
}

test "a missed finger gets it back after a stray contact was taken for it" {
  var visit = with_edges()
  visit.run()
  visit.wait(2)
  visit.frame([mm(330, 22)])
  visit.frame([mm(340, 0), mm(340, 22)])
  expect visit.is_at(290.0, 0.0)
}

test "a step that's made up counts toward the edge" {
  var visit = with_edges(greatest: mm(265, 500))
  visit.run()
  visit.frame([mm(310, 20)])
  visit.finish()
  expect visit.is_at(265.0, 20.0)
}

test "a throw that an edge cuts to nothing sends no event" {
  var visit = with_edges(greatest: mm(200, 500))
  visit.run()
  visit.events.clear()
  visit.finish()
  expect visit.is_at(250.0, 0.0)
  expect visit.events.size == 1 and visit.story() == "1 drag finished"
}

test "a slow drag throws nothing" {
  var visit = with_edges()
  visit.run(Point { x: 29, y: 0 })
  visit.finish()
  expect visit.is_at(72.5, 0.0) and visit.story() == one_drag
}

test "nor does one that hadn't begun when its finger vanished" {
  var visit = with_edges()
  for x in 0..=each(10, 20, 30, 40) by 10 { visit.frame([mm(x, 0)]) }
  visit.finish()
  expect visit.is_at(0.0, 0.0)
}

test "nor does a pinch or a rotation" {
  (dx, dy, kind) = each((0, 1, "pinch"), (1, 0, "rotate"))
  var visit = with_edges()
  for step in 0..=30 {
    visit.frame([mm(10 * step, -40), mm((10 + dx) * step, 40 + dy * step)])
  }

  left_at = visit.center()
  visit.finish()
  expect visit.center() == left_at and visit.story().ends_with("{kind} finished")
}
