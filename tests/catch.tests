// What stops a throw early, and what doesn't.

import gestures { Point }
import ../src/helpers { mm }
import ./helpers/contacts { cuff }
import ./helpers/stories { dragged, glided, gliding, one_drag }
import ./helpers/visit { Visit, centered, large_with_edges, with_edges }

const stopped = "{gliding}, 1 glide canceled"

fn thrown(frames: Int) -> Visit {
  var visit = with_edges()
  visit.run()
  visit.wait(frames)
  visit
}

test "a new finger catches a glide, and only a later one opens the photograph" {
  var visit = thrown(19)
  visit.frame([mm(400, 60)])
  expect visit.story() == stopped
  visit.hold([mm(400, 60)], 5)
  visit.wait(30)
  expect visit.is_at(403.9, 0.0) and visit.story() == stopped
  visit.hold([mm(400, 60)], 6)
  visit.finish()
  expect visit.opened() == [1]
}

test "a catch stops the picture and opens nothing, whenever it comes and however long it lasts" {
  var visit = thrown(each(1..=49))
  caught_at = visit.center()
  x = caught_at.x.to_int() else panic("it's on the table")
  visit.hold([mm(x + 50, each(35, 60))], each(1, 3, 40))
  visit.finish()
  expect visit.center() == caught_at and visit.opened().is_empty()
}

test "a catch before the glide leaves none to cancel" {
  var visit = thrown(each(0..=7))
  visit.hold([mm(300, 60)], 6)
  visit.finish()
  expect visit.story() == one_drag
}

test "the finger that catches it can throw it back" {
  var visit = thrown(19)
  for done in 0..=30 { visit.frame([mm(400 - 10 * done, 60)]) }
  visit.finish()
  expect visit.is_at(-96.1, 0.0)
  expect visit.story()
    == "{stopped}, 1 drag began, 1 drag finished, 1 glide began, 1 glide finished"
}

test "so can one that catches it on the thrower's course, before the glide" {
  var visit = thrown(3)
  for done in 0..=30 { visit.frame([mm(330 - 10 * done, 35)]) }
  visit.finish()
  expect visit.is_at(279.1 - 300.0 - 250.0, 0.0)
}

test "two fingers that catch it can pinch" {
  var visit = thrown(19)
  for y in 20..=40 { visit.frame([mm(400, y), mm(400, -y)]) }
  expect visit.story() == "{stopped}, 1 pinch began"
}

test "a finger that's already down doesn't catch it, and its own tap carries on" {
  var visit = with_edges()
  visit.add_on_top(centered(2, 200, 150, x: 400))
  visit.stack = each(List.filled(1, u32(1)), [2, 1])
  visit.run()
  visit.hold([mm(450, 60)], 45)
  visit.finish()
  expect visit.is_at(500.0, 0.0)
  expect visit.opened() == visit.stack.filter(id => id == 2)
}

test "nor does one that lands on a photograph above it" {
  var visit = thrown(19)
  visit.add_on_top(centered(2, 200, 150, x: 400))
  visit.hold([mm(400, 60)], 6)
  visit.finish()
  expect visit.is_at(500.0, 0.0) and visit.opened() == [2]
}

fn sleeve(left: Int) -> List<Point> { cuff(left) + cuff(left + 20) }

fn run_toward(cloth: [Point]) -> Visit {
  var visit = with_edges()
  for x in 0..=300 by 10 { visit.frame(cloth + [mm(x, 0)]) }
  visit.hold(cloth, 69)
  visit.finish()
  visit
}

test "a picture glides under a sleeve" {
  visit = run_toward(sleeve(each(371, 435)))
  expect visit.is_at(500.0, 0.0) and visit.story() == glided
}

test "a finger that vanishes within 60 mm of a sleeve throws nothing" {
  visit = run_toward(sleeve(each(345, 360)))
  expect visit.is_at(250.0, 0.0) and visit.story() == "{dragged}, 1 drag canceled"
}

test "nor does one whose course gets that near by the frame that misses it" {
  visit = run_toward(sleeve(each(361, 369)))
  expect visit.is_at(250.0, 0.0) and visit.story() == one_drag
}

test "one that's only joined to its thin end does throw" {
  visit = run_toward(sleeve(435) + [mm(410, 30), mm(380, 30), mm(350, 30), mm(320, 30)])
  expect visit.is_at(500.0, 0.0)
}

test "a thread that lands on the picture doesn't catch it" {
  var visit = thrown(19)
  visit.hold(sleeve(435) + [mm(400, 0), mm(385, 0), mm(350, 0)], 20)
  visit.finish()
  expect visit.is_at(500.0, 0.0)
}

test "a drag that a sleeve cancels after the throw begins no glide" {
  var visit = thrown(2)
  visit.hold(sleeve(345), 20)
  visit.finish()
  expect visit.is_at(323.6, 0.0) and visit.story() == "{dragged}, 1 drag canceled"
}

type Upset = outage | removal | cancel_all

fn Visit.suffer(edit self, upset: Upset) {
  match upset {
    :outage => @frame([], after_ms: 251)
    :cancel_all => @cancel_all()
    :removal => {
      @stack = []
      @frame([])
      @stack = [1]
    }
  }
}

test "an outage, cancel_all or leaving the photograph out stops it with no further step" {
  (frames, end) = each((0, 250.0), (2, 269.6), (7, 315.1), (20, 410.0))
  var visit = thrown(frames)
  visit.suffer(each(Upset.all))
  story = if frames == 20 { stopped } else { "{dragged}, 1 drag canceled" }
  expect visit.story() == story
  visit.finish()
  expect visit.is_at(end, 0.0) and visit.story() == story
}

test "so does an outline that has no corners" {
  var visit = large_with_edges()
  visit.run()
  visit.wait(20)
  corners = replace(edit visit.outlines[0].corners, [])
  visit.wait(1)
  expect visit.story() == stopped
  visit.outlines[0].corners = corners
  visit.finish()
  expect visit.is_at(410.0, 0.0) and visit.story() == stopped
}

test "a photograph can't be tapped for 250 ms after its glide" {
  frames = each(23, 24)
  var visit = thrown(50 + frames)
  visit.hold([mm(500, 60)], 6)
  visit.finish()
  expect visit.opened().has(1) == (frames == 24)
}

test "a catch just as the sensor comes back opens nothing, but a neighbor's tap does" {
  var visit = thrown(45)
  visit.add_on_top(centered(2, 200, 150, 400, 300))
  for _ in 0..each(0..=2) { visit.cancel_all() }
  visit.frame([mm(500, 60), mm(400, 300)], after_ms: each(u32(10), 250, 251))
  visit.hold([mm(500, 60), mm(400, 300)], 5)
  visit.finish()
  expect visit.opened() == [2]
}

test "a pinch that takes over just after the fingers vanish ends the throw" {
  var visit = thrown(0)
  for step in 1..=3 {
    visit.frame([mm(300 + 10 * step, 0), mm(300 + 10 * step, 40 + 6 * step)])
  }

  visit.wait(3)
  taken_at = visit.center()
  visit.finish()
  expect visit.center() == taken_at
  expect visit.story() == "{dragged}, 1 drag finished, 1 pinch began, 1 pinch finished"
}
