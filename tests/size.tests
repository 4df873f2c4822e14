// What the least and the greatest size do to a pinch.

import gestures { Motion }
import vectors { vec2 }
import ../src/helpers { mm }
import ./helpers/contacts { pair }
import ./helpers/visit { rectangle, showing, with_limits }

const one_pinch = "1 pinch began, 1 pinch finished"

test "a pinch stops stretching at the greatest size, and carries on until the fingers lift" {
  var visit = with_limits()
  visit.hold(pair(20.0))
  for step in 1..=50 {
    visit.frame(pair(F64(20 + 2 * step)))
    expect visit.story() == if step < 3 { "" } else { "1 pinch began" }
    if step == 10 { expect visit.has_size(384.6) }
    if step >= 11 { expect visit.has_size(400.0) }
  }

  visit.finish()
  expect visit.has_sides(320.0, 240.0) and visit.is_at(0.0, 0.0)
  expect visit.story() == one_pinch
}

test "without limits it stretches on" {
  var visit = showing(200, 150)
  visit.spread()
  visit.finish()
  expect visit.has_size(1153.8) and visit.story() == one_pinch
}

test "what's cut is forgotten, so the picture turns back as soon as the fingers do" {
  var visit = with_limits()
  visit.spread()
  visit.pinch(120, 118)
  expect visit.has_size(393.3)
  visit.pinch(118, 90)
  visit.finish()
  expect visit.has_size(300.0)
}

test "a pinch stops shrinking at the least size, and turns back from there too" {
  var visit = with_limits()
  visit.hold(pair(90.0))
  visit.pinch(90, 10)
  var lifted = copy visit
  lifted.finish()
  expect lifted.has_sides(80.0, 60.0) and lifted.story() == one_pinch

  // Doubling the picture doubles the rounding of its outlines too.
  visit.pinch(10, 20)
  visit.finish()
  expect (visit.size() - 200.0).abs() < 0.3 and visit.story() == one_pinch
}

test "a photograph at a limit still slides" {
  var visit = with_limits()
  visit.hold(pair(20.0))
  for step in 1..=50 {
    visit.frame(pair(F64(20 + 2 * step), center: mm(0, 3 * step)))
  }

  visit.finish()
  expect visit.has_size(400.0) and visit.is_at(0.0, 135.6)
}

test "and it still turns" {
  var visit = with_limits()
  visit.spread()
  for step in 1..=18 {
    visit.frame(pair(120.0, F64(5 * step)))
    expect visit.story().ends_with("1 rotate began") == (step >= 3)
  }

  visit.finish()

  // Rounding makes the fingers' span waver as they turn, and its peaks are cut and forgotten.
  expect 399.5 < visit.size() < 400.15 and (visit.degrees() - 75.0).abs() < 0.1
}

test "turning a photograph doesn't change its size" {
  var visit = with_limits()
  turn = Motion {
    pivot: vec2(0.0, 0.0),
    shift: vec2(0.0, 0.0),
    scale: 1.0,
    angle: 30.0.to_radians(),
  }

  for edit corner in visit.outlines[0].corners { corner = turn.apply(corner) }
  visit.spread()
  visit.finish()
  expect visit.has_sides(320.0, 240.0)
}

test "nor does giving it as two halves" {
  var visit = with_limits()
  visit.outlines = [rectangle(1, -100, -75, 0, 75), rectangle(1, 0, -75, 100, 75)]
  visit.spread()
  visit.finish()
  expect visit.has_size(400.0) and visit.has_sides(160.0, 240.0, outline: each(0, 1))
}

test "limits are refused unless the least is above 0 and below the greatest" {
  var visit = with_limits()
  expect not visit.set_limits(each(i32(-100), 0, 800, 900), 800)
  visit.spread()
  visit.finish()
  expect visit.has_size(400.0)
}

test "new limits count from the next frame, even in a pinch" {
  var visit = with_limits()
  visit.spread(30)
  expect visit.set_limits(100, 800)
  visit.pinch(80, 120)
  visit.finish()
  expect visit.has_size(600.0)
}

test "each photograph is limited by its own size" {
  var visit = with_limits()
  visit.add_on_top(rectangle(2, -60, 355, 60, 445))
  visit.hold(pair(20.0) + pair(20.0, center: mm(0, 400)))
  for radius in 22..=60 by 2 {
    visit.frame(pair(F64(radius)) + pair(F64(radius), center: mm(0, 400)))
  }

  visit.finish()
  expect visit.has_size(400.0) and visit.has_size(346.2, photo: 2)
}

test "limits and edges outlast cancel_all and an outage" {
  var visit = showing()
  expect visit.table.set_edges(mm(-400, -400), mm(400, 400)) and visit.set_limits(100, 400)
  visit.wait(1)
  visit.cancel_all()
  visit.frame([], after_ms: 300)
  visit.spread(20)
  expect visit.has_size(400.0)
  visit.finish()
  visit.run()
  visit.finish()
  expect visit.is_at(400.0, 0.0) and visit.story().ends_with("1 glide finished")
}
