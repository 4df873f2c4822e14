// What the least and the greatest size do to a pinch.

import gestures { Motion }
import vectors { vec2 }
import ../src/helpers { mm }
import ./helpers/contacts { pair }
import ./helpers/sizing { Gallery, rectangle }

const one_pinch = "1 pinch began, 1 pinch finished"

test "a pinch stops stretching at the greatest size, and carries on until the fingers lift" {
  var gallery = Gallery()
  gallery.hold(pair(20.0))
  for step in 1..=50 {
    gallery.frame(pair(F64(20 + 2 * step)))
    expect gallery.visit.story() == if step < 3 { "" } else { "1 pinch began" }
    if step == 10 { expect gallery.has_size(384.6) }
    if step >= 11 { expect gallery.has_size(400.0) }
  }

  gallery.finish()
  expect gallery.has_sides(320.0, 240.0) and gallery.is_at(0.0, 0.0)
  expect gallery.visit.story() == one_pinch
}

test "without limits it stretches on" {
  var gallery = Gallery {}
  gallery.spread()
  gallery.finish()
  expect gallery.has_size(1153.8) and gallery.visit.story() == one_pinch
}

test "what's cut is forgotten, so the picture turns back as soon as the fingers do" {
  var gallery = Gallery()
  gallery.spread()
  gallery.pinch(120, 118)
  expect gallery.has_size(393.3)
  gallery.pinch(118, 90)
  gallery.finish()
  expect gallery.has_size(300.0)
}

test "a pinch stops shrinking at the least size, and turns back from there too" {
  var gallery = Gallery()
  gallery.hold(pair(90.0))
  gallery.pinch(90, 10)
  var lifted = copy gallery
  lifted.finish()
  expect lifted.has_sides(80.0, 60.0) and lifted.visit.story() == one_pinch

  // Doubling the picture doubles the rounding of its outlines too.
  gallery.pinch(10, 20)
  gallery.finish()
  expect (gallery.size() - 200.0).abs() < 0.3 and gallery.visit.story() == one_pinch
}

test "a photograph at a limit still slides" {
  var gallery = Gallery()
  gallery.hold(pair(20.0))
  for step in 1..=50 {
    gallery.frame(pair(F64(20 + 2 * step), center: mm(0, 3 * step)))
  }

  gallery.finish()
  expect gallery.has_size(400.0) and gallery.is_at(0.0, 135.6)
}

test "and it still turns" {
  var gallery = Gallery()
  gallery.spread()
  for step in 1..=18 {
    gallery.frame(pair(120.0, F64(5 * step)))
    expect gallery.visit.story().ends_with("1 rotate began") == (step >= 3)
  }

  gallery.finish()

  // Rounding makes the fingers' span waver as they turn, and its peaks are cut and forgotten.
  expect 399.5 < gallery.size() < 400.15 and (gallery.degrees() - 75.0).abs() < 0.1
}

test "turning a photograph doesn't change its size" {
  var gallery = Gallery()
  turn = Motion {
    pivot: vec2(0.0, 0.0),
    shift: vec2(0.0, 0.0),
    scale: 1.0,
    angle: 30.0.to_radians(),
  }

  for edit corner in gallery.outlines[0].corners { corner = turn.apply(corner) }
  gallery.spread()
  gallery.finish()
  expect gallery.has_sides(320.0, 240.0)
}

test "nor does giving it as two halves" {
  var gallery = Gallery()
  gallery.outlines = [rectangle(1, -100, -75, 0, 75), rectangle(1, 0, -75, 100, 75)]
  gallery.spread()
  gallery.finish()
  expect gallery.has_size(400.0) and gallery.has_sides(160.0, 240.0, outline: each(0, 1))
}

test "limits are refused unless the least is above 0 and below the greatest" {
  var gallery = Gallery()
  expect not gallery.set_limits(each(i32(-100), 0, 800, 900), 800)
  gallery.spread()
  gallery.finish()
  expect gallery.has_size(400.0)
}

test "new limits count from the next frame, even in a pinch" {
  var gallery = Gallery()
  gallery.spread(30)
  expect gallery.set_limits(100, 800)
  gallery.pinch(80, 120)
  gallery.finish()
  expect gallery.has_size(600.0)
}

test "each photograph is limited by its own size" {
  var gallery = Gallery()
  gallery.outlines.push(rectangle(2, -60, 355, 60, 445))
  gallery.hold(pair(20.0) + pair(20.0, center: mm(0, 400)))
  for radius in 22..=60 by 2 {
    gallery.frame(pair(F64(radius)) + pair(F64(radius), center: mm(0, 400)))
  }

  gallery.finish()
  expect gallery.has_size(400.0) and gallery.has_size(346.2, photo: 2)
}
