import random
import ./helpers { mm, square }

test "the photograph on top gets the touch" {
  (lower, upper) = (square(0, 0, 100), square(50, 50, 100))
  photos = [Photo { id: 7, outline: lower }, Photo { id: 3, outline: upper }]
  expect top_photo_at(photos, mm(20, 20)) == 7
  expect top_photo_at(photos, mm(70, 70)) == 3
  expect top_photo_at(photos, mm(120, 20)) is none
}

test "a turned photograph is hit by its outline, in either direction" (x: i8, y: i8) {
  diamond = [mm(0, -50), mm(50, 0), mm(0, 50), mm(-50, 0)]
  distance = Int(x).abs() + Int(y).abs()
  if distance != 50 {
    expect encloses(diamond, mm(x, y)) == (distance < 50)
    expect encloses(diamond.reversed(), mm(x, y)) == (distance < 50)
  }
}

test "a torn corner isn't part of the photograph" {
  torn = [mm(0, 0), mm(50, 0), mm(50, 50), mm(100, 50), mm(100, 100), mm(0, 100)]
  expect encloses(torn, mm(25, 50)) and encloses(torn, mm(75, 75))
  expect not encloses(torn, mm(75, 25))
}

test "there's no gap between photographs that share an edge" {
  expect encloses(square(0, 0, 100), mm(100, 30)) != encloses(square(100, 0, 100), mm(100, 30))
}

test "an outline with no area is never hit" (a: Point, b: Point, point: Point) {
  expect not encloses([], point) and not encloses([a], point) and not encloses([a, b], point)
}

test "the whole range of coordinates can be used" {
  (low, high) = (i32.min_value(), i32.max_value())
  huge = [Point { x: low, y: low }, Point { x: high, y: low }, Point { x: high, y: high }]
  expect encloses(huge, mm(1, 0)) and not encloses(huge, mm(0, 1))
  expect not huge[0].is_within(high, huge[2])
}

test "a distance includes its limit" {
  expect mm(0, 0).is_within(50, mm(3, -4)) and not mm(0, 0).is_within(49, mm(3, -4))
}

test "the distance to a path is to its nearest point" {
  (start, along) = (vec2(10.0, 10.0), vec2(20.0, 0.0))
  expect distance_to_path(vec2(7.0, 14.0), start, along) == 5.0
  expect distance_to_path(vec2(20.0, 4.0), start, along) == 6.0
  expect distance_to_path(vec2(34.0, 7.0), start, along) == 5.0
  expect distance_to_path(vec2(13.0, 14.0), start, vec2(0.0, 0.0)) == 5.0
}

test "a photograph's middle is the center of the box around all of its outlines" {
  triangle = [mm(0, 0), mm(100, 10), mm(10, 60)]
  (apart, other) = (square(-300, 20, 10), square(500, 500, 100))
  photos = [
    Photo { id: 1, outline: triangle },
    Photo { id: 2, outline: other },
    Photo { id: 1, outline: apart },
    Photo { id: 3, outline: [] },
  ]

  expect middle_of(photos[..2], 1) == mm(50, 30).vector()
  expect middle_of(photos, 1) == mm(-100, 30).vector()
  expect middle_of(photos, each(u32(3), 4)) is none
}

test "a photograph's size spans all of its outlines, and no other's" {
  (left, right, other) = (square(0, 0, 30), square(90, 60, 30), square(500, 500, 100))
  photos = [
    Photo { id: 1, outline: left },
    Photo { id: 2, outline: other },
    Photo { id: 1, outline: right },
    Photo { id: 3, outline: [] },
  ]

  expect size_of(photos, 1) == 1500.0
  expect size_of(photos, each(u32(3), 4)) == 0.0
}

// Tries every pair of corners.
fn has_plain_size(outline: [Point]) -> Bool {
  var plain = 0.0
  for one in outline {
    for other in outline {
      (dx, dy) = (F64(one.x) - F64(other.x), F64(one.y) - F64(other.y))
      plain = max(plain, (dx * dx + dy * dy).sqrt())
    }
  }

  (size_of([Photo { id: 1, outline }], 1) - plain).abs() <= 1e-15 * plain
}

test "it's the greatest distance between any two corners" (outline: List<Point>) {
  expect has_plain_size(outline)
}

test "even if they repeat, line up or make parallel edges" {
  (chosen, times) = (each(0..1 << 12), each(1, 2))
  spots = List.filled_by(12 * times, at => at % 12).filter(spot => (chosen >> spot) & 1 == 1)
  expect has_plain_size(spots.map(spot => mm(spot % 4 * 2, spot / 4 * 3)))
}

test "or if nearly all of them are on the hull" (seed: u32) {
  var rng = random.new(seed)
  (width, height) = (F64(rng.between(1, 3000)), F64(rng.between(1, 3000)))
  tilt = F64(rng.below(360)).to_radians()
  expect has_plain_size(List.filled_by(Size(rng.between(3, 80)), _ => {
    angle = F64(rng.below(360)).to_radians()
    Point {
      x: i32((width * angle.cos()).to_int_clamped(-3000, 3000)),
      y: i32((height * (angle + tilt).sin()).to_int_clamped(-3000, 3000)),
    }
  }))
}
