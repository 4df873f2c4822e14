import ./helpers { mm, square }

test "the photograph on top gets the touch" {
  (lower, upper) = (square(0, 0, 100), square(50, 50, 100))
  photos = [Photo { id: 7, outline: lower }, Photo { id: 3, outline: upper }]
  expect top_photo_at(photos, mm(20, 20)) == 7
  expect top_photo_at(photos, mm(70, 70)) == 3
  expect top_photo_at(photos, mm(120, 20)) is none
}

test "a turned photograph is hit by its outline, in either direction" (x: i8, y: i8) {
  diamond = [mm(0, -50), mm(50, 0), mm(0, 50), mm(-50, 0)]
  distance = Int(x).abs() + Int(y).abs()
  if distance != 50 {
    expect encloses(diamond, mm(x, y)) == (distance < 50)
    expect encloses(diamond.reversed(), mm(x, y)) == (distance < 50)
  }
}

test "a torn corner isn't part of the photograph" {
  torn = [mm(0, 0), mm(50, 0), mm(50, 50), mm(100, 50), mm(100, 100), mm(0, 100)]
  expect encloses(torn, mm(25, 50)) and encloses(torn, mm(75, 75))
  expect not encloses(torn, mm(75, 25))
}

test "there's no gap between photographs that share an edge" {
  expect encloses(square(0, 0, 100), mm(100, 30)) != encloses(square(100, 0, 100), mm(100, 30))
}

test "an outline with no area is never hit" (a: Point, b: Point, point: Point) {
  expect not encloses([], point) and not encloses([a], point) and not encloses([a, b], point)
}

test "the whole range of coordinates can be used" {
  (low, high) = (i32.min_value(), i32.max_value())
  huge = [Point { x: low, y: low }, Point { x: high, y: low }, Point { x: high, y: high }]
  expect encloses(huge, mm(1, 0)) and not encloses(huge, mm(0, 1))
  expect not huge[0].is_within(high, huge[2])
}

test "a distance includes its limit" {
  expect mm(0, 0).is_within(50, mm(3, -4)) and not mm(0, 0).is_within(49, mm(3, -4))
}

test "the distance to a path is to its nearest point" {
  (start, along) = (vec2(10.0, 10.0), vec2(20.0, 0.0))
  expect distance_to_path(vec2(7.0, 14.0), start, along) == 5.0
  expect distance_to_path(vec2(20.0, 4.0), start, along) == 6.0
  expect distance_to_path(vec2(34.0, 7.0), start, along) == 5.0
  expect distance_to_path(vec2(13.0, 14.0), start, vec2(0.0, 0.0)) == 5.0
}

test "a photograph's middle is the center of the box around all of its outlines" {
  triangle = [mm(0, 0), mm(100, 10), mm(10, 60)]
  (apart, other) = (square(-300, 20, 10), square(500, 500, 100))
  photos = [
    Photo { id: 1, outline: triangle },
    Photo { id: 2, outline: other },
    Photo { id: 1, outline: apart },
    Photo { id: 3, outline: [] },
  ]

  expect middle_of(photos[..2], 1) == mm(50, 30).vector()
  expect middle_of(photos, 1) == mm(-100, 30).vector()
  expect middle_of(photos, each(u32(3), 4)) is none
}
