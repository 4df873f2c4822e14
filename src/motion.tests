import ./helpers { mm }

fn stride(x: Int, y: Int, to_x: Int, to_y: Int) -> Stride {
  Stride { from: mm(x, y).vector(), to: mm(to_x, to_y).vector() }
}

fn motion_of(strides: [Stride]) -> Motion { (measure(strides) else panic("nothing moved")).motion }

test "still fingers make no movement" {
  expect measure([]) is none and measure([stride(1, 2, 1, 2), stride(50, 2, 50, 2)]) is none
}

test "one finger only slides" {
  expect motion_of([stride(10, 20, 13, 16)])
    == Motion { pivot: vec2(100.0, 200.0), shift: vec2(30.0, -40.0), scale: 1.0, angle: 0.0 }
}

test "two fingers keep hold of the same two spots" (x: i8, y: i8, other_x: i8, other_y: i8) {
  strides = [stride(-200, 0, Int(x) - 200, y), stride(200, 50, Int(other_x) + 200, other_y)]
  motion = measure(strides)?.motion else Motion.still(vec2(0.0, 0.0))
  for finger in strides {
    expect (motion.apply(finger.from) - finger.to).length() < 1e-6
  }
}

test "a hand that spreads and makes a quarter turn does both to the picture" {
  motion = motion_of([stride(30, 0, 0, 60), stride(0, 20, -40, 0), stride(-10, -10, 20, -20)])
  expect motion.scale.is_near(2.0, 1e-9) and motion.angle.to_degrees().is_near(90.0, 1e-9)
}

test "fingers that meet and part leave the picture its size" {
  closing = motion_of([stride(-30, 0, 0, 0), stride(30, 0, 0, 0)])
  opening = motion_of([stride(0, 0, 0, -30), stride(0, 0, 0, 30)])
  expect closing.scale == 0.25 and opening.scale == 4.0
  expect closing.angle == 0.0 and opening.angle == 0.0
}

test "fingers turn the picture only if they're at least 15 mm apart, both before and after" {
  (before, after) = (each(14, 15), each(14, 15))
  motion = motion_of([stride(0, 0, 0, 0), stride(before, 0, 0, after)])
  expect motion.angle.to_degrees().is_near(if min(before, after) < 15 { 0.0 } else { 90.0 }, 1e-9)
  expect motion.scale == 1.0
}

test "fingers turn the picture by up to a quarter turn at once, and otherwise not at all" {
  (x, way) = (each(0, -1), each(1, -1))
  motion = motion_of([stride(0, 0, 0, 0), stride(100, 0, x, 100 * way)])
  expect motion.angle.to_degrees().is_near(if x < 0 { 0.0 } else { F64(90 * way) }, 1e-9)
}
