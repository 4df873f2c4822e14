import ./helpers { mm }

const table = Edges { least: mm(-2000, -500), greatest: mm(2000, 500) }

// Plays a throw out, and returns where it stops and after how many frames. It's all in millimeters.
fn played(from: Vector, velocity: Vector, frame_ms: Interval = 10) -> (Vector, Int) {
  var throw = Throw.at(velocity * 10.0), middle = from * 10.0, frames = 0
  while throw is some(going) {
    flight = going.fly(middle, table, frame_ms)
    middle = flight.step.apply(middle)
    throw = flight.rest
    frames += 1
  }

  (middle / 10.0, frames)
}

fn is_at(spot: Vector, x: F64, y: F64) -> Bool { (spot - vec2(x, y)).length() < 0.01 }

test "1 mm a millisecond carries it 250 mm in 500 ms, at any frame rate" {
  frame_ms = each(1..=250)
  (end, frames) = played(vec2(0.0, 0.0), vec2(-0.6, 0.8), frame_ms)
  expect is_at(end, -150.0, 200.0)
  expect frames == 500.ceil_div(frame_ms)
}

test "under 0.3 mm a millisecond nothing is thrown, and over 2 counts as 2" {
  expect played(vec2(0.0, 0.0), vec2(0.299, 0.0)).1 == 0
  expect is_at(played(vec2(0.0, 0.0), vec2(0.3, 0.0)).0, 22.5, 0.0)
  (end, frames) = played(vec2(0.0, -400.0), vec2(0.6, 0.8) * each(2.0, 2.1, 50.0))
  expect is_at(end, 600.0, 400.0) and frames == 100
}

test "each edge stops a throw that meets it squarely" {
  (x, y) = each((1.0, 0.0), (-1.0, 0.0), (0.0, 1.0), (0.0, -1.0))
  (end, frames) = played(vec2(1850.0 * x, 350.0 * y), vec2(x, y))
  expect is_at(end, 2000.0 * x, 500.0 * y) and frames == 19
}

test "a slanting throw slides along the edge, and stops in a corner" {
  expect is_at(played(vec2(150.0, 420.0), vec2(0.6, 0.8)).0, 265.34, 500.0)
  expect is_at(played(vec2(1900.0, 420.0), vec2(0.6, 0.8)).0, 2000.0, 500.0)
}

test "a picture that's beyond an edge goes no further, and isn't pulled back" {
  (end, frames) = played(vec2(0.0, 900.0), vec2(0.0, 1.0))
  expect is_at(end, 0.0, 900.0) and frames == 1
  expect is_at(played(vec2(0.0, 900.0), vec2(1.0, 0.0)).0, 250.0, 900.0)
  expect is_at(played(vec2(0.0, 900.0), vec2(0.0, -1.0)).0, 0.0, 650.0)
}
