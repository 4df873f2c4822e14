// Makes the contacts that tests put on a table: fingers, cloth and jitter.

import gestures { Point, Vector }
import random
import vectors { vec2 }
import ../../src/helpers { mm }

// Two fingers on opposite sides of a center, each this many millimeters from it.
pub fn pair(radius: F64, degrees: F64 = 0.0, center: Point = mm(0, 0)) -> List<Point> {
  arm = nearest_point(
    vec2(degrees.to_radians().cos(), degrees.to_radians().sin()) * (10.0 * radius)
  )
  [nudged(center, -arm.x, -arm.y), nudged(center, arm.x, arm.y)]
}

// Rows of contacts, which run toward greater x and y from the first.
pub fn grid(first: Point, columns: Size, rows: Size, apart_mm: Int = 10) -> List<Point> {
  List.filled_by(columns * rows, at => {
    nudged(first, at % columns * apart_mm * 10, at / columns * apart_mm * 10)
  })
}

// Six contacts, at x and x + 10 by y - 10, y and y + 10, in millimeters.
pub fn cuff(x: Int, y: Int = 0) -> List<Point> { grid(mm(x, y - 10), columns: 2, rows: 3) }

// Six contacts that fit in 10 by 5 mm, from a corner at (x, y).
pub fn scrap(x: Int, y: Int = 0) -> List<Point> { grid(mm(x, y), columns: 3, rows: 2, apart_mm: 5) }

// Moves a point by tenths of a millimeter.
pub fn nudged(point: Point, dx: Int, dy: Int) -> Point {
  Point { x: point.x + i32(dx), y: point.y + i32(dy) }
}

// Where a finger is after this many of 20 equal steps.
pub fn between(from: Point, to: Point, step: Int) -> Point {
  Point {
    x: from.x + (to.x - from.x) * i32(step) / 20,
    y: from.y + (to.y - from.y) * i32(step) / 20,
  }
}

pub fn nearest_point(vector: Vector) -> Point {
  Point { x: rounded(vector.x), y: rounded(vector.y) }
}

fn rounded(x: F64) -> i32 { i32(x.round().to_int() else panic("it's near the table")) }

pub fn mean_of(points: [Vector]) -> Vector {
  var sum = vec2(0.0, 0.0)
  for point in points { sum += point }
  sum / F64(points.size)
}

pub fn direction(edit rng: random.Rng) -> Vector {
  angle = F64(rng.below(360)).to_radians()
  vec2(angle.cos(), angle.sin())
}

// Returns frames in which the sensor adds up to 1 mm of jitter to each finger, and misses any of
// them for two frames in three. One more frame is exact.
pub fn trembling(edit rng: random.Rng, places: [Point], frames: Int) -> List<List<Point>> {
  var seen = copy places, all = List<List<Point>>()
  for frame in 0..frames {
    if frame % 3 != 2 { seen = places.filter(_ => frame % 3 == 0 or rng.chance(0.7)) }
    all.push(seen.map(place => Point {
      x: place.x + i32(rng.between(-10, 10)),
      y: place.y + i32(rng.between(-10, 10)),
    }))
  }

  all.push(copy places)
  all
}
