// Positions on the table, and the outlines of the photographs that lie on it.

import vectors { Vec2, vec2 }

// Every position and length is in tenths of a millimeter.
export const units_per_mm = 10

// A position on the table.
pub data Point { x: i32, y: i32 }

// A position or a displacement that needn't be a whole number of units.
pub type Vector = Vec2<F64>

pub type PhotoId = u32

// A photograph as it lies now. Its outline is any polygon, with its corners in either direction.
pub data Photo { id: PhotoId, outline: [Point] }

pub fn Point.vector(self) -> Vector { vec2(F64(@x), F64(@y)) }

pub fn Point.is_within(self, distance: Int, other: Point) -> Bool {
  dx = i128(@x) - other.x
  dy = i128(@y) - other.y
  dx * dx + dy * dy <= i128(distance) * distance
}

fn Point.distance_to(self, other: Point) -> F64 {
  claim is_distance(result)

  (dx, dy) = (F64(Int(@x) - other.x), F64(Int(@y) - other.y))
  prove dx == 0.0 or 0.9 <= dx.abs() <= 1e10
  prove dy == 0.0 or 0.9 <= dy.abs() <= 1e10
  (dx * dx + dy * dy).sqrt()
}

// Points are on a grid, so the distance between two of them is never tiny unless it's 0.
pub spec fn is_distance(length: F64) -> Bool { length == 0.0 or 0.5 <= length <= 1e11 }

// The distance test that claims use. It shares no code or constant with what they judge.
pub spec fn is_within_mm(mm: Int, from: Point, to: Point) -> Bool {
  (to.x - from.x) * (to.x - from.x) + (to.y - from.y) * (to.y - from.y) <= mm * mm * 100
}

// Returns the points in an order that depends only on where they are. It crosses the table several
// times, so that a search for any point near a place ends sooner than it would from left to right.
pub fn in_fixed_order(points: [Point]) -> List<Point> {
  claim is_permutation(result, points)

  points.sorted_by(point => (point.x % units_per_mm, point.x, point.y))
}

// Returns the photograph that's visible at a point. They're listed from the bottom up.
pub fn top_photo_at(photos: [Photo], point: Point) -> PhotoId? {
  photos.last_where(photo => encloses(photo.outline, point))?.id
}

// Returns the center of the upright box around a photograph's outlines, if they have any corner.
pub fn middle_of(photos: [Photo], id: PhotoId) -> Vector? {
  corners = corners_of(photos, id)
  (xs, ys) = (corners.map(corner => corner.x), corners.map(corner => corner.y))
  least = Point { x: try xs.min(), y: try ys.min() }
  greatest = Point { x: try xs.max(), y: try ys.max() }
  (least.vector() + greatest.vector()) / 2.0
}

// Returns the greatest distance between two corners of a photograph's outlines, or 0 if they have
// none. Trying every pair would be too slow for a finely traced outline, so this rolls two parallel
// lines around the corners' convex hull, and tries the pairs that they touch.
pub fn size_of(photos: [Photo], id: PhotoId) -> F64 {
  claim is_distance(result)

  corners = corners_of(photos, id).sorted_by(corner => (corner.x, corner.y))
  (near, far) = (half_hull(corners), half_hull(corners.reversed()))
  var near_at: Size = 0, far_at: Size = 0, size = 0.0
  while near_at < near.size and far_at < far.size {
    size = max(size, near[near_at].distance_to(far[far_at]))

    // The line that meets its next edge sooner moves on.
    is_near_first = near_at + 1 < near.size
      and (far_at + 1 == far.size
        or cross(near[near_at], near[near_at + 1], far[far_at], far[far_at + 1]) < 0)
    if is_near_first { near_at += 1 } else { far_at += 1 }
  }

  size
}

fn corners_of(photos: [Photo], id: PhotoId) -> List<Point> {
  photos.filter(photo => photo.id == id).flat_map(photo => copy photo.outline)
}

// Returns one side of the convex hull of sorted points, from the first of them to the last.
fn half_hull(points: [Point]) -> List<Point> {
  var hull = List<Point>()
  for point in points {
    while hull is [.., before, last] and turn(before, last, point) <= 0 { _ = hull.pop() }
    hull.push(point)
  }

  hull
}

// Counts the edges that cross a ray toward greater x. An edge includes only its end of lesser y, so
// a point on the border between two outlines is in exactly one of them.
fn encloses(outline: [Point], point: Point) -> Bool {
  var is_inside = false
  for at, end in outline {
    start = outline[if at == 0 { outline.size - 1 } else { at - 1 }]
    (low, high) = if start.y <= end.y { (start, end) } else { (end, start) }
    if low.y <= point.y < high.y and turn(low, high, point) > 0 { is_inside = not is_inside }
  }

  is_inside
}

// The sign says which side of the line from `start` to `end` the point is on.
fn turn(start: Point, end: Point, point: Point) -> i128 { cross(start, end, start, point) }

// The exact cross product of two segments.
fn cross(start: Point, end: Point, other_start: Point, other_end: Point) -> i128 {
  (i128(end.x) - start.x) * (i128(other_end.y) - other_start.y)
    - (i128(end.y) - start.y) * (i128(other_end.x) - other_start.x)
}

// Returns the mean of some points, if there are any.
pub fn center_of(points: [Vector]) -> Vector? {
  if points.is_empty() { return none }
  var sum = vec2(0.0, 0.0)
  for point in points { sum += point }
  sum / F64(points.size)
}

// Returns how far a point is from the segment that runs from `start` to `start + along`.
pub fn distance_to_path(point: Vector, start: Vector, along: Vector) -> F64 {
  offset = point - start
  progress = offset.dot(along)
  if progress <= 0.0 { return offset.length() }
  if progress >= along.length_squared() { return (offset - along).length() }
  along.cross(offset).abs() / along.length()
}
