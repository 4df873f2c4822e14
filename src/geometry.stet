// Positions on the table, and the outlines of the photographs that lie on it.

import vectors { Vec2, vec2 }

// Every position and length is in tenths of a millimeter.
export const units_per_mm = 10

// A position on the table.
pub data Point { x: i32, y: i32 }

// A position or a displacement that needn't be a whole number of units.
pub type Vector = Vec2<F64>

pub type PhotoId = u32

// A photograph as it lies now. Its outline is any polygon, with its corners in either direction.
pub data Photo { id: PhotoId, outline: [Point] }

pub fn Point.vector(self) -> Vector { vec2(F64(@x), F64(@y)) }

pub fn Point.is_within(self, distance: Int, other: Point) -> Bool {
  dx = i128(@x) - other.x
  dy = i128(@y) - other.y
  dx * dx + dy * dy <= i128(distance) * distance
}

// The distance test that claims use. It shares no code or constant with what they judge.
pub spec fn is_within_mm(mm: Int, from: Point, to: Point) -> Bool {
  (to.x - from.x) * (to.x - from.x) + (to.y - from.y) * (to.y - from.y) <= mm * mm * 100
}

// Returns the points in an order that depends only on where they are. It crosses the table several
// times, so that a search for any point near a place ends sooner than it would from left to right.
pub fn in_fixed_order(points: [Point]) -> List<Point> {
  claim is_permutation(result, points)

  points.sorted_by(point => (point.x % units_per_mm, point.x, point.y))
}

// Returns the photograph that's visible at a point. They're listed from the bottom up.
pub fn top_photo_at(photos: [Photo], point: Point) -> PhotoId? {
  photos.last_where(photo => encloses(photo.outline, point))?.id
}

// Returns the center of the upright box around a photograph's outlines, if they have any corner.
pub fn middle_of(photos: [Photo], id: PhotoId) -> Vector? {
  corners = photos.filter(photo => photo.id == id).flat_map(photo => copy photo.outline)
  (xs, ys) = (corners.map(corner => corner.x), corners.map(corner => corner.y))
  least = Point { x: try xs.min(), y: try ys.min() }
  greatest = Point { x: try xs.max(), y: try ys.max() }
  (least.vector() + greatest.vector()) / 2.0
}

// Counts the edges that cross a ray toward greater x. An edge includes only its end of lesser y, so
// a point on the border between two outlines is in exactly one of them.
fn encloses(outline: [Point], point: Point) -> Bool {
  var is_inside = false
  for at, end in outline {
    start = outline[if at == 0 { outline.size - 1 } else { at - 1 }]
    (low, high) = if start.y <= end.y { (start, end) } else { (end, start) }
    if low.y <= point.y < high.y and turn(low, high, point) > 0 { is_inside = not is_inside }
  }

  is_inside
}

// The sign says which side of the line from `start` to `end` the point is on.
fn turn(start: Point, end: Point, point: Point) -> i128 {
  (i128(end.x) - start.x) * (i128(point.y) - start.y)
    - (i128(end.y) - start.y) * (i128(point.x) - start.x)
}

pub fn center_of(points: [Vector]) -> Vector? {
  if points.is_empty() { return none }
  var sum = vec2(0.0, 0.0)
  for point in points { sum += point }
  sum / F64(points.size)
}

// Returns how far a point is from the segment that runs from `start` to `start + along`.
pub fn distance_to_path(point: Vector, start: Vector, along: Vector) -> F64 {
  offset = point - start
  progress = offset.dot(along)
  if progress <= 0.0 { return offset.length() }
  if progress >= along.length_squared() { return (offset - along).length() }
  along.cross(offset).abs() / along.length()
}
