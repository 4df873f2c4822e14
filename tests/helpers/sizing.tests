// A table with size limits, whose outlines move as the events say. Its frames are 10 ms apart.

import gestures { Photo, Point, Vector }
import vectors { vec2 }
import ../../src/helpers { mm }
import ./contacts { mean_of, nearest_point, pair }
import ./visit { Visit }

pub data Outline { id: u32, corners: List<Vector> }

// The sides are in millimeters.
pub fn rectangle(id: u32, left: Int, top: Int, right: Int, bottom: Int) -> Outline {
  corners = [mm(left, top), mm(right, top), mm(right, bottom), mm(left, bottom)]
  Outline { id, corners: corners.map(corner => corner.vector()) }
}

pub data Gallery {
  visit: Visit = Visit {},
  // Photograph 1 is 200 mm wide and 150 high, so its size is 250.
  outlines: List<Outline> = [rectangle(1, -100, -75, 100, 75)],
}

pub fn Gallery.new(least_mm: i32 = 100, greatest_mm: i32 = 400) -> Gallery {
  var gallery = Gallery {}
  expect gallery.set_limits(least_mm, greatest_mm)
  gallery
}

// There are no limits, and photograph 1 is centered on (0, 0).
pub fn showing(width: Int = 300, height: Int = 240) -> Gallery {
  Gallery { outlines: [rectangle(1, -width / 2, -height / 2, width / 2, height / 2)] }
}

pub fn Gallery.set_limits(edit self, least_mm: i32, greatest_mm: i32) -> Bool {
  @visit.table.set_size_limits(10 * least_mm, 10 * greatest_mm)
}

pub fn Gallery.frame(edit self, contacts: [Point], after_ms: u32 = 10) {
  shown = @outlines.map(outline => (outline.id, outline.corners.map(nearest_point)))
  photos = shown.map(((id, outline)) => Photo { id, outline })
  @visit.time_ms += after_ms
  @visit.table.frame(@visit.time_ms, contacts, photos, event => {
    @visit.events.push(event)
    for edit outline in @outlines {
      if outline.id == event.photo {
        outline.corners = outline.corners.map(corner => event.motion.apply(corner))
      }
    }
  })
}

pub fn Gallery.hold(edit self, contacts: [Point], frames: Int = 6) {
  for _ in 0..frames { @frame(contacts) }
}

pub fn Gallery.finish(edit self) {
  @hold([], 75)
  expect @visit.table.is_idle()
}

// Moves each of a pair by 2 mm a frame.
pub fn Gallery.pinch(edit self, from: Int, to: Int) {
  for step in 1..=(to - from).abs() / 2 { @frame(pair(F64(from + 2 * step * (to - from).sign()))) }
}

// Two fingers land 20 mm from the center, and then move outward.
pub fn Gallery.spread(edit self, steps: Int = 50) {
  @hold(pair(20.0))
  @pinch(20, 20 + 2 * steps)
}

fn Gallery.corners(self, photo: u32) -> List<Vector> {
  @outlines.filter(outline => outline.id == photo).flat_map(outline => copy outline.corners)
}

// In millimeters, as are the rest.
pub fn Gallery.size(self, photo: u32 = 1) -> F64 {
  corners = @corners(photo)
  var size = 0.0
  for one in corners {
    for other in corners { size = max(size, (one - other).length() / 10.0) }
  }

  size
}

// The outlines are rounded to 0.1 mm, which can change a distance by just under 0.15.
pub fn Gallery.has_size(self, size: F64, photo: u32 = 1) -> Bool {
  (@size(photo) - size).abs() < 0.15
}

pub fn Gallery.has_sides(self, width: F64, height: F64, outline: Int = 0) -> Bool {
  corners = @outlines[outline].corners
  sides = vec2((corners[1] - corners[0]).length(), (corners[2] - corners[1]).length()) / 10.0
  (sides - vec2(width, height)).length() < 0.15
}

pub fn Gallery.is_at(self, x: F64, y: F64) -> Bool {
  (mean_of(@corners(1)) / 10.0 - vec2(x, y)).length() < 0.06
}

pub fn Gallery.degrees(self) -> F64 {
  top = @outlines[0].corners[1] - @outlines[0].corners[0]
  top.y.atan2(top.x).to_degrees()
}
