// Three or more fingers that tremble don't turn the picture, though they change shape as they do.

import gestures { Point, Vector }
import vectors { vec2 }
import ../src/helpers { mm }
import ./sizing { Gallery, showing }
import ./visit { nearest_point }

const tripod = [mm(0, 0), mm(20, 0), mm(10, 17)]

fn turned(places: [Point], pivot: Vector, degrees: F64) -> List<Point> {
  turn = vec2(degrees.to_radians().cos(), degrees.to_radians().sin())
  places.map(place => nearest_point(pivot + (place.vector() - pivot).rotate(turn)))
}

// Two of the tripod's fingers twitch by 1 mm, one after the other.
fn Gallery.twitch(edit self) {
  for _ in 0..1000 {
    for (first, third) in [(1, 10), (1, 11), (0, 11), (0, 10)] {
      @frame([mm(first, 0), mm(20, 0), mm(third, 17)])
    }
  }
}

test "three fingers that twitch in turn begin nothing" {
  var gallery = showing()
  gallery.hold(tripod)
  gallery.twitch()
  gallery.finish()
  expect gallery.visit.events.is_empty()
}

test "nor do they turn a picture any further" {
  var gallery = showing()
  pivot = mm(10, 6).vector()
  gallery.hold(turned(tripod, pivot, -60.0))
  for degrees in -50..=0 by 10 { gallery.frame(turned(tripod, pivot, F64(degrees))) }
  expect (gallery.degrees() - 30.0).abs() < 0.5
  before = copy gallery
  gallery.twitch()
  gallery.finish()
  expect gallery.lies_as(before)
}

fn Gallery.lies_as(self, other: Gallery) -> Bool {
  (corners, others) = (@outlines[0].corners, other.outlines[0].corners)
  [0, 1, 2, 3].all(at => (corners[at] - others[at]).length() < 0.01)
}
