// Fingers that tremble don't pull back a photograph that's past a size limit.

import gestures { Point }
import ./sizing { Gallery, pair, showing }

// The limits are 100 and 400, and the photograph's sides are as 4 to 3.
fn of_size(size: Int) -> Gallery {
  var gallery = showing(size * 4 / 5, size * 3 / 5)
  expect gallery.set_limits(100, 400)
  gallery
}

// Two fingers, each this many tenths of a millimeter from (0, 0).
fn fine_pair(radius: i32) -> [Point; 2] { [Point { x: -radius, y: 0 }, Point { x: radius, y: 0 }] }

test "a pinch that only trembles leaves a photograph too large, or too small" {
  (size, from, to, twitch) = each((800, 40, 50, i32(495)), (50, 18, 10, i32(105)))
  var gallery = of_size(size)
  gallery.hold(pair(from))
  gallery.pinch(from, to)
  for _ in 0..100 {
    gallery.frame(fine_pair(twitch))
    gallery.frame(pair(to))
  }

  gallery.finish()
  expect gallery.has_size(F64(size))
}

test "the fingers take back 8 mm of what was cut, and then the picture follows them" {
  var gallery = of_size(800)
  gallery.hold(pair(40))
  gallery.pinch(40, 60)
  gallery.pinch(60, 56)
  expect gallery.has_size(800.0)
  gallery.pinch(56, 54)
  expect gallery.has_size(771.4)
  gallery.pinch(54, 42)
  expect gallery.has_size(600.0)
  gallery.pinch(42, 50)
  gallery.finish()
  expect gallery.has_size(600.0)
}
