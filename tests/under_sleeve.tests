// A finger that may have slid under a sleeve throws nothing, since it may still be down.

import ../src/helpers { mm }
import ./sizing { Gallery, cuff, showing }
import ./throwing { dragged }

// A finger slides toward a cuff at an x of 395, as far as this.
fn sliding_to(end: Int) -> Gallery {
  var gallery = showing()
  expect gallery.visit.table.set_edges(mm(-1000, -600), mm(1000, 600))
  gallery.hold(cuff(395) + [mm(10, 0)])
  for x in 20..=end by 10 { gallery.frame(cuff(395) + [mm(x, 0)]) }
  gallery
}

test "a finger that slides under a sleeve while frames are dropped throws nothing" {
  var gallery = sliding_to(330)
  gallery.frame(cuff(395) + [mm(360, 0)], after_ms: 30)
  gallery.hold(cuff(395) + [mm(370, 0)], 31)
  gallery.hold(cuff(395), 20)
  gallery.finish()
  expect gallery.is_at(310.0, 0.0) and gallery.visit.story() == "{dragged}, 1 drag finished"
}

test "one that lifts short of it throws its photograph" {
  var gallery = sliding_to(300)
  gallery.hold(cuff(395), 20)
  gallery.finish()
  expect gallery.is_at(530.0, 0.0) and gallery.visit.story().ends_with("glide finished")
}
