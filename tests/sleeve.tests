import gestures { Point }
import ../src/helpers { mm }
import ./helpers/contacts { between, cuff }
import ./helpers/stories { dragged }
import ./helpers/visit { showing, two_squares }

// Eighteen contacts in 3 rows that are 12 mm apart. Which of them the sensor misses depends on the
// frame.
fn sleeve(x: Int, y: Int, frame: Int) -> List<Point> {
  var contacts = List<Point>()
  for at in 0..18 {
    if (at + frame) % 4 != 0 { contacts.push(mm(x + at / 3 * 12, y + at % 3 * 12)) }
  }

  contacts
}

test "a sleeve that sweeps across the photographs does nothing" {
  var visit = two_squares()
  speed = each(0, 3, 15)
  for frame in 0..60 { visit.frame(sleeve(100 + speed * frame, 100, frame)) }
  visit.wait(20)
  expect visit.events.is_empty() and visit.table.is_idle()
}

test "a sleeve that settles and leaves a thread at a time opens nothing" {
  var visit = two_squares()
  visit.hold([mm(100, 100)], 4)
  for frame in 0..30 { visit.frame(sleeve(100, 100, frame)) }
  visit.hold([mm(112, 100)], 40)
  visit.wait(8)
  visit.tap(136, 112)
  expect visit.story() == "1 tap began, 1 tap canceled"
}

test "the first threads of a sleeve don't nudge the photograph" {
  var visit = two_squares()
  visit.frame([mm(100, 100)])
  visit.frame([mm(112, 100)])
  visit.frame([mm(124, 112), mm(148, 100)])
  visit.frame([mm(100, 112), mm(136, 100), mm(160, 124)])
  for frame in 0..30 { visit.frame(sleeve(100, 100, frame)) }
  expect visit.story() == "1 tap began, 1 tap canceled"
}

test "a stray thread beside a sleeve opens nothing" {
  var visit = two_squares()
  for frame in 0..30 {
    visit.frame(sleeve(100, 100, frame) + if 5 <= frame < 10 { [mm(55, 112)][..] } else { [] })
  }

  expect visit.events.is_empty()
}

test "threads that flicker as a sleeve settles don't cost a tap far away" {
  var visit = two_squares()

  // They look like one finger that's heading for photograph 2.
  for x in [100, 124, 148] { visit.frame([mm(x, 112)]) }
  for frame in 0..15 { visit.frame(sleeve(100, 100, frame)) }
  for frame in 0..5 { visit.frame(sleeve(100, 100, frame) + [mm(420, 112)]) }
  visit.lift()
  expect visit.opened() == [2]
}

test "a young drag that's lost beside a sleeve doesn't open where it's found" {
  var visit = two_squares()
  for frame in 0..10 {
    visit.frame(sleeve(200, 150, frame) + [mm(56 + 16 * frame, 100)])
  }

  for frame in 0..15 { visit.frame(sleeve(200, 150, frame)) }
  visit.tap(420, 100)
  expect visit.opened().is_empty()
}

test "a photograph can be tapped and dragged while a sleeve lies on its far side" {
  var visit = two_squares()
  for frame in 0..5 { visit.frame(sleeve(10, 260, frame) + [mm(100, 100)]) }
  for frame in 0..5 { visit.frame(sleeve(10, 260, frame)) }
  for step in 0..=20 {
    visit.frame(sleeve(10, 260, step) + [between(mm(100, 100), mm(180, 100), step)])
  }

  expect visit.opened() == [1]
  expect visit.has_carried(mm(112, 100), mm(180, 100))
}

test "a drag that runs under a sleeve is canceled" {
  var visit = two_squares()
  for frame in 0..60 {
    visit.frame(sleeve(200, 100, frame) + [mm(50 + 5 * frame, 110)])
  }

  visit.wait(20)
  expect visit.story() == "{dragged}, 1 drag canceled"
}

test "five bunched fingers are a hand" {
  var visit = two_squares()
  for x in 100..=180 by 4 {
    visit.frame([mm(x, 100), mm(x + 14, 100), mm(x - 14, 100), mm(x, 114), mm(x, 86)])
  }

  visit.lift()
  expect visit.story() == "1 drag began, 1 drag finished"
}

test "the place where a sleeve lay works again a quarter of a second later" {
  var visit = two_squares()
  for frame in 0..30 { visit.frame(sleeve(100, 100, frame)) }
  visit.wait(16)
  visit.tap(112, 112)
  expect visit.opened() == [1]
}

// Six contacts, which are all within 30 mm of the one at (100, 100) and of no other.
fn sparsest_sleeve() -> List<Point> {
  [mm(100, 100), mm(100, 70), mm(100, 130), mm(70, 100), mm(76, 82), mm(76, 118)]
}

fn right_of_its_middle(tenths: Int) -> Point { Point { x: i32(1000 + tenths), y: 1000 } }

test "a tap 60 mm from a sleeve's dense part is refused, and one just beyond opens" {
  tenths = each(600, 601)
  var visit = two_squares()
  visit.hold(sparsest_sleeve(), 20)
  visit.hold(sparsest_sleeve() + [right_of_its_middle(tenths)], 5)
  visit.hold(sparsest_sleeve(), 5)
  expect visit.story() == if tenths == 600 { "" } else { "1 tap began, 1 tap finished" }
}

test "a drag goes on to within 40 mm of a sleeve's dense part" {
  tenths = each(400, 401)
  var visit = two_squares()
  for left in reverse 0..30 {
    visit.frame(sparsest_sleeve() + [right_of_its_middle(tenths + 40 * left)])
  }

  visit.hold(sparsest_sleeve() + [right_of_its_middle(tenths)], 10)
  expect visit.story().ends_with(if tenths == 400 { "drag canceled" } else { "drag began" })
}

test "a drag that lifts within 60 mm of a sleeve is canceled, and one just beyond finishes" {
  tenths = each(600, 601)
  var visit = two_squares()
  for left in reverse 0..30 {
    visit.frame(sparsest_sleeve() + [right_of_its_middle(tenths + 40 * left)])
  }

  visit.hold(sparsest_sleeve(), 5)
  expect visit.story().ends_with(if tenths == 600 { "drag canceled" } else { "drag finished" })
}

test "six fingers that aren't all within 30 mm of one of them can drag" {
  var hands = sparsest_sleeve(), visit = two_squares()
  hands[1].y -= 1
  for step in 0..20 {
    visit.frame(hands.map(point => Point { ..point, x: point.x + i32(40 * step) }))
  }

  visit.lift()
  expect visit.story() == "1 drag began, 1 drag finished"
}

test "the place where a sleeve lay is refused for 250 ms, and no longer" {
  ms = each(u32(249), 250)
  var visit = two_squares()
  visit.hold(sparsest_sleeve(), 20)
  visit.frame([], ms)
  visit.tap(100, 100)
  expect visit.opened().size == if ms == 250 { 1 } else { 0 }
}

test "a child who keeps tapping there keeps it dead, until she pauses for 250 ms" {
  pause = each(24, 25)
  var visit = showing()
  visit.hold(cuff(0), 30)
  for frames in List.filled(10, 10) + [pause] {
    visit.wait(frames)
    visit.hold([mm(0, 0)], 10)
  }

  visit.finish()
  expect if pause == 24 { visit.events.is_empty() } else { visit.opened() == [1] }
}
