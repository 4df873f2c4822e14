// A sleeve whose cuff is pressed down, and whose thin end touches too lightly to be dense.

import gestures { Point }
import random
import ../src/helpers { mm, square }
import ./helpers/contacts { cuff, grid, nudged, pair }
import ./helpers/stories { one_drag }
import ./helpers/visit { Visit, one_square, showing, two_squares }

// Whether the photograph has slid this many millimeters in y, with no change of size or angle.
fn Visit.has_slid(self, y: Int) -> Bool {
  square(-400, -400, 800).all(corner => @has_carried(corner, nudged(corner, 0, 10 * y)))
}

fn row(xs: [Int], y: Int = 0) -> List<Point> { xs.map(x => mm(x, y)) }
fn dense_end(y: Int = 0) -> List<Point> { grid(mm(0, y), columns: 4, rows: 2) }
fn thin_end(y: Int = 0) -> List<Point> { row([55, 80, 105, 130], y) }
fn sleeve(y: Int = 0) -> List<Point> { dense_end(y) + thin_end(y) }

test "a sliding sleeve's thin end drags nothing" {
  var visit = one_square(800)
  for frame in 0..=60 { visit.frame(sleeve(frame)) }
  visit.finish()
  expect visit.events.is_empty()
}

test "a thin end that stretches pinches nothing" {
  var visit = one_square(800)
  for frame in 0..=20 {
    visit.frame(dense_end() + row([55, 80, 105, min(130 + frame, 144)]))
  }

  visit.finish()
  expect visit.events.is_empty()
}

fn touch_beyond_a_short_sleeve(x: Int) -> Visit {
  var visit = one_square(800)
  short_sleeve = dense_end() + row([55, 80])
  visit.hold(short_sleeve, 30)
  visit.hold(short_sleeve + [mm(x, 0)], 6)
  visit.hold(short_sleeve, 24)
  visit.finish()
  visit
}

test "a brief touch up to 40 mm from the thin end opens nothing" {
  expect touch_beyond_a_short_sleeve(each(105, 120)).events.is_empty()
}

test "a brief touch 41 mm from the thin end is a tap" {
  expect touch_beyond_a_short_sleeve(121).story() == "1 tap began, 1 tap finished"
}

test "a drag carries on past the thin end" {
  var visit = one_square(800)
  visit.hold(sleeve(), 30)
  for y in -100..=80 by 2 { visit.frame(sleeve() + [mm(160, y)]) }
  visit.finish()
  expect visit.story() == one_drag
  expect visit.has_slid(172)
}

// A drag that has reached (160, 0), beside the thin end.
fn passing_the_thin_end() -> Visit {
  var visit = one_square(800)
  for y in -100..=0 by 2 { visit.frame(sleeve() + [mm(160, y)]) }
  visit.events.clear()
  visit
}

test "a thread doesn't take over a drag that has just swerved clear of the thin end" {
  var visit = passing_the_thin_end()
  visit.frame(sleeve() + [mm(180, 2)])
  for y in 4..=40 by 2 { visit.frame(sleeve() + [mm(160, 4), mm(180, y)]) }
  expect visit.story() == "" and visit.has_carried(mm(160, 0), mm(180, 40))
}

test "nor does one that shows just as the drag is missed" {
  var visit = passing_the_thin_end()
  visit.frame(sleeve() + [mm(145, 2)])
  for y in 4..=40 by 2 { visit.frame(sleeve() + [mm(145, 2), mm(160, y)]) }
  expect visit.story() == "" and visit.has_slid(40)
}

test "a thin end with no cuff is a hand" {
  var visit = one_square(800)
  for frame in 0..=60 { visit.frame(thin_end(frame)) }
  visit.finish()
  expect visit.story() == "1 drag began, 1 drag finished"
  expect visit.has_slid(53)
}

test "the place where a thin end lay can be tapped once it has lifted" {
  var visit = one_square(800)
  visit.hold(sleeve(), 20)
  visit.wait(34)
  visit.hold([mm(130, 0)], 6)
  visit.finish()
  expect visit.story() == "1 tap began, 1 tap finished"
}

// Each thread is up to 40 mm from an earlier part of the sleeve, so it may branch and double back.
fn grow_sleeve(edit rng: random.Rng) -> List<Point> {
  var contacts = dense_end()
  size = rng.between(10, 40)
  while contacts.size < size {
    from = contacts[contacts.size - 1 - rng.below(3)]
    thread = nudged(from, rng.between(-200, 400), rng.between(-400, 400))
    if thread.is_within(400, from) { contacts.push(thread) }
  }

  contacts
}

test "no sleeve that's joined from the start opens or moves a photograph" (seed: u32) {
  var rng = random.new(seed), visit = one_square(800)
  whole = grow_sleeve(edit rng)
  (dx, dy) = (rng.between(-30, 30), rng.between(-30, 30))
  var touching = whole.size
  for frame in 0..50 {
    // The far end lifts and settles again, so whatever touches is joined.
    if rng.chance(0.2) { touching = rng.between(dense_end().size, whole.size) }
    var contacts = whole[..touching].map(point => nudged(point, dx * frame, dy * frame))
    rng.shuffle(edit contacts)
    visit.frame(contacts)
  }

  visit.finish()
  expect visit.story() == ""
}

// The finger is first joined in the frame where the sleeve lands.
fn press_as_a_sleeve_lands(age_ms: u32) -> Visit {
  var visit = one_square(800)
  visit.frame([mm(160, 0)])
  visit.frame([mm(160, 0)], after_ms: 200)
  visit.frame(sleeve() + [mm(160, 0)], after_ms: age_ms - 200)
  visit.hold(sleeve(), 10)
  visit.finish()
  visit
}

test "a press that's joined at 249 ms is canceled, and one that's joined at 250 ms opens" {
  expect press_as_a_sleeve_lands(249).story() == "1 tap began, 1 tap canceled"
  expect press_as_a_sleeve_lands(250).story() == "1 tap began, 1 tap finished"
}

test "a pinch is canceled if the thin end reaches a finger that's under 250 ms old" {
  (rest, ending) = each((0, "canceled"), (20, "finished"))
  var visit = showing()
  visit.spread(5)
  visit.hold(pair(30.0), rest)
  visit.hold(pair(30.0) + cuff(130) + row([95, 65]), 10)
  visit.finish()
  expect visit.story() == "1 pinch began, 1 pinch {ending}" and visit.has_size(443.3)
}

test "a drag that lifts beside the thin end finishes" {
  var visit = one_square(800)
  for y in -100..=0 by 2 { visit.frame(sleeve() + [mm(160, y)]) }
  visit.hold(sleeve(), 10)
  expect visit.story() == one_drag
}

test "a thin end that outlasts its cuff still moves nothing" {
  var visit = one_square(800)
  visit.frame(sleeve())
  for frame in 0..=60 { visit.frame(thin_end(frame)) }
  visit.finish()
  expect visit.events.is_empty()
}

test "a thread that has just lifted doesn't cost a tap beyond it" {
  var visit = one_square(800)
  visit.hold(sleeve(), 10)
  visit.hold(dense_end(), 6)
  visit.hold(dense_end() + [mm(170, 0)], 6)
  visit.finish()
  expect visit.story() == "1 tap began, 1 tap finished"
}

test "a thread that flickers along the thin end doesn't cost a tap far beyond it" {
  var visit = one_square(800)
  rest = dense_end() + row([55, 80]) + row([70, 100, 130], 30)
  for x in [105, 129, 153] { visit.frame(rest + [mm(x, 0)]) }
  visit.hold(rest, 10)
  visit.hold(rest + [mm(330, 0)], 6)
  visit.finish()
  expect visit.story() == "1 tap began, 1 tap finished"
}

// Two of the cuff's contacts are 4 mm apart, and a thread that follows is within 40 mm of only one.
fn lean_and_leave_threads(close_pair: [Int]) -> Text {
  var visit = one_square(800)
  visit.frame(row([0, 10, 20]) + row([0, 10, 20, 30], 10) + row(close_pair))
  visit.hold(row([73, 110]), 6)
  visit.finish()
  visit.story()
}

test "the order of the cuff's contacts doesn't decide what's joined to it" {
  expect lean_and_leave_threads([30, 34]) == lean_and_leave_threads([34, 30])
}

// The contacts are on a coarse grid, so that a finger often has two equally good ones to follow.
test "the order of a frame's contacts makes no difference to the events" (seed: u32) {
  var rng = random.new(seed), visit = two_squares(), shuffled = two_squares()
  cloth = List.filled_by(12, _ => mm(rng.between(230, 270), rng.between(20, 40)))
  for _ in 0..30 {
    var contacts = cloth.filter(_ => rng.chance(0.5))
    for _ in 0..8 {
      contacts.push(mm(rng.between(10, 45) * 10, rng.between(0, 6) * 10))
    }

    visit.frame(contacts)
    rng.shuffle(edit contacts)
    shuffled.frame(contacts)
  }

  visit.finish()
  shuffled.finish()
  expect visit.story() == shuffled.story()
  expect visit.events == shuffled.events
}
