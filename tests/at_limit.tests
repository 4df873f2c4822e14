// Size limits beside photographs that don't fit them, missed fingers and other gestures.

import gestures { Event, Motion, Point }
import random
import ../src/helpers { mm }
import ./helpers/contacts { mean_of, nearest_point, pair }
import ./helpers/visit { Visit, showing, with_limits }

test "a photograph that's too large isn't pulled back, and can only be shrunk" {
  var visit = with_limits(100, 150)
  visit.spread(20)
  expect visit.has_size(250.0)
  visit.pinch(60, 42)
  expect visit.has_size(187.5)
  visit.pinch(42, 60)
  expect visit.has_size(187.5)
}

test "one that's too small can only be stretched" {
  var visit = with_limits(350, 400)
  visit.hold(pair(90.0))
  visit.pinch(90, 46)
  expect visit.has_size(250.0)
  visit.pinch(46, 60)
  expect visit.has_size(300.0)
  visit.pinch(60, 50)
  expect visit.has_size(300.0)
}

test "a size that the caller changes in a pinch counts from that frame" {
  var visit = with_limits()
  visit.spread(15)
  for edit corner in visit.outlines[0].corners { corner = corner / 2.0 }
  visit.pinch(50, 74)
  expect visit.has_size(296.0)
}

test "outlines that have lost their corners have no size to squeeze" {
  var visit = with_limits()
  visit.spread(20)
  visit.outlines[0].corners.truncate(each(0, 1))
  visit.events.clear()
  visit.pinch(60, 50)
  visit.pinch(50, 56)
  expect visit.events.map(event => event.motion.scale) == List.filled(7, 1.0) + [56.0 / 54.0]
}

test "a finger that's missed while others push at a limit takes nothing back on its return" {
  var visit = with_limits(100, 260)
  thumb = [mm(0, 70)]
  visit.hold(pair(20.0) + thumb)
  for radius in 22..=60 by 2 { visit.frame(pair(F64(radius)) + thumb) }
  expect visit.has_size(260.0)
  before = visit.outlines[0].corners
  for radius in 62..=70 by 2 { visit.frame(pair(F64(radius))) }
  visit.frame(pair(70.0) + thumb)
  for at, corner in visit.outlines[0].corners { expect (corner - before[at]).length() < 1.5 }
}

test "nor does either of two fingers, and the picture keeps their slide" (missed: [Bool; 8]) {
  var visit = with_limits()
  visit.spread(20)
  for step in 1..=24 {
    contacts = pair(F64(60 + 2 * step), center: mm(0, 3 * step))
    is_missed = step % 3 != 0 and missed[step / 3]
    visit.frame(if is_missed { contacts[step / 3 % 2..][..1] } else { contacts })
  }

  expect visit.has_size(400.0) and visit.is_at(0.0, 72.0)
}

fn unscaled(event: Event) -> Event {
  Event { ..event, motion: Motion { ..event.motion, scale: 1.0 } }
}

// In millimeters, as is the size below.
fn span_of(places: [Point]) -> F64 {
  center = mean_of(places.map(place => place.vector()))
  (places.sum(place => (place.vector() - center).length_squared()) / F64(places.size)).sqrt() / 5.0
}

// The size that the library is shown, which decides whether it's over 1 mm past a limit.
fn rounded_size(take visit: Visit) -> F64 {
  for edit corner in visit.outlines[0].corners { corner = nearest_point(corner).vector() }
  visit.size()
}

// Two or three fingers land and then wander, far enough apart that it's plain which is which.
test "limits cut each scale as a plain model does, and change nothing else" (seed: u32) {
  var rng = random.new(seed)
  least = i32(rng.between(150, 300))
  greatest = least + i32(rng.between(1, 100))
  var limited = with_limits(least, greatest), free = showing(200, 150)
  var places = copy [mm(-90, -60), mm(90, -60), mm(0, 70)][..rng.between(2, 3)]
  var last_span = span_of(places), remembered = 0.0
  for _ in 0..100 {
    (size, earlier) = (limited.size(), free.events.size)
    shown = rounded_size(limited)
    way = if shown > F64(greatest + 1) { 1.0 } else if shown < F64(least - 1) { -1.0 } else { 0.0 }
    further = way * (span_of(places) - last_span)
    if way == 0.0 { remembered = 0.0 }
    taken_back = (-further).clamp(0.0, remembered)
    if free.story().contains("pinch") { remembered = (remembered + further).clamp(0.0, 8.0) }

    limited.frame(places)
    free.frame(places)
    expect limited.events.map(unscaled) == free.events.map(unscaled)

    var wanted = size * last_span / (last_span - way * taken_back)
    for event in free.events[earlier..] { wanted *= event.motion.scale }
    expected = wanted.clamp(min(F64(least), size), max(F64(greatest), size))
    expect limited.has_size(expected)
    last_span = span_of(places)
    for edit place in places {
      place = Point {
        x: place.x + i32(rng.between(-40, 40)),
        y: place.y + i32(rng.between(-40, 40)),
      }
    }
  }
}
