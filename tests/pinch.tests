import gestures { Kind, Point, Vector }
import random
import ../src/helpers { mm }
import ./helpers/contacts { mean_of, pair }
import ./helpers/stories { dragged }
import ./helpers/visit { Visit, one_square, two_squares }

// The middle of photograph 1.
const center = mm(150, 150)

test "spreading two fingers scales the picture, from where the pinch was recognized" {
  var visit = two_squares()
  for radius in 25..=90 { visit.frame(pair(F64(radius), center: center)) }
  visit.lift()
  expect visit.story() == "1 pinch began, 1 pinch finished"
  expect visit.has_carried(mm(150, 180), mm(150, 240))
}

test "closing two fingers shrinks the picture, and turning them back turns it back" {
  var visit = two_squares()
  for radius in reverse 45..=95 { visit.frame(pair(F64(radius), center: center)) }
  visit.lift()
  for degrees in reverse -18..=3 { visit.frame(pair(50.0, F64(5 * degrees), center)) }
  expect visit.story() == "1 pinch began, 1 pinch finished, 1 rotate began"
  expect visit.has_carried(mm(250, 150), mm(150, 100))
}

test "turning two fingers turns the picture, past a half turn" {
  var visit = two_squares()
  for degrees in -15..=270 by 5 { visit.frame(pair(50.0, F64(degrees), center)) }
  visit.lift()
  expect visit.story() == "1 rotate began, 1 rotate finished"
  expect visit.has_carried(mm(250, 150), mm(150, 50))
}

test "a small turn in a pinch, or a wide one between close fingers, isn't a rotation" {
  var visit = two_squares()
  for step in 0..=11 { visit.frame(pair(F64(40 + 5 * step), F64(step), center)) }
  visit.lift()
  for degrees in 0..=25 { visit.frame(pair(10.0, F64(degrees), center)) }
  expect visit.story() == "1 pinch began, 1 pinch finished"
}

// Has both gestures under way, with the fingers at (150, 100) and (150, 200).
fn pinching_and_rotating() -> Visit {
  var visit = two_squares()
  for step in 0..=30 {
    visit.frame(pair(F64(min(20 + 2 * step, 50)), F64(3 * step), center))
  }

  expect visit.story() == "1 pinch began, 1 rotate began"
  visit.events.clear()
  visit
}

test "a pinch and a rotation together keep the picture under both fingers" (missed: [Bool; 8]) {
  var visit = pinching_and_rotating()
  for step in 1..=24 {
    contacts = [mm(150 + step, 100 - 2 * step), mm(150 + 4 * step, 200 + step)]

    // The sensor may miss either finger, for two frames at a time.
    is_missed = step % 3 != 0 and missed[step / 3]
    visit.frame(if is_missed { contacts[step / 3 % 2..][..1] } else { contacts })
  }

  expect visit.story() == ""
  expect visit.has_carried(mm(150, 100), mm(174, 52))
  expect visit.has_carried(mm(150, 200), mm(246, 224))
}

test "a second finger turns a drag into a pinch without a jump" {
  var visit = two_squares()
  visit.slide(mm(200, 150), mm(120, 150))
  visit.events.clear()

  // The landing adds nothing to the first finger's own step.
  visit.frame([mm(250, 150), mm(118, 150)])
  expect visit.has_carried(mm(0, 0), mm(-2, 0))

  // After that, no spot between the fingers outruns them.
  var last = visit.spot(mm(130, 150))
  for step in 1..=20 {
    visit.frame([mm(118 - 2 * step, 150), mm(250 + step, 150)])
    spot = visit.spot(mm(130, 150))
    expect 0.0 < (spot - last).length() <= 20.0
    last = spot
  }

  expect visit.story() == "1 drag finished, 1 pinch began"
}

test "a finger that comes and goes during a drag doesn't disturb it" {
  var visit = two_squares()
  for x in 100..=260 by 4 {
    if 140 <= x <= 180 { visit.frame([mm(x, 100), mm(x, 250)]) } else { visit.frame([mm(x, 100)]) }
  }

  expect visit.story() == dragged
  expect visit.has_carried(mm(112, 100), mm(260, 100))
}

test "a third finger lands and lifts without moving the picture" {
  var visit = pinching_and_rotating()
  visit.hold([mm(150, 100), mm(20, 20), mm(150, 200)], 5)
  visit.hold([mm(150, 100), mm(150, 200)], 10)
  expect visit.events.is_empty()
}

test "a third finger that's missed while the picture grows doesn't move it on its return" {
  var visit = pinching_and_rotating()
  visit.hold([mm(150, 100), mm(200, 150), mm(150, 200)], 5)
  visit.frame([mm(150, 90), mm(150, 210)])
  visit.frame([mm(150, 90), mm(210, 150), mm(150, 210)])
  expect visit.has_carried(mm(150, 100), mm(150, 90))
  expect visit.has_carried(mm(200, 150), mm(210, 150))
}

test "a pinch and a rotation are canceled if a sleeve covers one finger" {
  var visit = pinching_and_rotating()
  visit.hold([mm(150, 100)] + List.filled_by(6, at => mm(140 + 4 * at, 200)), 6)
  expect visit.story() == "1 pinch canceled, 1 rotate canceled"
}

test "the finger that's left after a pinch can drag, but can't tap" {
  var visit = pinching_and_rotating()
  visit.hold([mm(150, 100)], 6)
  expect visit.story() == "1 pinch finished, 1 rotate finished"
  visit.slide(mm(150, 100), mm(230, 100))
  visit.lift()
  expect visit.story() == "1 pinch finished, 1 rotate finished, 1 drag began, 1 drag finished"
  expect visit.has_carried(mm(158, 100), mm(230, 100))
}

test "an outage cancels both gestures, once" {
  var visit = pinching_and_rotating()
  visit.frame([mm(150, 100), mm(150, 200)], each(u32(251), u32.max_value()))
  visit.cancel_all()
  expect visit.story() == "1 pinch canceled, 1 rotate canceled"
}

fn Visit.is_under_way(self, kind: Kind) -> Bool {
  @events.last_where(event => event.kind == kind) is some(last) and last.phase is :began | :moved
}

// Three fingers wander, land and lift. They stay far enough apart that it's plain which is which.
test "in every frame, the picture keeps up with the fingers that stayed down" (seed: u32) {
  var rng = random.new(seed), visit = one_square(1800)
  var places = [mm(-300, 0), mm(300, 0), mm(0, 400)], frames_away = [0, rng.below(30), 30]
  var was_down = [false; 3]
  for _ in 0..80 {
    var contacts = List<Point>(), starts = List<Point>(), ends = List<Vector>()
    for at, edit place in places {
      start = place
      place = Point {
        x: place.x + i32(rng.between(-50, 50)),
        y: place.y + i32(rng.between(-50, 50)),
      }

      frames_away[at] = if rng.chance(0.02) {
        rng.between(6, 20)
      } else {
        max(frames_away[at] - 1, 0)
      }

      is_down = frames_away[at] == 0
      if is_down { contacts.push(place) }
      if is_down and was_down[at] {
        starts.push(start)
        ends.push(place.vector())
      }

      was_down[at] = is_down
    }

    (is_pinched, is_rotated) = (visit.is_under_way(:pinch), visit.is_under_way(:rotate))
    is_moving = is_pinched or is_rotated or visit.is_under_way(:drag)
    earlier = visit.events.size
    visit.frame(contacts)
    this_frame = Visit { ..two_squares(), events: copy visit.events[earlier..] }
    spots = starts.map(start => this_frame.spot(start))
    if not is_moving or starts.is_empty() {
      expect this_frame.has_carried(mm(1, 2), mm(1, 2))
        and this_frame.has_carried(mm(9, 0), mm(9, 0))
      continue
    }

    expect (mean_of(spots) - mean_of(ends)).length() < 1e-6
    if starts is [one, other] {
      (before, after, shown) =
        (other.vector() - one.vector(), ends[1] - ends[0], spots[1] - spots[0])
      expect shown.length().is_near((if is_pinched { after } else { before }).length(), 1e-6)
      heading = if is_rotated { after } else { before }
      expect heading.cross(shown).atan2(heading.dot(shown)).abs() < 1e-9
    }
  }
}
