import random
import ./helpers { mm, square }

// Photograph 1 is left of x = 0, and photograph 2 is right of it. Neither has any gesture.
fn Tracking.see(edit self, contacts: [Point], elapsed: Interval = 16) {
  (left, right) = (square(-1000, -500, 1000), square(0, -500, 1000))
  photos = [Photo { id: 1, outline: left }, Photo { id: 2, outline: right }]
  @advance(contacts, Surface { edges: none, size_limits: none, photos }, Grips(), elapsed)
}

fn Tracking.positions(self) -> List<Point> { @fingers.map(finger => finger.position) }

test "fingers are followed whatever order their contacts come in" {
  var tracking = Tracking {}
  tracking.see([mm(-50, 0), mm(50, 0)])
  tracking.see([mm(55, 0), mm(-45, 0)])
  expect tracking.positions() == [mm(-45, 0), mm(55, 0)]
}

test "fingers that pass each other keep their photographs" {
  (step, gap) = (each(3, 8, 20), each(0, 4, 12))
  var tracking = Tracking {}
  for frame in -10..=10 {
    // They meet between two frames, so each is then nearest to where the other was.
    x = frame * step - step / 2
    tracking.see([mm(-x, gap), mm(x, 0)].sorted_by(point => point.x))
  }

  expect tracking.fingers.map(finger => (finger.photo else 0, finger.position.x > 0))
    == [(1, true), (2, false)]
}

test "fingers that the sensor merges for a moment come apart again" {
  var tracking = Tracking {}
  for x in -60..=60 by 4 {
    if x.abs() <= 4 { tracking.see([mm(0, 0)]) } else { tracking.see([mm(x, 2), mm(-x, -2)]) }
  }

  expect tracking.positions() == [mm(60, 2), mm(-60, -2)]
}

test "a fast finger is found after dropped frames, whether it went on or stopped" {
  end = each(mm(360, 0), mm(160, 0))
  var tracking = Tracking {}
  for x in 0..=160 by 16 { tracking.see([mm(x, 0)]) }
  tracking.see([end], 200)
  expect tracking.positions() == [end]
}

test "a finger has lifted after 80 ms unseen, and is forgotten a frame later" {
  var tracking = Tracking {}
  tracking.see([mm(10, 0)])
  tracking.see([], 40)
  tracking.see([], 39)
  expect tracking.fingers[0].presence == :missing
  tracking.see([], 1)
  expect tracking.fingers[0].presence == :lifted
  tracking.see([])
  expect tracking.fingers.is_empty()
}

test "a single frame without a finger doesn't lift it" {
  var tracking = Tracking {}
  tracking.see([mm(10, 0)])
  tracking.see([], 200)
  expect tracking.fingers[0].presence == :missing
}

test "a contact that's out of reach is a new finger" {
  var tracking = Tracking {}
  tracking.see([mm(10, 0)])
  tracking.see([mm(39, 0)])
  expect tracking.fingers.map(finger => finger.presence) == [:missing, :landed]
}

test "a finger's reach is 20 mm, and half a millimeter more for each millisecond" {
  ((elapsed, reach), beyond) = (each((2, 210), (100, 700)), each(0, 1))
  var tracking = Tracking {}
  tracking.see([mm(0, 0)])
  tracking.see([Point { x: i32(reach + beyond), y: 0 }], elapsed)
  expect tracking.fingers.size == 1 + beyond
}

test "a finger's speed isn't thrown by a frame that missed it, or by one of jitter" {
  var tracking = Tracking {}
  for x in 0..=160 by 8 { tracking.see([mm(x, 0)]) }
  for _ in 0..3 { tracking.see([]) }
  tracking.see([mm(192, 0)])
  expect (tracking.fingers[0].course().expected_travel(16) - mm(8, 0).vector()).length() < 1.0
  tracking.see([mm(194, 1)], 4)
  expect (tracking.fingers[0].course().expected_travel(16) - mm(8, 0).vector()).length() < 10.0
}

test "a still finger stays put when one neighbor lifts and another lands" {
  var tracking = Tracking {}
  tracking.see([mm(0, 0), mm(18, 0)])
  tracking.see([mm(18, 0)])
  tracking.see([mm(18, 0), mm(36, 0)])
  expect tracking.positions() == [mm(0, 0), mm(18, 0), mm(36, 0)]
}

test "each contact but cloth belongs to exactly one finger" (
  frames: List<(List<(i8, i8)>, Interval)>,
) {
  var tracking = Tracking {}
  for (places, elapsed) in frames {
    contacts = places.map(((x, y)) => mm(x, y))
    tracking.see(contacts, elapsed)
    seen = tracking.fingers.filter(finger => finger.presence is :landed | :followed(_))
    expect seen.map(finger => (finger.position.x, finger.position.y)).sorted()
      == contacts
        .filter(contact => not tracking.sleeves.covers(contact))
        .map(contact => (contact.x, contact.y))
        .sorted()
  }
}

// A slow model of which contacts are joined to a sleeve. No chain has more steps than there are
// contacts.
fn Tracking.model_joined(self, contacts: [Point]) -> List<Point> {
  var joined = contacts.filter(contact => @sleeves.covers(contact))
  for _ in contacts {
    joined = contacts.filter(contact => joined.any(link => {
      (link.x - contact.x).pow(2) + (link.y - contact.y).pow(2) <= 400 * 400
    }))
  }

  joined
}

// Contacts come and go on a 10 mm grid, where steps of exactly 40 mm are common, and so does a
// cuff.
fn invent_frames(edit rng: random.Rng) -> List<List<Point>> {
  cuff = List.filled_by(6, at => mm(at % 3 * 10, at / 3 * 10))
  var spots = List.filled_by(16, _ => mm(rng.between(3, 24) * 10, rng.between(-4, 4) * 10))
  var is_leaning = rng.chance(0.5), frames = List<List<Point>>()
  for _ in 0..40 {
    if rng.chance(0.1) { is_leaning = not is_leaning }
    spots[rng.below(spots.size)] = mm(rng.between(3, 24) * 10, rng.between(-4, 4) * 10)
    var contacts = spots.filter(_ => rng.chance(0.8))
    if is_leaning { contacts.extend(cuff) }
    rng.shuffle(edit contacts)
    frames.push(contacts)
  }

  frames
}

data ModelFinger { landed_ms: Int, seen_ms: Int, has_photo: Bool }

test "only a finger under 250 ms old loses its photograph to a sleeve" (seed: u32) {
  var rng = random.new(seed), tracking = Tracking {}, model = List<ModelFinger>()
  for frame, contacts in invent_frames(edit rng) {
    now = frame * 25
    tracking.see(contacts, 25)
    joined = tracking.model_joined(contacts)
    model.grow_to(tracking.fingers.size, ModelFinger {
      landed_ms: now,
      seen_ms: now,
      has_photo: true,
    })

    var still_down = List<ModelFinger>()
    for at, finger in tracking.fingers {
      var expected = model[at]
      is_seen = finger.presence is :landed | :followed(_)
      if is_seen { expected.seen_ms = now }
      is_joined = is_seen and joined.has(finger.position)
      is_young = expected.seen_ms - expected.landed_ms < 250
      if is_young and (is_joined or tracking.sleeves.is_near(finger.position)) {
        expected.has_photo = false
      }

      expect (finger.photo is not none) == expected.has_photo
      if finger.is_down() { still_down.push(expected) }
    }

    model = still_down
  }
}
