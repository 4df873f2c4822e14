// Three or more fingers that tremble don't turn the picture, though they change shape as they do.

import gestures { Point, Vector }
import random
import vectors { vec2 }
import ../src/helpers { mm }
import ./helpers/contacts { direction, grid, mean_of, nearest_point, trembling }
import ./helpers/visit { Visit, showing }

const tripod = [mm(0, 0), mm(20, 0), mm(10, 17)]

fn turned(places: [Point], pivot: Vector, degrees: F64) -> List<Point> {
  turn = vec2(degrees.to_radians().cos(), degrees.to_radians().sin())
  places.map(place => nearest_point(pivot + (place.vector() - pivot).rotate(turn)))
}

// Two of the tripod's fingers twitch by 1 mm, one after the other.
fn Visit.twitch(edit self) {
  for _ in 0..1000 {
    for (first, third) in [(1, 10), (1, 11), (0, 11), (0, 10)] {
      @frame([mm(first, 0), mm(20, 0), mm(third, 17)])
    }
  }
}

test "three fingers that twitch in turn begin nothing" {
  var visit = showing()
  visit.hold(tripod)
  visit.twitch()
  visit.finish()
  expect visit.events.is_empty()
}

test "nor do they turn a picture any further" {
  var visit = showing()
  pivot = mm(10, 6).vector()
  visit.hold(turned(tripod, pivot, -60.0))
  for degrees in -50..=0 by 10 { visit.frame(turned(tripod, pivot, F64(degrees))) }
  expect (visit.degrees() - 30.0).abs() < 0.5
  before = copy visit
  visit.twitch()
  visit.finish()
  expect visit.lies_as(before)
}

fn Visit.lies_as(self, other: Visit) -> Bool {
  (corners, others) = (@outlines[0].corners, other.outlines[0].corners)
  [0, 1, 2, 3].all(at => (corners[at] - others[at]).length() < 0.01)
}

// Three to eight fingers, which are never dense enough for cloth.
fn random_hand(edit rng: random.Rng) -> List<Point> {
  spots = grid(mm(-12, -48), columns: 2, rows: 5, apart_mm: 24)
  rng.sample(spots, Size(rng.between(3, 8)))
}

test "a hand that has trembled and come back leaves the picture just as it lay" (seed: u32) {
  var rng = random.new(seed), visit = showing()
  places = random_hand(edit rng)
  (pivot, first_scale) = (mean_of(places.map(place => place.vector())), each(1.0, 1.4))
  for left in reverse 0..=20 {
    scale = first_scale.pow(F64(left) / 20.0)
    spread = places.map(place => nearest_point(pivot + (place.vector() - pivot) * scale))
    visit.frame(turned(spread, pivot, 3.0 * F64(left)))
  }

  expect visit.story().contains("rotate began")
  before = copy visit
  for contacts in trembling(edit rng, places, 150) { visit.frame(contacts) }
  expect visit.story() == before.story() and visit.lies_as(before)
}

// Random jitter mostly cancels out. Going around the same few shapes is the quickest way to drift.
test "no tremble begins a rotation, however often it's repeated" (seed: u32) {
  var rng = random.new(seed), visit = showing()
  places = random_hand(edit rng)[..3].map(place => Point { x: place.x * 3 / 4, y: place.y / 2 })
  cycle = trembling(edit rng, places, 6)
  for _ in 0..60 {
    for contacts in cycle { visit.frame(contacts) }
  }

  expect visit.story() == ""
}

test "a hand that keeps its shape turns the picture as far as it turns, even if it's missed" (
  seed: u32,
) {
  var rng = random.new(seed), visit = showing()
  (places, pivot) = (random_hand(edit rng), direction(edit rng) * 200.0)
  step = F64(rng.between(1, 3)) * each(1.0, -1.0)
  for done in 0..=40 { visit.frame(turned(places, pivot, step * F64(done))) }
  visit.events.clear()
  for done in 41..=160 {
    contacts = turned(places, pivot, step * F64(done))
    visit.frame(contacts.filter(_ => done % 4 == 0 or done % 4 == 1 or rng.chance(0.8)))
  }

  degrees = visit.events.sum(event => event.motion.angle).to_degrees()
  expect visit.story() == "" and (degrees - 120.0 * step).abs() < 0.5
}

test "a finger that passes between two others, and turns the hand inside out, doesn't spin it" {
  var visit = showing()
  x = each(0, 1, -5)
  for y in reverse -52..=52 { visit.frame([mm(-30, 0), mm(30, 0), mm(x, y)]) }
  for degrees in 0..=30 by 3 {
    visit.frame(turned([mm(-30, 0), mm(30, 0), mm(x, -52)], vec2(0.0, 0.0), F64(degrees)))
  }

  expect visit.story().ends_with("rotate began") and 5.0 < visit.degrees() < 30.0
  expect visit.events.all(event => event.motion.angle.to_degrees().abs() < 3.2)
}
