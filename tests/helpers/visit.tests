// A table for tests to touch, which keeps the events that it's sent.

import gestures { Event, Photo, Point, Table, Vector }
import ../../src/helpers { mm, square }
import ./contacts { between }

pub data Visit {
  table: Table = Table.new(),
  time_ms: u32 = 0,
  // Photographs 1 and 2 are 300 mm squares, at x = 0 and x = 400.
  outlines: List<[Point; 4]> = [square(0, 0, 300), square(400, 0, 300)],
  photo_ids: List<u32> = [1, 2],
  events: List<Event> = [],
}

// Photographs 1 and 2 are 200 mm wide and 150 high, and centered on (0, 0) and (210, 0).
pub fn side_by_side() -> Visit {
  Visit {
    outlines: [0, 210].map(x => {
      [mm(x - 100, -75), mm(x + 100, -75), mm(x + 100, 75), mm(x - 100, 75)]
    }),
  }
}

pub fn Visit.frame(edit self, contacts: [Point], after_ms: u32 = 16) {
  photos = @photo_ids.map(id => Photo { id, outline: @outlines[id - 1] })
  @time_ms = @time_ms +% after_ms
  @table.frame(@time_ms, contacts, photos, event => @events.push(event))
}

pub fn Visit.hold(edit self, contacts: [Point], frames: Int) {
  for _ in 0..frames { @frame(contacts) }
}

pub fn Visit.lift(edit self) { @hold([], 5) }

pub fn Visit.tap(edit self, x: Int, y: Int) {
  @hold([mm(x, y)], 5)
  @lift()
}

pub fn Visit.cancel_all(edit self) { @table.cancel_all(event => @events.push(event)) }

// The beginnings and endings so far, as in "1 tap began, 1 tap finished".
pub fn Visit.story(self) -> Text {
  changes = @events.filter(event => event.phase is not :moved)
  changes.map(event => "{event.photo} {event.kind.name} {event.phase.name}").join(", ")
}

pub fn Visit.opened(self) -> List<u32> {
  @events.filter(event => event.kind is :tap and event.phase is :finished).map(event => event.photo)
}

// Moves one finger in a straight line, in 20 steps.
pub fn Visit.slide(edit self, from: Point, to: Point) {
  for step in 0..=20 { @frame([between(from, to, step)]) }
}

// Where the events so far have taken a spot on photograph 1.
pub fn Visit.spot(self, start: Point) -> Vector {
  var spot = start.vector()
  for event in @events {
    if event.photo == 1 { spot = event.motion.apply(spot) }
  }

  spot
}

pub fn is_at(spot: Vector, point: Point) -> Bool { (spot - point.vector()).length() < 1e-6 }
