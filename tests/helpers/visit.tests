// The table that every test here touches. It stands in for the firmware: it sends frames, keeps the
// events, and moves the photographs as they say. Plain numbers are in millimeters.

import gestures { Event, Photo, Point, Table, Vector }
import vectors { vec2 }
import ../../src/helpers { mm }
import ./contacts { between, mean_of, nearest_point, pair }

pub data Outline { id: u32, corners: List<Vector> }

pub fn rectangle(id: u32, left: Int, top: Int, right: Int, bottom: Int) -> Outline {
  corners = [mm(left, top), mm(right, top), mm(right, bottom), mm(left, bottom)]
  Outline { id, corners: corners.map(corner => corner.vector()) }
}

pub fn centered(id: u32, width: Int, height: Int, x: Int = 0, y: Int = 0) -> Outline {
  rectangle(id, x - width / 2, y - height / 2, x + width / 2, y + height / 2)
}

pub data Visit {
  table: Table = Table.new(),
  time_ms: u32 = 0,
  frame_ms: u32,
  outlines: List<Outline>,
  // The photographs that are on the table, from the bottom up.
  stack: List<u32>,
  // Whether the outlines stay put whatever the events say, so that a test knows what it's touching.
  is_pinned: Bool = false,
  events: List<Event> = [],
}

// Setting a table up

// Photograph 1 starts centered on (0, 0), and frames are 10 ms apart.
pub fn showing(width: Int = 300, height: Int = 240) -> Visit {
  Visit { frame_ms: 10, outlines: [centered(1, width, height)], stack: [1] }
}

// The photograph is 200 by 150, so its size is 250.
pub fn with_limits(least: i32 = 100, greatest: i32 = 400) -> Visit {
  var visit = showing(200, 150)
  expect visit.set_limits(least, greatest)
  visit
}

// The photograph is 200 by 150.
pub fn with_edges(least: Point = mm(-2000, -500), greatest: Point = mm(2000, 500)) -> Visit {
  var visit = showing(200, 150)
  expect visit.table.set_edges(least, greatest)
  visit
}

// The photograph is 300 by 240, and the edges are at ±1000 by ±600.
pub fn large_with_edges() -> Visit {
  var visit = showing()
  expect visit.table.set_edges(mm(-1000, -600), mm(1000, 600))
  visit
}

// The outlines are from the bottom up, and frames are 16 ms apart.
pub fn pinned(outlines: [Outline]) -> Visit {
  Visit { frame_ms: 16, outlines, stack: outlines.map(outline => outline.id), is_pinned: true }
}

pub fn one_square(side: Int) -> Visit { pinned([centered(1, side, side)]) }

pub fn two_squares() -> Visit {
  pinned([rectangle(1, 0, 0, 300, 300), rectangle(2, 400, 0, 700, 300)])
}

pub fn side_by_side() -> Visit {
  pinned([centered(1, 200, 150), centered(2, 200, 150, x: 210)])
}

pub fn Visit.add_on_top(edit self, take outline: Outline) {
  @stack.push(outline.id)
  @outlines.push(outline)
}

pub fn Visit.set_limits(edit self, least: i32, greatest: i32) -> Bool {
  @table.set_size_limits(10 * least, 10 * greatest)
}

// Sending frames

pub fn Visit.frame(edit self, contacts: [Point], after_ms: u32? = none) {
  shown = @stack.flat_map(id => {
    @outlines_of(id).map(outline => (id, outline.corners.map(nearest_point)))
  })

  @time_ms = @time_ms +% (after_ms else @frame_ms)
  photos = shown.map(((id, outline)) => Photo { id, outline })
  earlier = @events.size
  @table.frame(@time_ms, contacts, photos, event => @events.push(event))
  @move_outlines(earlier)
}

pub fn Visit.cancel_all(edit self) {
  earlier = @events.size
  @table.cancel_all(event => @events.push(event))
  @move_outlines(earlier)
}

fn Visit.move_outlines(edit self, first_event: Size) {
  if @is_pinned { return }
  for edit outline in @outlines {
    for edit corner in outline.corners {
      corner = carried(corner, outline.id, @events[first_event..])
    }
  }
}

pub fn Visit.hold(edit self, contacts: [Point], frames: Int = 6) {
  for _ in 0..frames { @frame(contacts) }
}

pub fn Visit.wait(edit self, frames: Int) { @hold([], frames) }

fn Visit.wait_ms(edit self, ms: Int) { @wait(ms.ceil_div(@frame_ms)) }

// Waits just long enough for every finger to have lifted.
pub fn Visit.lift(edit self) { @wait_ms(80) }

// Waits as long as the table may take to be idle, which is longer after a glide.
pub fn Visit.finish(edit self) {
  @wait_ms(750)
  if @events.any(event => event.kind is :glide) { @wait_ms(750) }
  expect @table.is_idle()
}

pub fn Visit.tap(edit self, x: Int, y: Int) {
  @hold([mm(x, y)], 5)
  @lift()
}

// Moves one finger in a straight line, in 20 steps.
pub fn Visit.slide(edit self, from: Point, to: Point) {
  for step in 0..=20 { @frame([between(from, to, step)]) }
}

// One finger lands on (0, 0), and makes 30 steps. Photograph 1 follows the last 25.
pub fn Visit.run(edit self, step: Point = mm(10, 0)) {
  for done in i32(0)..=30 { @frame([Point { x: step.x * done, y: step.y * done }]) }
}

// Takes a pair from one radius to another, by 2 a frame.
pub fn Visit.pinch(edit self, from: Int, to: Int) {
  for step in 1..=(to - from).abs() / 2 { @frame(pair(F64(from + 2 * step * (to - from).sign()))) }
}

// A pair lands at a radius of 20, and then moves outward.
pub fn Visit.spread(edit self, steps: Int = 50) {
  @hold(pair(20.0))
  @pinch(20, 20 + 2 * steps)
}

// What the events say

// The beginnings and endings so far, as in "1 tap began, 1 tap finished".
pub fn Visit.story(self) -> Text {
  changes = @events.filter(event => event.phase is not :moved)
  changes.map(event => "{event.photo} {event.kind.name} {event.phase.name}").join(", ")
}

pub fn Visit.opened(self) -> List<u32> {
  @events.filter(event => event.kind is :tap and event.phase is :finished).map(event => event.photo)
}

// Where the events so far have taken a spot on photograph 1, even if its outline is pinned.
pub fn Visit.spot(self, start: Point) -> Vector { carried(start.vector(), 1, @events) }

pub fn Visit.has_carried(self, start: Point, end: Point) -> Bool {
  (@spot(start) - end.vector()).length() < 1e-6
}

fn carried(start: Vector, photo: u32, events: [Event]) -> Vector {
  var spot = start
  for event in events {
    if event.photo == photo { spot = event.motion.apply(spot) }
  }

  spot
}

// How the outlines lie

fn Visit.outlines_of(self, photo: u32) -> List<Outline> {
  @outlines.filter(outline => outline.id == photo)
}

fn Visit.corners(self, photo: u32) -> List<Vector> {
  require not @is_pinned

  @outlines_of(photo).flat_map(outline => copy outline.corners)
}

pub fn Visit.center(self, photo: u32 = 1) -> Vector { mean_of(@corners(photo)) / 10.0 }

pub fn Visit.is_at(self, x: F64, y: F64, photo: u32 = 1) -> Bool {
  (@center(photo) - vec2(x, y)).length() < 0.06
}

pub fn Visit.size(self, photo: u32 = 1) -> F64 {
  corners = @corners(photo)
  var size = 0.0
  for one in corners {
    for other in corners { size = max(size, (one - other).length() / 10.0) }
  }

  size
}

// The outlines are rounded to 0.1 mm, which can change a distance by just under 0.15.
pub fn Visit.has_size(self, size: F64, photo: u32 = 1) -> Bool {
  (@size(photo) - size).abs() < 0.15
}

pub fn Visit.has_sides(self, width: F64, height: F64, outline: Int = 0) -> Bool {
  corners = @corners(1)[4 * outline..]
  sides = vec2((corners[1] - corners[0]).length(), (corners[2] - corners[1]).length()) / 10.0
  (sides - vec2(width, height)).length() < 0.15
}

pub fn Visit.degrees(self) -> F64 {
  corners = @corners(1)
  top = corners[1] - corners[0]
  top.y.atan2(top.x).to_degrees()
}
