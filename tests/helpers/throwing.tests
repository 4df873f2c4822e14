// A table with edges, whose photographs move as the events say. Its frames are 10 ms apart.

import gestures { Photo, Point, Vector }
import vectors { vec2 }
import ../../src/helpers { mm }
import ./contacts { nearest_point }
import ./visit { Visit, showing }

pub data Game {
  visit: Visit = showing(),
  // The middles of photographs 1 and 2, which are 200 mm wide and 150 high.
  middles: List<Vector> = [vec2(0.0, 0.0), vec2(4000.0, 0.0)],
}

pub fn Game.new(least: Point = mm(-2000, -500), greatest: Point = mm(2000, 500)) -> Game {
  var game = Game {}
  expect game.visit.table.set_edges(least, greatest)
  game
}

pub fn Game.frame(edit self, contacts: [Point], after_ms: u32 = 10) {
  outlines = @middles.map(middle => {
    [mm(-100, -75), mm(100, -75), mm(100, 75), mm(-100, 75)].map(corner => {
      nearest_point(corner.vector() + middle)
    })
  })

  photos = @visit.stack.map(id => Photo { id, outline: outlines[id - 1] })
  @visit.time_ms += after_ms
  @visit.table.frame(@visit.time_ms, contacts, photos, event => {
    @middles[event.photo - 1] = event.motion.apply(@middles[event.photo - 1])
    @visit.events.push(event)
  })
}

pub fn Game.hold(edit self, contacts: [Point], frames: Int) {
  for _ in 0..frames { @frame(contacts) }
}

pub fn Game.wait(edit self, frames: Int) { @hold([], frames) }

pub fn Game.finish(edit self) {
  @wait(150)
  expect @visit.table.is_idle()
}

// One finger lands on (0, 0), and makes 30 steps. Photograph 1 follows the last 25.
pub fn Game.run(edit self, step: Point = mm(10, 0)) {
  for done in i32(0)..=30 { @frame([Point { x: step.x * done, y: step.y * done }]) }
}

// In millimeters.
pub fn Game.is_at(self, x: F64, y: F64, photo: Int = 1) -> Bool {
  (@middles[photo - 1] / 10.0 - vec2(x, y)).length() < 0.06
}
