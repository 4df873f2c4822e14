// Where a finger is heading.

import ./geometry { Point, Vector, distance_to_path }
import ./interval { Interval }

// The velocity is averaged over about this long, to keep jitter out of it.
const smoothing_ms = 16.0

// The finger was last seen at `start`. Its velocity is in units per millisecond.
pub data Course { start: Point, velocity: Vector, unseen_ms: Size }

// Returns how far the finger has gone since it was last seen, if it kept its course.
pub fn Course.expected_travel(self, elapsed: Interval) -> Vector {
  @velocity * F64(@unseen_ms + elapsed)
}

pub fn Course.expected_spot(self, elapsed: Interval) -> Vector {
  @start.vector() + @expected_travel(elapsed)
}

// Returns how far a contact is from everywhere that the finger could be by going on, slowing down
// or stopping.
pub fn Course.distance_to(self, contact: Point, elapsed: Interval) -> F64 {
  distance_to_path(contact.vector(), @start.vector(), @expected_travel(elapsed))
}

// Returns the finger's velocity once it has been seen at a contact.
pub fn Course.velocity_after(self, contact: Point, elapsed: Interval) -> Vector {
  displacement = contact.vector() - @start.vector()
  (@velocity * smoothing_ms + displacement) / (smoothing_ms + F64(@unseen_ms + elapsed))
}
