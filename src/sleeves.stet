// Tells cloth from fingers. A contact has no size, so cloth is known by how densely its points lie.

part proofs/sleeves

import ./course { Course }
import ./geometry { Point, is_within_mm, units_per_mm }
import ./interval { Interval }

// A contact is dense if this many are within this distance of it. One hand can't do that.
const dense_count = 6
const dense_radius = 30 * units_per_mm

// Every contact this close to a mark is cloth.
const mark_radius = 40 * units_per_mm

// Stray threads reach this far, so no finger lands or taps there.
const fringe_radius = 60 * units_per_mm

// A sleeve's thin end isn't dense, but it leads back to the cloth in steps no longer than this.
const max_step = 40 * units_per_mm

// Marks are kept this far apart, which limits how many a flickering sleeve can leave.
const mark_spacing = 5 * units_per_mm

// Cloth flickers, so a mark lasts until nothing has touched it for this long.
const mark_life_ms = 250

// But if nothing touches it and a dense contact is this close, the sleeve has moved on. Otherwise a
// finger that follows its own cuff would run into the marks that the cuff has left.
const move_radius = 100 * units_per_mm

// A place where there has been a dense contact. It never moves, so that a finger which passes
// through it can't carry it to other fingers.
type Mark { center: Point, remaining_ms: Interval }

pub type Sleeves { marks: List<Mark> = [] }

pub fn Sleeves.new() -> Sleeves { Sleeves {} }

pub fn Sleeves.is_empty(self) -> Bool { @marks.is_empty() }

pub spec fn Sleeves.lies_within_mm(self, mm: Int, point: Point) -> Bool {
  any mark in @marks { is_within_mm(mm, mark.center, point) }
}

// What's left of the sleeves once nothing has touched the table for this long.
pub spec fn Sleeves.is_quiet_for(self, ms: Int) -> Bool {
  every mark in @marks { mark.remaining_ms + ms <= 250 and ms < 250 }
}

// What claims mean by dense. It shares no code or constant with `is_dense`.
spec fn has_six_within_30_mm(contact: Point, contacts: [Point]) -> Bool {
  contacts.count(other => is_within_mm(30, other, contact)) >= 6
}

// A mark lasts until no contact has been within 40 mm of it for 250 ms. It ends at once if none
// is, and a dense one is within 100 mm.
spec fn life_left(mark: Mark, contacts: [Point], elapsed: Int) -> Int {
  is_touched = any contact in contacts { is_within_mm(40, contact, mark.center) }
  has_moved_on = any contact in contacts {
    is_within_mm(100, contact, mark.center) and has_six_within_30_mm(contact, contacts)
  }

  if is_touched { 250 } else if has_moved_on { 0 } else { mark.remaining_ms - elapsed }
}

spec fn is_same_mark(before: Mark, after: Mark, contacts: [Point], elapsed: Int) -> Bool {
  after.center == before.center and after.remaining_ms == life_left(before, contacts, elapsed)
}

// Every dense contact has a mark within 5 mm, and every mark is a dense contact of this frame or
// an earlier mark that still has time left. None of those is lost.
pub spec fn Sleeves.follows(self, before: Sleeves, contacts: [Point], elapsed: Int) -> Bool {
  every contact in contacts {
    if has_six_within_30_mm(contact, contacts) { @lies_within_mm(5, contact) }
  }
    and every mark in @marks {
      is_new = mark.remaining_ms == 250
        and contacts.has(mark.center)
        and has_six_within_30_mm(mark.center, contacts)
      is_kept = any earlier in before.marks { is_same_mark(earlier, mark, contacts, elapsed) }
      mark.remaining_ms > 0 and (is_new or is_kept)
    }
    and every earlier in before.marks {
      life_left(earlier, contacts, elapsed) <= 0
        or any mark in @marks { is_same_mark(earlier, mark, contacts, elapsed) }
    }
}

// Brings the marks up to date with a frame.
pub fn Sleeves.advance(edit self, contacts: [Point], elapsed: Interval) {
  claim @follows(old self, contacts, elapsed)

  claim every ms: Size {
    if contacts.is_empty() and (old self).is_quiet_for(ms) { @is_quiet_for(ms + elapsed) }
  }

  // However a hand is held, it doesn't make any of the table stop working.
  claim if (old self).is_empty() and contacts.size <= 5 { @is_empty() }

  for edit mark in @marks {
    is_touched = contacts.any(contact => contact.is_within(mark_radius, mark.center))
    mark.remaining_ms = if is_touched {
      mark_life_ms
    } else if has_dense_near(mark.center, contacts) {
      0
    } else {
      max(mark.remaining_ms - elapsed, 0)
    }
  }

  // This keeps the search short.
  prove every at in 0..@marks.size {
    earlier = (old @marks)[at]
    @marks[at].center == earlier.center
      and @marks[at].remaining_ms == max(life_left(earlier, contacts, elapsed), 0)
  }

  @marks.retain(mark => mark.remaining_ms > 0)
  for contact in contacts {
    if not @has_mark_within(mark_spacing, contact) and is_dense(contact, contacts) {
      @marks.push(Mark { center: contact, remaining_ms: mark_life_ms })
    }
  }
}

pub fn Sleeves.covers(self, point: Point) -> Bool {
  claim result == @lies_within_mm(40, point)

  @has_mark_within(mark_radius, point)
}

pub fn Sleeves.is_near(self, point: Point) -> Bool {
  claim result == @lies_within_mm(60, point)

  @has_mark_within(fringe_radius, point)
}

// Returns whether a finger that kept this course has been near a sleeve since it was last seen.
pub fn Sleeves.is_near_course(self, course: Course) -> Bool {
  @marks.any(mark => course.distance_to(mark.center, 0) <= F64(fringe_radius))
}

// Returns whether a place is near a sleeve, or a step from one of the contacts that are joined to
// it.
pub fn Sleeves.is_beside(self, point: Point, joined: [Point]) -> Bool {
  @is_near(point) or joined.any(link => link.is_within(max_step, point))
}

pub data Survey {
  // The contacts that aren't ignored as cloth.
  uncovered: List<Point>,
  // The contacts that a chain leads to, including the cloth that it starts from.
  joined: List<Point>,
}

pub fn Sleeves.survey(self, contacts: [Point]) -> Survey {
  claim every point: Point { result.joined.has(point) == @is_joined(point, contacts) }
  claim every point: Point {
    result.uncovered.has(point) == (contacts.has(point) and not @lies_within_mm(40, point))
  }

  claim result.uncovered.size <= contacts.size

  var cloth = List<Point>(), uncovered = List<Point>()
  for at, contact in contacts {
    invariant every done in contacts[..at] {
      if @covers(done) { cloth.has(done) } else { uncovered.has(done) }
    }

    invariant every point in cloth { contacts.has(point) and @covers(point) }
    invariant every point in uncovered { contacts.has(point) and not @covers(point) }

    if @covers(contact) { cloth.push(contact) } else { uncovered.push(contact) }
  }

  joined = reach(cloth, uncovered)
  prove every chain: [Point] {
    if @is_chain(chain, contacts) { chain.all(link => joined.has(link)) }
  } by {
    holds_whole_chain(self, chain, contacts, joined)
  }

  prove every at in 0..joined.size { @is_joined(joined[at], contacts) } by {
    has_chain(self, contacts, joined, at)
  }

  Survey { uncovered, joined }
}

// Returns the starts, and those of the other contacts that steps from them lead to.
fn reach(starts: [Point], others: [Point]) -> List<Point> {
  claim every start in starts { result.has(start) }
  claim every link in result, other in others {
    if is_step(link, other) { result.has(other) }
  }

  claim every link in result { starts.has(link) or others.has(link) }
  claim every at in 0..result.size { starts.has(result[at]) or follows_a_link(result, at) }

  var reached = copy starts, rest = copy others, done = 0
  while done < reached.size {
    invariant every other in others { reached.has(other) or rest.has(other) }
    invariant every other in rest { others.has(other) }

    // Every step from the links that are done has been taken.
    invariant every link in reached[..done], other in rest { not is_step(link, other) }

    link = reached[done]
    reached.append(rest.filter(contact => contact.is_within(max_step, link)))
    rest.retain(contact => not contact.is_within(max_step, link))
    done += 1
  }

  reached
}

// A chain of a frame's contacts starts at one that's ignored as cloth, and goes on in steps of 40
// mm or less.
pub spec fn Sleeves.is_chain(self, chain: [Point], contacts: [Point]) -> Bool {
  chain.size > 0
    and @covers(chain[0])
    and every link in chain { contacts.has(link) }
    and every at in 1..chain.size { is_step(chain[at - 1], chain[at]) }
}

pub spec fn Sleeves.is_joined(self, point: Point, contacts: [Point]) -> Bool {
  any chain: [Point] { @is_chain(chain, contacts) and chain.has(point) }
}

spec fn is_step(from: Point, to: Point) -> Bool { is_within_mm(40, from, to) }

spec fn follows_a_link(links: [Point], at: Int) -> Bool {
  0 <= at < links.size and any earlier in 0..at { is_step(links[earlier], links[at]) }
}

fn Sleeves.has_mark_within(self, distance: i32, point: Point) -> Bool {
  @marks.any(mark => mark.center.is_within(distance, point))
}

fn has_dense_near(place: Point, contacts: [Point]) -> Bool {
  contacts.any(contact => contact.is_within(move_radius, place) and is_dense(contact, contacts))
}

fn is_dense(contact: Point, contacts: [Point]) -> Bool {
  claim result == has_six_within_30_mm(contact, contacts)

  contacts.count(other => other.is_within(dense_radius, contact)) >= dense_count
}
