// Tells cloth from fingers. A contact has no size, so cloth is known by how densely its points lie.

part proofs/sleeves

import ./course { Course }
import ./finger { Interval }
import ./geometry { Point, is_within_mm, units_per_mm }

// One hand can't put this many fingertips within this distance of one of them.
const crowd_size = 6
const crowd_radius = 30 * units_per_mm

// Every contact this close to the middle of a crowd is cloth.
const patch_radius = 40 * units_per_mm

// Stray threads reach this far, so no finger lands or taps there.
const fringe_radius = 60 * units_per_mm

// A sleeve's thin end isn't dense, but it leads back to the cloth in steps no longer than this.
const max_step = 40 * units_per_mm

// Patches are kept this far apart, which limits how many a flickering sleeve can leave.
const patch_spacing = 5 * units_per_mm

// Cloth flickers, so a patch lasts until nothing has touched it for this long.
const patch_life_ms = 250

// But if nothing touches it and there's a crowd this close, the sleeve has moved on. Otherwise a
// finger that follows its own cuff would run into the patches that the cuff has left.
const move_radius = 100 * units_per_mm

// A place where there has been a crowd of contacts. It never moves, so that a finger which passes
// through it can't carry it to other fingers.
type Patch { center: Point, remaining_ms: Interval }

pub type Sleeves { patches: List<Patch> = [] }

pub fn Sleeves.new() -> Sleeves { Sleeves {} }

pub fn Sleeves.is_empty(self) -> Bool { @patches.is_empty() }

pub spec fn Sleeves.lies_within_mm(self, mm: Int, point: Point) -> Bool {
  any patch in @patches { is_within_mm(mm, patch.center, point) }
}

// What's left of the sleeves once nothing has touched the table for this long.
pub spec fn Sleeves.is_quiet_for(self, ms: Int) -> Bool {
  every patch in @patches { patch.remaining_ms + ms <= 250 and ms < 250 }
}

spec fn is_dense(contact: Point, contacts: [Point]) -> Bool {
  contacts.count(other => is_within_mm(30, other, contact)) >= 6
}

// A patch lasts until no contact has been within 40 mm of it for 250 ms. It ends at once if none
// is, and a dense one is within 100 mm.
spec fn life_left(patch: Patch, contacts: [Point], elapsed: Int) -> Int {
  is_touched = any contact in contacts { is_within_mm(40, contact, patch.center) }
  has_moved_on = any contact in contacts {
    is_within_mm(100, contact, patch.center) and is_dense(contact, contacts)
  }

  if is_touched { 250 } else if has_moved_on { 0 } else { patch.remaining_ms - elapsed }
}

spec fn is_same_patch(before: Patch, after: Patch, contacts: [Point], elapsed: Int) -> Bool {
  after.center == before.center and after.remaining_ms == life_left(before, contacts, elapsed)
}

// Every dense contact has a patch within 5 mm, and every patch is a dense contact of this frame or
// an earlier patch that still has time left. None of those is lost.
pub spec fn Sleeves.follows(self, before: Sleeves, contacts: [Point], elapsed: Int) -> Bool {
  every contact in contacts {
    if is_dense(contact, contacts) { @lies_within_mm(5, contact) }
  }
    and every patch in @patches {
      is_new = patch.remaining_ms == 250
        and contacts.has(patch.center)
        and is_dense(patch.center, contacts)
      is_kept = any earlier in before.patches { is_same_patch(earlier, patch, contacts, elapsed) }
      patch.remaining_ms > 0 and (is_new or is_kept)
    }
    and every earlier in before.patches {
      life_left(earlier, contacts, elapsed) <= 0
        or any patch in @patches { is_same_patch(earlier, patch, contacts, elapsed) }
    }
}

// Brings the patches up to date with a frame.
pub fn Sleeves.advance(edit self, contacts: [Point], elapsed: Interval) {
  claim @follows(old self, contacts, elapsed)

  claim every ms: Size {
    if contacts.is_empty() and (old self).is_quiet_for(ms) { @is_quiet_for(ms + elapsed) }
  }

  // However a hand is held, it doesn't make any of the table stop working.
  claim if (old self).is_empty() and contacts.size <= 5 { @is_empty() }

  for edit patch in @patches {
    is_touched = contacts.any(contact => contact.is_within(patch_radius, patch.center))
    patch.remaining_ms = if is_touched {
      patch_life_ms
    } else if has_crowd_near(patch.center, contacts) {
      0
    } else {
      max(patch.remaining_ms - elapsed, 0)
    }
  }

  // This keeps the search short.
  prove every at in 0..@patches.size {
    earlier = (old @patches)[at]
    @patches[at].center == earlier.center
      and @patches[at].remaining_ms == max(life_left(earlier, contacts, elapsed), 0)
  }

  @patches.retain(patch => patch.remaining_ms > 0)
  for contact in contacts {
    if not @has_patch_within(patch_spacing, contact) and is_crowded(contact, contacts) {
      @patches.push(Patch { center: contact, remaining_ms: patch_life_ms })
    }
  }
}

pub fn Sleeves.covers(self, point: Point) -> Bool {
  claim result == @lies_within_mm(40, point)

  @has_patch_within(patch_radius, point)
}

pub fn Sleeves.is_near(self, point: Point) -> Bool {
  claim result == @lies_within_mm(60, point)

  @has_patch_within(fringe_radius, point)
}

// Returns whether a finger that kept this course has been near a sleeve since it was last seen.
pub fn Sleeves.is_near_course(self, course: Course) -> Bool {
  @patches.any(patch => course.distance_to(patch.center, 0) <= F64(fringe_radius))
}

// Returns whether a place is near a sleeve, or a step from one of the contacts that are joined to
// it.
pub fn Sleeves.is_beside(self, point: Point, joined: [Point]) -> Bool {
  @is_near(point) or joined.any(link => link.is_within(max_step, point))
}

pub data Survey {
  // The contacts that aren't ignored as cloth.
  uncovered: List<Point>,
  // The contacts that a chain leads to, including the cloth that it starts from.
  joined: List<Point>,
}

pub fn Sleeves.survey(self, contacts: [Point]) -> Survey {
  claim every point: Point { result.joined.has(point) == @is_joined(point, contacts) }
  claim every point: Point {
    result.uncovered.has(point) == (contacts.has(point) and not @lies_within_mm(40, point))
  }

  claim result.uncovered.size <= contacts.size

  var cloth = List<Point>(), uncovered = List<Point>()
  for at, contact in contacts {
    invariant every done in contacts[..at] {
      if @covers(done) { cloth.has(done) } else { uncovered.has(done) }
    }

    invariant every point in cloth { contacts.has(point) and @covers(point) }
    invariant every point in uncovered { contacts.has(point) and not @covers(point) }

    if @covers(contact) { cloth.push(contact) } else { uncovered.push(contact) }
  }

  joined = reach(cloth, uncovered)
  prove every chain: [Point] {
    if @is_chain(chain, contacts) { chain.all(link => joined.has(link)) }
  } by {
    holds_whole_chain(self, chain, contacts, joined)
  }

  prove every at in 0..joined.size { @is_joined(joined[at], contacts) } by {
    has_chain(self, contacts, joined, at)
  }

  Survey { uncovered, joined }
}

// Returns the starts, and those of the other contacts that steps from them lead to.
fn reach(starts: [Point], others: [Point]) -> List<Point> {
  claim every start in starts { result.has(start) }
  claim every link in result, other in others {
    if is_step(link, other) { result.has(other) }
  }

  claim every link in result { starts.has(link) or others.has(link) }
  claim every at in 0..result.size { starts.has(result[at]) or follows_a_link(result, at) }

  var reached = copy starts, rest = copy others, done = 0
  while done < reached.size {
    invariant every other in others { reached.has(other) or rest.has(other) }
    invariant every other in rest { others.has(other) }

    // Every step from the links that are done has been taken.
    invariant every link in reached[..done], other in rest { not is_step(link, other) }

    link = reached[done]
    reached.append(rest.filter(contact => contact.is_within(max_step, link)))
    rest.retain(contact => not contact.is_within(max_step, link))
    done += 1
  }

  reached
}

// A chain of a frame's contacts starts at one that's ignored as cloth, and goes on in steps of 40
// mm or less.
pub spec fn Sleeves.is_chain(self, chain: [Point], contacts: [Point]) -> Bool {
  chain.size > 0
    and @covers(chain[0])
    and every link in chain { contacts.has(link) }
    and every at in 1..chain.size { is_step(chain[at - 1], chain[at]) }
}

pub spec fn Sleeves.is_joined(self, point: Point, contacts: [Point]) -> Bool {
  any chain: [Point] { @is_chain(chain, contacts) and chain.has(point) }
}

spec fn is_step(from: Point, to: Point) -> Bool { is_within_mm(40, from, to) }

spec fn follows_a_link(links: [Point], at: Int) -> Bool {
  0 <= at < links.size and any earlier in 0..at { is_step(links[earlier], links[at]) }
}

fn Sleeves.has_patch_within(self, distance: i32, point: Point) -> Bool {
  @patches.any(patch => patch.center.is_within(distance, point))
}

fn has_crowd_near(place: Point, contacts: [Point]) -> Bool {
  contacts.any(contact => contact.is_within(move_radius, place) and is_crowded(contact, contacts))
}

fn is_crowded(contact: Point, contacts: [Point]) -> Bool {
  claim result == is_dense(contact, contacts)

  contacts.count(other => other.is_within(crowd_radius, contact)) >= crowd_size
}
