// Tells cloth from fingers. A contact has no size, so cloth is known by how densely its points lie.

import ./finger { Interval }
import ./geometry { Point, units_per_mm }

// One hand can't put this many fingertips within this distance of one of them.
const crowd_size = 6
const crowd_radius = 30 * units_per_mm

// Every contact this close to the middle of a crowd is cloth.
const patch_radius = 40 * units_per_mm

// Stray threads reach this far, so no finger lands or taps there.
const fringe_radius = 60 * units_per_mm

// A sleeve's thin end isn't dense, but it leads back to the cloth in steps no longer than this.
const max_step = 40 * units_per_mm

// Patches are kept this far apart, which limits how many a flickering sleeve can leave.
const patch_spacing = 5 * units_per_mm

// Cloth flickers, so a patch lasts until nothing has touched it for this long.
const patch_life_ms = 250

// A place where there has been a crowd of contacts. It never moves, so that a finger which passes
// through it can't carry it to other fingers.
type Patch { center: Point, remaining_ms: Interval }

pub type Sleeves { patches: List<Patch> = [] }

pub fn Sleeves.new() -> Sleeves { Sleeves {} }

pub fn Sleeves.is_empty(self) -> Bool { @patches.is_empty() }

// Brings the patches up to date with a frame.
pub fn Sleeves.advance(edit self, contacts: [Point], elapsed: Interval) {
  for edit patch in @patches {
    is_touched = contacts.any(contact => contact.is_within(patch_radius, patch.center))
    patch.remaining_ms = if is_touched {
      patch_life_ms
    } else {
      max(patch.remaining_ms - elapsed, 0)
    }
  }

  @patches.retain(patch => patch.remaining_ms > 0)
  for contact in contacts {
    if not @has_patch_within(patch_spacing, contact) and is_crowded(contact, contacts) {
      @patches.push(Patch { center: contact, remaining_ms: patch_life_ms })
    }
  }
}

pub fn Sleeves.covers(self, point: Point) -> Bool { @has_patch_within(patch_radius, point) }
pub fn Sleeves.is_near(self, point: Point) -> Bool { @has_patch_within(fringe_radius, point) }

pub data Survey {
  // The contacts that aren't ignored as cloth.
  uncovered: List<Point>,
  // The contacts that a chain leads to, including the cloth that it starts from.
  joined: List<Point>,
}

pub fn Sleeves.survey(self, contacts: [Point]) -> Survey {
  var cloth = List<Point>(), uncovered = List<Point>()
  for contact in contacts {
    if @covers(contact) { cloth.push(contact) } else { uncovered.push(contact) }
  }

  Survey { joined: reach(cloth, uncovered), uncovered }
}

// Returns the starts, and those of the other contacts that steps from them lead to.
fn reach(starts: [Point], others: [Point]) -> List<Point> {
  var reached = copy starts, rest = copy others, done = 0
  while done < reached.size {
    link = reached[done]
    reached.append(rest.filter(contact => contact.is_within(max_step, link)))
    rest.retain(contact => not contact.is_within(max_step, link))
    done += 1
  }

  reached
}

// A chain of a frame's contacts starts at one that's ignored as cloth, and goes on in steps of 40
// mm or less.
pub spec fn Sleeves.is_chain(self, chain: [Point], contacts: [Point]) -> Bool {
  chain.size > 0
    and @covers(chain[0])
    and every link in chain { contacts.has(link) }
    and every at in 1..chain.size { is_step(chain[at - 1], chain[at]) }
}

spec fn is_step(from: Point, to: Point) -> Bool {
  (to.x - from.x) * (to.x - from.x) + (to.y - from.y) * (to.y - from.y) <= 400 * 400
}

fn Sleeves.has_patch_within(self, distance: i32, point: Point) -> Bool {
  @patches.any(patch => patch.center.is_within(distance, point))
}

fn is_crowded(contact: Point, contacts: [Point]) -> Bool {
  contacts.count(other => other.is_within(crowd_radius, contact)) >= crowd_size
}
