// What stops a throw early, and what doesn't.

import gestures { Point }
import ../src/helpers { mm }
import ./helpers/contacts { cuff }
import ./helpers/stories { dragged, glided, gliding, one_drag }
import ./helpers/throwing { Game }

const stopped = "{gliding}, 1 glide canceled"

fn thrown(frames: Int) -> Game {
  var game = Game()
  game.run()
  game.wait(frames)
  game
}

test "a new finger catches a glide, and only a later one opens the photograph" {
  var game = thrown(19)
  game.frame([mm(400, 60)])
  expect game.visit.story() == stopped
  game.hold([mm(400, 60)], 5)
  game.wait(30)
  expect game.is_at(403.9, 0.0) and game.visit.story() == stopped
  game.hold([mm(400, 60)], 6)
  game.finish()
  expect game.visit.opened() == [1]
}

test "a catch stops the picture and opens nothing, whenever it comes and however long it lasts" {
  var game = thrown(each(1..=49))
  caught_at = game.middles[0]
  x = (caught_at.x / 10.0).to_int() else panic("it's on the table")
  game.hold([mm(x + 50, each(35, 60))], each(1, 3, 40))
  game.finish()
  expect game.middles[0] == caught_at and game.visit.opened().is_empty()
}

test "a catch before the glide leaves none to cancel" {
  var game = thrown(each(0..=7))
  game.hold([mm(300, 60)], 6)
  game.finish()
  expect game.visit.story() == one_drag
}

test "the finger that catches it can throw it back" {
  var game = thrown(19)
  for done in 0..=30 { game.frame([mm(400 - 10 * done, 60)]) }
  game.finish()
  expect game.is_at(-96.1, 0.0)
  expect game.visit.story()
    == "{stopped}, 1 drag began, 1 drag finished, 1 glide began, 1 glide finished"
}

test "so can one that catches it on the thrower's course, before the glide" {
  var game = thrown(3)
  for done in 0..=30 { game.frame([mm(330 - 10 * done, 35)]) }
  game.finish()
  expect game.is_at(279.1 - 300.0 - 250.0, 0.0)
}

test "two fingers that catch it can pinch" {
  var game = thrown(19)
  for y in 20..=40 { game.frame([mm(400, y), mm(400, -y)]) }
  expect game.visit.story() == "{stopped}, 1 pinch began"
}

test "a finger that's already down doesn't catch it, and its own tap carries on" {
  var game = Game()
  game.visit.stack = each(List.filled(1, u32(1)), [2, 1])
  game.run()
  game.hold([mm(450, 60)], 45)
  game.finish()
  expect game.is_at(500.0, 0.0)
  expect game.visit.opened() == game.visit.stack.filter(id => id == 2)
}

test "nor does one that lands on a photograph above it" {
  var game = thrown(19)
  game.visit.stack = [1, 2]
  game.hold([mm(400, 60)], 6)
  game.finish()
  expect game.is_at(500.0, 0.0) and game.visit.opened() == [2]
}

fn sleeve(left: Int) -> List<Point> { cuff(left) + cuff(left + 20) }

fn run_toward(cloth: [Point]) -> Game {
  var game = Game()
  for x in 0..=300 by 10 { game.frame(cloth + [mm(x, 0)]) }
  game.hold(cloth, 69)
  game.finish()
  game
}

test "a picture glides under a sleeve" {
  game = run_toward(sleeve(each(371, 435)))
  expect game.is_at(500.0, 0.0) and game.visit.story() == glided
}

test "a finger that vanishes within 60 mm of a sleeve throws nothing" {
  game = run_toward(sleeve(each(345, 360)))
  expect game.is_at(250.0, 0.0) and game.visit.story() == "{dragged}, 1 drag canceled"
}

test "nor does one whose course gets that near by the frame that misses it" {
  game = run_toward(sleeve(each(361, 369)))
  expect game.is_at(250.0, 0.0) and game.visit.story() == one_drag
}

test "one that's only joined to its thin end does throw" {
  game = run_toward(sleeve(435) + [mm(410, 30), mm(380, 30), mm(350, 30), mm(320, 30)])
  expect game.is_at(500.0, 0.0)
}

test "a thread that lands on the picture doesn't catch it" {
  var game = thrown(19)
  game.hold(sleeve(435) + [mm(400, 0), mm(385, 0), mm(350, 0)], 20)
  game.finish()
  expect game.is_at(500.0, 0.0)
}

test "a drag that a sleeve cancels after the throw begins no glide" {
  var game = thrown(2)
  game.hold(sleeve(345), 20)
  game.finish()
  expect game.is_at(323.6, 0.0) and game.visit.story() == "{dragged}, 1 drag canceled"
}

type Upset = outage | removal | cancel_all

fn Game.suffer(edit self, upset: Upset) {
  match upset {
    :outage => @frame([], after_ms: 251)
    :cancel_all => @visit.cancel_all()
    :removal => {
      @visit.stack = []
      @frame([])
      @visit.stack = [1]
    }
  }
}

test "an outage, cancel_all or leaving the photograph out stops it with no further step" {
  (frames, end) = each((0, 250.0), (2, 269.6), (7, 315.1), (20, 410.0))
  var game = thrown(frames)
  game.suffer(each(Upset.all))
  story = if frames == 20 { stopped } else { "{dragged}, 1 drag canceled" }
  expect game.visit.story() == story
  game.finish()
  expect game.is_at(end, 0.0) and game.visit.story() == story
}

test "a photograph can't be tapped for 250 ms after its glide" {
  frames = each(23, 24)
  var game = thrown(50 + frames)
  game.hold([mm(500, 60)], 6)
  game.finish()
  expect game.visit.opened().has(1) == (frames == 24)
}

test "a catch just as the sensor comes back opens nothing, but a neighbor's tap does" {
  var game = thrown(45)
  game.middles[1] = mm(400, 300).vector()
  game.visit.stack = [1, 2]
  for _ in 0..each(0..=2) { game.visit.cancel_all() }
  game.frame([mm(500, 60), mm(400, 300)], after_ms: each(u32(10), 250, 251))
  game.hold([mm(500, 60), mm(400, 300)], 5)
  game.finish()
  expect game.visit.opened() == [2]
}

test "a pinch that takes over just after the fingers vanish ends the throw" {
  var game = thrown(0)
  for step in 1..=3 {
    game.frame([mm(300 + 10 * step, 0), mm(300 + 10 * step, 40 + 6 * step)])
  }

  game.wait(3)
  taken_at = game.middles[0]
  game.finish()
  expect game.middles[0] == taken_at
  expect game.visit.story() == "{dragged}, 1 drag finished, 1 pinch began, 1 pinch finished"
}
