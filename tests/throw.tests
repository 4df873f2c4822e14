// What throws a photograph, and how it moves while the lift is in doubt.

import gestures { Point }
import random
import ../src/helpers { mm }
import ./helpers/stories { dragged, one_drag }
import ./helpers/throwing { Game }

test "the picture doesn't stall while the lift is in doubt" {
  var game = Game()
  game.run()
  expect game.is_at(250.0, 0.0)
  game.wait(1)
  expect game.is_at(259.9, 0.0)
  game.wait(7)
  expect game.is_at(323.6, 0.0)
  expect game.visit.events.all(event => event.phase is not :moved or event.kind is :drag)
}

test "nothing is thrown without edges, and those that enclose nothing are refused" {
  var game = Game {}
  expect not game.visit.table.set_edges(
    mm(0, 0),
    each(mm(0, 9), mm(900, 0), mm(-9, 9), mm(900, -9)),
  )
  game.run()
  game.finish()
  expect game.is_at(250.0, 0.0) and game.visit.story() == one_drag
}

test "a finger that was only missed gets its picture back" {
  var game = Game()
  for x in 0..=190 by 10 { game.frame([mm(x, 0)]) }
  for x in [149.9, 159.6, 169.1] {
    game.wait(1)
    expect game.is_at(x, 0.0)
  }

  game.frame([mm(230, 0)])
  expect game.is_at(180.0, 0.0) and game.visit.story() == dragged
}

test "it does however often it's missed, if it slows, swerves or crosses an edge" (seed: u32) {
  var rng = random.new(seed), x = 300, y = 0
  var game = Game(greatest: mm(rng.between(200, 600), rng.between(1, 60)))
  game.run()
  for _ in 0..4 {
    missed = rng.between(1, 7)
    game.wait(missed)
    x += rng.between(0, 8 * missed)
    y += rng.between(-15, 15)
    game.frame([mm(x, y)])
    for _ in 0..6 {
      x += 10
      game.frame([mm(x, y)])
    }

    expect game.is_at(F64(x - 50), F64(y))
  }

  expect game.visit.story() == dragged
}

test "two fingers that are missed get it back, together or one at a time" {
  (first, second) = (each(1..=7), each(1..=7))
  var game = Game()
  for step in 0..=30 {
    seen = [(first, -20), (second, 20)].filter(((missed, _)) => not 20 <= step < 20 + missed)
    game.frame(seen.map(((_, y)) => mm(10 * step, y)))
  }

  expect game.is_at(250.0, 0.0) and game.visit.story() == "1 drag began"
}

test "a missed finger gets it back after a stray contact was taken for it" {
  var game = Game()
  game.run()
  game.wait(2)
  game.frame([mm(330, 22)])
  game.frame([mm(340, 0), mm(340, 22)])
  expect game.is_at(290.0, 0.0)
}

test "a step that's made up counts toward the edge" {
  var game = Game(greatest: mm(265, 500))
  game.run()
  game.frame([mm(310, 20)])
  game.finish()
  expect game.is_at(265.0, 20.0)
}

test "a throw that an edge cuts to nothing sends no event" {
  var game = Game(greatest: mm(200, 500))
  game.run()
  game.visit.events.clear()
  game.finish()
  expect game.is_at(250.0, 0.0)
  expect game.visit.events.size == 1 and game.visit.story() == "1 drag finished"
}

test "a slow drag throws nothing" {
  var game = Game()
  game.run(Point { x: 29, y: 0 })
  game.finish()
  expect game.is_at(72.5, 0.0) and game.visit.story() == one_drag
}

test "nor does one that hadn't begun when its finger vanished" {
  var game = Game()
  for x in 0..=each(10, 20, 30, 40) by 10 { game.frame([mm(x, 0)]) }
  game.finish()
  expect game.is_at(0.0, 0.0)
}

test "nor does a pinch or a rotation" {
  (dx, dy, kind) = each((0, 1, "pinch"), (1, 0, "rotate"))
  var game = Game()
  for step in 0..=30 {
    game.frame([mm(10 * step, -40), mm((10 + dx) * step, 40 + dy * step)])
  }

  left_at = game.middles[0]
  game.finish()
  expect game.middles[0] == left_at and game.visit.story().ends_with("{kind} finished")
}
