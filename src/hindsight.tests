import ./readings { Reading }
import ./settings { Settings }
import ./units { Steps }

// The longest length that a correction would avoid after `moves`, each of which ended an attempt.
// The load had come up to 500 by a move of 10, and `before` was sent before the request began.
fn avoided(moves: [(Steps, Position)], before: [(Steps, Position)] = [], noise: Int = 0) -> Int {
  var tracker = Tracker.new(Settings { low: 0, high: 1000, noise }, Reading { position: 490 })
  tracker.record(10, Reading { position: 500 })
  for (steps, position) in before { tracker.record(steps, Reading { position }) }
  var hindsight = Hindsight.new()
  for (steps, position) in moves {
    tracker.record(steps, Reading { position })
    hindsight.note(tracker, true)
  }

  hindsight.sticking_met(tracker).largest_doubted()
}

test "a length that has worked isn't avoided for going into the slack, and hides no shorter one" {
  expect avoided([(-15, 500)]) == 0
  expect avoided([(-8, 500), (-15, 500), (-4, 500), (-50, 470)]) == 8
}

test "a length isn't avoided once a move that short has worked" {
  expect avoided([(-8, 500), (-50, 470), (-8, 462)]) == 0
}

test "a length that has worked is avoided if the slack met doesn't explain it, even with noise" {
  noise = each(0, 2)
  excess = each(0, 1)
  size = 20 + excess
  expect avoided([(-50, 470), (50, 500), (-size, 500)], noise: noise) == size * excess
}

test "after a spell, a length is only trusted once a move that short has worked again" {
  size = each(39, 40)
  spell: List<(Steps, Position)> = [(12, 500), (60, 560), (40, 600)]
  expect avoided([(-size, 600)], spell) == if size < 40 { size } else { 0 }
}
