import ./readings { Reading }
import ./settings { Settings }
import ./tracker { Tracker }

// The slack is known to be 20 wide, moves under 5 are known to stick, and the load has just come up
// to this position.
fn came_up_to(position: Position, settings: Settings = Settings { low: 0, high: 1000 }) -> Tracker {
  var tracker = Tracker.new(settings, Reading { position: 600 })
  lessons: List<(Steps, Position)> = [(5, 605), (4, 605), (-624, 1), (position + 19, position)]
  for (steps, reached) in lessons { tracker.record(steps, Reading { position: reached }) }
  tracker
}

fn planned(tracker: Tracker, target: Position, approach: Approach) -> Move? {
  next_move(Outlook.plain(tracker), target, approach)
}

test "going on in the same direction needs no compensation" {
  expect planned(came_up_to(500), 600, :either)
    == Move { purpose: :arrive, steps: 100, compensation: 0 }
}

test "a reversal adds the slack" {
  expect planned(came_up_to(500), 499, :either)
    == Move { purpose: :arrive, steps: -21, compensation: 20 }
}

test "slack that's partly taken up is only partly added" {
  var tracker = came_up_to(500)
  tracker.record(-8, Reading { position: 500 })
  expect planned(tracker, 400, :either) == Move { purpose: :arrive, steps: -112, compensation: 12 }
  expect planned(tracker, 600, :either) == Move { purpose: :arrive, steps: 108, compensation: 8 }
}

test "slack that's wider than expected is searched for with longer moves" {
  var tracker = came_up_to(500)
  tracker.record(-23, Reading { position: 500 })
  expect planned(tracker, 497, :either) == Move { purpose: :arrive, steps: -9, compensation: 6 }
}

test "a move that would stick is replaced by an overshoot toward the middle" {
  expect planned(came_up_to(300), 302, :either)
    == Move { purpose: :overshoot, steps: 7, compensation: 0 }
  expect planned(came_up_to(700), 702, :either)
    == Move { purpose: :overshoot, steps: -23, compensation: 20 }
}

test "a move that would stick is lengthened if the tolerance allows" {
  tracker = came_up_to(300, Settings { low: 0, high: 1000, tolerance: 2 })
  expect planned(tracker, 303, :either) == Move { purpose: :arrive, steps: 5, compensation: 0 }
}

test "compensation that could reach a limit gets a move of its own" {
  expect planned(came_up_to(100), 21, :either)
    == Move { purpose: :arrive, steps: -99, compensation: 20 }
  expect planned(came_up_to(100), 20, :either)
    == Move { purpose: :take_up, steps: -60, compensation: 20 }
}

test "it backs away from a limit that's nearer than the slack is wide" {
  expect planned(came_up_to(10), 2, :either)
    == Move { purpose: :overshoot, steps: 12, compensation: 0 }
}
