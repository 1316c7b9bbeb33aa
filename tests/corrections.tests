// A request that has missed doesn't go on missing in the same way.
import backlash { Approach, FakeActuator, Problem, Reading, Settings }
import random
import ./draws { Slack, SmallestMove, next_target, none_and_drivable }
import ./rig { Rig }

test "it lands beside a change of slack that's in the middle of a region" {
  var rig = Rig.new(
    FakeActuator { slacks: [28, 24, 20], smallest_move: 5, position: 500 },
    Settings { low: 0, high: 1000, approach: :from_above },
  )

  for target in [600, 400, 670] { _ = rig.go(target) }
  expect rig.actuator.position == 670
}

test "it lands beside a limit once the slack has been tightened" {
  var rig = Rig.new(
    FakeActuator { slacks: [30], position: 50 },
    Settings { low: 0, high: 1000, approach: :from_below, regions: 100 },
  )

  rig.jog([-75, 35, -35, 35, -35, 500])
  rig.actuator.slacks = [10]
  _ = rig.go(1)
  expect rig.actuator.position == 1
}

test "it lands beside a limit where the first reversal measured the slack too wide" {
  var rig = Rig.new(
    FakeActuator { slacks: [185], smallest_move: 17, position: 270, backed_off: 2 },
    Settings { low: 0, high: 1000, approach: :from_above },
  )

  _ = rig.go(998)
  expect rig.actuator.position == 998
}

// The seven zones of slack don't line up with the regions, and all of them change halfway through.
test "whatever the estimate gets wrong, a request's corrections get there" (
  approach: Approach,
  before: [Slack; 7],
  after: [Slack; 7],
  smallest_move: SmallestMove,
  seed: u32,
) {
  longest_command = none_and_drivable(smallest_move, 0, seed)
  var rng = random.new(seed)
  var rig = Rig.new(
    FakeActuator { slacks: [0], smallest_move, position: 500 },
    Settings {
      low: 0,
      high: 1000,
      approach,
      regions: each(1, 8, 100),
      max_corrections: 40,
      longest_command,
    },
  )

  for slacks in [before, after] {
    rig.actuator.slacks = slacks.map(slack => Int(slack))
    rig.actuator.backed_off = min(rig.actuator.backed_off, rig.actuator.slack())
    rig.compensator.resync(rig.actuator.read())
    for _ in 0..20 {
      border = rng.below(8) * 1000 / 7
      target = (border - 15 + rng.below(31)).clamp(smallest_move, 1000 - smallest_move)
      _ = rig.go(target)
      expect rig.actuator.position == target
    }
  }
}

test "a run that stuck isn't tried again because the slack is wider next to it" {
  var rig = Rig.new(
    FakeActuator { slacks: [44, 5], smallest_move: 14, position: 300 },
    Settings { low: 0, high: 1000, approach: :from_above, regions: 1 },
  )

  _ = rig.go(each(499..=502))
}

test "a move that sticks outside the limits is lengthened" {
  var rig = Rig.new(
    FakeActuator { slacks: [20], smallest_move: 25, position: 70, backed_off: 20 },
    Settings { low: 100, high: 900 },
  )

  _ = rig.go(105)
  expect rig.actuator.position == 105
}

test "a mechanism that sticks is brought back from anywhere outside the limits" (
  slack: Slack,
  smallest_move: SmallestMove,
) {
  (limit, inward) = each((100, 1), (900, -1))
  target = limit + inward * each(0, 1, 5)
  for outside in 0..30 {
    for backed_off in [0, slack] {
      position = limit - inward * outside
      var rig = Rig.new(
        FakeActuator { slacks: [slack], smallest_move, position, backed_off },
        Settings { low: 100, high: 900 },
      )

      rig.jog([inward * smallest_move])
      _ = rig.go(target)
      expect rig.actuator.position == target
    }
  }
}

test "corrections don't push ever harder into an obstruction" {
  var rig = Rig.new(
    FakeActuator { high: 580, slacks: [20], position: 500 },
    Settings { low: 0, high: 1000, max_corrections: 30 },
  )

  // It's only found to be an end stop if a push as short as 20 has worked before.
  (shortest, expected) = each((1, Problem.end_stop), (25, :out_of_corrections))
  rig.jog([50, -50, 50, shortest])
  var pushes = List<Int>(), runs = List<Int>()
  edit actuator = rig.actuator
  _ = rig.compensator.move_to(600, steps => {
    if steps > 0 { pushes.push(steps) }
    if steps > 0 and actuator.position < 580 { runs.push(steps) }
    Reading { position: actuator.move(steps).position }
  }) catch problem {
    expect problem == expected
    expect pushes.max() == runs.first_items(3).max()
    return
  }

  panic("it can't land behind the obstruction")
}

test "pieces that rock inside the slack beside a limit get out of it" {
  var rig = Rig.new(
    FakeActuator { slacks: [80], position: 0, backed_off: 80 },
    Settings { low: 0, high: 1000, approach: :from_below, longest_command: 16 },
  )

  for target in [20, 18] { _ = rig.go(target) }
  expect rig.actuator.position == 18
}

test "a turn that moves the load within the noise isn't made over and over" {
  var rig = Rig.new(
    FakeActuator { slacks: List.filled_by(50, i => 10 + i), position: 500 },
    Settings { low: 0, high: 1000, approach: :from_above, noise: 3, tolerance: 4 },
  )

  for target in [496, 940] { _ = rig.go(target) }
  expect (rig.actuator.position - 940).abs() <= 4
}
