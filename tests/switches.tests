// A switch that's inside the travel limits.
import backlash { Approach, FakeActuator, Settings }
import random
import ./draws { Noise, Slack, SmallestMove, none_and_drivable }
import ./rig { Rig }

// Carries out a request, and returns how many times it brought the load to a switch.
fn hits_in_request(edit rig: Rig, target: Int, may_run_out: Bool = false) -> Int {
  var hits = 0
  edit actuator = rig.actuator
  _ = rig.compensator.move_to(target, steps => {
    from = actuator.position
    reading = actuator.move(steps)
    if reading.end_stop is not none and reading.position != from { hits += 1 }
    reading
  }) catch :out_of_corrections {
    expect may_run_out
    return hits
  }

  expect (actuator.position - target).abs() <= rig.compensator.settings().tolerance
  hits
}

test "a cold request from a home switch lands without running into it again and again" {
  var rig = Rig.new(
    FakeActuator { slacks: [10], position: 0, backed_off: 10 },
    Settings { low: -100, high: 1000, approach: :from_above },
  )

  expect hits_in_request(edit rig, 10) <= 2
}

test "a cold request that meets the high switch on its way lands, and meets it twice at most" {
  var rig = Rig.new(
    FakeActuator { low: 10, high: 990, slacks: [6], smallest_move: 3, position: 988 },
    Settings { low: 0, high: 1000, approach: :from_below, tolerance: 3 },
  )

  expect hits_in_request(edit rig, 980) <= 2
}

test "with noise set, a request that starts on a switch lands, and meets it twice at most" {
  var rig = Rig.new(
    FakeActuator { high: 700, slacks: [40], position: 500 },
    Settings { low: 0, high: 1000, approach: :from_below, noise: 2, tolerance: 2 },
  )

  _ = rig.go(700)
  expect hits_in_request(edit rig, 630) <= 2
}

test "a run that needs all the room behind it still starts on the switch, with noise set" {
  var rig = Rig.new(
    FakeActuator { slacks: [0], smallest_move: 14, position: 500 },
    Settings { low: -1000, high: 1000, approach: :from_below, noise: 4, tolerance: 6 },
  )

  _ = rig.go(8)
  expect rig.actuator.position == 14
}

test "a cold request near a switch lands, and meets it twice at most if it runs toward it" (
  approach: Approach,
  slack: Slack,
  smallest_move: SmallestMove,
  noise: Noise,
  seed: u32,
) {
  longest_command = none_and_drivable(smallest_move, noise, seed)
  (switch, inward, from_switch) = each((0, 1, Approach.from_below), (1000, -1, :from_above))
  var rng = random.new(seed)
  for depth in max(smallest_move, noise + 1)..=80 {
    beyond = 1 + rng.below(200)
    position = switch + inward * [0, rng.below(60), 500][rng.below(3)]
    var rig = Rig.new(
      FakeActuator { slacks: [slack], smallest_move, position, backed_off: rng.below(slack + 1) },
      Settings {
        low: -beyond,
        high: 1000 + beyond,
        approach,
        noise,
        tolerance: noise,
        max_corrections: 40,
        longest_command,
      },
    )

    // README.md gives this as a limit, with or without a switch.
    may_run_out = noise > 0 and longest_command is not none and approach is not :either
    hits = hits_in_request(edit rig, switch + inward * depth, may_run_out)

    // A run from the switch's own side may have to start on it.
    expect hits <= 2 or approach == from_switch
  }
}

test "a switch isn't remembered between requests, and teaches nothing" {
  var rig = Rig.jogged(Settings { low: 0, high: 1000, overshoot: 30 })
  rig.actuator.high = 700
  before = rig.estimates()
  expect rig.go(690, :from_above) == [170, -30] and rig.wire.log[0].to == 700
  expect rig.go(600) == [-90]
  expect rig.go(690, :from_above) == [140, -30] and rig.wire.log[0].to == 700
  expect rig.estimates() == before
}
