// Commands that are lost for a while, which mustn't be taken for sticking.
import backlash { Approach, FakeActuator, Settings }
import random
import ./draws { Noise, Slack, SmallestMove, next_target, none_and_drivable }
import ./rig { Rig }

test "a spell of lost commands isn't taken for sticking" {
  var rig = Rig.trained()
  rig.wire.to_lose = each(1, 2, 3)
  _ = rig.go(599)
  expect rig.actuator.position == 599 and rig.has_true_estimates()
  expect rig.go(602) == [3]
}

test "a second spell isn't taken for sticking if a short move has worked since the first" {
  var rig = Rig.trained()
  for target in [599, 651] {
    rig.wire.to_lose = 2
    _ = rig.go(target)
    expect rig.actuator.position == target and rig.has_true_estimates()
    expect rig.go(target + 3) == [3]
  }
}

test "a focuser that has lost two long commands doesn't stray for a short one" {
  var rig = Rig.switchless(
    FakeActuator { high: 100_000, slacks: [20], position: 50_000 },
    Settings { low: 0, high: 100_000 },
  )

  rig.jog([-100, 100, 1])
  rig.wire.to_lose = 2
  if each(true, false) { _ = rig.go(52_001) } else { rig.jog([2000, 2000]) }
  expect rig.go(rig.actuator.position + 5) == [5]
}

test "wherever one spell of lost commands falls, the threshold stays as it was" (
  approach: Approach,
  slack: Slack,
  smallest_move: SmallestMove,
  seed: u32,
) {
  longest_command = none_and_drivable(smallest_move, 0, seed)
  settings = Settings {
    low: 0,
    high: 1000,
    approach,
    max_corrections: each(1, 10),
    longest_command,
  }

  trained = Rig.with_slack(slack, smallest_move, settings)
  var rng = random.new(seed)
  for lost in 1..=6 {
    var rig = copy trained
    _ = rig.go(100 + rng.below(801))
    rig.wire.to_lose = lost
    for _ in 0..10 {
      _ = rig.go(next_target(edit rng, rig.actuator).clamp(100, 900)) catch problem {
        expect problem is :jammed | :out_of_corrections
      }

      expect rig.compensator.threshold() == trained.compensator.threshold()
    }
  }
}

test "a shorter request takes no detour for lost commands, though the load hasn't moved since" (
  approach: Approach,
  slack: Slack,
  smallest_move: SmallestMove,
) {
  trained = Rig.with_slack(slack, smallest_move, Settings { low: 0, high: 1000, approach })
  for offset in -30..=30 {
    var lucky = copy trained, unlucky = copy trained
    unlucky.wire.to_lose = 2
    unlucky.jog([150, 150])
    target = trained.actuator.position + offset
    expect unlucky.compensator.plan(target) == lucky.compensator.plan(target)
    expect unlucky.go(target) == lucky.go(target)
  }
}

test "a new request only tries a length that's clear of those that the spell has tried" (
  noise: Noise,
) {
  var rig = Rig.with_slack(20, 10, Settings { low: 0, high: 1000, noise })
  (first, second) = each((40, 60), (60, 40))
  rig.wire.to_lose = 3
  rig.jog([first, second, 60])
  for length in 30..=60 {
    plan = rig.compensator.plan(rig.compensator.position() + length)
    expect (length, plan.first()?.steps == length) == (length, length < 40 - noise)
  }
}
