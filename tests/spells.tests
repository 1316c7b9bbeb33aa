// Commands that are lost for a while, and a mechanism that has really stiffened.
import backlash { Approach, FakeActuator, Settings }
import random
import ./draws { Noise, Slack, SmallestMove, next_target, none_and_drivable }
import ./rig { Rig }

test "a spell of lost commands isn't taken for sticking" {
  var rig = Rig.trained()
  rig.wire.to_lose = each(1, 2, 3)
  _ = rig.go(599)
  expect rig.actuator.position == 599 and rig.has_true_estimates()
  expect rig.go(602) == [3]
}

test "nor is a second, if a short move has worked in between" {
  var rig = Rig.trained()
  for target in [599, 651] {
    rig.wire.to_lose = 2
    _ = rig.go(target)
    expect rig.actuator.position == target and rig.has_true_estimates()
    expect rig.go(target + 3) == [3]
  }
}

test "a focuser that has lost two long commands doesn't stray for a short one" {
  var rig = Rig.switchless(
    FakeActuator { high: 100_000, slacks: [20], position: 50_000 },
    Settings { low: 0, high: 100_000 },
  )

  rig.jog([-100, 100, 1])
  rig.wire.to_lose = 2
  if each(true, false) { _ = rig.go(52_001) } else { rig.jog([2000, 2000]) }
  expect rig.go(rig.actuator.position + 5) == [5]
}

test "a mechanism that has really stiffened is soon believed" {
  var rig = Rig.trained(), corrected = 0
  rig.actuator.smallest_move = 10
  for target in 555..=600 by 5 {
    if rig.land(target) > 0 { corrected += 1 }
    expect rig.actuator.position == target
  }

  expect corrected <= 3
  expect 5 <= rig.compensator.threshold().largest_ignored <= 9
}

// A switchless rig that knows its one width of slack and its smallest move.
fn with_slack(slack: Int, smallest_move: Int, settings: Settings) -> Rig {
  var rig = Rig.switchless(FakeActuator { slacks: [slack], smallest_move, position: 500 }, settings)
  rig.jog([100, -200, 100, smallest_move - 1, smallest_move])
  rig
}

test "wherever one spell of lost commands falls, the threshold stays as it was" (
  approach: Approach,
  slack: Slack,
  smallest_move: SmallestMove,
  seed: u32,
) {
  longest_command = none_and_drivable(smallest_move, 0, seed)
  settings = Settings {
    low: 0,
    high: 1000,
    approach,
    max_corrections: each(1, 10),
    longest_command,
  }

  trained = with_slack(slack, smallest_move, settings)
  var rng = random.new(seed)
  for lost in 1..=6 {
    var rig = copy trained
    _ = rig.go(100 + rng.below(801))
    rig.wire.to_lose = lost
    for _ in 0..10 {
      _ = rig.go(next_target(edit rng, rig.actuator).clamp(100, 900)) catch problem {
        expect problem is :jammed | :out_of_corrections
      }

      expect rig.compensator.threshold() == trained.compensator.threshold()
    }
  }
}

test "a shorter request takes no detour for lost commands, though the load hasn't moved since" (
  approach: Approach,
  slack: Slack,
  smallest_move: SmallestMove,
) {
  trained = with_slack(slack, smallest_move, Settings { low: 0, high: 1000, approach })
  for offset in -30..=30 {
    var lucky = copy trained, unlucky = copy trained
    unlucky.wire.to_lose = 2
    unlucky.jog([150, 150])
    target = trained.actuator.position + offset
    expect unlucky.compensator.plan(target) == lucky.compensator.plan(target)
    expect unlucky.go(target) == lucky.go(target)
  }
}

test "however much it has stiffened, requests land, and no length is ignored in three spells" (
  approach: Approach,
  slack: Slack,
  smallest_move: SmallestMove,
  length: SmallestMove,
) {
  settings = Settings { low: 0, high: 1000, approach, max_corrections: 20 }
  var rig = with_slack(slack, 1, settings), spells = 0
  rig.actuator.smallest_move = smallest_move
  steps = if approach is :from_above { -length } else { length }
  for _ in 0..10 {
    _ = rig.go(rig.actuator.position + steps)
    if rig.wire.log.any(
      sent => sent.steps == steps and sent.was_taken_up and sent.to == sent.from
    ) {
      spells += 1
    }

    expect rig.compensator.threshold().largest_ignored < smallest_move
  }

  expect spells <= 2
}

test "after one spell, a correction avoids a run-up that its own request saw do nothing" {
  var rig = with_slack(5, 1, Settings { low: 0, high: 1000, approach: :from_above })
  rig.actuator.smallest_move = 10
  _ = rig.go(506)
  expect rig.land(511) == 1
}

test "with no corrections, asking again still gets past new sticking, or reports a jam" {
  var rig = with_slack(20, 1, Settings { low: 0, high: 1000, max_corrections: 0 })
  target = rig.actuator.position + 5
  is_jammed = each(false, true)
  rig.actuator.smallest_move = if is_jammed { 2000 } else { 10 }
  for _ in 0..2 { expect rig.go(target) fails :out_of_corrections }
  if is_jammed { expect rig.go(target) fails :jammed } else { expect rig.go(target) succeeds }
}

test "a new request only tries a length that's clear of those that the spell has tried" (
  noise: Noise,
) {
  var rig = with_slack(20, 10, Settings { low: 0, high: 1000, noise })
  (first, second) = each((40, 60), (60, 40))
  rig.wire.to_lose = 3
  rig.jog([first, second, 60])
  for length in 30..=60 {
    plan = rig.compensator.plan(rig.compensator.position() + length)
    expect (length, plan.first()?.steps == length) == (length, length < 40 - noise)
  }
}

test "a plan doesn't keep turning around by a move that did nothing during a spell" {
  var rig = with_slack(20, 1, Settings { low: 0, high: 1000 })
  rig.actuator.smallest_move = 30
  rig.jog([5, 5])
  target = rig.actuator.position - each(1..10)
  for _ in 0..6 {
    rig.jog(rig.compensator.plan(target).map(move => Int(move.steps)))
  }

  expect rig.actuator.position == target
}
