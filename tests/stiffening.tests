// Requests land on a mechanism that has stiffened since it was learned.
import backlash { Approach, FakeActuator, Settings }
import random
import ./draws { Noise, Slack, SmallestMove, next_target, none_and_drivable }
import ./rig { Rig, patient }

test "a mechanism that has really stiffened is soon believed" {
  var rig = Rig.trained(), corrected = 0
  rig.actuator.smallest_move = 10
  for target in 555..=600 by 5 {
    if rig.land(target) > 0 { corrected += 1 }
    expect rig.actuator.position == target
  }

  expect corrected <= 3
  expect 5 <= rig.compensator.threshold().largest_ignored <= 9
}

test "however much it has stiffened, requests land, and no length is ignored in three spells" (
  approach: Approach,
  slack: Slack,
  smallest_move: SmallestMove,
  length: SmallestMove,
) {
  settings = Settings { low: 0, high: 1000, approach, max_corrections: 20 }
  var rig = Rig.with_slack(slack, 1, settings), spells = 0
  rig.actuator.smallest_move = smallest_move
  steps = if approach is :from_above { -length } else { length }
  for _ in 0..10 {
    _ = rig.go(rig.actuator.position + steps)
    if rig.wire.log.any(
      sent => sent.steps == steps and sent.was_taken_up and sent.to == sent.from
    ) {
      spells += 1
    }

    expect rig.compensator.threshold().largest_ignored < smallest_move
  }

  expect spells <= 2
}

test "it lands from one side though its run-up has begun to stick" {
  var rig = Rig.learned([5, 5, 5, 5], 1, Settings { low: 0, high: 1000, approach: :from_below })
  rig.actuator.smallest_move = 10
  _ = rig.go(600)
  expect rig.actuator.position == 600
}

test "however much a mechanism has stiffened, a request's corrections get there" (
  approach: Approach,
  slacks: [Slack; 4],
  smallest_move: SmallestMove,
  seed: u32,
) {
  longest_command = none_and_drivable(smallest_move, 0, seed)
  var rng = random.new(seed)
  var rig = Rig.learned(slacks, 1, Settings {
    low: 0,
    high: 1000,
    approach,
    max_corrections: 40,
    longest_command,
  })

  rig.actuator.smallest_move = smallest_move
  for _ in 0..20 {
    target = next_target(edit rng, rig.actuator).clamp(smallest_move, 1000 - smallest_move)
    _ = rig.go(target)
    expect rig.actuator.position == target
  }
}

test "after one spell, a correction avoids a run-up that its own request saw do nothing" {
  var rig = Rig.with_slack(5, 1, Settings { low: 0, high: 1000, approach: :from_above })
  rig.actuator.smallest_move = 10
  _ = rig.go(506)
  expect rig.land(511) == 1
}

test "with no corrections, asking again still gets past new sticking, or reports a jam" {
  var rig = Rig.with_slack(20, 1, Settings { low: 0, high: 1000, max_corrections: 0 })
  target = rig.actuator.position + 5
  is_jammed = each(false, true)
  rig.actuator.smallest_move = if is_jammed { 2000 } else { 10 }
  for _ in 0..2 { expect rig.go(target) fails :out_of_corrections }
  if is_jammed { expect rig.go(target) fails :jammed } else { expect rig.go(target) succeeds }
}

test "a plan doesn't keep turning around by a move that did nothing during a spell" {
  var rig = Rig.with_slack(20, 1, Settings { low: 0, high: 1000 })
  rig.actuator.smallest_move = 30
  rig.jog([5, 5])
  target = rig.actuator.position - each(1..10)
  for _ in 0..6 {
    rig.jog(rig.compensator.plan(target).map(move => Int(move.steps)))
  }

  expect rig.actuator.position == target
}

test "with noise set, a one-sided request lands though its run-up has begun to stick" {
  var rig = Rig.switchless(
    FakeActuator { slacks: [20], position: 500 },
    Settings { ..patient, approach: :from_below, noise: 1, tolerance: 1 },
  )

  rig.wire.sensor = :exact
  rig.jog([100, -220, 168, 2])
  rig.actuator.smallest_move = 23
  expect rig.land(500) <= 6
  expect (rig.actuator.position - 500).abs() <= 1 and rig.actuator.gap(:up) == 0
}

test "with noise set, a one-sided request lands though the run-up that works is too short to see" {
  var rig = Rig.switchless(
    FakeActuator { slacks: [16], position: 500 },
    Settings { ..patient, approach: :from_above, noise: 3, tolerance: 3 },
  )

  rig.wire.sensor = :exact
  for target in [600, 400, 600, 400] { _ = rig.go(target) }
  rig.jog([100, 4])
  rig.actuator.slacks = [29]
  rig.actuator.smallest_move = 5
  rig.restart()
  _ = rig.go(623)
  expect (rig.actuator.position - 623).abs() <= 3 and rig.actuator.gap(:down) == 0
}

test "however much it has stiffened, requests land with noise set" (
  approach: Approach,
  slack: Slack,
  noise: Noise,
  seed: u32,
) {
  does_flicker = each(false, true)
  var rng = random.new(seed)

  // The moves that stick can add up to more than the default, which would be a jam.
  settings = Settings { ..patient, approach, noise, tolerance: noise, max_lost_motion: 1000 }
  for smallest_move in 2..=slack + 20 {
    var rig = Rig.before_wear(slack, settings, seed)
    if not does_flicker { rig.wire.sensor = :exact }
    rig.actuator.smallest_move = smallest_move
    target = 200 + rng.below(601)
    _ = rig.go(target)
    expect (rig.compensator.position() - target).abs() <= noise
    if approach is :from_below { expect rig.actuator.gap(:up) == 0 }
    if approach is :from_above { expect rig.actuator.gap(:down) == 0 }
  }
}
