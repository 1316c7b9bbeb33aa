// Restarts and figures on generated mechanisms.
import backlash { Approach, FakeActuator, Reading, Settings }
import random
import ./draws { Noise, Slack, SmallestMove, next_target, none_and_drivable }
import ./rig { Rig }

// Does one of the things that a user or a mechanism might.
fn disturb(edit rig: Rig, seed: Int) {
  var rng = random.new(seed)
  match rng.below(12) {
    0 => rig.compensator.forget_slack(rng.below(60))
    1 => rig.compensator.forget_sticking(1 + rng.below(30))
    2 => rig.actuator.smallest_move = 1 + rng.below(30)
    3 | 4 => rig.wire.to_lose = rng.below(4)
    5..=8 => rig.jog(List.filled(2, rng.below(121) - 60))
    else => _ = rig.go(next_target(edit rng, rig.actuator)) catch _ {}
  }
}

test "a restored compensator does just what the saved one would after a turn by hand" (
  approach: Approach,
  slacks: [Slack; 3],
  noise: Noise,
  seed: u32,
) {
  longest_command = none_and_drivable(1, noise, seed)
  var rng = random.new(seed)
  var rig = Rig.switchless(
    FakeActuator { slacks: slacks.map(slack => Int(slack)), position: 500 },
    Settings { low: 0, high: 1000, approach, noise, tolerance: noise, longest_command },
    seed,
  )

  for _ in 0..20 {
    disturb(edit rig, rng.below(1_000_000))
    var saved = copy rig
    saved.actuator.position = (saved.actuator.position + rng.below(7) - 3).clamp(0, 1000)
    var restored = copy saved
    restored.restart()
    saved.compensator.resync(Reading { position: saved.actuator.position })
    for _ in 0..8 {
      event = rng.below(1_000_000)
      disturb(edit saved, event)
      disturb(edit restored, event)
      expect restored.wire.log == saved.wire.log and restored.estimates() == saved.estimates()
    }
  }
}

type Figure = Int where 1 <= it <= 250

test "however wrong the figures, a request lands if they leave room for its run" (
  approach: Approach,
  slack: Slack,
  smallest_move: SmallestMove,
  figures: (Figure, Figure),
  seed: u32,
) {
  longest_command = none_and_drivable(smallest_move, 0, seed)
  var rng = random.new(seed)
  var rig = Rig.switchless(
    FakeActuator { slacks: [slack], smallest_move, position: 500 },
    Settings { low: 0, high: 1000, approach, max_corrections: 40, longest_command },
  )

  rig.compensator.forget_slack(figures.0)
  rig.compensator.forget_sticking(figures.1)
  run = if approach is :either { 0 } else { max(figures.1, smallest_move) }
  for _ in 0..10 {
    target = next_target(edit rng, rig.actuator).clamp(run, 1000 - run)
    _ = rig.go(target)
    expect rig.actuator.position == target
  }
}

// A move from a limit teaches nothing, so the short ones that work there can't drop the figure.
test "a smallest move that's too long for a run from a limit can miss, until it's forgotten" {
  var rig = Rig.switchless(FakeActuator { slacks: [16], position: 500 })
  rig.compensator.forget_slack(0)
  rig.compensator.forget_sticking(24)
  expect rig.land(990, :from_above) fails :out_of_corrections
  rig.compensator.forget_sticking()
  _ = rig.land(990, :from_above)
  expect rig.actuator.position == 990
}

test "the longest travel, with the most regions, is restored to any others" {
  end = 1_000_000_000_000_000
  var rig = Rig.switchless(
    FakeActuator { low: -end, high: end, slacks: [end / 10], position: -end },
    Settings { low: -end, high: end, regions: 1000 },
  )

  turn = end / 10 + 1
  for _ in 0..1000 { rig.jog([end / 1000, -turn, turn, -turn, turn, end / 1000]) }

  line = rig.compensator.save()
  rig.restart(is_untouched: true)
  expect rig.compensator.save() == line and line.size < 62_000
  rig.restart(Settings { low: 1 - end, high: end, regions: 1000 })
  expect [-end, 0, end].all(position => rig.compensator.slack_at(position) == end / 10)
}
