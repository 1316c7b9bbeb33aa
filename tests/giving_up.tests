// A request only gives up for a reason that the mechanism has given it.
import backlash { Approach, Compensator, FakeActuator, Reading, Settings, Threshold }
import random
import ./draws { LoudNoise, Slack, SmallestMove, next_target, none_and_drivable }
import ./rig { Rig, patient }

type Polls = Int where 1 <= it <= 5

test "a move that crosses the slack by less than the noise isn't a jam" {
  var rig = Rig.new(
    FakeActuator { slacks: [20], position: 500 },
    Settings { low: 0, high: 1000, noise: 5, tolerance: 5, max_lost_motion: 22 },
  )

  _ = rig.go(476)
  expect (rig.actuator.position - 476).abs() <= 5
}

test "a mechanism that keeps within max_lost_motion is never called jammed" (
  approach: Approach,
  noise: LoudNoise,
  slack: Slack,
  smallest_move: SmallestMove,
  seed: u32,
) {
  longest_command = none_and_drivable(smallest_move, noise, seed)
  var rng = random.new(seed)
  max_lost_motion = max(slack, smallest_move - 1)
  var rig = Rig.new(
    FakeActuator { slacks: [slack], smallest_move, position: rng.below(1001) },
    Settings {
      low: 0,
      high: 1000,
      approach,
      noise,
      tolerance: noise,
      max_lost_motion,
      longest_command,
    },
  )

  edit actuator = rig.actuator
  for _ in 0..40 {
    _ = rig.compensator.move_to(next_target(edit rng, actuator), steps => {
      reading = actuator.move(steps)
      Reading { ..reading, position: reading.position + rng.below(noise + 1) - noise / 2 }
    }) catch problem {
      expect problem != :jammed
    }
  }
}

test "a mechanism that seizes is called jammed, however its readings flicker" (
  approach: Approach,
  noise: LoudNoise,
  slack: Slack,
  is_trained: Bool,
  seed: u32,
) {
  longest_command = none_and_drivable(1, noise, seed)
  var rng = random.new(seed)
  var working = Rig.new(
    FakeActuator { slacks: [slack], position: 500 },
    Settings { low: 0, high: 1000, approach, noise, tolerance: noise, longest_command },
  )

  if is_trained { working.jog([100, -200, 100]) }
  for target in 100..=900 by 7 {
    if (target - 500).abs() <= 2 * noise { continue }
    var rig = copy working
    expect rig.compensator.move_to(target, _ => Reading {
      position: 500 + rng.below(noise + 1),
    }) fails :jammed
  }
}

test "a jam is reported though the position is read again after each move" {
  var rig = Rig.new(FakeActuator { slacks: [20], position: 500 })
  var request = rig.compensator.request(900)
  move = rig.compensator.next_move(edit request) else panic("it hasn't landed")
  for steps in [move.steps, 0] { rig.compensator.record(steps, Reading { position: 500 }) }
  expect rig.compensator.next_move(edit request) fails :jammed
}

test "a jam is reported however often the flickering position is read between moves" (
  approach: Approach,
  noise: LoudNoise,
  polls: Polls,
  seed: u32,
) {
  longest_command = none_and_drivable(1, noise, seed)
  var rng = random.new(seed)
  var compensator = Compensator.new(
    Settings { low: 0, high: 1000, approach, noise, tolerance: noise, longest_command },
    Reading { position: 500 },
  )

  var request = compensator.request(each(100, 480, 530, 900))
  loop {
    next = compensator.next_move(edit request) catch problem {
      expect problem == :jammed
      return
    }

    move = next else panic("a seized mechanism can't land")
    compensator.record(move.steps, Reading { position: 500 + rng.below(noise + 1) })
    for _ in 0..polls {
      compensator.record(0, Reading { position: 500 + rng.below(noise + 1) })
    }
  }
}

test "a jam doesn't make it forget the smallest move" {
  var rig = Rig.new(FakeActuator { slacks: [20], smallest_move: 5, position: 500 })
  rig.jog([50, 4, 5])
  expect rig.compensator.move_to(600, _ => Reading { position: 555 }) fails :jammed
  expect rig.compensator.threshold() == Threshold { largest_ignored: 4, smallest_effective: 5 }
}

test "a learned mechanism is still learned after a jam has been reported and cleared" (
  approach: Approach,
  slacks: [Slack; 4],
  smallest_move: SmallestMove,
  noise: LoudNoise,
  seed: u32,
) {
  longest_command = none_and_drivable(smallest_move, noise, seed)
  settings = Settings { low: 0, high: 1000, approach, noise, tolerance: noise, longest_command }
  var rig = Rig.learned(slacks, smallest_move, settings), rng = random.new(seed)
  learned = rig.compensator.threshold()
  for _ in 0..20 {
    _ = rig.go(100 + rng.below(801))
    seized = rig.actuator.read()
    target = next_target(edit rng, rig.actuator).clamp(50, 950)
    if (target - seized.position).abs() <= noise { continue }
    expect rig.compensator.move_to(target, _ => seized) fails :jammed
    expect rig.compensator.threshold() == learned

    // The place within the slack is found again by the first move that the load follows.
    rig.jog([if seized.position < 500 { 200 } else { -200 }])
    expect rig.has_learned()
  }
}

test "a valve that has seized shut is called jammed, though it's only asked to open a little" {
  var rig = Rig.new(FakeActuator { slacks: [24], smallest_move: 17, position: 500 })
  rig.jog([24, -500, -48, 48, -100])
  shut = rig.actuator.read()
  expect rig.compensator.move_to(6, _ => shut) fails :jammed
}

test "a mechanism that seizes at a limit is called jammed, whatever it's asked for" (
  slack: Slack,
  smallest_move: SmallestMove,
  seed: u32,
) {
  var rng = random.new(seed)
  var used = Rig.new(FakeActuator { slacks: [slack], smallest_move, position: 500 })
  for _ in 0..5 { _ = used.go(next_target(edit rng, used.actuator)) }
  (limit, inward) = each((0, 1), (1000, -1))
  _ = used.go(limit)
  seized = used.actuator.read()
  for distance in 1..=100 {
    var rig = copy used
    expect rig.compensator.move_to(limit + inward * distance, _ => seized) fails :jammed
  }
}

test "a jam is reported though no one command can be as long as max_lost_motion" {
  var rig = Rig.new(
    FakeActuator { slacks: [20], position: 500 },
    Settings { low: 0, high: 1000, max_lost_motion: each(500, 1000), max_corrections: 40 },
  )

  rig.jog([100, -220, 119, 1])
  expect rig.compensator.move_to(600, _ => Reading { position: 500 }) fails :jammed
  expect rig.compensator.slack_at(500) == 20
  expect rig.compensator.threshold() == Threshold { largest_ignored: 0, smallest_effective: 1 }
}

test "a mechanism that seizes is called jammed, whatever lost motion is allowed" (
  approach: Approach,
  slack: Slack,
  smallest_move: SmallestMove,
  noise: LoudNoise,
  seed: u32,
) {
  longest_command = none_and_drivable(smallest_move, noise, seed)
  var rng = random.new(seed)
  for _ in 0..10 {
    max_lost_motion = 60 + rng.below([500, 1000, 3000][rng.below(3)])
    position = [500, rng.below(1001), rng.below(30), 1000 - rng.below(30)][rng.below(4)]
    var rig = Rig.switchless(
      FakeActuator { slacks: [slack], smallest_move, position },
      Settings {
        low: 0,
        high: 1000,
        approach,
        noise,
        tolerance: noise,
        max_corrections: 200,
        max_lost_motion,
        longest_command,
      },
      seed,
    )

    if rng.below(2) == 0 {
      rig.jog([500 - position, -200, 200, smallest_move + 2 * noise, position - 500])
    }

    target = next_target(edit rng, rig.actuator).clamp(noise + 1, 999 - noise)
    if (target - rig.actuator.position).abs() <= 2 * noise { continue }
    var before = rig.estimates()
    had_sat_still = rig.wire.log.last() is some(sent) and (sent.to - sent.from).abs() <= noise
    rig.wire.to_lose = Int.max_value()
    expect rig.go(target) fails :jammed

    // A command of my own that had just done nothing is taken for a part of the jam.
    if had_sat_still and rig.estimates() != before { before.threshold.largest_ignored = 0 }
    expect rig.estimates() == before

    // It isn't reported until more steps than are allowed have gone one way.
    way = rig.wire.log[rig.wire.log.size - 1].steps.sign()
    expect rig.wire.log.sum(sent => max(way * sent.steps, 0)) > max_lost_motion - slack
  }
}

test "a jam is reported on the longest travel, with all of it allowed as lost motion" {
  end = 1_000_000_000_000_000
  var compensator = Compensator.new(
    Settings { low: -end, high: end, max_lost_motion: 2 * end, max_corrections: 60 },
    Reading { position: each(0, 9 - end) },
  )

  seized = Reading { position: compensator.position() }
  expect compensator.move_to(seized.position + 1, _ => seized, each(Approach.all)) fails :jammed
}

test "slack that's wider than any command isn't a jam, if max_lost_motion allows it" {
  slack = each(700, 1500)
  var rig = Rig.new(
    FakeActuator { slacks: [slack], position: 500 },
    Settings { low: 0, high: 1000, max_lost_motion: slack, max_corrections: 40 },
  )

  target = each(100, 490)
  _ = rig.go(target)
  expect rig.actuator.position == target
}

test "a jam in pieces is reported with all of the travel allowed as lost motion, and spoils nothing" {
  var rig = Rig.jogged(Settings { ..patient, max_lost_motion: 1000, longest_command: 100 })
  before = rig.estimates()
  rig.wire.to_lose = Int.max_value()
  expect rig.go(950) fails :jammed
  expect rig.wire.log.size == 15 and rig.estimates() == before

  rig.wire.to_lose = 0
  expect rig.go(600) == [50]
}
