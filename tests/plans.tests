// What a plan promises.
import backlash { Approach, Compensator, Direction, FakeActuator, Move, Reading, Settings }
import random
import ./draws { LoudNoise, Slack, StiffSmallestMove, next_target, none_and_drivable }
import ./rig { Rig }

type ShortOvershoot = Int where 0 <= it <= 50

test "a plan isn't refused for a problem that it only foresees" {
  var compensator = Compensator.new(
    Settings { low: -2, high: 0, approach: :from_above, noise: 2, tolerance: 100 },
    Reading { position: 1 },
  )

  plan = compensator.plan(0)
  var request = compensator.request(0)
  expect plan.first() == compensator.next_move(edit request)
  expect plan.last() is some(move) and move.purpose is not :arrive
}

test "a learned mechanism that's sent each plan lands, by the moves that a request would send" (
  approach: Approach,
  slacks: [Slack; 4],
  smallest_move: StiffSmallestMove,
  noise: LoudNoise,
  spare_tolerance: LoudNoise,
  seed: u32,
) {
  tolerance = noise + spare_tolerance
  settings = Settings { low: 0, high: 1000, approach, noise, tolerance }
  var rig = Rig.learned(slacks, smallest_move, settings), rng = random.new(seed)
  for _ in 0..100 {
    target = next_target(edit rng, rig.actuator)
    if not rig.can_land_on(target) { continue }
    var by_request = copy rig
    expect follow_plans(edit rig, target).map(move => Int(move.steps)) == by_request.go(target)
    expect (rig.actuator.position - target).abs() <= tolerance
    if approach is :from_below { expect rig.actuator.gap(:up) == 0 }
    if approach is :from_above { expect rig.actuator.gap(:down) == 0 }
  }
}

// Sends plans until one is the whole way, and returns all of their moves.
fn follow_plans(edit rig: Rig, target: Int) -> List<Move> {
  var sent = List<Move>()
  loop {
    plan = rig.compensator.plan(target)
    for move in plan {
      direction: Direction = if move.steps > 0 { :up } else { :down }
      expect move.compensation == rig.actuator.gap(direction)
      rig.jog([move.steps])
    }

    sent.extend(plan)
    expect sent.size <= 5
    if plan.last()?.purpose is none | some(:arrive) { return sent }
  }
}

test "away from the limits, one plan is the whole way, from the side that it's given" {
  var rig = Rig.learned([10, 20, 30, 40], 5, Settings { low: 0, high: 1000, approach: :from_below })
  _ = rig.go(500, each(Approach.all))
  target = each(400, 498, 502, 600)
  (approach, direction) = each((Approach.from_below, Direction.up), (:from_above, :down))
  rig.jog(rig.compensator.plan(target, approach).map(move => Int(move.steps)))
  expect rig.actuator.position == target and rig.actuator.gap(direction) == 0
}

// Sends a plan without readings and then resyncs. Returns its commands.
fn send_blind(edit rig: Rig, target: Int) -> List<Int> {
  commands = rig.compensator.plan(target).map(move => Int(move.steps))
  for steps in commands { _ = rig.actuator.move(steps) }
  rig.compensator.resync(rig.actuator.read())
  commands
}

const from_below = Settings { low: 0, high: 1000, approach: :from_below }

test "one-sided plans that are sent without readings end on their targets" {
  var rig = Rig.jogged(from_below)
  expect send_blind(edit rig, 450) == [-122, 22] and rig.actuator.position == 450
  expect send_blind(edit rig, 450) == [-22, 22] and rig.actuator.position == 450
  expect send_blind(edit rig, 300) == [-172, 22] and rig.actuator.position == 300
  expect send_blind(edit rig, 400) == [100] and rig.actuator.position == 400
}

test "a plan falls short if the drive was backed off by hand, and the next makes that up" {
  var rig = Rig.jogged(from_below)
  rig.compensator.resync(rig.actuator.move(-20))
  expect send_blind(edit rig, 450) == [-122, 22] and rig.actuator.position == 430
  expect send_blind(edit rig, 450) == [20] and rig.actuator.position == 450
}

test "neither a request nor a plan for either side supposes a place within the slack" {
  var rig = Rig.jogged(from_below)
  rig.compensator.resync(rig.actuator.read())
  expect rig.compensator.plan(450, :either).map(move => Int(move.steps)) == [-100]
  expect rig.go(450).first() == -102
}

test "a one-sided plan supposes no place within the slack once a command has shown something of it" {
  var rig = Rig.jogged(from_below)
  rig.compensator.resync(rig.actuator.read())
  rig.jog([-30])
  expect send_blind(edit rig, 450) == [-92, 22] and rig.actuator.position == 450
}

test "once a learned mechanism has landed from one side, each plan sent without readings lands" (
  slacks: [Slack; 4],
  smallest_move: StiffSmallestMove,
  noise: LoudNoise,
  overshoot: ShortOvershoot,
  seed: u32,
) {
  (approach, direction) = each((Approach.from_below, Direction.up), (:from_above, :down))
  longest_command = none_and_drivable(smallest_move, noise, seed)
  settings = Settings {
    low: 0,
    high: 1000,
    approach,
    overshoot,
    noise,
    tolerance: noise,
    longest_command,
  }

  var rig = Rig.learned(slacks, smallest_move, settings), rng = random.new(seed)
  _ = rig.go(500)
  for _ in 0..50 {
    target = next_target(edit rng, rig.actuator).clamp(200, 800)
    _ = send_blind(edit rig, target)
    expect (rig.actuator.position - target).abs() <= noise and rig.actuator.gap(direction) == 0
    expect not rig.compensator.plan(target).is_empty()
  }
}

test "after a restore, a one-sided plan supposes the place within the slack, and a request doesn't" {
  var rig = Rig.jogged(from_below)
  rig.restart()
  expect rig.compensator.plan(450) == [
    Move { purpose: :overshoot, steps: -122, compensation: 20 },
    Move { purpose: :arrive, steps: 22, compensation: 20 },
  ]

  expect rig.moves_to(450).map(move => Int(move.steps)) == [-102, -20, 22]
}

test "a one-sided plan supposes the place within the slack at a cold start that's given its width" {
  var rig = Rig.new(FakeActuator { slacks: [20], position: 500 }, from_below)
  rig.compensator.forget_slack(20)
  expect send_blind(edit rig, 450) == [-72, 22] and rig.actuator.position == 450
}

test "a one-sided plan supposes the place within the slack after a jam" {
  var rig = Rig.jogged(from_below)
  rig.wire.to_lose = Int.max_value()
  expect rig.go(600) fails :jammed
  expect send_blind(edit rig, 450) == [-122, 22] and rig.actuator.position == 450
}

test "a one-sided plan in pieces supposes the place within the slack after a resync" {
  var rig = Rig.jogged(Settings { ..from_below, longest_command: 50 })
  rig.compensator.resync(rig.actuator.read())
  expect rig.compensator.plan(450) == [
    Move { purpose: :more_to_come, steps: -50, compensation: 20 },
    Move { purpose: :more_to_come, steps: -36, compensation: 0 },
    Move { purpose: :overshoot, steps: -36, compensation: 0 },
    Move { purpose: :arrive, steps: 22, compensation: 20 },
  ]

  _ = send_blind(edit rig, 450)
  expect rig.actuator.position == 450
}

test "a plan is refused for a pressed switch, a side with no room, or a reading that's due" {
  var rig = Rig.jogged()
  rig.actuator.high = 700
  _ = rig.go(700)
  expect rig.compensator.plan(750) fails :end_stop
  expect rig.compensator.plan(0, :from_below) fails :no_room
  expect rig.compensator.plan(650) == [Move { purpose: :arrive, steps: -70, compensation: 20 }]

  var request = rig.compensator.request(650)
  _ = rig.compensator.next_move(edit request)
  expect rig.compensator.plan(650) fails :reading_due
}
