// A mechanism that has worn since it was learned, and is steady again.
import backlash { Approach, FakeActuator, Settings }
import random
import ./draws { Noise, Slack, none_and_drivable }
import ./rig { Rig }

type Wear = Int where 0 <= it <= 12

const patient = Settings { low: 0, high: 1000, max_corrections: 40 }

// It learned a slack of 20 and no sticking, and each has since grown by a step.
fn worn() -> Rig {
  var rig = Rig.trained(patient)
  rig.actuator.slacks = [21]
  rig.actuator.smallest_move = 2
  rig
}

test "a mechanism that has both widened and stiffened lands, even after a stale save" {
  var rig = worn()
  if each(false, true) { rig.restart(is_untouched: true) }
  _ = rig.go(371)
  expect rig.actuator.position == 371
}

test "an end stop is found whether or not the mechanism has worn" {
  var rig = if each(false, true) { worn() } else { Rig.trained(patient) }
  before = rig.estimates()
  rig.actuator.high = 700
  expect rig.go(750) fails :end_stop
  expect rig.wire.log.count(sent => sent.from < 700 and sent.to == 700) == 3
  expect rig.estimates() == before
}

// The last command teaches it that the shortest move that can be seen works.
fn before_wear(slacks: [Slack], settings: Settings, seed: u32) -> Rig {
  actuator = FakeActuator { slacks: slacks.map(slack => Int(slack)), position: 500 }
  var rig = Rig.switchless(actuator, settings, seed)
  rig.jog([300, -600, 350, 2 * settings.noise + 1])
  rig
}

// Asks for targets all along the travel, each straight after the wear or after a stale save.
fn expect_no_end_stop(after_wear: Rig, seed: u32) {
  var rng = random.new(seed)
  for _ in 0..20 {
    var rig = copy after_wear
    if rng.below(2) == 0 { rig.restart(is_untouched: rng.below(2) == 0) }
    target = 100 + rng.below(801)
    _ = rig.go(target) catch problem { expect (target, problem) != (target, :end_stop) }
  }
}

test "however it has worn, a mechanism with nothing in its way is never told of an end stop" (
  approach: Approach,
  slack: Slack,
  widened: Wear,
  stiffened: Wear,
  noise: Noise,
  seed: u32,
) {
  // The wear may leave either of these too low.
  longest_command = none_and_drivable(1, noise, seed)
  max_lost_motion = each(slack, 250)
  settings = Settings {
    ..patient,
    approach,
    noise,
    tolerance: noise,
    max_lost_motion,
    longest_command,
  }

  var rig = before_wear([slack], settings, seed)
  rig.actuator.slacks = [slack + widened]
  rig.actuator.smallest_move = 1 + 2 * stiffened
  expect_no_end_stop(rig, seed)
}

test "nor is one whose slack differs along the travel" (
  approach: Approach,
  slacks: [Slack; 23],
  stiffened: Wear,
  seed: u32,
) {
  longest_command = none_and_drivable(1, 0, seed)
  var rig = before_wear([10], Settings { ..patient, approach, longest_command }, seed)
  rig.actuator.slacks = slacks.map(slack => 10 + slack / 3)
  rig.actuator.smallest_move = 1 + 2 * stiffened
  expect_no_end_stop(rig, seed)
}

test "with noise set, a one-sided request lands though its run-up has begun to stick" {
  var rig = Rig.switchless(
    FakeActuator { slacks: [20], position: 500 },
    Settings { ..patient, approach: :from_below, noise: 1, tolerance: 1 },
  )

  rig.wire.sensor = :exact
  rig.jog([100, -220, 168, 2])
  rig.actuator.smallest_move = 23
  expect rig.land(500) <= 6
  expect (rig.actuator.position - 500).abs() <= 1 and rig.actuator.gap(:up) == 0
}

test "so it does if the run-up that works is too short to be seen" {
  var rig = Rig.switchless(
    FakeActuator { slacks: [16], position: 500 },
    Settings { ..patient, approach: :from_above, noise: 3, tolerance: 3 },
  )

  rig.wire.sensor = :exact
  for target in [600, 400, 600, 400] { _ = rig.go(target) }
  rig.jog([100, 4])
  rig.actuator.slacks = [29]
  rig.actuator.smallest_move = 5
  rig.restart()
  _ = rig.go(623)
  expect (rig.actuator.position - 623).abs() <= 3 and rig.actuator.gap(:down) == 0
}

test "however much it has stiffened, requests land with noise set" (
  approach: Approach,
  slack: Slack,
  noise: Noise,
  seed: u32,
) {
  does_flicker = each(false, true)
  var rng = random.new(seed)

  // The moves that stick can add up to more than the default, which would be a jam.
  settings = Settings { ..patient, approach, noise, tolerance: noise, max_lost_motion: 1000 }
  for smallest_move in 2..=slack + 20 {
    var rig = before_wear([slack], settings, seed)
    if not does_flicker { rig.wire.sensor = :exact }
    rig.actuator.smallest_move = smallest_move
    target = 200 + rng.below(601)
    _ = rig.go(target)
    expect (rig.compensator.position() - target).abs() <= noise
    if approach is :from_below { expect rig.actuator.gap(:up) == 0 }
    if approach is :from_above { expect rig.actuator.gap(:down) == 0 }
  }
}
