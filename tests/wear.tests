// A mechanism that has worn since it was learned, and is steady again.
import backlash { Approach, FakeActuator, Settings }
import random
import ./draws { Noise, Slack, none_and_drivable }
import ./rig { Rig, patient }

type Wear = Int where 0 <= it <= 12

// It learned a slack of 20 and no sticking, and each has since grown by a step.
fn worn() -> Rig {
  var rig = Rig.trained(patient)
  rig.actuator.slacks = [21]
  rig.actuator.smallest_move = 2
  rig
}

test "a mechanism that has both widened and stiffened lands, even after a stale save" {
  var rig = worn()
  if each(false, true) { rig.restart(is_untouched: true) }
  _ = rig.go(371)
  expect rig.actuator.position == 371
}

test "an end stop is found whether or not the mechanism has worn" {
  var rig = if each(false, true) { worn() } else { Rig.trained(patient) }
  before = rig.estimates()
  rig.actuator.high = 700
  expect rig.go(750) fails :end_stop
  expect rig.wire.log.count(sent => sent.from < 700 and sent.to == 700) == 3
  expect rig.estimates() == before
}

// Asks for targets all along the travel, each straight after the wear or after a stale save.
fn expect_no_end_stop(after_wear: Rig, seed: u32) {
  var rng = random.new(seed)
  for _ in 0..20 {
    var rig = copy after_wear
    if rng.below(2) == 0 { rig.restart(is_untouched: rng.below(2) == 0) }
    target = 100 + rng.below(801)
    _ = rig.go(target) catch problem { expect (target, problem) != (target, :end_stop) }
  }
}

test "however it has worn, a mechanism with nothing in its way is never told of an end stop" (
  approach: Approach,
  slack: Slack,
  widened: Wear,
  stiffened: Wear,
  noise: Noise,
  seed: u32,
) {
  // The wear may leave either of these too low.
  longest_command = none_and_drivable(1, noise, seed)
  max_lost_motion = each(slack, 250)
  settings = Settings {
    ..patient,
    approach,
    noise,
    tolerance: noise,
    max_lost_motion,
    longest_command,
  }

  var rig = Rig.before_wear(slack, settings, seed)
  rig.actuator.slacks = [slack + widened]
  rig.actuator.smallest_move = 1 + 2 * stiffened
  expect_no_end_stop(rig, seed)
}

test "a worn mechanism whose slack differs along the travel is never told of an end stop" (
  approach: Approach,
  slacks: [Slack; 23],
  stiffened: Wear,
  seed: u32,
) {
  longest_command = none_and_drivable(1, 0, seed)
  var rig = Rig.before_wear(10, Settings { ..patient, approach, longest_command }, seed)
  rig.actuator.slacks = slacks.map(slack => 10 + slack / 3)
  rig.actuator.smallest_move = 1 + 2 * stiffened
  expect_no_end_stop(rig, seed)
}
