// A correction goes only by what its request has really run into.
import backlash { FakeActuator, Settings }
import ./rig { Rig }

const from_below = Settings { low: 0, high: 1000, approach: :from_below }

test "a first movement isn't taken for a turn" {
  var rig = Rig.switchless(FakeActuator { slacks: [20], position: 500, backed_off: 10 }, from_below)
  expect rig.land(510) <= 2 and rig.actuator.position == 510
  expect rig.wire.log.map(sent => sent.to).max() == 530
}

test "an overshoot that went into the slack doesn't lengthen the run-up" {
  var rig = Rig.switchless(FakeActuator { slacks: [200], position: 500 }, from_below)
  expect rig.land(470) <= 2 and rig.actuator.position == 470
  expect rig.wire.log.last_where(sent => sent.steps < 0)?.to == 468
}

test "the first movement after a jam doesn't measure the slack" {
  var rig = Rig.switchless(FakeActuator { slacks: [20], position: 510 }, from_below)
  rig.jog([-30])

  // The drive seizes halfway across the slack.
  rig.wire.to_lose = 1
  rig.jog([300])
  rig.actuator.backed_off = 10
  _ = rig.go(510)
  expect rig.wire.log.map(sent => sent.to).max() == 530
}

test "a mechanism that's learned partway through a request lands with its next attempt" {
  var rig = Rig.switchless(FakeActuator { slacks: [5], smallest_move: 6, position: 20 }, from_below)
  rig.jog([-6, -30, 5])

  // The first move loses 5 steps, after 5 that may have stuck. The next two teach it the rest.
  expect rig.go(5) == [15, -7, -5, -8, 10]
}
