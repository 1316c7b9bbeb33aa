// A request that has missed doesn't go on missing in the same way.
import backlash { FakeActuator, Settings }
import ./rig { Rig }

test "it lands beside a change of slack that's in the middle of a region" {
  var rig = Rig.new(
    FakeActuator { slacks: [28, 24, 20], smallest_move: 5, position: 500 },
    Settings { low: 0, high: 1000, approach: :from_above },
  )

  for target in [600, 400, 670] { _ = rig.go(target) }
  expect rig.actuator.position == 670
}

test "it lands beside a limit once the slack has been tightened" {
  var rig = Rig.new(
    FakeActuator { slacks: [30], position: 50 },
    Settings { low: 0, high: 1000, approach: :from_below, regions: 100 },
  )

  rig.jog([-75, 35, -35, 35, -35, 500])
  rig.actuator.slacks = [10]
  _ = rig.go(1)
  expect rig.actuator.position == 1
}

test "it lands beside a limit where the first reversal measured the slack too wide" {
  var rig = Rig.new(
    FakeActuator { slacks: [185], smallest_move: 17, position: 270, backed_off: 2 },
    Settings { low: 0, high: 1000, approach: :from_above },
  )

  _ = rig.go(998)
  expect rig.actuator.position == 998
}
