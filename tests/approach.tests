import backlash { Approach, FakeActuator, Move, Settings }
import ./rig { Rig }

// The slack of 20 has been learned, and the load has just come up to this position.
fn came_up_to(position: Int, approach: Approach, tolerance: Int = 0) -> Rig {
  var rig = Rig.new(
    FakeActuator { slacks: [20], position: 500 },
    Settings { low: 0, high: 1000, approach, overshoot: 5, tolerance },
  )

  rig.jog([-499 - 20, position - 1 + 20])
  rig
}

test "a target that's ahead is reached in one move" {
  var rig = came_up_to(500, :from_below)
  expect rig.go(600) == [100]
  expect rig.go(600) == []
}

test "a target that's behind is overshot, and reached on the way back" {
  var below = came_up_to(500, :from_below), above = came_up_to(500, :from_above)
  expect below.go(400) == [-125, 25]
  expect above.go(600) == [105, -25]
}

test "being on the target isn't enough after coming from the wrong side" {
  var rig = came_up_to(500, :from_above)
  expect rig.go(500) == [5, -25]
}

test "an overshoot is cut short at a limit" {
  var rig = came_up_to(500, :from_above)
  expect rig.go(998) == [499, -21]
}

test "an overshoot toward a limit that's nearer than the slack is wide first makes room" {
  var rig = came_up_to(10, :from_below)
  _ = rig.go(3)
  expect rig.actuator.position == 3 and rig.actuator.gap(:up) == 0
}

test "a limit can't be approached from outside, unless the request says otherwise" {
  var rig = came_up_to(500, :from_below)
  expect rig.go(0) fails :no_room
  expect rig.actuator.position == 500
  edit actuator = rig.actuator
  _ = rig.compensator.move_to(0, steps => actuator.move(steps), approach: :either)
  expect rig.actuator.position == 0
}

test "with a tolerance, it lands just inside such a limit" {
  var rig = came_up_to(500, :from_below, tolerance: 1)
  _ = rig.go(0)
  expect rig.actuator.position == 1
}

test "a final approach that keeps sticking is started from further back" {
  var rig = Rig.new(
    FakeActuator { slacks: [0], smallest_move: 12, position: 100 },
    Settings { low: 0, high: 1000, approach: :from_above },
  )

  _ = rig.go(589)
  expect rig.actuator.position == 589
  expect rig.go(700).size == 2 and rig.actuator.position == 700
}

test "an estimate that's too wide is put right even next to an end stop" {
  var rig = Rig.new(
    FakeActuator { slacks: [6, 0], position: 300 },
    Settings { low: 0, high: 1000, approach: :from_above },
  )

  rig.jog([-50, 50, 700, -10])
  _ = rig.go(999)
  expect rig.actuator.position == 999 and rig.compensator.slack_at(999) == 0
}

test "a target beside a limit is reached once the mechanism has loosened" {
  var rig = Rig.new(
    FakeActuator { slacks: [0], smallest_move: 10, position: 100 },
    Settings { low: 0, high: 1000, approach: :from_below },
  )

  rig.jog([50, 9, 10])
  expect rig.go(3) fails :out_of_corrections
  rig.actuator.smallest_move = 1
  _ = rig.go(3)
  expect rig.actuator.position == 3
}

test "at a limit, the slack is reopened to lengthen a run that would stick" {
  var rig = Rig.new(
    FakeActuator { slacks: [9], smallest_move: 4, position: 100 },
    Settings { low: 0, high: 1000, approach: :from_below },
  )

  rig.jog([20, 3, 4, -30, -200, 9])
  _ = rig.go(1)
  expect rig.actuator.position == 1
}

test "a plan lists the moves without making them" {
  rig = came_up_to(500, :from_below)
  expect rig.compensator.plan(500) == []
  expect rig.compensator.plan(1001) fails :outside_limits
  expect rig.compensator.plan(400) == [
    Move { purpose: :overshoot, steps: -125, compensation: 20 },
    Move { purpose: :arrive, steps: 25, compensation: 20 },
  ]
}

test "a plan stops before a move that's only safe if the one before it worked" {
  rig = came_up_to(990, :from_below)
  expect rig.compensator.plan(400) == [Move { purpose: :overshoot, steps: -615, compensation: 20 }]
}

test "with exact readings, turning back within the slack doesn't undo a landing" {
  var rig = came_up_to(500, :from_below)
  rig.jog([-20])
  expect rig.go(500) == []
}

test "with an overshoot of 0, a run-up still starts a step before the target" {
  var rig = Rig.jogged(Settings { low: 0, high: 1000, approach: :from_below, overshoot: 0 })
  expect rig.go(450) == [-121, 21] and rig.wire.log[0].to == 449
}
