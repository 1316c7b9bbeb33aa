// A switch that's inside the travel limits.
import backlash { FakeActuator, Settings }
import ./rig { Rig }

// Carries out a request, and returns how many times it brought the load to a switch.
fn hits_in_landing(edit rig: Rig, target: Int) -> Int {
  var hits = 0
  edit actuator = rig.actuator
  _ = rig.compensator.move_to(target, steps => {
    from = actuator.position
    reading = actuator.move(steps)
    if reading.end_stop is not none and reading.position != from { hits += 1 }
    reading
  })

  expect (actuator.position - target).abs() <= rig.compensator.settings().tolerance
  hits
}

test "a cold request from a home switch lands without running into it again and again" {
  var rig = Rig.new(
    FakeActuator { slacks: [10], position: 0, backed_off: 10 },
    Settings { low: -100, high: 1000, approach: :from_above },
  )

  expect hits_in_landing(edit rig, 10) <= 2
}

test "so does one that meets the high switch on its way" {
  var rig = Rig.new(
    FakeActuator { low: 10, high: 990, slacks: [6], smallest_move: 3, position: 988 },
    Settings { low: 0, high: 1000, approach: :from_below, tolerance: 3 },
  )

  expect hits_in_landing(edit rig, 980) <= 2
}

test "so does one with noise set, after a request that ended on the switch" {
  var rig = Rig.new(
    FakeActuator { high: 700, slacks: [40], position: 500 },
    Settings { low: 0, high: 1000, approach: :from_below, noise: 2, tolerance: 2 },
  )

  _ = rig.go(700)
  expect hits_in_landing(edit rig, 630) <= 2
}
