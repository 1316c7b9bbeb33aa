import backlash { Approach, FakeActuator, Reading, Settings }
import random
import ./rig { Rig }

test "a reading that flickers isn't taken for movement" {
  var rig = Rig.new(
    FakeActuator { slacks: [20], position: 500 },
    Settings { low: 0, high: 1000, noise: 1, tolerance: 1 },
  )

  rig.jog([10])
  rig.compensator.record(-12, Reading { position: each(509, 511) })
  expect rig.compensator.slack_at(510) is none
  expect rig.compensator.slack_ahead(:up).least == 12
}

test "it lands, and learns the slack, through a noisy sensor" {
  var rng = random.new(each(0..20))
  var rig = Rig.new(
    FakeActuator { slacks: [30], smallest_move: 5, position: 500 },
    Settings { low: 0, high: 1000, approach: each(Approach.all), noise: 2, tolerance: 4 },
  )

  edit actuator = rig.actuator
  for _ in 0..100 {
    target = 450 + rng.below(100)
    _ = rig.compensator.move_to(target, steps => {
      Reading { position: actuator.move(steps).position + rng.below(3) - 1 }
    })

    expect (actuator.position - target).abs() <= 5
  }

  expect rig.compensator.slack_at(500) is some(width) and 27 <= width <= 33
}
