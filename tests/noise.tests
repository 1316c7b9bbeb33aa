import backlash { Approach, Compensator, Direction, FakeActuator, Reading, Settings, Span }
import random
import ./rig { Rig }

test "a reading that flickers isn't taken for movement" {
  var rig = Rig.new(
    FakeActuator { slacks: [20], position: 500 },
    Settings { low: 0, high: 1000, noise: 1, tolerance: 1 },
  )

  rig.jog([10])
  rig.compensator.record(-12, Reading { position: each(509, 511) })
  expect rig.compensator.slack_at(510) is none
  expect rig.compensator.slack_ahead(:up).least == 12
}

test "steps that moved the load by less than the noise don't start a search for wider slack" {
  var rig = Rig.new(
    FakeActuator { slacks: [20], position: 500 },
    Settings { low: 0, high: 1000, noise: 5, tolerance: 5 },
  )

  rig.jog([10, -30, 25])
  expect rig.go(600) == [95]
}

test "it lands, and learns the slack, through a noisy sensor" {
  var rng = random.new(each(0..20))
  var rig = Rig.new(
    FakeActuator { slacks: [30], smallest_move: 5, position: 500 },
    Settings { low: 0, high: 1000, approach: each(Approach.all), noise: 2, tolerance: 4 },
  )

  edit actuator = rig.actuator
  for _ in 0..100 {
    target = 450 + rng.below(100)
    _ = rig.compensator.move_to(target, steps => {
      Reading { position: actuator.move(steps).position + rng.below(3) - 1 }
    })

    expect (actuator.position - target).abs() <= 5
  }

  expect rig.compensator.slack_at(500) is some(width) and 27 <= width <= 33
}

test "a reading that flickers off an end stop teaches nothing" {
  var rig = Rig.new(
    FakeActuator { slacks: [20], position: 500 },
    Settings { low: 0, high: 1000, noise: 2, tolerance: 2 },
  )

  rig.jog([-50])
  rig.compensator.record(600, Reading { position: each(998..=1002) })
  expect rig.compensator.slack_at(500) is none
}

// The travel limits are well inside the end stops, so that passing one would show.
test "a reading that's off doesn't lead a move past a limit" {
  var rng = random.new(each(0..20))
  var rig = Rig.new(
    FakeActuator { slacks: [each(0, 30)], position: 500 },
    Settings { low: 100, high: 900, noise: 2, tolerance: 4 },
  )

  edit actuator = rig.actuator
  for target in [900, 100, 899, 101] {
    _ = rig.compensator.move_to(target, steps => {
      position = actuator.move(steps).position
      expect 100 <= position <= 900
      Reading { position: position + rng.below(3) - 1 }
    })

    expect (actuator.position - target).abs() <= 5
  }
}

test "a target that noise leaves no room for is refused before anything moves" {
  var rig = Rig.new(
    FakeActuator { slacks: [20], position: 500 },
    Settings { low: 0, high: 1000, approach: :from_below, noise: 2, tolerance: 1 },
  )

  expect rig.go(each(3, 1000)) fails :no_room
  expect rig.actuator.position == 500
  expect rig.go(each(4, 999)) succeeds
}

test "an overshoot that's lost in the noise isn't a landing from the chosen side" {
  var rig = Rig.new(
    FakeActuator { slacks: [11], position: 500 },
    Settings { low: 0, high: 1000, approach: :from_below, noise: 5, tolerance: 9 },
  )

  // The overshoot of 16 steps brings the load down by 5, which is within the tolerance.
  rig.jog([100])
  expect rig.go(590).first() == -16
  expect (rig.actuator.position - 590).abs() <= 9 and rig.actuator.gap(:up) == 0
}

test "a load that was inched back through the noise has come from the wrong side" {
  var rig = Rig.new(
    FakeActuator { slacks: [20], position: 500 },
    Settings { low: 0, high: 1000, approach: :from_below, noise: 2, tolerance: 2 },
  )

  rig.jog([100])
  rig.jog(List.filled(each(21, 100), -1))
  _ = rig.go(rig.actuator.position)
  expect rig.actuator.gap(:up) == 0
}

test "slack that was taken up by inching gets no compensation, and the way back does" {
  var rig = Rig.new(
    FakeActuator { slacks: [20], position: 500 },
    Settings { low: 0, high: 1000, noise: 2, tolerance: 2 },
  )

  rig.jog([-50, 50, 100])
  for _ in 0..70 { rig.jog([-1, 0]) }
  expect rig.actuator.position == 550
  (target, steps) = each((400, -150), (700, 170))
  expect rig.go(target) == [steps]
  expect rig.compensator.slack_at(550) == 20
}

test "flicker doesn't add up to movement" {
  var rig = Rig.new(
    FakeActuator { slacks: [200], position: 500 },
    Settings { low: 0, high: 1000, noise: 2, tolerance: 2 },
  )

  rig.jog([10, -250, 250])
  between = each(0, -10)
  for _ in 0..5 {
    rig.compensator.record(-10, Reading { position: 509 })
    rig.compensator.record(between, Reading { position: 511 })
  }

  expect rig.compensator.slack_ahead(:down).least == 150 + 5 * between
}

// The load has come in this direction, and is then turned back by hand, a step between readings.
fn turned_back_slowly(came: Direction) -> Compensator {
  var rig = Rig.new(
    FakeActuator { slacks: [20], position: 500 },
    Settings { low: 0, high: 1000, noise: 2, tolerance: 2 },
  )

  rig.jog([came.signed(-50), came.signed(100)])
  for back in 1..=30 {
    rig.compensator.record(0, Reading { position: rig.actuator.position - came.signed(back) })
  }

  rig.compensator
}

test "a load that was slowly turned down by hand hasn't come from below" {
  compensator = turned_back_slowly(:up)
  expect compensator.plan(compensator.position(), :from_below) != []
}

test "a slow turn by hand hides the place within the slack" {
  compensator = turned_back_slowly(each(Direction.all))
  expect compensator.slack_ahead(each(Direction.all)) == Span { least: 0, most: 20 }
}
