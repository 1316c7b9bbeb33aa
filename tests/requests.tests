import backlash { FakeActuator, Reading, Settings }
import ./rig { Rig }

fn slack_of_20(settings: Settings = Settings { low: 0, high: 1000 }) -> Rig {
  Rig.new(FakeActuator { slacks: [20], position: 500 }, settings)
}

test "the first reversal is corrected, and later ones land at once" {
  var rig = slack_of_20()
  expect rig.go(600) == [100]
  expect rig.go(400) == [-200, -20]
  expect rig.go(401) == [21]
  expect rig.go(401) == []
}

test "a miss within the tolerance isn't corrected" {
  var rig = slack_of_20(Settings { low: 0, high: 1000, tolerance: 20 })
  expect rig.go(400) == [-100] and rig.actuator.position == 420
}

test "a target outside the limits is refused before anything moves" {
  var rig = slack_of_20()
  expect rig.go(each(-1, 1001)) fails :outside_limits
  expect rig.actuator.position == 500
}

test "a mechanism that starts outside the limits is brought back in" {
  var rig = slack_of_20(Settings { low: 0, high: 300 })
  expect rig.go(250) == [-250, -20]
}

test "a request stops after the corrections that it's allowed" {
  max_corrections = each(0, 1, 3)
  var rig = slack_of_20(Settings { low: 0, high: 1000, max_corrections })

  // This mechanism only ever goes half as far as it's told.
  var position = 500, sent = 0
  expect rig.compensator.move_to(900, steps => {
    sent += 1
    position += steps / 2
    Reading { position }
  }) fails :out_of_corrections

  expect sent == max_corrections + 1
}

test "a request stops at an end stop that's inside the limits, and can leave it" {
  var rig = slack_of_20(Settings { low: 0, high: 2000 })
  expect rig.go(1500) fails :end_stop
  expect rig.go(1001) fails :end_stop
  expect rig.go(900) == [-100, -20]
}

test "a jam is reported, and leaves nothing behind once it's cleared" {
  var rig = slack_of_20()
  rig.jog([50, -50, 50, 1])
  expect rig.compensator.move_to(each(100, 550, 552, 560), _ => Reading {
    position: 551,
  }) fails :jammed

  expect rig.go(600) == [49]
  expect rig.go(601) == [1]
  expect rig.go(600) == [-21]
}

data Unplugged {}

test "nothing more is sent until a failed command is accounted for" {
  var rig = slack_of_20()
  expect rig.compensator.move_to(900, _ => fail Unplugged {}) fails Unplugged {}
  expect rig.go(900) fails :reading_due
  rig.compensator.resync(rig.actuator.move(250))
  expect rig.go(900) == [150]
}

test "a caller can send the moves itself" {
  var rig = slack_of_20()
  var request = rig.compensator.request(400)
  while rig.compensator.next_move(edit request) is some(move) {
    expect rig.compensator.next_move(edit request) fails :reading_due
    rig.jog([move.steps])
  }

  expect rig.actuator.position == 400 and request.corrections == 1
}

test "moves that stick on both sides of a reversal aren't repeated" {
  var rig = Rig.new(FakeActuator { slacks: [1], smallest_move: 40, position: 3 })
  _ = rig.go(0)
  expect rig.actuator.position == 0
}

test "a wide tolerance doesn't make it lengthen a stuck move one step at a time" {
  var rig = Rig.new(
    FakeActuator { slacks: [0], smallest_move: 40, position: 400 },
    Settings { low: 0, high: 1000, tolerance: 15 },
  )

  rig.jog([100])
  expect rig.go(520).size <= 3
}

test "commands that are known to stick don't change the compensation" {
  var rig = Rig.new(FakeActuator { slacks: [2], smallest_move: 7, position: 500 })
  rig.jog([-52, 52, 6, 7, -6, -6, 6])
  expect rig.go(rig.actuator.position + 30) == [30]
  rig.jog([-6, -6])
  expect rig.go(rig.actuator.position - 30) == [-32]
}

test "a request that runs out of corrections keeps what it learned for the next" {
  var rig = Rig.new(
    FakeActuator { high: 100_000, slacks: [6265], smallest_move: 284, position: 4540 },
    Settings { low: 0, high: 100_000 },
  )

  expect rig.go(4543) fails :out_of_corrections
  _ = rig.go(4543)
  expect rig.actuator.position == 4543
}
