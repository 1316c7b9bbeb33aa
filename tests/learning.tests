import backlash { Direction, FakeActuator, Span, Threshold }
import ./draws { Command, Slack, SmallestMove }
import ./rig { Rig }

test "it learns a different slack in each region" {
  var rig = Rig.new(FakeActuator { slacks: [4, 9, 20, 35], position: 20 })
  for _ in 0..8 { rig.jog([110, -50, 60]) }
  expect [100, 400, 600, 900].map(position => rig.compensator.slack_at(position) else -1)
    == [4, 9, 20, 35]
}

test "it learns the smallest move that has any effect" {
  var rig = Rig.new(FakeActuator { slacks: [10], smallest_move: 6, position: 500 })
  rig.jog([50, 3, 9, 5, 6])
  expect rig.compensator.threshold() == Threshold { largest_ignored: 5, smallest_effective: 6 }
}

test "it says where the mechanism may be within the slack" {
  var rig = Rig.new(FakeActuator { slacks: [10], position: 500 })
  expect rig.compensator.slack_ahead(:up) == Span { least: 0, most: 250 }
  rig.jog([-50, 50, 3, -4])
  expect rig.compensator.slack_ahead(:up) == Span { least: 4, most: 4 }
  expect rig.compensator.slack_ahead(:down) == Span { least: 6, most: 6 }
  rig.compensator.resync(rig.actuator.read())
  expect rig.compensator.slack_ahead(:down) == Span { least: 0, most: 10 }
}

test "whatever is sent, the bounds that it reports hold the truth" (
  slack: Slack,
  smallest_move: SmallestMove,
  commands: List<Command>,
) {
  var rig =
    Rig.new(FakeActuator { slacks: [slack], smallest_move, position: 500, backed_off: slack / 2 })

  var has_doubted = false
  for steps in commands {
    known_to_work = rig.compensator.threshold().smallest_effective
    before = rig.actuator.position
    rig.jog([steps])
    is_sure = known_to_work is some(size) and steps.abs() >= size
    if rig.actuator.position == before and not is_sure { has_doubted = true }

    threshold = rig.compensator.threshold()
    expect threshold.largest_ignored < smallest_move
    if threshold.smallest_effective is some(size) { expect size >= smallest_move }

    // A move that may have stuck can make the estimate too wide, but never too narrow.
    estimate = rig.compensator.slack_at(rig.actuator.position) else slack
    expect estimate >= slack
    if not has_doubted { expect estimate == slack }
    if estimate == slack {
      for direction in Direction.all {
        expect rig.compensator.slack_ahead(direction).has(rig.actuator.gap(direction))
      }
    }
  }
}

test "pressing into an end stop opens no slack behind it" {
  var rig = Rig.new(FakeActuator { slacks: [0], smallest_move: 2, position: 500 })
  rig.jog([2, -502, 1, -2])
  expect rig.compensator.slack_ahead(:up).least == 0
}
