// Forgetting what was learned, and giving figures in its place.
import backlash { Approach, FakeActuator, Settings, Span }
import ./rig { Rig }

fn cold() -> Rig { Rig.switchless(FakeActuator { slacks: [20], position: 500 }) }

test "forgetting the slack keeps the sticking, the place within the slack and the side" {
  var rig = Rig.trained()
  if each(false, true) { rig.compensator.forget_slack(35) }
  rig.compensator.forget_slack()
  expect rig.has_slack(none) and rig.has_bounds(0, 1)
  expect rig.compensator.slack_ahead(:up) == Span { least: 0, most: 0 }
  expect rig.compensator.plan(550, :from_below).is_empty()
}

test "a cold start that's given the width lands by one move each way" {
  var rig = cold()
  rig.compensator.forget_slack(20)
  expect rig.go(600) == [100]
  expect rig.go(400) == [-220]
}

test "a wrong width is dropped everywhere at the first reversal" {
  var rig = cold()
  rig.compensator.forget_slack(50)
  expect rig.go(600) == [100]
  expect rig.has_slack(50)
  expect rig.go(400) == [-250, 50]
  expect rig.has_slack(20)
}

test "a width that's given is planned with as one that's measured, near the limits too" {
  var measured = Rig.trained()
  _ = measured.go(each(3, 550, 997))
  var given = copy measured.compensator
  given.forget_slack(20)
  approach = each(Approach.all)
  for target in 1..1000 {
    expect given.plan(target, approach) == measured.compensator.plan(target, approach)
  }
}

test "a figure beyond max_lost_motion and twice the noise is refused, and changes nothing" {
  noise = each(0, 3)
  var rig = Rig.switchless(cold().actuator, Settings { low: 0, high: 1000, noise })
  rig.jog([100, -100])
  before = copy rig.compensator
  expect rig.compensator.forget_slack(251 + 2 * noise) fails :unsuited
  expect rig.compensator.forget_sticking(252 + 2 * noise) fails :unsuited
  expect rig.compensator == before
  expect rig.compensator.forget_slack(250 + 2 * noise) succeeds
  expect rig.compensator.forget_sticking(251 + 2 * noise) succeeds
}

test "forgetting the sticking ends the detours that a lost command caused" {
  var rig = cold()
  for target in [600, 400, 600] { _ = rig.go(target) }
  rig.wire.to_lose = 1
  rig.jog([15])
  _ = rig.go(700)
  expect rig.has_bounds(15, 20)

  var remembering = copy rig
  _ = remembering.go(703)
  expect remembering.wire.log.map(sent => sent.to) == [683, 703]

  rig.compensator.forget_sticking()
  expect rig.has_bounds(0, none) and rig.has_slack(20)
  expect rig.compensator.plan(700, :from_below).is_empty()
  expect rig.go(703) == [3]
}

test "once the sticking is forgotten, no length has worked" {
  var rig = Rig.trained()
  rig.compensator.forget_sticking(each(1, 10))
  rig.wire.to_lose = 1
  rig.jog([15])
  expect rig.has_bounds(15, none)
}

test "a spell that's forgotten isn't one of the two, whether or not it had ended" {
  var rig = Rig.trained()
  rig.wire.to_lose = 1
  rig.jog([30, each(0, 50)])
  rig.compensator.forget_sticking()
  rig.jog([40])
  rig.wire.to_lose = 1
  rig.jog([40, 50])
  expect rig.has_bounds(0, 40)
}

test "a cold start that's given both figures needs no correction" {
  var rig = cold()
  rig.actuator.smallest_move = 10
  rig.compensator.forget_slack(20)
  rig.compensator.forget_sticking(10)
  expect rig.has_bounds(9, none)
  for target in [600, 400, 397] {
    expect rig.land(target) == 0 and rig.actuator.position == target
    expect rig.wire.log.all(sent => sent.steps.abs() >= 10)
  }
}

test "giving the smallest move cures sticking that's only met in turning around" {
  var rig = Rig.trained()
  rig.actuator.smallest_move = 23
  _ = rig.go(900)
  is_given = each(false, true)
  if is_given { rig.compensator.forget_sticking(23) }
  for down in 50..=650 by 50 {
    expect rig.land(900 - down, :from_below) == if is_given { 0 } else { 6 }
    expect rig.actuator.position == 900 - down
  }
}

test "a smallest move stands until a shorter one works, whatever is unlearned above it" {
  var rig = cold()
  rig.compensator.forget_sticking(10)
  rig.jog([100])
  rig.wire.to_lose = 1
  rig.jog([15, 20])
  expect rig.has_bounds(15, 20)
  rig.jog([10])
  expect rig.has_bounds(9, 10)
  rig.jog([9])
  expect rig.has_bounds(0, 9)
}

test "a reading that's due is still due after forgetting" {
  var rig = Rig.trained()
  var request = rig.compensator.request(600)
  _ = rig.compensator.next_move(edit request)
  rig.compensator.forget_slack()
  rig.compensator.forget_sticking()
  expect rig.compensator.next_move(edit request) fails :reading_due
}

test "a smallest move that's too long doesn't make slack pass for an end stop" {
  var rig = Rig.switchless(FakeActuator { slacks: [60], position: 500 })
  rig.compensator.forget_sticking(30)

  // The last two are taken to stick, but open the slack.
  rig.jog([70, 30, -25, -25])
  var request = rig.compensator.request(640)
  expect rig.advance(edit request) and rig.actuator.position == 600
  for _ in 0..2 {
    _ = rig.compensator.next_move(edit request)
    rig.jog([-100])
    rig.jog([660 - rig.actuator.position])
  }

  rig.finish(edit request)
  expect rig.actuator.position == 640
}
