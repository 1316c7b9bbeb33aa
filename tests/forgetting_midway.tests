// Forgetting while a request is under way.
import backlash { FakeActuator, Request }
import ./rig { Rig }

test "an end stop puts the slack back to how forgetting left it" {
  var rig = Rig.trained()
  rig.actuator.high = 700
  var request = rig.compensator.request(750)
  for _ in 0..each(1..=8) { expect rig.advance(edit request) }
  width: Int? = each(25, none)
  rig.compensator.forget_slack(width)
  expect rig.finish(edit request) fails :end_stop
  expect rig.has_slack(width) and rig.has_bounds(0, 1)
}

test "an end stop puts the sticking back to how forgetting left it" {
  var rig = Rig.trained()
  rig.actuator.high = 700
  var request = rig.compensator.request(750)
  for _ in 0..each(2..=8) { expect rig.advance(edit request) }
  smallest_move = each(1, 5)
  rig.compensator.forget_sticking(smallest_move)
  expect rig.finish(edit request) fails :end_stop
  expect rig.has_slack(20) and rig.has_bounds(smallest_move - 1, none)
}

test "if the sticking is forgotten before the push, its length hasn't worked, so no stop is found" {
  var rig = Rig.trained()
  rig.actuator.high = 700
  var request = rig.compensator.request(750)
  expect rig.advance(edit request) and rig.actuator.position == 700
  rig.compensator.forget_sticking()
  expect rig.finish(edit request) fails :out_of_corrections
}

test "each request that was under way goes back to the latest forgetting, and a later one doesn't" {
  var rig = Rig.trained()
  rig.actuator.high = 700
  var first = rig.compensator.request(750), second = rig.compensator.request(740)
  expect rig.advance(edit first)
  rig.compensator.forget_slack(30)
  expect rig.advance(edit second)
  rig.compensator.forget_slack(25)
  expect rig.finish(edit first) fails :end_stop
  expect rig.has_slack(25)
  expect rig.finish(edit second) fails :end_stop
  expect rig.has_slack(25)

  rig.jog([-100])
  expect rig.go(750) fails :end_stop
  expect rig.has_slack(20)
}

// Has a request take in what the latest move ran into, without sending its next.
fn look_back(edit rig: Rig, edit request: Request) {
  _ = rig.compensator.next_move(edit request)
  rig.jog([0])
}

test "a correction doesn't go by a slack that its request met before it was forgotten" {
  var rig = Rig.trained()
  rig.actuator.slacks = [40]
  var request = rig.compensator.request(500)
  expect rig.advance(edit request)
  if each(false, true) { look_back(edit rig, edit request) }

  rig.actuator = FakeActuator { ..rig.actuator, slacks: [5], backed_off: 5 }
  rig.compensator.forget_slack()
  look_back(edit rig, edit request)

  // It's back where it turned and lost 40 steps.
  rig.jog([35])
  expect rig.actuator.position == 550
  expect rig.compensator.next_move(edit request)?.compensation == 5
}

test "a correction doesn't lengthen its run-up for a move that stuck before that was forgotten" {
  var rig = Rig.switchless(FakeActuator { slacks: [20], position: 500 })
  rig.jog([100, -200, 100])
  var request = rig.compensator.request(550, :from_below)
  look_back(edit rig, edit request)
  rig.jog([100])
  if each(false, true) {
    // It has met the slack here, which can't then explain the move that's lost.
    rig.jog([-100])
    look_back(edit rig, edit request)
    rig.jog([100])
  }

  rig.wire.to_lose = 1
  rig.jog([30])
  if each(false, true) { look_back(edit rig, edit request) }
  rig.compensator.forget_sticking()
  expect rig.advance(edit request)
  expect rig.actuator.position == 548
}
