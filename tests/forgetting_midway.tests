// Forgetting while a request is under way.
import backlash { FakeActuator, Request }
import ./bench { Bench }

test "an end stop puts the slack back to how forgetting left it" {
  var bench = Bench.trained()
  bench.actuator.high = 700
  var request = bench.compensator.request(750)
  for _ in 0..each(1..=8) { expect bench.advance(edit request) }
  width: Int? = each(25, none)
  bench.compensator.forget_slack(width)
  expect bench.finish(edit request) fails :end_stop
  expect bench.has_slack(width) and bench.has_bounds(0, 1)
}

test "an end stop puts the sticking back to how forgetting left it" {
  var bench = Bench.trained()
  bench.actuator.high = 700
  var request = bench.compensator.request(750)
  for _ in 0..each(2..=8) { expect bench.advance(edit request) }
  smallest_move = each(1, 5)
  bench.compensator.forget_sticking(smallest_move)
  expect bench.finish(edit request) fails :end_stop
  expect bench.has_slack(20) and bench.has_bounds(smallest_move - 1, none)
}

test "if the sticking is forgotten before the push, its length hasn't worked, so no stop is found" {
  var bench = Bench.trained()
  bench.actuator.high = 700
  var request = bench.compensator.request(750)
  expect bench.advance(edit request) and bench.actuator.position == 700
  bench.compensator.forget_sticking()
  expect bench.finish(edit request) fails :out_of_corrections
}

test "each request that was under way goes back to the latest forgetting, and a later one doesn't" {
  var bench = Bench.trained()
  bench.actuator.high = 700
  var first = bench.compensator.request(750), second = bench.compensator.request(740)
  expect bench.advance(edit first)
  bench.compensator.forget_slack(30)
  expect bench.advance(edit second)
  bench.compensator.forget_slack(25)
  expect bench.finish(edit first) fails :end_stop
  expect bench.has_slack(25)
  expect bench.finish(edit second) fails :end_stop
  expect bench.has_slack(25)

  bench.jog([-100])
  expect bench.go(750) fails :end_stop
  expect bench.has_slack(20)
}

// Has a request take in what the latest move ran into, without sending its next.
fn look_back(edit bench: Bench, edit request: Request) {
  _ = bench.compensator.next_move(edit request)
  bench.jog([0])
}

test "a correction doesn't go by a slack that its request met before it was forgotten" {
  var bench = Bench.trained()
  bench.actuator.slacks = [40]
  var request = bench.compensator.request(500)
  expect bench.advance(edit request)
  if each(false, true) { look_back(edit bench, edit request) }

  bench.actuator = FakeActuator { ..bench.actuator, slacks: [5], backed_off: 5 }
  bench.compensator.forget_slack()
  look_back(edit bench, edit request)

  // It's back where it turned and lost 40 steps.
  bench.jog([35])
  expect bench.actuator.position == 550
  expect bench.compensator.next_move(edit request)?.compensation == 5
}

test "a correction doesn't lengthen its run-up for a move that stuck before that was forgotten" {
  var bench = Bench.new(FakeActuator { slacks: [20], position: 500 })
  bench.jog([100, -200, 100])
  var request = bench.compensator.request(550, :from_below)
  look_back(edit bench, edit request)
  bench.jog([100])
  if each(false, true) {
    // It has met the slack here, which can't then explain the move that's lost.
    bench.jog([-100])
    look_back(edit bench, edit request)
    bench.jog([100])
  }

  bench.to_lose = 1
  bench.jog([30])
  if each(false, true) { look_back(edit bench, edit request) }
  bench.compensator.forget_sticking()
  expect bench.advance(edit request)
  expect bench.actuator.position == 548
}
