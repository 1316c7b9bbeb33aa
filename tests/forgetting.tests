// Forgetting what was learned, and giving figures in its place.
import backlash { Approach, FakeActuator, Settings, Span }
import ./bench { Bench }

fn cold() -> Bench { Bench.new(FakeActuator { slacks: [20], position: 500 }) }

test "forgetting the slack keeps the sticking, the place within the slack and the side" {
  var bench = Bench.trained()
  if each(false, true) { bench.compensator.forget_slack(35) }
  bench.compensator.forget_slack()
  expect bench.has_slack(none) and bench.has_bounds(0, 1)
  expect bench.compensator.slack_ahead(:up) == Span { least: 0, most: 0 }
  expect bench.compensator.plan(550, :from_below).is_empty()
}

test "a cold start that's given the width lands by one move each way" {
  var bench = cold()
  bench.compensator.forget_slack(20)
  expect bench.go(600) == [100]
  expect bench.go(400) == [-220]
}

test "a wrong width is dropped everywhere at the first reversal" {
  var bench = cold()
  bench.compensator.forget_slack(50)
  expect bench.go(600) == [100]
  expect bench.has_slack(50)
  expect bench.go(400) == [-250, 50]
  expect bench.has_slack(20)
}

test "a width that's given is planned with as one that's measured, near the limits too" {
  var measured = Bench.trained()
  _ = measured.go(each(3, 550, 997))
  var given = copy measured.compensator
  given.forget_slack(20)
  approach = each(Approach.all)
  for target in 1..1000 {
    expect given.plan(target, approach) == measured.compensator.plan(target, approach)
  }
}

test "a figure beyond max_lost_motion and twice the noise is refused, and changes nothing" {
  noise = each(0, 3)
  var bench = Bench.new(cold().actuator, Settings { low: 0, high: 1000, noise })
  bench.jog([100, -100])
  before = copy bench.compensator
  expect bench.compensator.forget_slack(251 + 2 * noise) fails :unsuited
  expect bench.compensator.forget_sticking(252 + 2 * noise) fails :unsuited
  expect bench.compensator == before
  expect bench.compensator.forget_slack(250 + 2 * noise) succeeds
  expect bench.compensator.forget_sticking(251 + 2 * noise) succeeds
}

test "forgetting the sticking ends the detours that a lost command caused" {
  var bench = cold()
  for target in [600, 400, 600] { _ = bench.go(target) }
  bench.to_lose = 1
  bench.jog([15])
  _ = bench.go(700)
  expect bench.has_bounds(15, 20)

  var remembering = copy bench
  _ = remembering.go(703)
  expect remembering.log.map(sent => sent.to) == [683, 703]

  bench.compensator.forget_sticking()
  expect bench.has_bounds(0, none) and bench.has_slack(20)
  expect bench.compensator.plan(700, :from_below).is_empty()
  expect bench.go(703) == [3]
}

test "once the sticking is forgotten, no length has worked" {
  var bench = Bench.trained()
  bench.compensator.forget_sticking(each(1, 10))
  bench.to_lose = 1
  bench.jog([15])
  expect bench.has_bounds(15, none)
}

test "a spell that's forgotten isn't one of the two, whether or not it had ended" {
  var bench = Bench.trained()
  bench.to_lose = 1
  bench.jog([30, each(0, 50)])
  bench.compensator.forget_sticking()
  bench.jog([40])
  bench.to_lose = 1
  bench.jog([40, 50])
  expect bench.has_bounds(0, 40)
}

test "a cold start that's given both figures needs no correction" {
  var bench = cold()
  bench.actuator.smallest_move = 10
  bench.compensator.forget_slack(20)
  bench.compensator.forget_sticking(10)
  expect bench.has_bounds(9, none)
  for target in [600, 400, 397] {
    expect bench.land(target) == 0 and bench.actuator.position == target
    expect bench.log.all(sent => sent.steps.abs() >= 10)
  }
}

test "giving the smallest move cures sticking that's only met in turning around" {
  var bench = Bench.trained()
  bench.actuator.smallest_move = 23
  _ = bench.go(900)
  is_given = each(false, true)
  if is_given { bench.compensator.forget_sticking(23) }
  for down in 50..=650 by 50 {
    expect bench.land(900 - down, :from_below) == if is_given { 0 } else { 6 }
    expect bench.actuator.position == 900 - down
  }
}

test "a smallest move stands until a shorter one works, whatever is unlearned above it" {
  var bench = cold()
  bench.compensator.forget_sticking(10)
  bench.jog([100])
  bench.to_lose = 1
  bench.jog([15, 20])
  expect bench.has_bounds(15, 20)
  bench.jog([10])
  expect bench.has_bounds(9, 10)
  bench.jog([9])
  expect bench.has_bounds(0, 9)
}

test "a reading that's due is still due after forgetting" {
  var bench = Bench.trained()
  var request = bench.compensator.request(600)
  _ = bench.compensator.next_move(edit request)
  bench.compensator.forget_slack()
  bench.compensator.forget_sticking()
  expect bench.compensator.next_move(edit request) fails :reading_due
}

test "a smallest move that's too long doesn't make slack pass for an end stop" {
  var bench = Bench.new(FakeActuator { slacks: [60], position: 500 })
  bench.compensator.forget_sticking(30)

  // The last two are taken to stick, but open the slack.
  bench.jog([70, 30, -25, -25])
  var request = bench.compensator.request(640)
  expect bench.advance(edit request) and bench.actuator.position == 600
  for _ in 0..2 {
    _ = bench.compensator.next_move(edit request)
    bench.jog([-100])
    bench.jog([660 - bench.actuator.position])
  }

  bench.finish(edit request)
  expect bench.actuator.position == 640
}
