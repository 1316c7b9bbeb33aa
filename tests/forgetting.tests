// Forgetting what was learned, and giving figures in its place.
import backlash { Approach, FakeActuator, Settings, Span }
import ./bench { Bench }

fn cold() -> Bench { Bench.new(FakeActuator { slacks: [20], position: 500 }) }

test "forgetting the slack keeps the sticking, the place within the slack and the side" {
  var bench = Bench.trained()
  if each(false, true) { bench.compensator.forget_slack(35) }
  bench.compensator.forget_slack()
  expect bench.has_slack(none) and bench.has_bounds(0, 1)
  expect bench.compensator.slack_ahead(:up) == Span { least: 0, most: 0 }
  expect bench.compensator.plan(550, :from_below).is_empty()
}

test "a cold start that's given the width lands by one move each way" {
  var bench = cold()
  bench.compensator.forget_slack(20)
  expect bench.go(600) == [100]
  expect bench.go(400) == [-220]
}

test "a wrong width is dropped everywhere at the first reversal" {
  var bench = cold()
  bench.compensator.forget_slack(50)
  expect bench.go(600) == [100]
  expect bench.has_slack(50)
  expect bench.go(400) == [-250, 50]
  expect bench.has_slack(20)
}

test "a width that's given is planned with as one that's measured, near the limits too" {
  var measured = Bench.trained()
  _ = measured.go(each(3, 550, 997))
  var given = copy measured.compensator
  given.forget_slack(20)
  approach = each(Approach.all)
  for target in 1..1000 {
    expect given.plan(target, approach) == measured.compensator.plan(target, approach)
  }
}

test "a width beyond max_lost_motion and twice the noise is refused, and changes nothing" {
  noise = each(0, 3)
  var bench = Bench.new(cold().actuator, Settings { low: 0, high: 1000, noise })
  bench.jog([100, -100])
  before = copy bench.compensator
  expect bench.compensator.forget_slack(251 + 2 * noise) fails :unsuited
  expect bench.compensator == before
  expect bench.compensator.forget_slack(250 + 2 * noise) succeeds
}
