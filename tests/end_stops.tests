// An end stop that no switch reports.
import ./bench { Bench }

fn stopped_at_700() -> Bench {
  var bench = Bench.trained()
  bench.actuator.high = 700
  bench
}

test "an end stop with no switch is reported, and spoils nothing" {
  var bench = stopped_at_700()
  expect bench.go(750) fails :end_stop
  expect bench.log.count(sent => sent.from < 700 and sent.to == 700) <= 3
  expect bench.has_true_estimates()
  expect bench.go(650) == [-70]
  expect bench.go(660) == [30]
  expect bench.go(662) == [2]
}

test "an end stop isn't remembered" {
  var bench = stopped_at_700()
  for _ in 0..2 {
    expect bench.go(750) fails :end_stop
    expect bench.has_true_estimates()
  }

  bench.actuator.high = 1000
  _ = bench.go(750)
  expect bench.actuator.position == 750
}

test "a valve that seats short of its limit is at an end stop" {
  var bench = Bench.trained()
  bench.actuator.low = 5
  expect bench.go(0) fails :end_stop
  expect bench.has_true_estimates()
  expect bench.go(50) == [65]
  expect bench.go(40) == [-30]
  expect bench.go(38) == [-2]
}
