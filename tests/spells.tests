// Commands that are lost for a while, and a mechanism that has really stiffened.
import backlash { FakeActuator, Settings }
import ./bench { Bench }

test "a spell of lost commands isn't taken for sticking" {
  var bench = Bench.trained()
  bench.to_lose = each(1, 2, 3)
  _ = bench.go(599)
  expect bench.actuator.position == 599 and bench.has_true_estimates()
  expect bench.go(602) == [3]
}

test "nor is a second, if a short move has worked in between" {
  var bench = Bench.trained()
  for target in [599, 651] {
    bench.to_lose = 2
    _ = bench.go(target)
    expect bench.actuator.position == target and bench.has_true_estimates()
    expect bench.go(target + 3) == [3]
  }
}

test "a focuser that has lost two long commands doesn't stray for a short one" {
  var bench = Bench.new(
    FakeActuator { high: 100_000, slacks: [20], position: 50_000 },
    Settings { low: 0, high: 100_000 },
  )

  bench.jog([-100, 100, 1])
  bench.to_lose = 2
  if each(true, false) { _ = bench.go(52_001) } else { bench.jog([2000, 2000]) }
  expect bench.go(bench.actuator.position + 5) == [5]
}

test "a mechanism that has really stiffened is soon believed" {
  var bench = Bench.trained(), corrected = 0
  bench.actuator.smallest_move = 10
  for target in 555..=600 by 5 {
    if bench.land(target) > 0 { corrected += 1 }
    expect bench.actuator.position == target
  }

  expect corrected <= 3
  expect 5 <= bench.compensator.threshold().largest_ignored <= 9
}
