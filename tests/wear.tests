// A mechanism that has worn since it was learned, and is steady again.
import backlash { Settings }
import ./bench { Bench }

const patient = Settings { low: 0, high: 1000, max_corrections: 40 }

// It learned a slack of 20 and no sticking, and each has since grown by a step.
fn worn() -> Bench {
  var bench = Bench.trained(patient)
  bench.actuator.slacks = [21]
  bench.actuator.smallest_move = 2
  bench
}

test "a mechanism that has both widened and stiffened lands, even after a stale save" {
  var bench = worn()
  if each(false, true) { bench.restart(is_untouched: true) }
  _ = bench.go(371)
  expect bench.actuator.position == 371
}

test "an end stop is found whether or not the mechanism has worn" {
  var bench = if each(false, true) { worn() } else { Bench.trained(patient) }
  before = bench.learned()
  bench.actuator.high = 700
  expect bench.go(750) fails :end_stop
  expect bench.log.count(sent => sent.from < 700 and sent.to == 700) == 3
  expect bench.learned() == before
}
