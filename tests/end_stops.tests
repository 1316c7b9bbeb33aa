// An end stop that no switch reports.
import backlash { Approach, Direction, FakeActuator, Settings }
import random
import ./bench { Bench, Sent }
import ./rig { Slack, next_target }

type Noise = Int where 0 <= it <= 4
type SmallestMove = Int where 1 <= it <= 20

fn stopped_at_700() -> Bench {
  var bench = Bench.trained()
  bench.actuator.high = 700
  bench
}

test "an end stop with no switch is reported, and spoils nothing" {
  var bench = stopped_at_700()
  expect bench.go(750) fails :end_stop
  expect bench.log.count(sent => sent.from < 700 and sent.to == 700) <= 3
  expect bench.has_true_estimates()
  expect bench.go(650) == [-70]
  expect bench.go(660) == [30]
  expect bench.go(662) == [2]
}

test "an end stop isn't remembered" {
  var bench = stopped_at_700()
  for _ in 0..2 {
    expect bench.go(750) fails :end_stop
    expect bench.has_true_estimates()
  }

  bench.actuator.high = 1000
  _ = bench.go(750)
  expect bench.actuator.position == 750
}

test "a valve that seats short of its limit is at an end stop" {
  var bench = Bench.trained()
  bench.actuator.low = 5
  expect bench.go(0) fails :end_stop
  expect bench.has_true_estimates()
  expect bench.go(50) == [65]
  expect bench.go(40) == [-30]
  expect bench.go(38) == [-2]
}

// The rule in README.md, applied to all the moves of a request.
fn shows_end_stop(log: [Sent], target: Int, settings: Settings) -> Bool {
  Settings { noise, tolerance, .. } = settings
  for at, push in log {
    way = push.steps.sign()
    if way != (target - push.to).sign() or (push.to - push.from).abs() > noise { continue }
    if not (push.was_taken_up and push.had_worked and push.steps.abs() > 2 * noise) { continue }
    var runs = 0
    for later in log[at + 1..] {
      if way * (later.to - push.to) > noise { break }
      is_run = way * later.steps > 0 and way * (later.to - later.from) > noise
      is_short = way * (target - later.to) > tolerance
      if is_run and is_short and (later.to - push.to).abs() <= noise { runs += 1 }
    }

    if runs >= 2 { return true }
  }

  false
}

// Carries out a request, which has to end with `:end_stop` just when the rule says.
fn expect_rule(edit bench: Bench, target: Int) {
  before = bench.learned()
  bench.log.clear()
  var request = bench.compensator.request(target) catch _ { return }
  while not shows_end_stop(bench.log, target, bench.compensator.settings()) {
    next = bench.compensator.next_move(edit request) catch problem {
      expect problem != :end_stop
      return
    }

    move = next else return
    bench.jog([move.steps])
  }

  expect bench.compensator.next_move(edit request) fails :end_stop
  expect bench.learned() == before
}

test "a request finds an end stop just when the rule says, and then has learned nothing" (
  approach: Approach,
  slacks: [Slack; 3],
  smallest_move: SmallestMove,
  noise: Noise,
  tolerance: Noise,
  seed: u32,
) {
  var rng = random.new(seed)
  var trained = Bench.new(
    FakeActuator { slacks: slacks.map(slack => Int(slack)), smallest_move, position: 500 },
    Settings { low: 0, high: 1000, approach, noise, tolerance, max_corrections: each(4, 6, 20) },
    seed,
  )

  trained.jog([100, -200, 100, smallest_move, smallest_move + noise])
  for _ in 0..10 {
    var bench = copy trained
    bench.actuator.low = rng.below(300)
    bench.actuator.high = 1000 - rng.below(300)
    for _ in 0..4 {
      stop = if rng.below(2) == 0 { bench.actuator.low } else { bench.actuator.high }
      reach = [12, 100][rng.below(2)]
      bench.to_lose = rng.below(3)
      expect_rule(edit bench, stop - reach + rng.below(2 * reach + 1))
    }
  }
}

test "an end stop near either limit is found within the default corrections" (
  limit: Direction,
  slack: Slack,
  smallest_move: SmallestMove,
  seed: u32,
) {
  var rng = random.new(seed)
  var bench = Bench.new(FakeActuator { slacks: [slack], smallest_move, position: 500 })
  bench.jog([100, -200, 100, smallest_move])
  before = bench.learned()
  for _ in 0..10 {
    inside = smallest_move + rng.below(60)
    bench.actuator.low = inside
    bench.actuator.high = 1000 - inside
    behind = smallest_move + rng.below(inside - smallest_move + 1)
    expect bench.go(500 + limit.signed(500 - inside + behind)) fails :end_stop
    expect bench.learned() == before
    bench.jog([limit.signed(-400)])
  }
}

test "a steady mechanism with nothing in its way is never told of an end stop" (
  approach: Approach,
  slacks: [Slack; 7],
  smallest_move: SmallestMove,
  noise: Noise,
  tolerance: Noise,
  seed: u32,
) {
  var rng = random.new(seed)
  var bench = Bench.new(
    FakeActuator { slacks: slacks.map(slack => Int(slack)), smallest_move, position: 500 },
    Settings { low: 0, high: 1000, approach, noise, tolerance, max_corrections: 40 },
    seed,
  )

  for _ in 0..100 {
    if rng.below(4) == 0 { bench.jog(List.filled(5, rng.below(13) - 6)) }
    _ = bench.go(next_target(edit rng, bench.actuator)) catch problem {
      expect problem != :end_stop
    }
  }
}
