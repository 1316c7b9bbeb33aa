// An end stop that no switch reports.
import backlash { Approach, Compensator, Direction, FakeActuator, Reading, Settings }
import random
import ./bench { Bench, Sent }
import ./rig { Slack, next_target, none_and_drivable }

type Noise = Int where 0 <= it <= 4
type SmallestMove = Int where 1 <= it <= 20

fn stopped_at_700() -> Bench {
  var bench = Bench.trained()
  bench.actuator.high = 700
  bench
}

test "an end stop with no switch is reported, and spoils nothing" {
  var bench = stopped_at_700()
  expect bench.go(750) fails :end_stop
  expect bench.log.count(sent => sent.from < 700 and sent.to == 700) <= 3
  expect bench.has_true_estimates()
  expect bench.go(650) == [-70]
  expect bench.go(660) == [30]
  expect bench.go(662) == [2]
}

test "an end stop isn't remembered" {
  var bench = stopped_at_700()
  for _ in 0..2 {
    expect bench.go(750) fails :end_stop
    expect bench.has_true_estimates()
  }

  bench.actuator.high = 1000
  _ = bench.go(750)
  expect bench.actuator.position == 750
}

test "a valve that seats short of its limit is at an end stop" {
  var bench = Bench.trained()
  bench.actuator.low = 5
  expect bench.go(0) fails :end_stop
  expect bench.has_true_estimates()
  expect bench.go(50) == [65]
  expect bench.go(40) == [-30]
  expect bench.go(38) == [-2]
}

test "an end stop is found by move_to, and on the last correction that's allowed" {
  for max_corrections in 0..=10 {
    var bench = Bench.new(
      FakeActuator { high: 700, slacks: [20], position: 500 },
      Settings { low: 0, high: 1000, max_corrections },
    )

    bench.jog([100, -200, 100, 1])
    var runs = 0
    edit actuator = bench.actuator
    _ = bench.compensator.move_to(750, steps => {
      if steps > 0 and actuator.position < 700 { runs += 1 }
      Reading { position: actuator.move(steps).position }
    }) catch problem {
      expect problem == if runs == 3 { :end_stop } else { :out_of_corrections }
    }

    expect (runs == 3) == (max_corrections >= 6)
  }
}

test "an end stop is found on the longest travel" {
  end = 1_000_000_000_000_000
  var bench = Bench.new(
    FakeActuator { low: -end, high: end / 2, slacks: [end / 100], position: 0 },
    Settings { low: -end, high: end, regions: 1000 },
  )

  bench.jog([1, -end / 10])
  expect bench.go(end / 2 + end / 10) fails :end_stop
  expect bench.compensator.slack_at(0) == end / 100
}

test "a request that has found an end stop sends nothing more, and takes back nothing more" {
  var bench = stopped_at_700()
  var request = bench.compensator.request(750)
  while (bench.compensator.next_move(edit request) catch :end_stop { none }) is some(move) {
    bench.jog([move.steps, 0, 0])
  }

  expect bench.has_true_estimates()
  bench.actuator.slacks = [30]
  bench.jog([-50, 50, -50])
  expect bench.compensator.next_move(edit request) fails :end_stop
  expect bench.compensator.slack_at(700) == 30
}

test "asking a request that's out of corrections doesn't count its last run again" {
  var bench = Bench.new(
    FakeActuator { high: 700, slacks: [20], position: 500 },
    Settings { low: 0, high: 1000, max_corrections: each(0..6) },
  )

  bench.jog([100, -200, 100, 1])
  var request = bench.compensator.request(750)
  for _ in 0..20 {
    next = bench.compensator.next_move(edit request) catch :out_of_corrections { continue }
    if next is some(move) { bench.jog([move.steps]) }
  }

  expect bench.compensator.next_move(edit request) fails :out_of_corrections
}

test "pushes into an end stop don't count as a spell afterward" {
  var bench = stopped_at_700()
  expect bench.go(750) fails :end_stop
  bench.jog([-300])
  bench.to_lose = 2
  _ = bench.go(400)
  expect bench.has_true_estimates()
}

test "the search starts again if the load is seen past the place between two moves" {
  var bench = stopped_at_700(), runs = 0
  var request = bench.compensator.request(750)
  is_by_hand = each(false, true)
  while (bench.compensator.next_move(edit request) catch _ { none }) is some(move) {
    bench.jog([move.steps])
    if bench.log.last() is some(sent) and sent.from < 700 and sent.to == 700 { runs += 1 }
    if runs == 2 and move.steps < 0 { visit(edit bench.compensator, 701, is_by_hand) }
  }

  expect runs > 3
}

// Reports that the load went to a position and came back.
fn visit(edit compensator: Compensator, far: Int, is_by_hand: Bool) {
  for position in [far, compensator.position()] {
    distance = position - compensator.position()
    if is_by_hand {
      compensator.resync(Reading { position })
    } else {
      compensator.record(distance + 20 * distance.sign(), Reading { position })
    }
  }
}

// The rule in README.md. Returns how many of a request's moves it took to show an end stop.
fn moves_to_end_stop(log: [Sent], target: Int, settings: Settings) -> Int? {
  Settings { noise, tolerance, .. } = settings

  // A push that stalls while another is suspected adds to the same evidence.
  var is_explained = Map<Int, Bool>(), counts = List<Int>()
  for at, push in log {
    way = push.steps.sign()
    if way != (target - push.to).sign() or (push.to - push.from).abs() > noise { continue }
    if not (push.was_taken_up and push.had_worked and push.steps.abs() > 2 * noise) { continue }
    var since = at + 1, runs = 0, is_slack_ruled_out = false
    while is_explained.has(since - 1) { since -= 1 }
    for index in at + 1..log.size {
      later = log[index]
      if way * (later.to - push.to) > noise { break }
      if not is_explained.has(index) {
        is_explained[index] = slack_explains_last(log[since..index + 1], settings)
      }

      if way * later.steps < 0 or (later.to - push.to).abs() > noise { continue }
      if has_moved(later, noise) and way * (target - later.to) > tolerance { runs += 1 }
      if is_explained.get(index) == false { is_slack_ruled_out = true }
      if runs >= 2 and is_slack_ruled_out { counts.push(index + 1) }
    }
  }

  counts.min()
}

fn has_moved(sent: Sent, noise: Int) -> Bool { (sent.to - sent.from).abs() > noise }

// Where the commands that end with the last one began to go its way, or the load last moved.
fn start_of_last(log: [Sent], noise: Int) -> Int {
  way = log[log.size - 1].steps.sign()
  before = log[..log.size - 1]
  1 + (before.find_last_where(sent => sent.steps.sign() != way or has_moved(sent, noise)) else -1)
}

// Where those commands began, and the fewest and the most steps that they can have lost.
data Lost { from: Int, least: Int, most: Int }

fn lost_by_last(log: [Sent], noise: Int) -> Lost {
  start = start_of_last(log, noise)
  Sent { from, steps, .. } = log[start]
  advance = steps.sign() * (log[log.size - 1].to - from)
  var lost = Lost { from, least: -advance - noise, most: noise - advance }
  for at in start..log.size {
    length = log[at].steps.abs()
    had_worked = log[..at + 1].any(sent => has_moved(sent, noise) and sent.steps.abs() <= length)
    if had_worked { lost.least += length }
    lost.most += length
  }

  lost
}

// Whether those commands began right after the load had moved the other way.
fn is_last_a_turn(log: [Sent], noise: Int) -> Bool {
  start = start_of_last(log, noise)
  start > 0 and has_moved(log[start - 1], noise) and log[start - 1].steps * log[start].steps < 0
}

fn slack_explains_last(log: [Sent], settings: Settings) -> Bool {
  noise = settings.noise
  start = start_of_last(log, noise)
  if start == 0 or not has_moved(log[start - 1], noise) { return true }
  lost = lost_by_last(log, noise)
  if not is_last_a_turn(log, noise) { return lost.least <= 0 }

  var turns = List<Lost>()
  for end in 1..=start {
    if has_moved(log[end - 1], noise) and is_last_a_turn(log[..end], noise) {
      turns.push(lost_by_last(log[..end], noise))
    }
  }

  if turns.first_where(turn => (turn.from - lost.from).abs() <= noise) is some(earlier) {
    is_over = has_moved(log[log.size - 1], noise)
    if lost.least > earlier.most or (is_over and lost.most < earlier.least) { return false }
  }

  lost.least <= settings.travel() / 4 or lost.least <= (turns.last() else lost).most
}

// Carries out a request, which has to end with `:end_stop` just when the rule says.
fn expect_rule(edit bench: Bench, target: Int) {
  before = bench.learned()
  shortest_before = bench.shortest_worked
  bench.log.clear()
  var request = bench.compensator.request(target) catch _ { return }
  var is_stopped = false
  bench.finish(edit request) catch problem { is_stopped = problem is :end_stop }
  needed = moves_to_end_stop(bench.log, target, bench.compensator.settings())
  expect needed == if is_stopped { bench.log.size } else { none }
  if not is_stopped { return }

  expect bench.compensator.next_move(edit request) fails :end_stop
  expect bench.learned() == before

  // Which lengths have worked is part of what's taken back.
  bench.shortest_worked = shortest_before
}

test "a request finds an end stop just when the rule says, and then has learned nothing" (
  approach: Approach,
  slacks: [Slack; 3],
  smallest_move: SmallestMove,
  noise: Noise,
  tolerance: Noise,
  seed: u32,
) {
  set_time_limit(120s)
  longest_command = none_and_drivable(smallest_move, noise, seed)
  var rng = random.new(seed)
  var trained = Bench.new(
    FakeActuator { slacks: slacks.map(slack => Int(slack)), smallest_move, position: 500 },
    Settings {
      low: 0,
      high: 1000,
      approach,
      noise,
      tolerance,
      max_corrections: each(4, 6, 20),
      longest_command,
    },
    seed,
  )

  trained.jog([100, -200, 100, smallest_move, smallest_move + noise])
  for _ in 0..10 {
    var bench = copy trained
    bench.actuator.low = rng.below(300)
    bench.actuator.high = 1000 - rng.below(300)
    for _ in 0..4 {
      stop = if rng.below(2) == 0 { bench.actuator.low } else { bench.actuator.high }
      reach = [12, 100][rng.below(2)]
      bench.to_lose = rng.below(3)
      expect_rule(edit bench, stop - reach + rng.below(2 * reach + 1))
    }
  }
}

test "an end stop near either limit is found within the default corrections" (
  limit: Direction,
  slack: Slack,
  smallest_move: SmallestMove,
  seed: u32,
) {
  var rng = random.new(seed)
  var bench = Bench.new(FakeActuator { slacks: [slack], smallest_move, position: 500 })
  bench.jog([100, -200, 100, smallest_move])
  before = bench.learned()
  for _ in 0..10 {
    inside = smallest_move + rng.below(60)
    bench.actuator.low = inside
    bench.actuator.high = 1000 - inside
    behind = smallest_move + rng.below(inside - smallest_move + 1)
    expect bench.go(500 + limit.signed(500 - inside + behind)) fails :end_stop
    expect bench.learned() == before
    bench.jog([limit.signed(-400)])
  }
}

test "a steady mechanism with nothing in its way is never told of an end stop" (
  approach: Approach,
  slacks: [Slack; 7],
  smallest_move: SmallestMove,
  noise: Noise,
  tolerance: Noise,
  seed: u32,
) {
  longest_command = none_and_drivable(1, 0, seed)  // This one may be too low.
  var rng = random.new(seed)
  var bench = Bench.new(
    FakeActuator { slacks: slacks.map(slack => Int(slack)), smallest_move, position: 500 },
    Settings {
      low: 0,
      high: 1000,
      approach,
      noise,
      tolerance,
      max_corrections: 40,
      longest_command,
    },
    seed,
  )

  for _ in 0..100 {
    if rng.below(4) == 0 { bench.jog(List.filled(5, rng.below(13) - 6)) }
    _ = bench.go(next_target(edit rng, bench.actuator)) catch problem {
      expect problem != :end_stop
    }
  }
}
