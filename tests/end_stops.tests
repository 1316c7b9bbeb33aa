// An end stop that no switch reports.
import backlash { Approach, Compensator, Direction, FakeActuator, Reading, Settings }
import random
import ./draws { Noise, Slack, SmallestMove, next_target, none_and_drivable }
import ./rig { Rig }
import ./wire { Sent }

fn stopped_at_700() -> Rig {
  var rig = Rig.trained()
  rig.actuator.high = 700
  rig
}

test "an end stop with no switch is reported, and spoils nothing" {
  var rig = stopped_at_700()
  expect rig.go(750) fails :end_stop
  expect rig.wire.log.count(sent => sent.from < 700 and sent.to == 700) <= 3
  expect rig.has_true_estimates()
  expect rig.go(650) == [-70]
  expect rig.go(660) == [30]
  expect rig.go(662) == [2]
}

test "an end stop isn't remembered" {
  var rig = stopped_at_700()
  for _ in 0..2 {
    expect rig.go(750) fails :end_stop
    expect rig.has_true_estimates()
  }

  rig.actuator.high = 1000
  _ = rig.go(750)
  expect rig.actuator.position == 750
}

test "a valve that seats short of its limit is at an end stop" {
  var rig = Rig.trained()
  rig.actuator.low = 5
  expect rig.go(0) fails :end_stop
  expect rig.has_true_estimates()
  expect rig.go(50) == [65]
  expect rig.go(40) == [-30]
  expect rig.go(38) == [-2]
}

test "an end stop is found by move_to, and on the last correction that's allowed" {
  for max_corrections in 0..=10 {
    var rig = Rig.switchless(
      FakeActuator { high: 700, slacks: [20], position: 500 },
      Settings { low: 0, high: 1000, max_corrections },
    )

    rig.jog([100, -200, 100, 1])
    var runs = 0
    edit actuator = rig.actuator
    _ = rig.compensator.move_to(750, steps => {
      if steps > 0 and actuator.position < 700 { runs += 1 }
      Reading { position: actuator.move(steps).position }
    }) catch problem {
      expect problem == if runs == 3 { :end_stop } else { :out_of_corrections }
    }

    expect (runs == 3) == (max_corrections >= 6)
  }
}

test "an end stop is found on the longest travel" {
  end = 1_000_000_000_000_000
  var rig = Rig.switchless(
    FakeActuator { low: -end, high: end / 2, slacks: [end / 100], position: 0 },
    Settings { low: -end, high: end, regions: 1000 },
  )

  rig.jog([1, -end / 10])
  expect rig.go(end / 2 + end / 10) fails :end_stop
  expect rig.compensator.slack_at(0) == end / 100
}

test "a request that has found an end stop sends nothing more, and takes back nothing more" {
  var rig = stopped_at_700()
  var request = rig.compensator.request(750)
  while (rig.compensator.next_move(edit request) catch :end_stop { none }) is some(move) {
    rig.jog([move.steps, 0, 0])
  }

  expect rig.has_true_estimates()
  rig.actuator.slacks = [30]
  rig.jog([-50, 50, -50])
  expect rig.compensator.next_move(edit request) fails :end_stop
  expect rig.compensator.slack_at(700) == 30
}

test "asking a request that's out of corrections doesn't count its last run again" {
  var rig = Rig.switchless(
    FakeActuator { high: 700, slacks: [20], position: 500 },
    Settings { low: 0, high: 1000, max_corrections: each(0..6) },
  )

  rig.jog([100, -200, 100, 1])
  var request = rig.compensator.request(750)
  for _ in 0..20 {
    next = rig.compensator.next_move(edit request) catch :out_of_corrections { continue }
    if next is some(move) { rig.jog([move.steps]) }
  }

  expect rig.compensator.next_move(edit request) fails :out_of_corrections
}

test "pushes into an end stop don't count as a spell afterward" {
  var rig = stopped_at_700()
  expect rig.go(750) fails :end_stop
  rig.jog([-300])
  rig.wire.to_lose = 2
  _ = rig.go(400)
  expect rig.has_true_estimates()
}

test "the search starts again if the load is seen past the place between two moves" {
  var rig = stopped_at_700(), runs = 0
  var request = rig.compensator.request(750)
  is_by_hand = each(false, true)
  while (rig.compensator.next_move(edit request) catch _ { none }) is some(move) {
    rig.jog([move.steps])
    if rig.wire.log.last() is some(sent) and sent.from < 700 and sent.to == 700 { runs += 1 }
    if runs == 2 and move.steps < 0 { visit(edit rig.compensator, 701, is_by_hand) }
  }

  expect runs > 3
}

// Reports that the load went to a position and came back.
fn visit(edit compensator: Compensator, far: Int, is_by_hand: Bool) {
  for position in [far, compensator.position()] {
    distance = position - compensator.position()
    if is_by_hand {
      compensator.resync(Reading { position })
    } else {
      compensator.record(distance + 20 * distance.sign(), Reading { position })
    }
  }
}

// The rule in README.md and NOTES.md. Returns how many of a request's moves it took to show an end
// stop. `worked` has the shortest length that `threshold()` had ever said works, before each move.
fn moves_to_end_stop(log: [Sent], worked: [Int], target: Int, settings: Settings) -> Int? {
  Settings { noise, tolerance, .. } = settings

  // A push that stalls while another is suspected adds to the same evidence.
  var is_explained = Map<Int, Bool>(), counts = List<Int>()
  for at, push in log {
    way = push.steps.sign()
    if way != (target - push.to).sign() or (push.to - push.from).abs() > noise { continue }
    had_worked = push.steps.abs() >= worked[at]
    if not (push.was_taken_up and had_worked and push.steps.abs() > 2 * noise) { continue }
    var since = at + 1, runs = 0, is_slack_ruled_out = false
    while is_explained.has(since - 1) { since -= 1 }
    for index in at + 1..log.size {
      later = log[index]
      if way * (later.to - push.to) > noise { break }
      if not is_explained.has(index) {
        is_explained[index] = slack_explains_last(log[since..index + 1], settings)
      }

      if way * later.steps < 0 or (later.to - push.to).abs() > noise { continue }
      if has_moved(later, noise) and way * (target - later.to) > tolerance { runs += 1 }
      if is_explained.get(index) == false { is_slack_ruled_out = true }
      if runs >= 2 and is_slack_ruled_out { counts.push(index + 1) }
    }
  }

  counts.min()
}

fn has_moved(sent: Sent, noise: Int) -> Bool { (sent.to - sent.from).abs() > noise }

// Where the commands that end with the last one began to go its way, or the load last moved.
fn start_of_last(log: [Sent], noise: Int) -> Int {
  way = log[log.size - 1].steps.sign()
  before = log[..log.size - 1]
  1 + (before.find_last_where(sent => sent.steps.sign() != way or has_moved(sent, noise)) else -1)
}

// Where those commands began, and the fewest and the most steps that they can have lost.
data Lost { from: Int, least: Int, most: Int }

fn lost_by_last(log: [Sent], noise: Int) -> Lost {
  start = start_of_last(log, noise)
  Sent { from, steps, .. } = log[start]
  advance = steps.sign() * (log[log.size - 1].to - from)
  var lost = Lost { from, least: -advance - noise, most: noise - advance }
  for at in start..log.size {
    length = log[at].steps.abs()
    had_worked = log[..at + 1].any(sent => has_moved(sent, noise) and sent.steps.abs() <= length)
    if had_worked { lost.least += length }
    lost.most += length
  }

  lost
}

// Whether those commands began right after the load had moved the other way.
fn is_last_a_turn(log: [Sent], noise: Int) -> Bool {
  start = start_of_last(log, noise)
  start > 0 and has_moved(log[start - 1], noise) and log[start - 1].steps * log[start].steps < 0
}

fn slack_explains_last(log: [Sent], settings: Settings) -> Bool {
  noise = settings.noise
  start = start_of_last(log, noise)
  if start == 0 or not has_moved(log[start - 1], noise) { return true }
  lost = lost_by_last(log, noise)
  if not is_last_a_turn(log, noise) { return lost.least <= 0 }

  var turns = List<Lost>()
  for end in 1..=start {
    if has_moved(log[end - 1], noise) and is_last_a_turn(log[..end], noise) {
      turns.push(lost_by_last(log[..end], noise))
    }
  }

  if turns.first_where(turn => (turn.from - lost.from).abs() <= noise) is some(earlier) {
    is_over = has_moved(log[log.size - 1], noise)
    if lost.least > earlier.most or (is_over and lost.most < earlier.least) { return false }
  }

  lost.least <= settings.travel() / 4 or lost.least <= (turns.last() else lost).most
}

fn shortest_working(rig: Rig) -> Int {
  rig.compensator.threshold().smallest_effective else Int.max_value()
}

// Carries out a request, which has to end with `:end_stop` just when the rule says.
fn expect_rule(edit rig: Rig, edit shortest_worked: Int, target: Int) {
  before = rig.estimates()
  rig.wire.log.clear()
  var request = rig.compensator.request(target) catch _ { return }
  var worked: List<Int> = [shortest_worked], is_stopped = false
  loop {
    has_sent = rig.advance(edit request) catch problem {
      is_stopped = problem is :end_stop
      break
    }

    if not has_sent { break }
    shortest_worked = min(shortest_worked, shortest_working(rig))
    worked.push(shortest_worked)
  }

  needed = moves_to_end_stop(rig.wire.log, worked, target, rig.compensator.settings())
  expect needed == if is_stopped { rig.wire.log.size } else { none }
  if not is_stopped { return }

  expect rig.compensator.next_move(edit request) fails :end_stop
  expect rig.estimates() == before

  // Which lengths have worked is part of what's taken back.
  shortest_worked = worked[0]
}

test "a request finds an end stop just when the rule says, and then has learned nothing" (
  approach: Approach,
  slacks: [Slack; 3],
  smallest_move: SmallestMove,
  noise: Noise,
  tolerance: Noise,
  seed: u32,
) {
  set_time_limit(120s)
  longest_command = none_and_drivable(smallest_move, noise, seed)
  var rng = random.new(seed)
  var trained = Rig.switchless(
    FakeActuator { slacks: slacks.map(slack => Int(slack)), smallest_move, position: 500 },
    Settings {
      low: 0,
      high: 1000,
      approach,
      noise,
      tolerance,
      max_corrections: each(4, 6, 20),
      longest_command,
    },
    seed,
  )

  trained.jog([100, -200, 100, smallest_move, smallest_move + noise])
  for _ in 0..10 {
    var rig = copy trained, shortest_worked = shortest_working(trained)
    rig.actuator.low = rng.below(300)
    rig.actuator.high = 1000 - rng.below(300)
    for _ in 0..4 {
      stop = if rng.below(2) == 0 { rig.actuator.low } else { rig.actuator.high }
      reach = [12, 100][rng.below(2)]
      rig.wire.to_lose = rng.below(3)
      expect_rule(edit rig, edit shortest_worked, stop - reach + rng.below(2 * reach + 1))
    }
  }
}

test "an end stop near either limit is found within the default corrections" (
  limit: Direction,
  slack: Slack,
  smallest_move: SmallestMove,
  seed: u32,
) {
  var rng = random.new(seed)
  var rig = Rig.switchless(FakeActuator { slacks: [slack], smallest_move, position: 500 })
  rig.jog([100, -200, 100, smallest_move])
  before = rig.estimates()
  for _ in 0..10 {
    inside = smallest_move + rng.below(60)
    rig.actuator.low = inside
    rig.actuator.high = 1000 - inside
    behind = smallest_move + rng.below(inside - smallest_move + 1)
    expect rig.go(500 + limit.signed(500 - inside + behind)) fails :end_stop
    expect rig.estimates() == before
    rig.jog([limit.signed(-400)])
  }
}

test "a steady mechanism with nothing in its way is never told of an end stop" (
  approach: Approach,
  slacks: [Slack; 7],
  smallest_move: SmallestMove,
  noise: Noise,
  tolerance: Noise,
  seed: u32,
) {
  longest_command = none_and_drivable(1, 0, seed)  // This one may be too low.
  var rng = random.new(seed)
  var rig = Rig.switchless(
    FakeActuator { slacks: slacks.map(slack => Int(slack)), smallest_move, position: 500 },
    Settings {
      low: 0,
      high: 1000,
      approach,
      noise,
      tolerance,
      max_corrections: 40,
      longest_command,
    },
    seed,
  )

  for _ in 0..100 {
    if rng.below(4) == 0 { rig.jog(List.filled(5, rng.below(13) - 6)) }
    _ = rig.go(next_target(edit rng, rig.actuator)) catch problem { expect problem != :end_stop }
  }
}
