// When a steady mechanism counts as learned, and what a request can cost before and after that.
import backlash { Approach, FakeActuator, Settings }
import random
import ./draws { LoudNoise, Overshoot, Slack, StiffSmallestMove, next_target }
import ./rig { Rig }

type WideSlack = Int where 0 <= it <= 120
type Narrow = Int where 1 <= it <= 8

// `stuck` has the length of each command that was too short to have any effect.
data Landing { corrections: Int, stuck: List<Int> }

fn land(edit rig: Rig, target: Int) -> Landing {
  var stuck = List<Int>()
  edit actuator = rig.actuator
  request = rig.compensator.move_to(target, steps => {
    if steps.abs() < actuator.smallest_move { stuck.push(steps.abs()) }
    actuator.move(steps)
  })

  expect (actuator.position - target).abs() <= rig.compensator.settings().tolerance
  Landing { corrections: request.corrections, stuck }
}

// Targets stay a smallest move away from the limits, since a move that sticks there teaches
// nothing.
fn after_100_requests(
  approach: Approach,
  slack: Int,
  smallest_move: Int,
  edit rng: random.Rng,
) -> Rig {
  var rig = Rig.new(
    FakeActuator { high: 10_000, slacks: [slack], smallest_move, position: rng.below(10_001) },
    Settings { low: 0, high: 10_000, approach },
  )

  for _ in 0..100 { _ = rig.go(30 + rng.below(9941)) }
  rig
}

test "a length between the threshold's bounds is tried, and costs a correction just once" {
  var rig = Rig.new(FakeActuator { slacks: [20], smallest_move: 16, position: 500 })
  for target in [600, 400, 600] { _ = rig.go(target) }
  expect rig.knows_slack() and not rig.has_learned()
  expect land(edit rig, 608) == Landing { corrections: 1, stuck: [8] }
  expect land(edit rig, 616) == Landing { corrections: 0, stuck: [] }
}

test "after ordinary requests, only a length that wasn't known to stick costs a correction" (
  approach: Approach,
  slack: WideSlack,
  smallest_move: StiffSmallestMove,
  seed: u32,
) {
  var rng = random.new(seed)
  var rig = after_100_requests(approach, slack, smallest_move, edit rng)
  expect rig.knows_slack()

  var stuck = List<Int>()
  for _ in 0..300 {
    known_to_stick = rig.compensator.threshold().largest_ignored
    landing = land(edit rig, next_target(edit rng, rig.actuator).clamp(30, 9970))
    expect landing.corrections == 0 or not landing.stuck.is_empty()
    expect landing.stuck.all(length => length > known_to_stick)
    stuck.append(landing.stuck)
  }

  // A length that sticks in a reversal may have gone into the slack, so it gets one more try.
  expect stuck.all(length => stuck.count(other => other == length) <= 2)
}

test "requests alone teach it a mechanism, and then none takes a correction" (
  approach: Approach,
  slack: WideSlack,
  smallest_move: StiffSmallestMove,
  seed: u32,
) {
  var rng = random.new(seed)
  var rig = after_100_requests(approach, slack, smallest_move, edit rng)

  // It only learns of a length of move by being asked for it.
  onward = if approach is :from_above { -1 } else { 1 }
  for length in 1..=30 {
    for target in [5000 - 500 * onward, 5000, 5000 + length * onward] { _ = rig.go(target) }
  }

  expect_no_corrections(edit rig, edit rng)
}

test "a learned mechanism whose slack varies along the travel takes no corrections" (
  approach: Approach,
  slacks: [Slack; 4],
  smallest_move: StiffSmallestMove,
  noise: LoudNoise,
  spare_tolerance: LoudNoise,
  overshoot: Overshoot,
  seed: u32,
) {
  tolerance = noise + spare_tolerance
  settings = Settings { low: 0, high: 1000, approach, overshoot, noise, tolerance }
  var rig = Rig.learned(slacks, smallest_move, settings), rng = random.new(seed)
  expect_no_corrections(edit rig, edit rng)
}

test "once it's learned, even partway through a request, an arrival gets just the open slack" (
  approach: Approach,
  slack: Narrow,
  smallest_move: Narrow,
) {
  actuator = FakeActuator { slacks: [slack], smallest_move, position: each(20, 560) }
  for last in -8..=8 {
    for offset in -12..=12 {
      var rig = Rig.new(actuator, Settings { low: 0, high: 1000, approach })
      rig.jog([-smallest_move, -30, last])
      target = max(rig.actuator.position + offset, 1)
      var request = rig.compensator.request(target)
      loop {
        next = rig.compensator.next_move(edit request) catch :out_of_corrections { break }
        move = next else break
        should_land = move.purpose is :arrive and rig.has_learned()
        gap = rig.actuator.gap(if move.steps > 0 { :up } else { :down })
        rig.jog([move.steps])
        if not should_land { continue }
        expect move.compensation == gap
        expect rig.actuator.position == target or move.steps.abs() < smallest_move
      }
    }
  }
}

// It has to stay learned too, even through requests that no command could carry out.
fn expect_no_corrections(edit rig: Rig, edit rng: random.Rng) {
  for _ in 0..100 {
    expect rig.has_learned()
    target = next_target(edit rng, rig.actuator)
    if rig.can_land_on(target) {
      expect (target, land(edit rig, target).corrections) == (target, 0)
    } else {
      _ = rig.go(target) catch problem { expect problem is :no_room | :out_of_corrections }
    }
  }
}
