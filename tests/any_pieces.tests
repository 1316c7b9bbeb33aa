// A longest command on generated mechanisms.
import backlash { Approach, Compensator, FakeActuator, Move, Reading, Settings }
import random
import ./draws { Noise, Overshoot, Slack, SmallestMove, drivable, next_target }
import ./rig { Rig }

// Puts pieces back together, and checks that each move has as few as will do.
fn joined(pieces: [Move], longest: Int) -> List<Move> {
  var moves = List<Move>(), start = 0
  for at, piece in pieces {
    expect piece.compensation <= piece.steps.abs() <= longest
    if piece.purpose is :more_to_come { continue }
    run = pieces[start..at + 1]
    steps = run.sum(part => part.steps)
    expect run.size == steps.abs().ceil_div(longest)
    moves.push(Move { ..piece, steps, compensation: run.sum(part => part.compensation) })
    start = at + 1
  }

  expect start == pieces.size
  moves
}

// A request's moves, each of which has to get just the slack that's open.
fn exact_moves(edit rig: Rig, target: Int) -> List<Move> {
  moves = rig.moves_to(target)
  for at, move in moves {
    expect move.compensation == min(rig.wire.log[at].gap, move.steps.abs())
  }

  moves
}

test "a learned mechanism's pieces add up to the moves that it gets with no longest command" (
  approach: Approach,
  slacks: [Slack; 4],
  smallest_move: SmallestMove,
  noise: Noise,
  spare_tolerance: Noise,
  overshoot: Overshoot,
  seed: u32,
) {
  var rng = random.new(seed)
  longest = drivable(smallest_move, noise, seed)
  tolerance = noise + spare_tolerance
  settings = Settings { low: 0, high: 1000, approach, overshoot, noise, tolerance }
  var whole = Rig.learned(slacks, smallest_move, settings)
  var cut = Rig.learned(slacks, smallest_move, Settings { ..settings, longest_command: longest })
  for _ in 0..40 {
    if rng.below(3) == 0 and 100 < whole.actuator.position < 900 {
      steps = [-1, 1][rng.below(2)] * (max(smallest_move, noise + 1) + rng.below(20))
      if steps.abs() <= whole.actuator.gap(if steps > 0 { :up } else { :down }) {
        whole.jog([steps])
        cut.jog([steps])
      }
    }

    target = next_target(edit rng, whole.actuator)
    if not whole.can_land_on(target) { continue }
    expect joined(cut.compensator.plan(target), longest) == whole.compensator.plan(target)
    expect joined(exact_moves(edit cut, target), longest) == exact_moves(edit whole, target)
    expect cut.has_learned()
  }
}

test "from a cold start, pieces land and teach it the slack" (
  approach: Approach,
  slack: Slack,
  smallest_move: SmallestMove,
  seed: u32,
) {
  var rng = random.new(seed)
  var rig = Rig.new(
    FakeActuator { slacks: [slack], smallest_move, position: rng.below(1001) },
    Settings { low: 0, high: 1000, approach, longest_command: drivable(smallest_move, 0, seed) },
  )

  for _ in 0..30 {
    target = next_target(edit rng, rig.actuator).clamp(smallest_move, 1000 - smallest_move)
    _ = rig.go(target)
    expect rig.actuator.position == target
  }

  for target in [700, 300, 700, 300, 700, 300, 700] { _ = rig.go(target) }
  expect rig.compensator.slack_at(300) == slack
}

test "pieces land though the readings flicker" (
  approach: Approach,
  slack: Slack,
  smallest_move: SmallestMove,
  noise: Noise,
  seed: u32,
) {
  var rng = random.new(seed)
  longest_command = drivable(smallest_move, noise, seed)
  var rig = Rig.switchless(
    FakeActuator { slacks: [slack], smallest_move, position: 500 },
    Settings {
      low: 0,
      high: 1000,
      approach,
      noise,
      tolerance: 2 * noise,
      max_corrections: 40,
      longest_command,
    },
    seed,
  )

  for _ in 0..30 {
    _ = rig.go(next_target(edit rng, rig.actuator).clamp(50, 950))
  }
}
