// How far each kind of move may send the load, for the claims that no compensation is hidden in a
// move's other steps. It calls none of the planner's helpers, so that one slip can't change both.
import ./moves { Move, heading }
import ./outlook { Outlook }
import ./readings { Reading }
import ./settings { Settings }
import ./units { Direction, Position }

// Whether the compensation is within the gap that's expected. It may only be more once the load has
// sat still for longer than the slack should be wide. An earlier piece may be too short for it.
pub spec fn covers_slack(move: Move, outlook: Outlook) -> Bool {
  width = outlook.width_here
  expected = outlook.play.expected_gap(heading(move), width)
  is_all_for_slack = move.purpose is :more_to_come and move.compensation == move.steps.abs()
  (expected.least <= move.compensation or is_all_for_slack)
    and (move.compensation <= expected.most or heading(move).signed(outlook.unanswered) > width)
}

// Whether every step that isn't reported as compensation is called for by the move's purpose.
pub spec fn is_accounted_for(move: Move, outlook: Outlook, target: Position) -> Bool {
  Settings { tolerance, overshoot, .. } = outlook.settings
  length = move.steps.abs() - move.compensation
  offset = target - outlook.reading.position
  to_target = if move.steps > 0 { offset } else { -offset }
  to_limit = outlook.room(heading(move))
  back = heading(move).opposite()
  is_shortest = length == 1 or move.steps.abs() <= sure_move(outlook)
  length >= 0 and match move.purpose {
    :arrive => (length - to_target).abs() <= tolerance
    :take_up => goes_halfway(move, to_target, to_limit) or goes_halfway(move, to_limit, to_limit)
    :overshoot => length >= min(to_target + overshoot, to_limit - 1)
      and (is_shortest or length <= to_target + longest_overshoot(outlook, target, back))
    :make_room => is_shortest
      or outlook.room(back) + length <= run_up_to_limit(outlook, back, 0)
      or goes_halfway(move, to_limit, to_limit)
    :more_to_come => false
  }
}

// It goes half of a distance, or less if its steps would otherwise reach the limit.
spec fn goes_halfway(move: Move, distance: Int, to_limit: Int) -> Bool {
  move.steps.abs() == max(min(move.compensation + distance / 2, to_limit - 1), 1)
}

// How far from the target an overshoot may turn back. The slack only comes into it if a limit is
// nearer to the target than the slack may be wide.
spec fn longest_overshoot(outlook: Outlook, target: Position, back: Direction) -> Int {
  Settings { low, high, noise, overshoot, .. } = outlook.settings
  Reading { position, end_stop } = outlook.reading
  to_margin = if back is :up { high - noise - target } else { target - low - noise }
  behind_switch = if end_stop == back {
    if back is :up { target - position } else { position - target }
  } else {
    0
  }

  out_of_reach = max(max(-to_margin, behind_switch), 0)
  run_up = if suspected_slack(outlook, back) < to_margin {
    sure_move(outlook)
  } else {
    run_up_to_limit(outlook, back, max(to_margin, 0))
  }

  out_of_reach + max(overshoot, run_up)
}

// A run at a limit is two moves, and the first has to fit with all of its compensation.
pub spec fn run_up_to_limit(outlook: Outlook, direction: Direction, to_spare: Int) -> Int {
  max(
    2 * sure_move(outlook),
    suspected_slack(outlook, direction) + outlook.settings.noise + 2 - to_spare,
  )
}

// The widest slack that any estimate, or any command that went unanswered, gives reason to expect.
pub spec fn suspected_slack(outlook: Outlook, direction: Direction) -> Int {
  estimated = max(outlook.widest_slack(), outlook.width_here)
  max(max(estimated, outlook.play.gap(direction).least), 2 * direction.signed(outlook.unanswered))
}

// A length that shows above the noise, and that has worked or is well clear of any that didn't.
pub spec fn sure_move(outlook: Outlook) -> Int {
  sticking = outlook.sticking
  well_clear = 4 * sticking.largest_doubted() + 1
  max(min(sticking.smallest_effective else well_clear, well_clear), outlook.settings.noise + 1)
}
