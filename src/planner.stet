// Chooses the next move toward a target, from the latest reading.
//
// No move relies on the estimate to stay inside the limits: each one would fit even if the slack
// had vanished, and all of its steps moved the load.
import ./moves { Move, Purpose, comes_from, heading }
import ./outlook { Outlook }
import ./purposes { is_accounted_for }
import ./readings { Reading }
import ./settings { Approach, Settings }
import ./units { Direction, Distance, Position, Steps, direction_of }

// Returns none if there's no way to reach the target inside the limits.
pub fn next_move(outlook: Outlook, target: Position, approach: Approach) -> Move? {
  claim if result is some(move) {
    0 < move.steps.abs() <= outlook.room(heading(move))
      and move.compensation <= outlook.play.gap(heading(move)).most
  }

  claim if result is some(move) { is_accounted_for(move, outlook, target) }
  claim if result is some(move) and move.purpose is not :make_room {
    purposes.covers_slack(move, outlook)
  }

  claim if result is some(move) and move.purpose is :arrive {
    comes_from(move, approach, outlook.settings.noise)
  }

  // Only a chosen side can make it try an arrival that's known to stick.
  claim if result is some(move) and move.purpose is :arrive and approach is :either {
    move.steps.abs() > min(outlook.sticking.largest_ignored(), outlook.play.widest)
  }

  claim if result is none { is_stranded(outlook, target, approach) }

  if approach.direction() is some(side) {
    return retry_from_limit(outlook, target, side)
      else run_at(outlook, target, side)
      else back_away(outlook, target, side)
      else creep_at(outlook, target, side)
      else if is_cornered(outlook, target, side) { none } else { head_for_middle(outlook) }
  }

  direct = direction_of(target - outlook.reading.position)

  // An overshoot goes toward the middle of the travel, where there's most room.
  is_low = target - outlook.settings.low < outlook.settings.high - target
  toward_nearer_limit: Direction = if is_low { :down } else { :up }
  run_at(outlook, target, direct)
    else back_away(outlook, target, toward_nearer_limit)
    else head_for_middle(outlook)
}

// It can't move at all, or it's cornered on the side that it has to come from.
pub spec fn is_stranded(outlook: Outlook, target: Position, approach: Approach) -> Bool {
  (outlook.room(:up) == 0 and outlook.room(:down) == 0)
    or (approach.direction() is some(side) and is_cornered(outlook, target, side))
}

// Heads for the target in this direction, if it's far enough ahead.
fn run_at(outlook: Outlook, target: Position, direction: Direction) -> Move? {
  claim if result is some(move) { is_accounted_for(move, outlook, target) }

  to_target = direction.signed(target - outlook.reading.position)

  // With noise, a move can't go all the way to a limit, and the tolerance has to cover the rest.
  distance = min(to_target, outlook.room(direction))
  extra = compensation(outlook, direction)
  var advance = max(distance, visible_move(outlook))
  if advance + extra < shortest_worth_trying(outlook, direction) {
    advance = max(advance, reliable_move(outlook) - extra)
  }

  if (advance - to_target).abs() > outlook.settings.tolerance { return none }
  shape(outlook, :arrive, direction, advance) else take_up(outlook, direction, distance)
}

// With no room for a longer run, a move that's expected to stick is still worth a try, since the
// mechanism may have loosened.
fn creep_at(outlook: Outlook, target: Position, direction: Direction) -> Move? {
  claim if result is some(move) { is_accounted_for(move, outlook, target) }

  advance = longest_run(outlook, target, direction)
  if advance < visible_move(outlook) { return none }
  shape(outlook, :arrive, direction, advance)
}

// A run from a limit that did nothing can't start further back. So it's tried at its longest before
// the slack is taken to be wider, since a search for that would go past the target.
fn retry_from_limit(outlook: Outlook, target: Position, side: Direction) -> Move? {
  claim if result is some(move) { is_accounted_for(move, outlook, target) }

  advance = longest_run(outlook, target, side)
  if outlook.room(side.opposite()) > 0 or advance < visible_move(outlook) { return none }
  extra = outlook.play.expected_gap(side, outlook.width_here).most
  size = advance + extra
  if not (0 < side.signed(outlook.unanswered) < size < outlook.room(side)) { return none }
  Move { purpose: :arrive, steps: side.signed(size), compensation: extra }
}

// Going as far as the tolerance allows has the best chance against sticking and noise.
fn longest_run(outlook: Outlook, target: Position, side: Direction) -> Int {
  side.signed(target - outlook.reading.position) + outlook.settings.tolerance
}

// Heads for a place from which the target can be reached in direction `side`.
fn back_away(outlook: Outlook, target: Position, side: Direction) -> Move? {
  claim if result is some(move) { is_accounted_for(move, outlook, target) }

  back = side.opposite()
  aim = end_of_run(outlook, target, side)
  to_aim = back.signed(aim - outlook.reading.position)

  // A run from an end stop doesn't measure the slack, so it starts a step inside if it can.
  shortest_run = max(outlook.sticking.largest_doubted() + 1, visible_move(outlook))
  can_spare_step = outlook.room(back) - to_aim > shortest_run
  furthest = outlook.room(back) - if can_spare_step { 1 } else { 0 }
  distance = min(to_aim + lead(outlook, aim, side), furthest)
  if distance <= 0 {
    // It's already at the limit. Leaving and returning only lengthens the run if that reopens
    // slack, or shows that there's more of it, which a run that's known to stick never would.
    is_open = compensation(outlook, side) >= outlook.width_here
    has_stuck = 0 < outlook.ignored <= outlook.sticking.largest_ignored()
    return if is_open and not has_stuck { none } else { make_room(outlook, back) }
  }

  advance = max(distance, reliable_move(outlook) - compensation(outlook, back))
  shape(outlook, :overshoot, back, advance)
    else take_up(outlook, back, outlook.room(back))
    else make_room(outlook, back)
}

// Where a run at the target has to stop. That's short of a target in the noise margin or behind an
// end stop, and the steps in between are no use as a run-up.
fn end_of_run(outlook: Outlook, target: Position, side: Direction) -> Position {
  Settings { low, high, noise, .. } = outlook.settings
  Reading { position, end_stop } = outlook.reading
  stop = if end_stop == side { position } else { target }
  match side {
    :up => min(min(target, stop), max(high - noise, low))
    :down => max(max(target, stop), min(low + noise, high))
  }
}

// Moves away from the limit in this direction, far enough to take up the slack on the way back.
fn make_room(outlook: Outlook, cramped: Direction) -> Move? {
  claim if result is some(move) {
    every target: Position { is_accounted_for(move, outlook, target) }
  }

  away = cramped.opposite()
  wanted = max(room_to_take_up(outlook, cramped, 0), 2 * reliable_move(outlook))
  shortest = max(reliable_move(outlook) - compensation(outlook, away), 1)
  shape(outlook, :make_room, away, max(wanted - outlook.room(cramped), shortest))
}

// The last resort, when the moves that are wanted have outgrown the travel.
fn head_for_middle(outlook: Outlook) -> Move? {
  direction: Direction = if outlook.room(:up) > outlook.room(:down) { :up } else { :down }
  as_far_as_fits(outlook, direction, outlook.room(direction) / 2)
}

// A move with no target, that's just long enough for the load to follow if it can.
pub fn nudge(outlook: Outlook, direction: Direction) -> Move? {
  advance = max(reliable_move(outlook) - compensation(outlook, direction), 1)
  as_far_as_fits(outlook, direction, advance)
}

// Crosses as much of the slack and of an advance as fits. It stays off the limit if it can, so that
// the reading teaches something.
fn as_far_as_fits(outlook: Outlook, direction: Direction, advance: Int) -> Move? {
  room = outlook.room(direction)
  if room == 0 { return none }
  extra = min(compensation(outlook, direction), room - 1)
  size = max(min(extra + advance, room - 1), 1)
  Move { purpose: :make_room, steps: direction.signed(size), compensation: extra }
}

// It can't back away, and the shortest run that could be seen would go past the tolerance.
fn is_cornered(outlook: Outlook, target: Position, side: Direction) -> Bool {
  outlook.room(side.opposite()) == 0 and longest_run(outlook, target, side) < visible_move(outlook)
}

// Crosses the slack and at most half of a distance, which leaves the rest for a move that needs no
// compensation.
fn take_up(outlook: Outlook, direction: Direction, distance: Int) -> Move? {
  advance = min(distance / 2, longest_advance(outlook, direction))
  if advance < visible_move(outlook) or distance / 2 < reliable_move(outlook) { return none }
  shape(outlook, :take_up, direction, advance)
}

// Adds the compensation to an advance. Returns none if the move could pass a limit.
fn shape(outlook: Outlook, purpose: Purpose, direction: Direction, advance: Int) -> Move? {
  require advance > 0

  if advance > longest_advance(outlook, direction) { return none }
  extra = compensation(outlook, direction)
  Move { purpose, steps: direction.signed(advance + extra), compensation: extra }
}

// A compensated move has to stay off the limit too. Its reading there would teach nothing, so an
// estimate that's too wide would cause the same miss every time.
fn longest_advance(outlook: Outlook, direction: Direction) -> Int {
  extra = compensation(outlook, direction)
  outlook.room(direction) - if extra > 0 { extra + 1 } else { 0 }
}

// How many steps to add for the slack, in a move in this direction.
fn compensation(outlook: Outlook, direction: Direction) -> Distance {
  claim result <= outlook.play.gap(direction).most
  claim result <= purposes.suspected_slack(outlook, direction)

  width = outlook.width_here
  expected = outlook.play.expected_gap(direction, width)
  unanswered = direction.signed(outlook.unanswered)

  // In doubt, the first try adds the least, since falling short is the easier miss to correct.
  if unanswered <= 0 { return expected.least }

  // The slack is wider than expected by some unknown amount. Tripling the excess on each try
  // crosses it in a few, and that measures it.
  min(max(expected.most, 2 * (unanswered - width)), outlook.play.gap(direction).most)
}

// The compensation for the rest of a move. The tracker can't be sure that the earlier pieces turned
// the drive, so what's `unsent` stands unless the tracker rules it out.
pub fn compensation_left(outlook: Outlook, direction: Direction, unsent: Distance) -> Distance {
  // A load that has crept into another region has left the slack, however wide it is there.
  if direction.signed(outlook.crept) > 0 { return min(unsent, outlook.play.gap(direction).most) }

  least = outlook.play.expected_gap(direction, outlook.width_here).least
  min(max(unsent, least), compensation(outlook, direction))
}

// How far before the target a run at it should start.
fn lead(outlook: Outlook, target: Position, side: Direction) -> Int {
  beyond = match side {
    :up => outlook.settings.high - target
    :down => target - outlook.settings.low
  }

  least = max(outlook.settings.overshoot, reliable_move(outlook))
  max(least, room_to_take_up(outlook, side, max(beyond - outlook.settings.noise, 0)))
}

// The distance that `take_up` needs before a point that has `beyond` steps of travel after it, or 0
// if the slack fits in those.
fn room_to_take_up(outlook: Outlook, direction: Direction, beyond: Distance) -> Int {
  claim result <= purposes.run_up_to_limit(outlook, direction, beyond)
  claim if purposes.suspected_slack(outlook, direction) < beyond { result == 0 }

  // If moves are going unanswered, the slack may be much wider than any estimate.
  searched = max(compensation(outlook, direction), 2 * direction.signed(outlook.unanswered))
  slack = max(outlook.widest_slack(), searched)
  if slack == 0 or slack < beyond { return 0 }
  max(2 * reliable_move(outlook), slack + 1 + visible_move(outlook) - beyond)
}

// A move that's only in doubt is still tried when the slack is taken up, since that settles it. At
// a limit it wouldn't.
fn shortest_worth_trying(outlook: Outlook, direction: Direction) -> Int {
  sticking = outlook.sticking
  would_settle = outlook.play.is_taken_up(direction) and outlook.room(direction.opposite()) > 0
  1 + if would_settle { sticking.largest_ignored() } else { sticking.largest_doubted() }
}

// A length of move that should be well clear of sticking, without being a long detour.
fn reliable_move(outlook: Outlook) -> Int {
  claim result <= purposes.sure_move(outlook)

  sticking = outlook.sticking
  guess = min(4 * sticking.largest_doubted(), outlook.play.widest) + 1
  max(min(guess, sticking.smallest_effective else guess), visible_move(outlook))
}

// The least movement that can be told from noise.
fn visible_move(outlook: Outlook) -> Int { outlook.settings.noise + 1 }
