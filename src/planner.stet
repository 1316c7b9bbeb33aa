// Chooses the next move toward a target, from the latest reading.
//
// No move relies on the estimate to stay inside the limits: each one would fit even if the slack
// had vanished, and all of its steps moved the load.
import ./moves { Move, Purpose, comes_from, heading }
import ./purposes { is_accounted_for }
import ./readings { Reading }
import ./settings { Approach, Settings }
import ./tracker { Tracker }
import ./units { Direction, Distance, Position, Steps, direction_of }

pub fn has_landed(tracker: Tracker, target: Position, approach: Approach) -> Bool {
  is_from_side = tracker.arrived_by == approach.direction() and not tracker.is_side_in_doubt
  (target - tracker.reading.position).abs() <= tracker.settings.tolerance
    and (approach is :either or is_from_side)
}

// Returns none if there's no way to reach the target inside the limits.
pub fn next_move(tracker: Tracker, target: Position, approach: Approach) -> Move? {
  claim if result is some(move) {
    0 < move.steps.abs() <= tracker.room(heading(move))
      and move.compensation <= tracker.play.gap(heading(move)).most
  }

  claim if result is some(move) { is_accounted_for(move, tracker, target) }
  claim if result is some(move) and move.purpose is not :make_room {
    purposes.covers_slack(move, tracker)
  }

  claim if result is some(move) and move.purpose is :arrive {
    comes_from(move, approach, tracker.settings.noise)
  }

  // Only a chosen side can make it try an arrival that's known to stick.
  claim if result is some(move) and move.purpose is :arrive and approach is :either {
    move.steps.abs() > min(tracker.sticking().largest_ignored(), tracker.play.widest)
  }

  claim if result is none { is_stranded(tracker, target, approach) }

  if approach.direction() is some(side) {
    return retry_from_limit(tracker, target, side)
      else run_at(tracker, target, side)
      else back_away(tracker, target, side)
      else creep_at(tracker, target, side)
      else if is_cornered(tracker, target, side) { none } else { head_for_middle(tracker) }
  }

  direct = direction_of(target - tracker.reading.position)

  // An overshoot goes toward the middle of the travel, where there's most room.
  is_low = target - tracker.settings.low < tracker.settings.high - target
  toward_nearer_limit: Direction = if is_low { :down } else { :up }
  run_at(tracker, target, direct)
    else back_away(tracker, target, toward_nearer_limit)
    else head_for_middle(tracker)
}

// It can't move at all, or it's cornered on the side that it has to come from.
pub spec fn is_stranded(tracker: Tracker, target: Position, approach: Approach) -> Bool {
  (tracker.room(:up) == 0 and tracker.room(:down) == 0)
    or (approach.direction() is some(side) and is_cornered(tracker, target, side))
}

// Heads for the target in this direction, if it's far enough ahead.
fn run_at(tracker: Tracker, target: Position, direction: Direction) -> Move? {
  claim if result is some(move) { is_accounted_for(move, tracker, target) }

  to_target = direction.signed(target - tracker.reading.position)

  // With noise, a move can't go all the way to a limit, and the tolerance has to cover the rest.
  distance = min(to_target, tracker.room(direction))
  extra = compensation(tracker, direction)
  var advance = max(distance, visible_move(tracker))
  if advance + extra < shortest_worth_trying(tracker, direction) {
    advance = max(advance, reliable_move(tracker) - extra)
  }

  if (advance - to_target).abs() > tracker.settings.tolerance { return none }
  shape(tracker, :arrive, direction, advance) else take_up(tracker, direction, distance)
}

// With no room for a longer run, a move that's expected to stick is still worth a try, since the
// mechanism may have loosened.
fn creep_at(tracker: Tracker, target: Position, direction: Direction) -> Move? {
  claim if result is some(move) { is_accounted_for(move, tracker, target) }

  advance = longest_run(tracker, target, direction)
  if advance < visible_move(tracker) { return none }
  shape(tracker, :arrive, direction, advance)
}

// A run from a limit that did nothing can't start further back. So it's tried at its longest before
// the slack is taken to be wider, since a search for that would go past the target.
fn retry_from_limit(tracker: Tracker, target: Position, side: Direction) -> Move? {
  claim if result is some(move) { is_accounted_for(move, tracker, target) }

  advance = longest_run(tracker, target, side)
  if tracker.room(side.opposite()) > 0 or advance < visible_move(tracker) { return none }
  extra = tracker.play.expected_gap(side, tracker.width_here()).most
  size = advance + extra
  if not (0 < side.signed(tracker.standstill.unanswered) < size < tracker.room(side)) {
    return none
  }

  Move { purpose: :arrive, steps: side.signed(size), compensation: extra }
}

// Going as far as the tolerance allows has the best chance against sticking and noise.
fn longest_run(tracker: Tracker, target: Position, side: Direction) -> Int {
  side.signed(target - tracker.reading.position) + tracker.settings.tolerance
}

// Heads for a place from which the target can be reached in direction `side`.
fn back_away(tracker: Tracker, target: Position, side: Direction) -> Move? {
  claim if result is some(move) { is_accounted_for(move, tracker, target) }

  back = side.opposite()
  aim = end_of_run(tracker, target, side)
  to_aim = back.signed(aim - tracker.reading.position)

  // A run from an end stop doesn't measure the slack, so it starts a step inside if it can.
  shortest_run = max(tracker.sticking().largest_doubted() + 1, visible_move(tracker))
  can_spare_step = tracker.room(back) - to_aim > shortest_run
  furthest = tracker.room(back) - if can_spare_step { 1 } else { 0 }
  distance = min(to_aim + lead(tracker, aim, side), furthest)
  if distance <= 0 {
    // It's already at the limit. Leaving and returning only lengthens the run if that reopens
    // slack, or shows that there's more of it, which a run that's known to stick never would.
    is_open = compensation(tracker, side) >= tracker.width_here()
    has_stuck = 0 < tracker.ignored <= tracker.sticking().largest_ignored()
    return if is_open and not has_stuck { none } else { make_room(tracker, back) }
  }

  advance = max(distance, reliable_move(tracker) - compensation(tracker, back))
  shape(tracker, :overshoot, back, advance)
    else take_up(tracker, back, tracker.room(back))
    else make_room(tracker, back)
}

// Where a run at the target has to stop. That's short of a target in the noise margin or behind an
// end stop, and the steps in between are no use as a run-up.
fn end_of_run(tracker: Tracker, target: Position, side: Direction) -> Position {
  Settings { low, high, noise, .. } = tracker.settings
  Reading { position, end_stop } = tracker.reading
  stop = if end_stop == side { position } else { target }
  match side {
    :up => min(min(target, stop), max(high - noise, low))
    :down => max(max(target, stop), min(low + noise, high))
  }
}

// Moves away from the limit in this direction, far enough to take up the slack on the way back.
fn make_room(tracker: Tracker, cramped: Direction) -> Move? {
  claim if result is some(move) {
    every target: Position { is_accounted_for(move, tracker, target) }
  }

  away = cramped.opposite()
  wanted = max(room_to_take_up(tracker, cramped, 0), 2 * reliable_move(tracker))
  shortest = max(reliable_move(tracker) - compensation(tracker, away), 1)
  shape(tracker, :make_room, away, max(wanted - tracker.room(cramped), shortest))
}

// The last resort, when the moves that are wanted have outgrown the travel.
fn head_for_middle(tracker: Tracker) -> Move? {
  direction: Direction = if tracker.room(:up) > tracker.room(:down) { :up } else { :down }
  as_far_as_fits(tracker, direction, tracker.room(direction) / 2)
}

// A move with no target, that's just long enough for the load to follow if it can.
pub fn nudge(tracker: Tracker, direction: Direction) -> Move? {
  advance = max(reliable_move(tracker) - compensation(tracker, direction), 1)
  as_far_as_fits(tracker, direction, advance)
}

// Crosses as much of the slack and of an advance as fits. It stays off the limit if it can, so that
// the reading teaches something.
fn as_far_as_fits(tracker: Tracker, direction: Direction, advance: Int) -> Move? {
  room = tracker.room(direction)
  if room == 0 { return none }
  extra = min(compensation(tracker, direction), room - 1)
  size = max(min(extra + advance, room - 1), 1)
  Move { purpose: :make_room, steps: direction.signed(size), compensation: extra }
}

// It can't back away, and the shortest run that could be seen would go past the tolerance.
fn is_cornered(tracker: Tracker, target: Position, side: Direction) -> Bool {
  tracker.room(side.opposite()) == 0 and longest_run(tracker, target, side) < visible_move(tracker)
}

// Crosses the slack and at most half of a distance, which leaves the rest for a move that needs no
// compensation.
fn take_up(tracker: Tracker, direction: Direction, distance: Int) -> Move? {
  advance = min(distance / 2, longest_advance(tracker, direction))
  if advance < visible_move(tracker) or distance / 2 < reliable_move(tracker) { return none }
  shape(tracker, :take_up, direction, advance)
}

// Adds the compensation to an advance. Returns none if the move could pass a limit.
fn shape(tracker: Tracker, purpose: Purpose, direction: Direction, advance: Int) -> Move? {
  require advance > 0

  if advance > longest_advance(tracker, direction) { return none }
  extra = compensation(tracker, direction)
  Move { purpose, steps: direction.signed(advance + extra), compensation: extra }
}

// A compensated move has to stay off the limit too. Its reading there would teach nothing, so an
// estimate that's too wide would cause the same miss every time.
fn longest_advance(tracker: Tracker, direction: Direction) -> Int {
  extra = compensation(tracker, direction)
  tracker.room(direction) - if extra > 0 { extra + 1 } else { 0 }
}

// How many steps to add for the slack, in a move in this direction.
fn compensation(tracker: Tracker, direction: Direction) -> Distance {
  claim result <= tracker.play.gap(direction).most
  claim result <= purposes.suspected_slack(tracker, direction)

  width = tracker.width_here()
  expected = tracker.play.expected_gap(direction, width)
  unanswered = direction.signed(tracker.standstill.unanswered)

  // In doubt, the first try adds the least, since falling short is the easier miss to correct.
  if unanswered <= 0 { return expected.least }

  // The slack is wider than expected by some unknown amount. Tripling the excess on each try
  // crosses it in a few, and that measures it.
  min(max(expected.most, 2 * (unanswered - width)), tracker.play.gap(direction).most)
}

// The compensation for the rest of a move. The tracker can't be sure that the earlier pieces turned
// the drive, so what's `unsent` stands unless the tracker rules it out.
pub fn compensation_left(tracker: Tracker, direction: Direction, unsent: Distance) -> Distance {
  // A load that has crept into another region has left the slack, however wide it is there.
  if direction.signed(tracker.crept) > 0 { return min(unsent, tracker.play.gap(direction).most) }

  least = tracker.play.expected_gap(direction, tracker.width_here()).least
  min(max(unsent, least), compensation(tracker, direction))
}

// How far before the target a run at it should start.
fn lead(tracker: Tracker, target: Position, side: Direction) -> Int {
  beyond = match side {
    :up => tracker.settings.high - target
    :down => target - tracker.settings.low
  }

  least = max(tracker.settings.overshoot, reliable_move(tracker))
  max(least, room_to_take_up(tracker, side, max(beyond - tracker.settings.noise, 0)))
}

// The distance that `take_up` needs before a point that has `beyond` steps of travel after it, or 0
// if the slack fits in those.
fn room_to_take_up(tracker: Tracker, direction: Direction, beyond: Distance) -> Int {
  claim result <= purposes.run_up_to_limit(tracker, direction, beyond)
  claim if purposes.suspected_slack(tracker, direction) < beyond { result == 0 }

  // If moves are going unanswered, the slack may be much wider than any estimate.
  searched =
    max(compensation(tracker, direction), 2 * direction.signed(tracker.standstill.unanswered))
  slack = max(tracker.estimate.widths.widest(), searched)
  if slack == 0 or slack < beyond { return 0 }
  max(2 * reliable_move(tracker), slack + 1 + visible_move(tracker) - beyond)
}

// A move that's only in doubt is still tried when the slack is taken up, since that settles it. At
// a limit it wouldn't.
fn shortest_worth_trying(tracker: Tracker, direction: Direction) -> Int {
  sticking = tracker.sticking()
  would_settle = tracker.play.is_taken_up(direction) and tracker.room(direction.opposite()) > 0
  1 + if would_settle { sticking.largest_ignored() } else { sticking.largest_doubted() }
}

// A length of move that should be well clear of sticking, without being a long detour.
fn reliable_move(tracker: Tracker) -> Int {
  claim result <= purposes.sure_move(tracker)

  sticking = tracker.sticking()
  guess = min(4 * sticking.largest_doubted(), tracker.play.widest) + 1
  max(min(guess, sticking.smallest_effective else guess), visible_move(tracker))
}

// The least movement that can be told from noise.
fn visible_move(tracker: Tracker) -> Int { tracker.settings.noise + 1 }
