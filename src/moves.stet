// A command and what it's for, and the terms in which claims speak of moves.
import ./settings { Approach, Settings }
import ./units { Direction, Distance, Steps, direction_of }

pub type Purpose =
  // Leaves a limit that's too near for the move that's wanted.
  | make_room
  // Takes up the slack and stops short, where going all the way at once could pass a limit.
  | take_up
  // Goes away from the target or past it, so that the last move is long enough and on the right
  // side.
  | overshoot
  // Should end on the target.
  | arrive
  // A piece of a move that's longer than the longest command. Only the last has the move's purpose.
  | more_to_come

pub data Move {
  purpose: Purpose,
  // The command to send.
  steps: Steps,
  // How many of those steps are meant for the slack, and shouldn't move the load.
  compensation: Distance,
}

pub spec fn heading(move: Move) -> Direction {
  if move.steps > 0 { :up } else { :down }
}

// The steps of all the upward moves, and of all the downward ones.
pub spec fn rise(moves: [Move]) -> Int { moves.sum(move => max(move.steps, 0)) }
pub spec fn fall(moves: [Move]) -> Int { moves.sum(move => max(-move.steps, 0)) }

// The change of position that a move makes if just its compensation goes into the slack.
pub spec fn advance_of(move: Move) -> Int {
  if move.steps > 0 { move.steps - move.compensation } else { move.steps + move.compensation }
}

pub spec fn net_advance(moves: [Move]) -> Int { moves.sum(move => advance_of(move)) }

// Whether a move goes further than the noise, from this side.
pub spec fn comes_from(move: Move, approach: Approach, noise: Int) -> Bool {
  match approach {
    :either => advance_of(move).abs() > noise
    :from_below => advance_of(move) > noise
    :from_above => advance_of(move) < -noise
  }
}

// The same, except that a last piece may go less far, as it's the whole move that has to be seen.
pub spec fn ends_from(move: Move, approach: Approach, settings: Settings) -> Bool {
  comes_from(move, approach, if settings.longest_command is none { settings.noise } else { 0 })
}

pub spec fn keeps_to_side(move: Move, approach: Approach) -> Bool {
  move.purpose is not :arrive
    or approach is :either
    or approach.direction() == direction_of(move.steps)
}

// Nothing follows a move that arrives, and one that visibly moves the load takes up the slack.
pub spec fn may_follow(earlier: Move, later: Move, noise: Int) -> Bool {
  is_taken_up = heading(earlier) == heading(later) and comes_from(earlier, :either, noise)
  earlier.purpose is not :arrive and (not is_taken_up or later.compensation == 0)
}
