// Cuts a move that's longer than the longest command, and follows it from one piece to the next.
//
// Planning afresh after each piece wouldn't do. An overshoot would turn back as soon as it had
// passed the target, and a push that the load doesn't follow would never end.
import ./planner { Move, Purpose }
import ./settings { Settings }
import ./tracker { Portion, Tracker }
import ./units { Direction, Distance, Length, Position, direction_of }

// A move that has more pieces to come.
pub data Unfinished {
  purpose: Purpose,
  direction: Direction,
  // Where the whole move should leave the load.
  end: Position,
  // The compensation that hasn't been handed out.
  compensation: Distance,
  // How far the load was from the end, when it was last seen to get nearer than ever.
  nearest: Distance,
  // How many more steps may be sent before it has to get nearer again.
  steps_left: Distance,
} where purpose is not :more_to_come

// A command, and what's left of its move unless it's the last.
pub data Piece { move: Move, portion: Portion, unfinished: Unfinished? = none }

// A move that fits is its own only piece.
pub fn first(move: Move, tracker: Tracker) -> Piece {
  size = move.steps.abs()
  if size <= (tracker.settings.longest_command else size) { return Piece { move, portion: :whole } }

  direction = direction_of(move.steps)
  advance = size - move.compensation
  whole = Unfinished {
    purpose: move.purpose,
    direction,
    end: tracker.reading.position + direction.signed(advance),
    compensation: move.compensation,
    nearest: advance,
    steps_left: size,
  }

  cut(whole, size, :first_piece, tracker)
}

// Works out what's left from the latest reading. Returns none if the move has to be given up.
pub fn next(unfinished: Unfinished, tracker: Tracker, target: Position) -> Piece? {
  Unfinished { purpose, direction, end, .. } = unfinished
  Settings { noise, tolerance, .. } = tracker.settings
  to_end = direction.signed(end - tracker.reading.position)
  is_nearer = to_end < unfinished.nearest - noise
  if is_nearer and to_end <= noise { return none }

  var advance = max(to_end, 0)
  if purpose is :arrive {
    // It should still be long enough to see, if flicker has made the end look nearer.
    to_target = direction.signed(target - tracker.reading.position)
    advance = min(max(to_end, noise + 1), to_target + tolerance)
    if advance < max(to_target - tolerance, 1) { return none }
  }

  compensation = planner.compensation_left(tracker, direction, unfinished.compensation)
  size = advance + compensation
  if not (0 < size <= tracker.room(direction)) { return none }

  // A full share is sent even if it's thought to stick, since a detour could only end in another.
  is_scrap = size + noise < tracker.settings.shortest_piece()
  if is_scrap and size <= tracker.estimate.sticking.largest_ignored() { return none }

  var rest = Unfinished { ..unfinished, compensation }
  if is_nearer {
    rest.nearest = to_end
    rest.steps_left = size
  }

  if rest.steps_left == 0 { none } else { cut(rest, size, :later_piece, tracker) }
}

// Takes the next piece from a move that has `size` steps to go.
fn cut(rest: Unfinished, size: Length, portion: Portion, tracker: Tracker) -> Piece {
  Unfinished { purpose, direction, compensation, steps_left, .. } = rest
  longest = tracker.settings.longest_command else size
  if size <= longest {
    return Piece { move: Move { purpose, steps: direction.signed(size), compensation }, portion }
  }

  // A push that does nothing adds up to just its own length, since more could pass for a jam.
  var length =
    min(share(size, longest), max(share(steps_left, longest), tracker.settings.shortest_piece()))

  // If just lengths that have never worked are being ignored, a longer one may show an end stop.
  is_stalled = tracker.ignored > 0 and tracker.play.is_taken_up(direction)
  would_stick = length <= tracker.estimate.sticking.largest_ignored()
  if is_stalled and would_stick and tracker.spells.current is none { length = longest }

  for_slack = min(compensation, length)
  Piece {
    move: Move { purpose: :more_to_come, steps: direction.signed(length), compensation: for_slack },
    portion,
    unfinished: Unfinished {
      ..rest,
      compensation: compensation - for_slack,
      steps_left: max(steps_left - length, 0),
    },
  }
}

// How many of these steps go in the first piece. The last two pieces share theirs evenly, since a
// scrap at the end might stick, or be lost in the noise.
fn share(size: Distance, longest: Length) -> Distance {
  if size <= longest { size } else { min(size.ceil_div(2), longest) }
}
