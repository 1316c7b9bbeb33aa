// Cuts a move that's longer than the longest command, and follows it from one piece to the next.
//
// Planning afresh after each piece wouldn't do. An overshoot would turn back as soon as it had
// passed the target, and a push that the load doesn't follow would never end.
import ./moves { Move, Purpose, heading }
import ./outlook { Outlook }
import ./planner
import ./purposes
import ./settings { Settings }
import ./tracker { Portion, Tracker }
import ./units { Distance, Length, Position, direction_of }

// A move that has more pieces to come.
pub data Unfinished {
  whole: Move,
  // Where it should leave the load.
  end: Position,
  // The compensation that hasn't been handed out.
  compensation: Distance,
  // How far the load was from the end, when it was last seen to get nearer than ever.
  nearest: Distance,
  // How many more steps may be sent before it has to get nearer again.
  steps_left: Distance,
} where whole.purpose is not :more_to_come

// A command, and what's left of its move unless it's the last.
pub data Piece { move: Move, portion: Portion, unfinished: Unfinished? = none }

// A move that fits is its own only piece.
pub fn first(move: Move, tracker: Tracker) -> Piece {
  require move.purpose is not :more_to_come
  require move.compensation <= move.steps.abs() <= tracker.room(direction_of(move.steps))

  claim begins(result, move, tracker)

  size = move.steps.abs()
  if size <= (tracker.settings.longest_command else size) { return Piece { move, portion: :whole } }

  advance = size - move.compensation
  rest = Unfinished {
    whole: move,
    end: tracker.reading.position + direction_of(move.steps).signed(advance),
    compensation: move.compensation,
    nearest: advance,
    steps_left: size,
  }

  // Whatever the move was planned with, its first piece is cut by what's known.
  cut(rest, size, :first_piece, Outlook.plain(tracker))
}

// Works out what's left from the latest reading. Returns none if the move has to be given up.
pub fn next(unfinished: Unfinished, outlook: Outlook, target: Position) -> Piece? {
  claim if result is some(piece) { continues(piece, unfinished, outlook) }

  direction = direction_of(unfinished.whole.steps)
  Settings { noise, tolerance, .. } = outlook.settings
  to_end = direction.signed(unfinished.end - outlook.reading.position)
  is_nearer = to_end < unfinished.nearest - noise
  if is_nearer and to_end <= noise { return none }

  var advance = max(to_end, 0)
  if unfinished.whole.purpose is :arrive {
    // It should still be long enough to see, if flicker has made the end look nearer.
    to_target = direction.signed(target - outlook.reading.position)
    advance = min(max(to_end, noise + 1), to_target + tolerance)
    if advance < max(to_target - tolerance, 1) { return none }
  }

  compensation = planner.compensation_left(outlook, direction, unfinished.compensation)
  size = advance + compensation
  if not (0 < size <= outlook.room(direction)) { return none }

  // A full share is sent even if it's thought to stick, since a detour could only end in another.
  is_scrap = not outlook.settings.is_full_share(size + noise)
  if is_scrap and size <= outlook.known_to_stick { return none }

  var rest = Unfinished { ..unfinished, compensation }
  if is_nearer {
    rest.nearest = to_end
    rest.steps_left = size
  }

  if rest.steps_left == 0 { none } else { cut(rest, size, :later_piece, outlook) }
}

// Takes the next piece from a move that has `size` steps to go.
fn cut(rest: Unfinished, size: Length, portion: Portion, outlook: Outlook) -> Piece {
  Unfinished { whole, compensation, steps_left, .. } = rest
  direction = direction_of(whole.steps)
  longest = outlook.settings.longest_command else size
  if size <= longest {
    return Piece { move: Move { ..whole, steps: direction.signed(size), compensation }, portion }
  }

  // A push that does nothing adds up to just its own length, since more could pass for a jam.
  var length = min(share(size, longest), max(share(steps_left, longest), longest.ceil_div(2)))

  // If just lengths that have never worked are being ignored, a longer one may show an end stop.
  is_stalled = outlook.ignored > 0 and outlook.play.is_taken_up(direction)
  would_stick = length <= outlook.known_to_stick
  if is_stalled and would_stick and not outlook.is_in_spell { length = longest }

  for_slack = min(compensation, length)
  Piece {
    move: Move { purpose: :more_to_come, steps: direction.signed(length), compensation: for_slack },
    portion,
    unfinished: Unfinished {
      ..rest,
      compensation: compensation - for_slack,
      steps_left: max(steps_left - length, 0),
    },
  }
}

// How many of these steps go in the first piece. The last two pieces share theirs evenly, since a
// scrap at the end might stick, or be lost in the noise.
fn share(size: Distance, longest: Length) -> Distance {
  if size <= longest { size } else { min(size.ceil_div(2), longest) }
}

// Whether a command keeps to the setting. With none, it can't be a piece with more to come.
pub spec fn is_accepted(steps: Int, purpose: Purpose, settings: Settings) -> Bool {
  if settings.longest_command is some(longest) {
    steps.abs() <= longest
  } else {
    purpose is not :more_to_come
  }
}

// Whether it's the very move if that fits, or else a piece that adds up to it with what's left.
pub spec fn begins(piece: Piece, whole: Move, tracker: Tracker) -> Bool {
  size = whole.steps.abs()
  longest = tracker.settings.longest_command else size
  length = piece.move.steps.abs()
  if size <= longest { return piece == Piece { move: whole, portion: :whole } }

  is_piece_of(piece, whole, tracker.settings)
    and piece.portion is :first_piece
    and piece.unfinished is some(rest)
    and length + rest.steps_left == size
    and (length == longest or longest / 2 <= rest.steps_left <= length)
    and piece.move.compensation == min(whole.compensation, length)
    and piece.move.compensation + rest.compensation == whole.compensation
    and heading(whole).signed(rest.end - tracker.reading.position) == size - whole.compensation
}

// Whether a later piece heads for its move's end, and crosses the slack that's surely open first.
// Each one uses up steps, which are only renewed as the load gets nearer, so every move ends.
pub spec fn continues(piece: Piece, before: Unfinished, outlook: Outlook) -> Bool {
  Move { steps, compensation, .. } = piece.move
  direction = heading(piece.move)
  advance = steps.abs() - compensation
  to_end = direction.signed(before.end - outlook.reading.position)
  is_piece_of(piece, before.whole, outlook.settings)
    and piece.portion is :later_piece
    and (purposes.covers_slack(piece.move, outlook) or direction.signed(outlook.crept) > 0)
    and advance <= max(to_end, outlook.settings.noise + 1)
    and if piece.unfinished is some(rest) {
      rest.end == before.end
        and (rest.nearest, rest.steps_left) < (before.nearest, before.steps_left)
    } else {
      (piece.move.purpose is :arrive or advance == max(to_end, 0))
        and (steps.abs() > outlook.known_to_stick
          or outlook.settings.is_full_share(steps.abs() + outlook.settings.noise))
    }
}

spec fn is_piece_of(piece: Piece, whole: Move, settings: Settings) -> Bool {
  Move { purpose, steps, compensation } = piece.move
  is_accepted(steps, purpose, settings)
    and steps != 0
    and (steps < 0) == (whole.steps < 0)
    and compensation <= steps.abs()
    and if piece.unfinished is some(rest) {
      purpose is :more_to_come and rest.whole == whole
    } else {
      purpose == whole.purpose
    }
}
