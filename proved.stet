// A rule about several calls is proved of a function that makes them. Users can't import this file.
part proofs/corrections, proofs/forgetting, proofs/restarts, proofs/steady, proofs/wear

import ./src/losses { Command, Loss, Losses, Stroke }
import ./src/requests
import ./src/stops { StopSearch, Trail }
import ./src/tracker { Tracker }
import ./backlash {
  Approach, Compensator, Direction, Distance, Length, Position, Reading, Request, Settings, Steps,
  Threshold,
}

pub data Effort { moves: Int = 0, arrivals: Int = 0 }

// However the mechanism answers, a request tries to land once and then once for each correction,
// with at most five moves for each try. A move's pieces count as one.
pub fn effort_of_request(
  edit compensator: Compensator,
  target: Position,
  approach: Approach?,
  answers: [Reading],
) -> Effort {
  spec attempts = 1 + (old compensator).settings().max_corrections

  claim result.arrivals <= attempts and result.moves <= 5 * attempts

  var effort = Effort {}
  var request = compensator.request(target, approach) catch _ { return effort }
  for reading in answers {
    invariant effort.arrivals + request.arrivals_left() <= attempts
    invariant effort.moves + request.moves_left() <= 5 * attempts

    next = compensator.next_move(edit request) catch _ { break }
    move = next else break
    if move.purpose is not :more_to_come { effort.moves += 1 }
    if move.purpose is :arrive { effort.arrivals += 1 }
    compensator.record(move.steps, reading)
  }

  effort
}

// Once the load has followed a command, the next move in that direction gets no compensation. This
// is stated in commands and readings alone, so it doesn't rely on how the slack is tracked.
pub fn compensates_needlessly(
  edit compensator: Compensator,
  edit request: Request,
  steps: Steps,
  reading: Reading,
) -> Bool {
  claim not result

  followed = steps.sign() * (reading.position - compensator.position())
  compensator.record(steps, reading)
  next = compensator.next_move(edit request) catch _ { return false }
  move = next else return false
  followed > compensator.settings().noise
    and move.steps.sign() == steps.sign()
    and move.compensation > 0
}

// The same goes for a run of commands one way, though none of them moved the load by more than the
// noise. The run ends at a command that's long enough to show a jam, or at a turn by hand, which
// is a reading that has fallen back from the furthest by more than the noise. One whose commands
// add up to a jam doesn't count.
pub fn compensates_after_inching(
  edit compensator: Compensator,
  edit request: Request,
  direction: Direction,
  run: [(Distance, Reading)],
) -> ProofOnly<Bool> {
  claim not result

  settings = compensator.settings()
  start = compensator.position()
  var furthest = 0
  spec var has_jammed = false
  for (size, reading) in run {
    spec so_far = direction.signed(compensator.position() - start)

    invariant has_jammed or has_followed(compensator.tracked(), direction, so_far)
    invariant so_far == 0 or not compensator.is_reading_due()
    invariant compensator.tracked().drift.toward(direction.opposite())
      <= max(furthest, settings.noise) - so_far

    distance = direction.signed(reading.position - start)
    if size == 0 or size > settings.lost_motion_limit() { break }
    if distance < furthest - settings.noise { break }
    furthest = max(furthest, distance)
    compensator.record(direction.signed(size), reading)
    spec has_jammed = has_jammed or compensator.tracked().is_jammed
  }

  next = compensator.next_move(edit request) catch _ { return proof_only(false) }
  move = next else return proof_only(false)
  proof_only(
    direction.signed(compensator.position() - start) > settings.noise
      and direction.signed(move.steps) > 0
      and move.compensation > 0
      and not has_jammed
  )
}

// Whether the drive is known to be pushing the load this way, or the readings have crept this far.
spec fn has_followed(tracker: Tracker, direction: Direction, distance: Int) -> Bool {
  (tracker.play.is_taken_up(direction) and tracker.play.gap(direction.opposite()).least == 0)
    or distance <= min(max(direction.signed(tracker.crept), 0), tracker.settings.noise)
}

pub data NoAnswer {}

// `move_to` is only proved for the closures that it's given. This one stands for any mechanism,
// since it can give any readings, and fail at any point.
pub fn move_any_mechanism(
  edit compensator: Compensator,
  target: Position,
  approach: Approach?,
  edit answers: List<Reading>,
) -> Request {
  claim never panics
  claim terminates

  compensator.move_to(target, _ => answers.pop() else fail NoAnswer {}, approach)
}

// This counts a request's attempts from its moves alone: one ends with a move that should arrive,
// or after five. The request counts the same, and runs out just when the last one allowed has
// ended. A move in pieces counts at its last, or when it's given up.
pub fn miscounts_corrections(
  edit compensator: Compensator,
  target: Position,
  approach: Approach?,
  answers: [Reading],
) -> Bool {
  claim not result

  allowed = compensator.settings().max_corrections
  var request = compensator.request(target, approach) catch _ { return false }
  var ended = 0, moves_since = 0, has_more = false
  for reading in answers {
    invariant 0 <= ended and 0 <= moves_since < 5
    invariant request.moves_left() == 5 * (1 + allowed - ended) - moves_since
    invariant has_more == (requests.unfinished_of(request) is not none)

    next = compensator.next_move(edit request) catch problem {
      if has_more and moves_since == 4 { ended += 1 }
      return problem is :out_of_corrections and ended != 1 + allowed
    }

    move = next else break
    if has_more and requests.latest_portion(request) is not :later_piece {
      moves_since = (moves_since + 1) % 5
      if moves_since == 0 { ended += 1 }
    }

    if request.corrections != ended or ended > allowed { return true }
    has_more = move.purpose is :more_to_come
    if not has_more { moves_since += 1 }
    if move.purpose is :arrive or moves_since == 5 {
      ended += 1
      moves_since = 0
    }

    compensator.record(move.steps, reading)
  }

  false
}

// The figure may be wrong.
pub type Forgetting = nothing | slack(Distance?) | sticking(Length)

fn forget(edit compensator: Compensator, forgetting: Forgetting) {
  match forgetting {
    :nothing => {}
    :slack(width) => compensator.forget_slack(width) catch _ {}
    :sticking(smallest_move) => compensator.forget_sticking(smallest_move) catch _ {}
  }
}

// What's forgotten before a command, how far the load really went, and the reading after it.
pub data Event { forgetting: Forgetting, steps: Steps, moved: Steps, reading: Reading }

// A landing is from the side that was chosen, by what the load really did, even if the noise hid
// that. The history ends where the load moves of itself, or a reading is off by more than the
// noise. It begins with a cold start, or with any line that's accepted.
pub fn lands_from_wrong_side(
  settings: Settings,
  first: Reading,
  line: Str?,
  is_untouched: Bool,
  history: [Event],
  edit request: Request,
) -> Bool {
  claim not result

  var compensator = Compensator.new(settings, first), last_moved = 0
  if line is some(saved) {
    compensator = Compensator.restore(settings, first, saved, is_untouched) catch _ { return false }
  }

  for Event { forgetting, steps, moved, reading } in history {
    invariant if compensator.surely_came(:up) { last_moved > 0 }
    invariant if compensator.surely_came(:down) { last_moved < 0 }

    if moved != 0 and moved.sign() != steps.sign() { break }
    if (reading.position - compensator.position() - moved).abs() > settings.noise { break }
    if moved != 0 { last_moved = moved }
    forget(edit compensator, forgetting)
    compensator.record(steps, reading)
  }

  next = compensator.next_move(edit request) catch _ { return false }
  next is none and match request.approach {
    :either => false
    :from_below => last_moved <= 0
    :from_above => last_moved >= 0
  }
}

// Once the readings have gone more than the noise in a direction that no command went, however
// slowly, the load hasn't come from either side.
pub fn lands_after_turn_by_hand(
  edit compensator: Compensator,
  edit request: Request,
  direction: Direction,
  history: [(Steps, Reading)],
) -> Bool {
  claim not result

  start = compensator.position()
  for (steps, reading) in history {
    invariant direction.signed(compensator.position() - start) <= compensator.settings().noise
    invariant compensator.tracked().arrived_by is none
      or direction.signed(compensator.position() - start)
        <= compensator.tracked().drift.toward(direction)

    if direction.signed(steps) > 0 { break }
    compensator.record(steps, reading)
    if direction.signed(reading.position - start) > compensator.settings().noise {
      next = compensator.next_move(edit request) catch _ { return false }
      return next is none and request.approach is not :either
    }
  }

  false
}

// A jam is only reported once the load has sat still through more steps, all one way, than
// `max_lost_motion` and the noise could account for.
pub fn reports_jam_early(
  settings: Settings,
  first: Reading,
  history: [(Steps, Reading)],
  edit request: Request,
) -> Bool {
  claim not result

  lost_motion = settings.max_lost_motion else (settings.high - settings.low) / 4
  allowance = min(lost_motion + 2 * settings.noise, settings.high - settings.low)

  // How many more steps could still be lost each way, or -1 once too many have been.
  var spare_up = allowance, spare_down = allowance
  var compensator = Compensator.new(settings, first)
  for (steps, reading) in history {
    spec strain = compensator.tracked().idling.strain
    spec spare = if strain.direction is :up { spare_up } else { spare_down }

    invariant not compensator.is_reading_due()
    invariant spare < 0 or spare + strain.total <= allowance
    invariant spare_up < 0 or spare_up + compensator.tracked().play.gap(:down).least <= allowance
    invariant spare_down < 0 or spare_down + compensator.tracked().play.gap(:up).least <= allowance
    invariant if compensator.tracked().is_jammed { spare_up < 0 or spare_down < 0 }

    has_moved = (reading.position - compensator.position()).abs() > settings.noise
    spare_up = if has_moved { allowance } else { max(spare_up - max(steps, 0), -1) }
    spare_down = if has_moved { allowance } else { max(spare_down - max(-steps, 0), -1) }
    compensator.record(steps, reading)
  }

  _ = compensator.next_move(edit request) catch problem {
    return problem is :jammed and spare_up >= 0 and spare_down >= 0
  }

  false
}

// A length that has worked doesn't count as sticking until two spells have each ignored a move at
// least that long, with no move that short working between them. Nor does the upper bound of
// `threshold()` rise from it. The history ends when there have been two such spells.
pub fn sticks_after_one_spell(
  settings: Settings,
  first: Reading,
  history: [(Steps, Reading)],
  length: Distance,
) -> Bool {
  claim not result

  var compensator = Compensator.new(settings, first)
  var has_worked = false, in_this_spell = false, in_earlier_spell = false
  for (steps, reading) in history {
    spec spells = compensator.tracked().spells
    spec sticking = compensator.tracked().estimate.sticking

    invariant if has_worked {
      sticking.has_worked(length) and sticking.largest_ignored() < length
    }

    invariant not (in_earlier_spell and in_this_spell)
    invariant in_earlier_spell or not (spells.earlier is some(earlier) and earlier.least >= length)
    invariant in_this_spell or not (spells.current is some(spell) and spell.longest() >= length)

    change = reading.position - compensator.position()
    if change.abs() > settings.noise {
      has_short_worked = steps.sign() == change.sign() and steps.abs() <= length
      in_earlier_spell = (in_earlier_spell or in_this_spell) and not has_short_worked
      in_this_spell = false
    } else if steps.abs() >= length {
      if in_earlier_spell { break }
      in_this_spell = true
    }

    was_smallest = compensator.threshold().smallest_effective == length
    compensator.record(steps, reading)
    Threshold { largest_ignored, smallest_effective } = compensator.threshold()
    works = smallest_effective is some(size) and size <= length
    if works { has_worked = true }
    if (has_worked and largest_ignored >= length) or (was_smallest and not works) { return true }
  }

  false
}
