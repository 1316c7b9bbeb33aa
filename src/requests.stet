// One requested position, and the limit on the attempts to reach it.
part request_terms

import ./forgotten { Forgotten }
import ./hindsight { Hindsight }
import ./moves { Move, keeps_to_side }
import ./outlook { Outlook }
import ./pieces { Piece, Unfinished }
import ./planner
import ./problems { Problem, is_blocked, is_in_reach, refusal }
import ./purposes
import ./settings { Approach, Settings }
import ./sticking { Sticking }
import ./stops { StopSearch, Trail }
import ./switches { Switches }
import ./tracker { Estimate, Portion, Tracker }
import ./units { Distance, Position, Span, direction_of }
import ./widths { Widths }

// With a good estimate, the longest attempt makes room, takes up the slack and overshoots, and then
// takes it up again and arrives.
const moves_per_attempt = 5

// Users see this type and its methods, so what needs a Tracker is a plain function instead.
pub type Request {
  pub readonly target: Position,
  pub readonly approach: Approach,
  // How many attempts have begun after the first.
  pub readonly corrections: Size = 0,
  max_corrections: Size,
  // An attempt ends with a move that should arrive, or when it has used all of its moves. One
  // that's in pieces is used once it's over.
  left_in_attempt: Size = moves_per_attempt,
  unfinished: Unfinished? = none,
  latest_portion: Portion = :whole,
  hindsight: Hindsight = Hindsight.new(),
  switches: Switches = Switches {},
  stop_search: StopSearch = StopSearch.new(),
  // What had been learned before its first move, until an end stop has that put back.
  first_estimate: Estimate? = none,
  // The forgetting that it has caught up with.
  forgotten: Forgotten = Forgotten {},
} where corrections <= max_corrections and left_in_attempt <= moves_per_attempt
  claim if @unfinished is some(rest) {
    @left_in_attempt > 0 and keeps_to_side(rest.whole, @approach)
  }

pub fn begin(settings: Settings, target: Position, approach: Approach) -> Request fails Problem {
  if refusal(settings, target, approach) is some(problem) { fail problem }
  Request { target, approach, max_corrections: settings.max_corrections }
}

// The most moves that this request could still ask for. A move's pieces count as one.
pub fn Request.moves_left(self) -> Int {
  (@max_corrections - @corrections) * moves_per_attempt + @left_in_attempt
}

fn for_correction(request: Request, tracker: Tracker) -> Outlook {
  from tracker

  claim result.width_here == Outlook.with_hindsight(tracker, request.hindsight).width_here

  revised = Outlook.with_hindsight(tracker, request.hindsight)

  // It's by the real limits that a command is long enough to show a jam.
  if request.hindsight.patience.has_run_out(tracker.settings) { return revised }

  // A target that such limits would refuse can only be reached, or ruled out, at the switch.
  narrowed = request.switches.narrow(tracker.settings, request.approach) else return revised
  if not is_in_reach(narrowed, request.target, request.approach) { return revised }
  revised.between_switches(narrowed)
}

fn Request.has_made_move(self) -> Bool {
  @corrections > 0 or @left_in_attempt < moves_per_attempt or @unfinished is not none
}

// Drops what a request holds of any part that has been forgotten since the last call.
pub fn catch_up(edit request: Request, latest: Forgotten) {
  if request.forgotten.slack_count != latest.slack_count {
    request.hindsight.forget_slack()
    if edit request.first_estimate is some(estimate) {
      estimate.widths = Widths.new(estimate.widths.region_count(), latest.width)
    }
  }

  if request.forgotten.sticking_count != latest.sticking_count {
    request.hindsight.forget_sticking()
    if edit request.first_estimate is some(estimate) {
      estimate.sticking = Sticking.new(latest.smallest_move)
    }
  }

  request.forgotten = latest
}

// Takes in what the load has done since the last call. If that shows an end stop, all that the
// request has taught is taken back, since the stop passed for slack and sticking.
pub fn look_for_stop(edit request: Request, edit tracker: Tracker, trail: Trail) {
  if not request.has_made_move() {
    request.first_estimate = tracker.estimate
    return
  }

  request.stop_search.note(trail, request.target, tracker.settings)
  if request.stop_search.is_found and request.first_estimate.take() is some(estimate) {
    tracker.restore(estimate)
  }
}

pub fn left_in_attempt(request: Request) -> Size { request.left_in_attempt }

// Of a move that's in pieces.
pub fn steps_left(request: Request) -> Distance { request.unfinished?.steps_left else 0 }

pub fn latest_portion(request: Request) -> Portion { request.latest_portion }

pub fn next_move(edit request: Request, tracker: Tracker) -> Move? fails Problem {
  request.switches.note(tracker.reading)
  if request.has_made_move() { request.hindsight.note_command(tracker) }
  is_stopped = is_blocked(tracker, request.target) or request.stop_search.is_found
  if request.unfinished is some(unfinished) {
    can_go_on = not is_stopped and not tracker.standstill.is_jammed
    if can_go_on and next_piece(edit request, unfinished, tracker) is some(piece) {
      return hand_out(edit request, piece)
    }

    request.unfinished = none
    request.left_in_attempt -= 1
  }

  if tracker.has_landed(request.target, request.approach) { return none }
  if is_stopped { fail :end_stop }

  // A jam from before this request may have been cleared, so the first move is always tried.
  has_begun = request.has_made_move()
  if tracker.standstill.is_jammed and has_begun { fail :jammed }

  has_ended_attempt = request.left_in_attempt == 0
  if has_begun { request.hindsight.note(tracker, has_ended_attempt) }
  is_correction = request.corrections > 0 or has_ended_attempt
  planned = if is_correction {
    revised = for_correction(request, tracker)
    may_be_jammed = request.hindsight.patience.has_run_out(tracker.settings)
    way = tracker.standstill.way_to_probe(tracker.reading, tracker.settings)
    probe = if may_be_jammed { planner.nudge(revised, way) } else { none }
    probe else planner.next_move(revised, request.target, request.approach)
  } else {
    hopeful = if has_begun { none } else { hopeful_move(request, tracker) }
    hopeful else planner.next_move(Outlook.plain(tracker), request.target, request.approach)
  }

  move = planned else fail :no_room
  if has_ended_attempt {
    if request.corrections == request.max_corrections { fail :out_of_corrections }
    request.corrections += 1
    request.left_in_attempt = moves_per_attempt
  }

  hand_out(edit request, pieces.first(move, Outlook.plain(tracker)))
}

fn next_piece(edit request: Request, unfinished: Unfinished, tracker: Tracker) -> Piece? {
  request.hindsight.note(tracker, false)
  if request.corrections == 0 {
    return pieces.next(unfinished, Outlook.plain(tracker), request.target)
  }

  pieces.next(unfinished, for_correction(request, tracker), request.target)
}

fn hand_out(edit request: Request, piece: Piece) -> Move {
  require request.left_in_attempt > 0
  proved require if piece.unfinished is some(rest) {
    piece.move.purpose is :more_to_come and keeps_to_side(rest.whole, request.approach)
  }

  request.unfinished = piece.unfinished
  request.latest_portion = piece.portion
  match piece.move.purpose {
    :arrive => request.left_in_attempt = 0
    :make_room | :take_up | :overshoot => request.left_in_attempt -= 1
    :more_to_come => {}
  }

  piece.move
}

// A spell from before a request may have passed, so its first move takes no detour for one. Returns
// none if the spell has ignored just such a move, or else asking again would repeat it for ever.
fn hopeful_move(request: Request, tracker: Tracker) -> Move? {
  claim if result is some(move) {
    purposes.is_accounted_for(move, Outlook.plain(tracker), request.target)
  }

  Span { least, most } = try tracker.spells.current?.tried
  move = try planner.next_move(Outlook.hopeful(tracker), request.target, request.approach)
  noise = tracker.settings.noise
  if least - noise <= move.steps.abs() <= most + noise { none } else { move }
}
