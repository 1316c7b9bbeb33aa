// One requested position, and the limit on the attempts to reach it.
part request_terms

import ./forgotten { Forgotten }
import ./hindsight { Hindsight }
import ./moves { Move, advance_of, comes_from, heading, keeps_to_side }
import ./outlook { Outlook }
import ./pieces { Piece, Unfinished }
import ./planner
import ./problems { Problem, is_blocked, is_in_reach, refusal }
import ./purposes
import ./settings { Approach, Settings }
import ./sticking { Sticking }
import ./stops { StopSearch, Trail }
import ./switches { Switches }
import ./tracker { Estimate, Portion, Tracker }
import ./units { Distance, Position, Span, direction_of }
import ./widths { Widths }

// With a good estimate, the longest attempt makes room, takes up the slack and overshoots, and then
// takes it up again and arrives.
const moves_per_attempt = 5

// Users see this type and its methods, so what needs a Tracker is a plain function instead.
pub type Request {
  pub readonly target: Position,
  pub readonly approach: Approach,
  // How many attempts have begun after the first.
  pub readonly corrections: Size = 0,
  max_corrections: Size,
  // An attempt ends with a move that should arrive, or when it has used all of its moves. One
  // that's in pieces is used once it's over.
  left_in_attempt: Size = moves_per_attempt,
  unfinished: Unfinished? = none,
  latest_portion: Portion = :whole,
  hindsight: Hindsight = Hindsight.new(),
  switches: Switches = Switches {},
  stop_search: StopSearch = StopSearch.new(),
  // What had been learned before its first move, until an end stop has that put back.
  first_estimate: Estimate? = none,
  // The forgetting that it has caught up with.
  forgotten: Forgotten = Forgotten {},
} where corrections <= max_corrections and left_in_attempt <= moves_per_attempt
  claim if @unfinished is some(rest) {
    @left_in_attempt > 0 and keeps_to_side(rest.whole, @approach)
  }

pub fn begin(settings: Settings, target: Position, approach: Approach) -> Request fails Problem {
  if refusal(settings, target, approach) is some(problem) { fail problem }
  Request { target, approach, max_corrections: settings.max_corrections }
}

// The most moves that this request could still ask for. A move's pieces count as one.
pub fn Request.moves_left(self) -> Int {
  (@max_corrections - @corrections) * moves_per_attempt + @left_in_attempt
}

fn Request.has_made_move(self) -> Bool {
  @corrections > 0 or @left_in_attempt < moves_per_attempt or @unfinished is not none
}

// Drops what a request holds of any part that has been forgotten since the last call.
pub fn catch_up(edit request: Request, latest: Forgotten) {
  if request.forgotten.slack_count != latest.slack_count {
    request.hindsight.forget_slack()
    if edit request.first_estimate is some(estimate) {
      estimate.widths = Widths.new(estimate.widths.region_count(), latest.width)
    }
  }

  if request.forgotten.sticking_count != latest.sticking_count {
    request.hindsight.forget_sticking()
    if edit request.first_estimate is some(estimate) {
      estimate.sticking = Sticking.new(latest.smallest_move)
    }
  }

  request.forgotten = latest
}

// Takes in what the load has done since the last call. If that shows an end stop, all that the
// request has taught is taken back, since the stop passed for slack and sticking.
pub fn look_for_stop(edit request: Request, edit tracker: Tracker, trail: Trail) {
  if not request.has_made_move() {
    request.first_estimate = tracker.estimate
    return
  }

  request.stop_search.note(trail, request.target, tracker.settings)
  if request.stop_search.is_found and request.first_estimate.take() is some(estimate) {
    tracker.revert_estimate(estimate)
  }
}

pub fn left_in_attempt(request: Request) -> Size { request.left_in_attempt }

// Of a move that's in pieces.
pub fn steps_left(request: Request) -> Distance { request.unfinished?.steps_left else 0 }

pub fn latest_portion(request: Request) -> Portion { request.latest_portion }

// Returns the next command to send, or none if the request has landed.
pub fn next_move(edit request: Request, tracker: Tracker) -> Move? fails Problem {
  request.switches.note(tracker.reading)
  if request.has_made_move() { request.hindsight.note_command(tracker) }
  if next_piece(edit request, tracker) is some(piece) { return hand_out(edit request, piece) }
  request.give_up_unfinished()

  if tracker.has_landed(request.target, request.approach) { return none }
  if obstacle(request, tracker) is some(problem) { fail problem }

  if request.has_made_move() { request.hindsight.note(tracker, request.has_ended_attempt()) }
  move = choose_move(request, tracker) else fail :no_room
  if request.has_ended_attempt() { request.begin_correction() }
  hand_out(edit request, pieces.first(move, tracker))
}

// What keeps a request from sending anything more, if anything does.
fn obstacle(request: Request, tracker: Tracker) -> Problem? {
  if is_blocked(tracker, request.target) or request.stop_search.is_found { return :end_stop }

  // A jam from before this request may have been cleared, so the first move is always tried.
  if tracker.standstill.is_jammed and request.has_made_move() { :jammed } else { none }
}

// Returns none if no move is under way, or if it can't go on.
fn next_piece(edit request: Request, tracker: Tracker) -> Piece? {
  unfinished = try request.unfinished
  if obstacle(request, tracker) is not none { return none }
  request.hindsight.note(tracker, false)
  outlook = outlook_at(request.stage(tracker.settings), request, tracker)
  pieces.next(unfinished, outlook, request.target)
}

// How far a request has come, which decides how its next move is chosen, and with what outlook.
type Stage = first_move | first_attempt | correction | jam_probe

fn Request.stage(self, settings: Settings) -> Stage {
  if @corrections > 0 or @has_ended_attempt() { return @stage_after_miss(settings) }
  if @has_made_move() { :first_attempt } else { :first_move }
}

fn Request.stage_after_miss(self, settings: Settings) -> Stage {
  if @hindsight.patience.has_run_out(settings) { :jam_probe } else { :correction }
}

fn outlook_at(stage: Stage, request: Request, tracker: Tracker) -> Outlook {
  from tracker

  claim if stage is :correction | :jam_probe {
    result.width_here == Outlook.with_hindsight(tracker, request.hindsight).width_here
  }

  match stage {
    :first_move | :first_attempt => Outlook.plain(tracker)
    // It's by the real limits that a command is long enough to show a jam.
    :jam_probe => Outlook.with_hindsight(tracker, request.hindsight)
    :correction => {
      outlook = Outlook.with_hindsight(tracker, request.hindsight)
      narrowed = request.switches.narrow(tracker.settings, request.approach) else return outlook

      // A target that such limits would refuse can only be reached, or ruled out, at the switch.
      if not is_in_reach(narrowed, request.target, request.approach) { return outlook }
      outlook.between_switches(narrowed)
    }
  }
}

// Returns a whole move, or none if there's no room for one.
fn choose_move(request: Request, tracker: Tracker) -> Move? {
  spec is_first_attempt = request.corrections == 0 and request.left_in_attempt > 0

  // Whatever was supposed, the move keeps to what's known.
  claim if result is some(move) {
    move.purpose is not :more_to_come
      and 0 < move.steps.abs() <= tracker.room(heading(move))
      and move.compensation <= min(move.steps.abs(), tracker.play.gap(heading(move)).most)
  }

  claim if result is some(move) and move.purpose is :arrive {
    (tracker.reading.position + advance_of(move) - request.target).abs()
        <= tracker.settings.tolerance
      and comes_from(move, request.approach, tracker.settings.noise)
  }

  claim if is_first_attempt and result is some(move) {
    purposes.is_accounted_for(move, Outlook.plain(tracker), request.target)
  }

  claim if is_first_attempt and result is none {
    planner.is_stranded(Outlook.plain(tracker), request.target, request.approach)
  }

  stage = request.stage(tracker.settings)
  outlook = outlook_at(stage, request, tracker)
  preferred = match stage {
    :first_move => hopeful_move(request, tracker)
    :jam_probe =>
      planner.nudge(outlook, tracker.standstill.way_to_probe(tracker.reading, tracker.settings))
    :first_attempt | :correction => none
  }

  preferred else planner.next_move(outlook, request.target, request.approach)
}

// A spell from before a request may have passed, so its first move takes no detour for one. Returns
// none if the spell has ignored just such a move, or else asking again would repeat it for ever.
fn hopeful_move(request: Request, tracker: Tracker) -> Move? {
  claim if result is some(move) {
    purposes.is_accounted_for(move, Outlook.plain(tracker), request.target)
  }

  Span { least, most } = try tracker.spells.current?.tried
  move = try planner.next_move(Outlook.hopeful(tracker), request.target, request.approach)
  noise = tracker.settings.noise
  if least - noise <= move.steps.abs() <= most + noise { none } else { move }
}

fn Request.has_ended_attempt(self) -> Bool { @left_in_attempt == 0 }

fn Request.begin_correction(edit self) fails Problem {
  if @corrections == @max_corrections { fail :out_of_corrections }
  @corrections += 1
  @left_in_attempt = moves_per_attempt
}

// A move that's given up still counts as one of its attempt's.
fn Request.give_up_unfinished(edit self) {
  if @unfinished.take() is not none { @left_in_attempt -= 1 }
}

// A move is counted at its last piece.
fn hand_out(edit request: Request, piece: Piece) -> Move {
  require request.left_in_attempt > 0
  proved require if piece.unfinished is some(rest) {
    piece.move.purpose is :more_to_come and keeps_to_side(rest.whole, request.approach)
  }

  request.unfinished = piece.unfinished
  request.latest_portion = piece.portion
  match piece.move.purpose {
    :arrive => request.left_in_attempt = 0
    :make_room | :take_up | :overshoot => request.left_in_attempt -= 1
    :more_to_come => {}
  }

  piece.move
}
