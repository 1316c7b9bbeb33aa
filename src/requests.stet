// One requested position, and the limit on the attempts to reach it.
import ./forgotten { Forgotten }
import ./hindsight { Hindsight }
import ./pieces { Piece, Unfinished }
import ./planner { Move }
import ./purposes { heading }
import ./settings { Approach, Settings }
import ./sticking { Sticking }
import ./stops { StopSearch, Trail }
import ./switches { Switches }
import ./tracker { Estimate, Portion, Reading, Tracker }
import ./units { Distance, Position, Span, direction_of }
import ./widths { Widths }

// With a good estimate, the longest attempt makes room, takes up the slack and overshoots, and then
// takes it up again and arrives.
const moves_per_attempt = 5

pub type Problem = outside_limits | no_room | end_stop | jammed | out_of_corrections | reading_due

Problem is Shown {
  fn text(self) -> Text {
    match self {
      :outside_limits => "the target is outside the travel limits"
      :no_room => "there's no room to approach the target inside the travel limits"
      :end_stop => "an end stop is in the way of the target"
      :jammed => "the mechanism is jammed, or its slack or sticking is more than max_lost_motion"
      :out_of_corrections => "the target was still missed after max_corrections corrections"
      :reading_due => "the last move hasn't been reported, by record or resync"
    }
  }
}

// Users see this type and its methods, so what needs a Tracker is a plain function instead.
pub type Request {
  pub readonly target: Position,
  pub readonly approach: Approach,
  // How many attempts have begun after the first.
  pub readonly corrections: Size = 0,
  max_corrections: Size,
  // An attempt ends with a move that should arrive, or when it has used all of its moves. One
  // that's in pieces is used once it's over.
  left_in_attempt: Size = moves_per_attempt,
  unfinished: Unfinished? = none,
  latest_portion: Portion = :whole,
  hindsight: Hindsight = Hindsight.new(),
  switches: Switches = Switches {},
  stop_search: StopSearch = StopSearch.new(),
  // What had been learned before its first move, until an end stop has that put back.
  first_estimate: Estimate? = none,
  // The forgetting that it has caught up with.
  forgotten: Forgotten = Forgotten {},
} where corrections <= max_corrections and left_in_attempt <= moves_per_attempt
  claim if @unfinished is some(rest) {
    @left_in_attempt > 0 and keeps_to_side(rest.whole, @approach)
  }

pub fn begin(settings: Settings, target: Position, approach: Approach) -> Request fails Problem {
  if refusal(settings, target, approach) is some(problem) { fail problem }
  Request { target, approach, max_corrections: settings.max_corrections }
}

// Why the settings alone rule out a target, if they do.
fn refusal(settings: Settings, target: Position, approach: Approach) -> Problem? {
  if not (settings.low <= target <= settings.high) { return :outside_limits }
  if is_in_reach(settings, target, approach) { none } else { :no_room }
}

fn is_in_reach(settings: Settings, target: Position, approach: Approach) -> Bool {
  // A run from a limit has to be long enough to tell from noise.
  run = settings.noise + 1
  lowest = settings.low + settings.noise + if approach is :from_below { run } else { 0 }
  highest = settings.high - settings.noise - if approach is :from_above { run } else { 0 }
  target + settings.tolerance >= lowest and target - settings.tolerance <= highest
}

// The most moves that this request could still ask for. A move's pieces count as one.
pub fn Request.moves_left(self) -> Int {
  (@max_corrections - @corrections) * moves_per_attempt + @left_in_attempt
}

pub spec fn Request.attempts_allowed(self) -> Int { 1 + @max_corrections }

pub spec fn Request.has_begun(self) -> Bool {
  @moves_left() < 5 * @attempts_allowed() or @unfinished is not none
}

// How many more times it could try to land.
pub spec fn Request.arrivals_left(self) -> Int {
  @max_corrections - @corrections + if @left_in_attempt > 0 { 1 } else { 0 }
}

// What a request's latest move was planned with. In its first attempt, that's just the tracker.
pub spec fn planned_with(request: Request, tracker: Tracker) -> Tracker {
  if request.corrections == 0 { tracker } else { for_correction(request, tracker) }
}

fn for_correction(request: Request, tracker: Tracker) -> Tracker {
  claim result.width_here() == request.hindsight.applied_to(tracker).width_here()

  var revised = request.hindsight.applied_to(tracker)

  // It's by the real limits that a command is long enough to show a jam.
  if request.hindsight.suggests_jam(tracker.settings) { return revised }

  // A target that such limits would refuse can only be reached, or ruled out, at the switch.
  narrowed = request.switches.narrow(tracker.settings, request.approach)
  if narrowed is some(settings) and is_in_reach(settings, request.target, request.approach) {
    revised.suppose_limits(settings.low, settings.high)
  }

  revised
}

fn Request.has_made_move(self) -> Bool {
  @corrections > 0 or @left_in_attempt < moves_per_attempt or @unfinished is not none
}

// Drops what a request holds of any part that has been forgotten since the last call.
pub fn catch_up(edit request: Request, latest: Forgotten) {
  if request.forgotten.slack_count != latest.slack_count {
    request.hindsight.forget_slack()
    if edit request.first_estimate is some(estimate) {
      estimate.widths = Widths.new(estimate.widths.region_count(), latest.width)
    }
  }

  if request.forgotten.sticking_count != latest.sticking_count {
    request.hindsight.forget_sticking()
    if edit request.first_estimate is some(estimate) {
      estimate.sticking = Sticking.new(latest.smallest_move)
    }
  }

  request.forgotten = latest
}

// Takes in what the load has done since the last call. If that shows an end stop, all that the
// request has taught is taken back, since the stop passed for slack and sticking.
pub fn look_for_stop(edit request: Request, edit tracker: Tracker, trail: Trail) {
  if not request.has_made_move() {
    request.first_estimate = tracker.estimate
    return
  }

  request.stop_search.note(trail, request.target, tracker.settings)
  if request.stop_search.is_found and request.first_estimate.take() is some(estimate) {
    tracker.restore(estimate)
  }
}

pub fn latest_portion(request: Request) -> Portion { request.latest_portion }

pub spec fn unfinished_of(request: Request) -> Unfinished? { request.unfinished }

pub spec fn moves_under_way(request: Request) -> Int {
  if request.unfinished is none { 0 } else { 1 }
}

// The move that a request has just handed out, with what it knows of the rest.
pub spec fn as_piece(request: Request, move: Move) -> Piece {
  Piece { move, portion: request.latest_portion, unfinished: request.unfinished }
}

// The whole of the move that a request has just begun, or none if it only went on with one.
pub spec fn begun_with(request: Request, move: Move?) -> Move? {
  if move is none or request.latest_portion is :later_piece { return none }
  request.unfinished?.whole else move
}

pub spec fn hindsight_of(request: Request) -> Hindsight { request.hindsight }

pub spec fn stop_search_of(request: Request) -> StopSearch { request.stop_search }

pub spec fn has_found_stop(request: Request) -> Bool { request.stop_search.is_found }

pub spec fn suspects_stop(request: Request) -> Bool {
  request.stop_search.is_found or not request.stop_search.suspects.is_empty()
}

pub spec fn forgotten_by(request: Request) -> Forgotten { request.forgotten }

pub spec fn first_estimate(request: Request) -> Estimate? { request.first_estimate }

pub fn next_move(edit request: Request, tracker: Tracker) -> Move? fails Problem {
  request.switches.note(tracker.reading)
  if request.has_made_move() { request.hindsight.note_command(tracker) }
  is_stopped = is_blocked(tracker, request.target) or request.stop_search.is_found
  if request.unfinished is some(unfinished) {
    can_go_on = not is_stopped and not tracker.is_jammed
    if can_go_on and next_piece(edit request, unfinished, tracker) is some(piece) {
      return hand_out(edit request, piece)
    }

    request.unfinished = none
    request.left_in_attempt -= 1
  }

  if planner.has_landed(tracker, request.target, request.approach) { return none }
  if is_stopped { fail :end_stop }

  // A jam from before this request may have been cleared, so the first move is always tried.
  has_begun = request.has_made_move()
  if tracker.is_jammed and has_begun { fail :jammed }

  has_ended_attempt = request.left_in_attempt == 0
  if has_begun { request.hindsight.note(tracker, has_ended_attempt) }
  is_correction = request.corrections > 0 or has_ended_attempt
  planned = if is_correction {
    revised = for_correction(request, tracker)
    may_be_jammed = request.hindsight.suggests_jam(tracker.settings)
    probe = if may_be_jammed { planner.probe_for_jam(revised) } else { none }
    probe else planner.next_move(revised, request.target, request.approach)
  } else {
    hopeful = if has_begun { none } else { hopeful_move(request, tracker) }
    hopeful else planner.next_move(tracker, request.target, request.approach)
  }

  move = planned else fail :no_room
  if has_ended_attempt {
    if request.corrections == request.max_corrections { fail :out_of_corrections }
    request.corrections += 1
    request.left_in_attempt = moves_per_attempt
  }

  hand_out(edit request, pieces.first(move, tracker))
}

fn next_piece(edit request: Request, unfinished: Unfinished, tracker: Tracker) -> Piece? {
  request.hindsight.note(tracker, false)
  if request.corrections == 0 { return pieces.next(unfinished, tracker, request.target) }
  pieces.next(unfinished, for_correction(request, tracker), request.target)
}

fn hand_out(edit request: Request, piece: Piece) -> Move {
  require request.left_in_attempt > 0
  proved require if piece.unfinished is some(rest) {
    piece.move.purpose is :more_to_come and keeps_to_side(rest.whole, request.approach)
  }

  request.unfinished = piece.unfinished
  request.latest_portion = piece.portion
  match piece.move.purpose {
    :arrive => request.left_in_attempt = 0
    :make_room | :take_up | :overshoot => request.left_in_attempt -= 1
    :more_to_come => {}
  }

  piece.move
}

// A spell from before a request may have passed, so its first move takes no detour for one. Returns
// none if the spell has ignored just such a move, or else asking again would repeat it for ever.
fn hopeful_move(request: Request, tracker: Tracker) -> Move? {
  claim if result is some(move) { purposes.is_accounted_for(move, tracker, request.target) }

  Span { least, most } = try tracker.spells.current?.tried
  var cleared = copy tracker
  cleared.suppose_cleared()
  move = try planner.next_move(cleared, request.target, request.approach)
  noise = tracker.settings.noise
  if least - noise <= move.steps.abs() <= most + noise { none } else { move }
}

fn is_blocked(tracker: Tracker, target: Position) -> Bool {
  offset = target - tracker.reading.position
  offset.abs() > tracker.settings.tolerance and tracker.reading.end_stop == direction_of(offset)
}

// The moves of a request's next attempt, supposing that each goes as expected. They stop short of
// one that could pass a limit if the earlier ones didn't.
pub fn forecast(start: Tracker, target: Position, approach: Approach) -> List<Move> fails Problem {
  claim if succeeds {
    rise(result) <= start.room(:up) and fall(result) <= start.room(:down)
  }

  claim if succeeds {
    result.is_empty() == planner.has_landed(start, target, approach)
      and refusal(start.settings, target, approach) is none
      and not is_blocked(start, target)
  }

  claim if fails Problem(problem) {
    refusal(start.settings, target, approach) == problem
      or (problem is :end_stop and is_blocked(start, target))
      or (problem is :no_room and planner.is_stranded(start, target, approach))
  }

  claim if succeeds { are_accepted(result, start.settings) }
  claim if succeeds and result.first() is some(first) { may_lead(first, start, target) }

  claim if succeeds and result.last() is some(last) and last.purpose is :arrive {
    (start.reading.position + net_advance(result) - target).abs() <= start.settings.tolerance
      and ends_from(last, approach, start.settings)
  }

  claim if succeeds {
    every i in 1..result.size { may_follow(result[i - 1], result[i], start.settings.noise) }
  }

  var tracker = copy start, request = begin(start.settings, target, approach)

  // Plans that are sent without readings leave the slack taken up from their own side.
  if approach.direction() is some(side) { tracker.suppose_contact(side) }
  spec supposed = tracker
  var moves = List<Move>(), room_up = tracker.room(:up), room_down = tracker.room(:down)
  while request.left_in_attempt > 0 {
    invariant 0 <= room_up and room_up + rise(moves) == start.room(:up)
    invariant 0 <= room_down and room_down + fall(moves) == start.room(:down)
    invariant request.target == target and request.approach == approach and request.corrections == 0
    invariant if moves.is_empty() { identical(tracker, supposed) and not request.has_begun() }
    invariant not has_found_stop(request)
    invariant are_accepted(moves, start.settings)
    invariant if start.settings.longest_command is none { request.unfinished is none }
    invariant moves.is_empty() or not is_blocked(start, target)
    invariant tracker.reading.position == start.reading.position + net_advance(moves)
    invariant if moves.first() is some(first) {
      not planner.has_landed(start, target, approach) and may_lead(first, start, target)
    }

    invariant if moves.last() is some(last) and comes_from(last, :either, start.settings.noise) {
      tracker.play.is_taken_up(heading(last))
    }

    invariant if moves.last() is some(last) and last.purpose is :arrive {
      request.left_in_attempt == 0
        and (tracker.reading.position - target).abs() <= start.settings.tolerance
        and ends_from(last, approach, start.settings)
    }

    invariant every i in 1..moves.size { may_follow(moves[i - 1], moves[i], start.settings.noise) }
    decreases (request.left_in_attempt, distance_left(request), steps_left(request))

    // After the first move the readings are made up, so a problem with them only ends the plan.
    next = next_move(edit request, tracker) catch problem {
      if moves.is_empty() { fail problem }
      break
    }

    move = next else break
    if request.corrections > 0 { break }  // The attempt's last move was given up.
    with_rest = move.steps.abs() + steps_left(request)
    if with_rest > (if move.steps > 0 { room_up } else { room_down }) { break }
    if move.steps > 0 { room_up -= move.steps } else { room_down += move.steps }
    moves.push(move)

    advance = move.steps - direction_of(move.steps).signed(move.compensation)
    expected = Reading { position: tracker.reading.position + advance }
    tracker.record(move.steps, expected, request.latest_portion)
  }

  moves
}

// A move ends, since each piece lowers the first of these, or else keeps it and lowers the second.
pub spec fn distance_left(request: Request) -> Int {
  if request.unfinished is some(rest) { rest.nearest } else { Int.max_value() }
}

pub fn steps_left(request: Request) -> Distance { request.unfinished?.steps_left else 0 }

pub spec fn are_accepted(moves: [Move], settings: Settings) -> Bool {
  every move in moves { pieces.is_accepted(move.steps, move.purpose, settings) }
}

// The steps of all the upward moves, and of all the downward ones.
pub spec fn rise(moves: [Move]) -> Int { moves.sum(move => max(move.steps, 0)) }
pub spec fn fall(moves: [Move]) -> Int { moves.sum(move => max(-move.steps, 0)) }

// The change of position that a move makes if just its compensation goes into the slack.
spec fn advance_of(move: Move) -> Int {
  if move.steps > 0 { move.steps - move.compensation } else { move.steps + move.compensation }
}

pub spec fn net_advance(moves: [Move]) -> Int { moves.sum(move => advance_of(move)) }

// Whether a move goes further than the noise, from this side.
pub spec fn comes_from(move: Move, approach: Approach, noise: Int) -> Bool {
  match approach {
    :either => advance_of(move).abs() > noise
    :from_below => advance_of(move) > noise
    :from_above => advance_of(move) < -noise
  }
}

// The same, except that a last piece may go less far, as it's the whole move that has to be seen.
pub spec fn ends_from(move: Move, approach: Approach, settings: Settings) -> Bool {
  comes_from(move, approach, if settings.longest_command is none { settings.noise } else { 0 })
}

spec fn keeps_to_side(move: Move, approach: Approach) -> Bool {
  move.purpose is not :arrive
    or approach is :either
    or approach.direction() == direction_of(move.steps)
}

// Whether a plan's first move has no needless compensation, nor, if it's whole, any other steps.
pub spec fn may_lead(move: Move, tracker: Tracker, target: Position) -> Bool {
  move.compensation <= tracker.play.gap(heading(move)).most
    and (move.purpose is :more_to_come or purposes.is_accounted_for(move, tracker, target))
}

// Nothing follows a move that arrives, and one that visibly moves the load takes up the slack.
pub spec fn may_follow(earlier: Move, later: Move, noise: Int) -> Bool {
  is_taken_up = heading(earlier) == heading(later) and comes_from(earlier, :either, noise)
  earlier.purpose is not :arrive and (not is_taken_up or later.compensation == 0)
}
