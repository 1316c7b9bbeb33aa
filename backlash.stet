// Learns the slack and sticking in an actuator from commanded and observed movement, and shapes
// later commands so that it lands where it was asked.
//
// A command is a signed number of whole steps, and a reading is a position in the same unit. The
// package does no input or output: its user sends each command, and reports the reading after it.

pub module

import ./src/forgotten { Forgotten, count_is_full }
import ./src/moves
import ./src/pieces
import ./src/plans
import ./src/problems
import ./src/purposes
import ./src/readings
import ./src/requests
import ./src/saves { Save }
import ./src/settings
import ./src/stops { Trail }
import ./src/tracker { Estimate, Portion, Reversal, Tracker }
import ./src/units

pub type Position = units.Position
pub type Distance = units.Distance
pub type Steps = units.Steps
pub type Length = units.Length
pub type Direction = units.Direction
pub type Span = units.Span
pub type Settings = settings.Settings
pub type Approach = settings.Approach
pub type RegionCount = settings.RegionCount
pub type Reading = readings.Reading
pub type Move = moves.Move
pub type Purpose = moves.Purpose
pub type Request = requests.Request
pub type Problem = problems.Problem

// The smallest move that has any effect is more than the first of these, and at most the second.
pub data Threshold { largest_ignored: Distance, smallest_effective: Distance? }

// Why a saved line or a figure wasn't accepted.
pub type Refusal = damaged | unsuited

Refusal is Shown {
  fn text(self) -> Text {
    match self {
      :damaged => "the line is damaged, or isn't a save"
      :unsuited => "the slack or the sticking is more than max_lost_motion allows"
    }
  }
}

data HandedOut { steps: Steps, portion: Portion }

pub type Compensator {
  tracker: Tracker,
  trail: Trail,
  forgotten: Forgotten = Forgotten {},
  // A move that has been handed out and not reported, so the latest reading can't be trusted.
  due: HandedOut? = none,
}
  claim every pub method { @tracker.settings == old @tracker.settings }
  claim every pub method {
    @forgotten.slack_count >= old @forgotten.slack_count
      and @forgotten.sticking_count >= old @forgotten.sticking_count
  }

// Starts from where the mechanism is now, with nothing learned.
pub fn Compensator.new(settings: Settings, reading: Reading) -> Compensator {
  claim never panics
  claim result.tracker.settings == settings and result.tracker.reading == reading
  claim result.tracker.movement.direction is none

  Compensator { tracker: Tracker.new(settings, reading), trail: Trail.new(reading.position) }
}

// Returns what has been learned, as one line of printable ASCII. Save between requests, since an
// end stop can't take back what a line already holds.
pub fn Compensator.save(self) -> Text {
  claim never panics

  Save.of_tracker(@tracker, @is_reading_due()).line()
}

// Starts from where the mechanism is now, with what was learned before `save` gave this line. Any
// setting may have changed since. If the drive `is_untouched`, slack that was taken up still is,
// unless a reading was due at the save, or this one differs from it by more than the noise.
pub fn Compensator.restore(
  settings: Settings,
  reading: Reading,
  line: Str,
  is_untouched: Bool = false,
) -> Compensator fails Refusal {
  claim never panics
  claim if succeeds {
    result.tracker.settings == settings
      and result.tracker.reading == reading
      and result.tracker.movement.direction is none
      and not result.is_reading_due()
  }

  claim if succeeds {
    is_suited(result.threshold().largest_ignored, settings)
      and every position: Position { is_suited(result.slack_at(position) else 0, settings) }
  }

  save = Save.read(line) else fail :damaged
  resumed = save.resume(settings, reading, is_untouched)
  Estimate { widths, sticking } = resumed.estimate
  longest_stuck = max(sticking.largest_ignored(), resumed.spells.longest_agreed())
  if max(widths.widest(), longest_stuck) > settings.lost_motion_limit() { fail :unsuited }
  Compensator { tracker: resumed, trail: Trail.new(reading.position) }
}

// Carries out a whole request. `drive` sends one command, waits for the mechanism to settle and
// returns the reading. If it fails, call `resync` before the next request.
// Its claim against panics is in proofs/, since here it would be owed of every `drive` too.
pub fn Compensator.move_to<E>(
  edit self,
  target: Position,
  drive: fn(Steps) -> Reading fails E,
  approach: Approach? = none,
) -> Request fails Problem | E {
  spec side = approach else old @tracker.settings.approach
  spec attempts = 1 + old @tracker.settings.max_corrections

  // If it succeeds it has landed, by the last reading that `drive` gave.
  claim if succeeds {
    result.target == target and result.approach == side and @has_landed(target, side)
  }

  claim if send never failed _ {
    @is_reading_due() == (old self).is_reading_due()
      and is_last_reading(@tracker.reading, old @tracker.reading)
  }

  // It keeps to the corrections allowed, and reports no fewer than it made.
  claim arrivals_sent() <= attempts and moves_sent() <= 5 * attempts
  claim if succeeds {
    arrivals_sent() <= 1 + result.corrections <= attempts
      and moves_sent() <= 5 * (1 + result.corrections)
  }

  // It never gives up early, or for a reason that isn't so. An attempt that's used up has had a
  // move that should arrive, or five others.
  claim if send never failed _ and fails Problem(problem) {
    match problem {
      :out_of_corrections => arrivals_sent() + (send.calls.size - arrivals_sent()) / 5 >= attempts
      :jammed => send called and @tracker.standstill.is_jammed
      // An end stop with no switch leaves what was learned as it was.
      :end_stop =>
        @is_blocked(target) or (send called and identical(@tracker.estimate, old @tracker.estimate))
      else => @explains(problem, target, side)
    }
  }

  // It sends only the move that `next_move` has just chosen, and records just what happened.
  claim before send(steps, purpose) {
    last Compensator.next_move returned some(move)
      and move.steps == steps
      and move.purpose == purpose
  }

  claim before send(steps, purpose) { pieces.is_accepted(steps, purpose, old @tracker.settings) }
  claim before Compensator.record(_, steps, reading) {
    last send(steps) returned answer and answer == reading
  }

  // After a command that may not have arrived, the old reading isn't trusted.
  claim if send failed _ { fails and @is_reading_due() }

  var request = @request(target, approach)
  while @next_move(edit request) is some(move) {
    invariant arrivals_sent() + request.arrivals_left() <= attempts
    invariant moves_sent() + request.moves_left() <= 5 * attempts
    invariant 4 * arrivals_sent() + send.calls.size + request.moves_left()
      >= 5 * attempts + requests.moves_under_way(request)
    invariant not requests.has_found_stop(request)
    invariant if request.has_begun() {
      identical(requests.first_estimate(request), some(old @tracker.estimate))
        and requests.forgotten_by(request) == @forgotten
    } else {
      identical(@tracker.estimate, old @tracker.estimate)
    }

    decreases (request.moves_left(), requests.distance_left(request), requests.steps_left(request))

    @record(move.steps, send(move.steps, move.purpose, drive))
  }

  request
}

// A claim can't name the calls of `drive`, so they all go through here, where it can count them by
// their purpose.
fn send<E>(steps: Steps, _purpose: Purpose, drive: fn(Steps) -> Reading fails E) -> Reading
    fails E {
  drive(steps)
}

// Returns the moves that should reach a target, without beginning a request. They're safe to send
// as they stand, so near a limit they may stop before the one that arrives, whose length then
// depends on a fresh reading.
pub fn Compensator.plan(self, target: Position, approach: Approach? = none) -> List<Move>
    fails Problem {
  claim never panics

  // They fit even if all of the moves one way work in full, and those the other way do nothing.
  claim if succeeds { @has_room_for(moves.rise(result), moves.fall(result)) }
  claim if succeeds { plans.are_accepted(result, @tracker.settings) }

  spec side = approach else @tracker.settings.approach

  // It's refused only for what's so now, and never for how it supposes that a move would go.
  claim if fails Problem(problem) { @explains(problem, target, side) }
  claim if succeeds {
    not @is_reading_due()
      and @tracker.settings.low <= target <= @tracker.settings.high
      and @is_in_reach(target, side)
      and not @is_blocked(target)
  }

  // It's empty just when it has landed. If it ends with a move that arrives, then all the moves,
  // without their compensation, end on the target, and the last comes from the chosen side.
  claim if succeeds { result.is_empty() == @has_landed(target, side) }
  claim if succeeds and result.last() is some(move) and move.purpose is :arrive {
    (@position() + moves.net_advance(result) - target).abs() <= @tracker.settings.tolerance
      and moves.ends_from(move, side, @tracker.settings)
  }

  // No move gets compensation for slack that's taken up now, or that the move before it takes up.
  claim if succeeds and result.first() is some(move) { plans.may_lead(move, @tracker, target) }

  claim if succeeds {
    every i in 1..result.size {
      moves.may_follow(result[i - 1], result[i], @tracker.settings.noise)
    }
  }

  if @is_reading_due() { fail :reading_due }
  plans.plan(@tracker, target, approach else @tracker.settings.approach)
}

// Begins a request, for a caller that sends the moves itself. An `approach` overrides the one in
// the settings.
pub fn Compensator.request(self, target: Position, approach: Approach? = none) -> Request
    fails Problem {
  claim never panics
  claim if succeeds {
    result.target == target and result.approach == (approach else @tracker.settings.approach)
  }

  claim if succeeds { @may_own(result) }

  // A refusal doesn't depend on where the mechanism is, or on what has been learned.
  claim if not (@tracker.settings.low <= target <= @tracker.settings.high) {
    fails :outside_limits
  } else if @is_in_reach(target, approach else @tracker.settings.approach) {
    succeeds
  } else {
    fails :no_room
  }

  requests.begin(@tracker.settings, target, approach else @tracker.settings.approach)
}

// Returns the move to send now, or none if the request has landed. Pass the move's steps and the
// reading after it to `record` before asking for another.
pub fn Compensator.next_move(edit self, edit request: Request) -> Move? fails Problem {
  claim never panics

  // The move fits inside the limits even if every step moves the load, and the reading is off.
  claim if succeeds and result is some(move) {
    move.steps != 0 and @has_room_for(max(move.steps, 0), max(-move.steps, 0))
  }

  claim if succeeds and result is some(move) {
    pieces.is_accepted(move.steps, move.purpose, @tracker.settings)
  }

  // It's the whole or the first piece of a new move, or else the next piece of the one under way.
  claim if succeeds and result is some(move) {
    piece = requests.as_piece(request, move)
    if requests.begun_with(request, result) is some(whole) {
      pieces.begins(piece, whole, @tracker)
    } else {
      requests.unfinished_of(old request) is some(rest)
        and pieces.continues(piece, rest, requests.planned_with(request, @tracker))
    }
  }

  // It adds no more than the slack that may be open, so nothing once that's taken up.
  claim if succeeds and result is some(move) {
    move.compensation <= @tracker.play.gap(units.direction_of(move.steps)).most
  }

  // Nor does it add less than the estimate says is open, unless it's only making room. For a
  // correction, what the request has run into overrides the estimate.
  claim if succeeds and requests.begun_with(request, result) is some(whole) {
    whole.purpose is :make_room
      or purposes.covers_slack(whole, requests.planned_with(request, @tracker))
  }

  // No other steps are hidden in a last move: without its compensation, it ends on the target.
  claim if succeeds and result is some(move) and move.purpose is :arrive {
    advance = move.steps - move.steps.sign() * move.compensation
    (@position() + advance - request.target).abs() <= @tracker.settings.tolerance
      and moves.comes_from(move, request.approach, 0)
  }

  // As a whole, it goes far enough to be seen.
  claim if succeeds and requests.begun_with(request, result) is some(whole) {
    whole.purpose is not :arrive
      or moves.comes_from(whole, request.approach, @tracker.settings.noise)
  }

  // Only a chosen side can make it begin an arrival that's known to stick.
  claim if succeeds and requests.begun_with(request, result) is some(whole) {
    sticks = min(@tracker.estimate.sticking.largest_ignored(), @tracker.play.widest)
    whole.purpose is not :arrive or request.approach is not :either or whole.steps.abs() > sticks
  }

  // No move goes further than its purpose calls for.
  claim if succeeds and requests.begun_with(request, result) is some(whole) {
    purposes.is_accounted_for(whole, requests.planned_with(request, @tracker), request.target)
  }

  // Only the rest of a move that's under way can follow a landing.
  claim if (old self).is_reading_due() {
    fails
  } else if fails or result is none or requests.begun_with(request, result) is not none {
    (succeeds and result is none) == @has_landed(request.target, request.approach)
  }

  // It never gives up early, or for a reason that isn't so. A jam from an earlier request doesn't
  // count.
  claim if fails Problem(problem) {
    match problem {
      // A move that was under way has just been given up.
      :out_of_corrections => (old request).moves_left() == requests.moves_under_way(old request)
      :jammed => @tracker.standstill.is_jammed and (old request).has_begun()
      :end_stop => @is_blocked(request.target) or requests.has_found_stop(request)
      :outside_limits => false
      else => @explains(problem, request.target, request.approach)
    }
  }

  // Nor does it push on against an end stop or a jam.
  claim if succeeds and result is not none {
    not @is_blocked(request.target)
      and not requests.has_found_stop(request)
      and not (@tracker.standstill.is_jammed and (old request).has_begun())
  }

  // It never gives up for want of room while there's travel left to use.
  claim if fails :no_room { @is_boxed_in(request.target, request.approach) }

  // For a request that it accepted, that takes a pressed end stop, or noise margins that meet.
  claim if fails :no_room and @is_in_reach(request.target, request.approach) {
    Settings { low, high, noise, .. } = @tracker.settings
    @tracker.reading.end_stop is not none or low + noise >= high - noise
  }

  // A move is counted at its last piece, or when it's given up.
  claim if succeeds and result is some(move) {
    is_new = requests.begun_with(request, result) is not none
    given_up = if is_new { requests.moves_under_way(old request) } else { 0 }
    ended = if move.purpose is :more_to_come { 0 } else { 1 }
    request.moves_left() <= (old request).moves_left() - given_up - ended
  }

  claim request.target == old request.target and request.approach == old request.approach
  claim every slack: Distance {
    if (old @tracker).turn_agrees_with(slack)
        and requests.hindsight_of(old request).agrees_with(slack) {
      requests.hindsight_of(request).agrees_with(slack)
    }
  }

  // The only slack that it takes in is that of the turn which its own latest move has made.
  claim every place: Position {
    if requests.hindsight_of(request).width_at(place) is some(width) {
      requests.hindsight_of(old request).width_at(place) == width
        or ((old request).has_begun() and @tracker.reversal == Reversal { position: place, width })
    }
  }

  claim if @may_own(old request) { @may_own(request) }
  claim if requests.has_found_stop(old request) { requests.has_found_stop(request) }
  claim identical(@tracker, old @tracker)
    or (requests.has_found_stop(request) and @tracker.differs_only_in_learning(old @tracker))
  claim @is_reading_due() == ((old self).is_reading_due() or (succeeds and result is not none))

  if @is_reading_due() { fail :reading_due }
  requests.catch_up(edit request, @forgotten)
  requests.look_for_stop(edit request, edit @tracker, @trail)
  @trail = Trail.new(@position())
  move = try requests.next_move(edit request, @tracker)
  @due = HandedOut { steps: move.steps, portion: requests.latest_portion(request) }
  move
}

// Reports a command that was sent, and the reading once the mechanism had settled. Every command
// has to be reported, including those that didn't come from this package.
pub fn Compensator.record(edit self, steps: Steps, reading: Reading) {
  claim never panics
  claim @tracker.reading == reading

  // Nothing is learned from a move that starts or ends against an end stop.
  claim if @is_against_stop(old @tracker.reading) or @is_against_stop(reading) {
    identical(@tracker.estimate, old @tracker.estimate)
  }

  spec moved = reading.position - (old self).position()
  spec noise = old @tracker.settings.noise

  // The slack is taken up once the load has followed a command.
  claim if steps.sign() * moved > noise { @tracker.play.gap(units.direction_of(steps)).most == 0 }

  // The side that it came from is that of its latest movement that wasn't noise.
  claim if @tracker.movement.direction is some(direction) {
    if moved.abs() > noise {
      (direction is :up) == (moved > 0)
    } else {
      old @tracker.movement.direction == direction
    }
  }

  // Only a command that did nothing shows a jam, and not one that a limit may have stopped.
  claim if @tracker.standstill.is_jammed {
    (steps != 0 or old @tracker.standstill.is_jammed)
      and moved.abs() <= noise
      and (old self).has_room_for(max(steps.sign(), 0), max(-steps.sign(), 0))
  }

  // Reading the same position again, with no command, changes nothing that's known.
  claim if steps == 0 and moved == 0 {
    @tracker.standstill.is_jammed == old @tracker.standstill.is_jammed
      and identical(@tracker.estimate, old @tracker.estimate)
      and identical(@tracker.play, old @tracker.play)
      and @tracker.movement.direction == old @tracker.movement.direction
      and @tracker.movement.is_in_doubt == old @tracker.movement.is_in_doubt
  }

  @trail.note_move(@tracker, steps, reading.position)
  portion: Portion = if @due is some(due) and due.steps == steps { due.portion } else { :whole }
  @tracker.record(steps, reading, portion)
  @due = none
}

// Reports a reading after something unknown happened, such as a turn by hand or a command that may
// not have arrived. What has been learned is kept, but not the place within the slack.
pub fn Compensator.resync(edit self, reading: Reading) {
  claim never panics
  claim @tracker.reading == reading and identical(@tracker.estimate, old @tracker.estimate)
  claim @tracker.movement.direction is none and not @tracker.standstill.is_jammed

  @trail.note_resync(reading.position)
  @tracker.resync(reading)
  @due = none
}

// Forgets every reversal, as after a repair. A `width` is then the estimate everywhere, until a
// reversal is measured.
pub fn Compensator.forget_slack(edit self, width: Distance? = none) fails Refusal {
  claim never panics except [count_is_full]
  claim if is_suited(width else 0, @tracker.settings) { succeeds } else { fails :unsuited }
  claim if fails { identical(self, old self) }
  claim if succeeds {
    every position: Position { @slack_at(position) == width }
  }

  claim @is_placed_as(old self)
    and identical(@tracker.estimate.sticking, old @tracker.estimate.sticking)
    and identical(@tracker.spells, old @tracker.spells)

  if width is some(given) and given > @tracker.settings.lost_motion_limit() { fail :unsuited }
  @forgotten.note_slack(width)
  @tracker.forget_slack(width)
}

// Forgets the bounds on the smallest move, which lengths have worked, and any spells. Moves shorter
// than `smallest_move` then count as sticking, until one is seen to work.
pub fn Compensator.forget_sticking(edit self, smallest_move: Length = 1) fails Refusal {
  claim never panics except [count_is_full]
  claim if is_suited(smallest_move - 1, @tracker.settings) { succeeds } else { fails :unsuited }
  claim if fails { identical(self, old self) }
  claim if succeeds {
    @threshold() == Threshold { largest_ignored: smallest_move - 1, smallest_effective: none }
      and @tracker.spells.current is none
      and @tracker.spells.earlier is none
      and every size: Distance { not @tracker.estimate.sticking.has_worked(size) }
  }

  claim @is_placed_as(old self)
    and identical(@tracker.estimate.widths, old @tracker.estimate.widths)

  if smallest_move - 1 > @tracker.settings.lost_motion_limit() { fail :unsuited }
  @forgotten.note_sticking(smallest_move)
  @tracker.forget_sticking(smallest_move)
}

pub fn Compensator.settings(self) -> Settings { @tracker.settings }

pub fn Compensator.position(self) -> Position { @tracker.reading.position }

// The estimated width of the slack at a position, or none until one is measured or given.
pub fn Compensator.slack_at(self, position: Position) -> Distance? {
  claim never panics

  @tracker.slack_at(position)
}

// Where the mechanism may be within its slack: how many steps it should swallow in this direction
// before it moves. Until a width is known, the upper bound comes from `max_lost_motion`.
pub fn Compensator.slack_ahead(self, direction: Direction) -> Span {
  claim never panics

  width = @slack_at(@position()) else return @tracker.play.gap(direction)
  @tracker.play.expected_gap(direction, width)
}

pub fn Compensator.threshold(self) -> Threshold {
  claim never panics

  sticking = @tracker.estimate.sticking
  Threshold {
    largest_ignored: sticking.largest_ignored(),
    smallest_effective: sticking.smallest_effective,
  }
}

internal fn Compensator.is_reading_due(self) -> Bool { @due is not none }

// Whether the load could go this far up, or this far down, from the latest reading.
spec fn Compensator.has_room_for(self, rise: Int, fall: Int) -> Bool {
  Settings { low, high, noise, .. } = @tracker.settings
  Reading { position, end_stop } = @tracker.reading
  (rise == 0 or (end_stop != :up and position + noise + rise <= high))
    and (fall == 0 or (end_stop != :down and position - noise - fall >= low))
}

// Whether the tolerance reaches the noise margin, and on a chosen side a visible run beyond it.
spec fn Compensator.is_in_reach(self, target: Position, approach: Approach) -> Bool {
  Settings { low, high, noise, tolerance, .. } = @tracker.settings
  run_up = target + tolerance - (low + noise)
  run_down = high - noise - (target - tolerance)
  (if approach is :from_below { run_up > noise } else { run_up >= 0 })
    and (if approach is :from_above { run_down > noise } else { run_down >= 0 })
}

// Whether the settings and the latest reading are grounds for this problem.
spec fn Compensator.explains(self, problem: Problem, target: Position, approach: Approach) -> Bool {
  match problem {
    :outside_limits => not (@tracker.settings.low <= target <= @tracker.settings.high)
    :no_room => not @is_in_reach(target, approach) or @is_boxed_in(target, approach)
    :end_stop => @is_blocked(target)
    :reading_due => @is_reading_due()
    // Only moves that have been sent can show these.
    :jammed | :out_of_corrections => false
  }
}

// A switch is pressed, and the target is behind it by more than the tolerance.
spec fn Compensator.is_blocked(self, target: Position) -> Bool {
  Reading { position, end_stop } = @tracker.reading
  tolerance = @tracker.settings.tolerance
  (end_stop == :up and target > position + tolerance)
    or (end_stop == :down and target < position - tolerance)
}

// It can't move at all, or it can't back away and any visible run would go past the tolerance.
spec fn Compensator.is_boxed_in(self, target: Position, approach: Approach) -> Bool {
  Settings { noise, tolerance, .. } = @tracker.settings
  offset = target - @position()
  can_rise = @has_room_for(1, 0)
  can_fall = @has_room_for(0, 1)
  (not can_rise and not can_fall)
    or (approach is :from_below and not can_fall and tolerance + offset <= noise)
    or (approach is :from_above and not can_rise and tolerance - offset <= noise)
}

spec fn Compensator.is_against_stop(self, reading: Reading) -> Bool {
  Settings { low, high, noise, .. } = @tracker.settings
  reading.end_stop is not none or not (low + noise < reading.position < high - noise)
}

spec fn Compensator.has_landed(self, target: Position, approach: Approach) -> Bool {
  (@position() - target).abs() <= @tracker.settings.tolerance
    and (approach is not :from_below or @surely_came(:up))
    and (approach is not :from_above or @surely_came(:down))
}

// proofs/landing.stet shows that this is only true if the load really did last move this way.
internal spec fn Compensator.surely_came(self, direction: Direction) -> Bool {
  @tracker.movement.direction == direction and not @tracker.movement.is_in_doubt
}

// Whether the settings allow a slack this wide, or a length this long to stick.
spec fn is_suited(lost: Int, settings: Settings) -> Bool {
  ceiling = settings.max_lost_motion else (settings.high - settings.low + 3) / 4
  lost <= ceiling + 2 * settings.noise
}

// Whether both have the same reading, place within the slack and side, and the same reading due.
spec fn Compensator.is_placed_as(self, other: Compensator) -> Bool {
  @tracker.has_same_bounds(other.tracker)
    and @tracker.movement.direction == other.tracker.movement.direction
    and @tracker.movement.is_in_doubt == other.tracker.movement.is_in_doubt
    and @is_reading_due() == other.is_reading_due()
}

spec fn arrivals_sent() -> Int { send(_, Purpose.arrive).calls.size }

// A move's pieces count as one.
spec fn moves_sent() -> Int { send.calls.size - send(_, Purpose.more_to_come).calls.size }

// Whether this is the latest reading from `drive`, or the first if it hasn't given any.
spec fn is_last_reading(reading: Reading, first: Reading) -> Bool {
  (send never called and reading == first) or (last send returned latest and reading == latest)
}

// This lets the proofs say what stays true from one call to the next.
internal spec fn Compensator.tracked(self) -> Tracker { @tracker }

// Whether a request could be this one's own, and so has seen no forgetting that it hasn't.
internal spec fn Compensator.may_own(self, request: Request) -> Bool {
  seen = requests.forgotten_by(request)
  seen.slack_count <= @forgotten.slack_count and seen.sticking_count <= @forgotten.sticking_count
}

internal spec fn Compensator.has_stalled(self) -> Bool { @trail.stall is not none }

internal spec fn Compensator.trailed(self) -> Trail { @trail }
