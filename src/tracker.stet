// Follows the mechanism through each command and reading, and decides what they show.
import ./drift { Drift }
import ./jams { IdleCommand, Standstill }
import ./play { Play }
import ./readings { Reading }
import ./settings { Approach, Settings }
import ./spells { Spells }
import ./sticking { Sticking }
import ./units { Direction, Distance, Length, Position, Span, Steps, direction_of }
import ./widths { Widths }

// All that has been learned about the mechanism, as opposed to where it is now.
pub data Estimate { widths: Widths, sticking: Sticking }

// The load turned around at a position, where the slack's width was within these bounds. They
// differ if some of the moves may have stuck.
pub data Reversal { position: Position, width: Span }

// How much of a move a command is. The user's own commands are whole.
pub type Portion = whole | first_piece | later_piece

// How the load came to its position.
pub data Movement {
  // This is none if something else put it there.
  direction: Direction? = none,
  // Whether a command since then may have moved the load back, by too little to tell from noise.
  is_in_doubt: Bool = false,
  // False if an end stop, a jam or creeping may have taken steps since then, which would pass for
  // slack.
  can_measure: Bool = false,
  // Whether a jam, or creeping back, has since lost count of the steps that opened the slack.
  has_lost_count: Bool = false,
}

// What rests on the user's figure for the smallest move, which may be too high. The place within
// the slack does once a command that was taken to stick may have turned the drive.
pub data Assumed { sticking: Bool = false, play: Bool = false }

// It holds only what's known. What a move is planned with is an Outlook.
pub type Tracker {
  pub readonly settings: Settings,

  // What has been learned.
  pub readonly estimate: Estimate,
  pub readonly spells: Spells = Spells.new(),
  pub readonly assumed: Assumed = Assumed {},

  // Where the load and the drive are, and how they came there.
  pub readonly reading: Reading,
  pub readonly play: Play,
  pub readonly movement: Movement = Movement {},
  pub readonly standstill: Standstill = Standstill {},

  // How far the readings have gone within the noise, with the latest run of commands and without.
  pub readonly crept: Steps = 0,
  pub readonly drift: Drift = Drift {},

  // The reversal that the latest move completed, even if it began against an end stop.
  pub readonly reversal: Reversal? = none,
  // The latest move's length if the load didn't follow it, or else 0.
  pub readonly ignored: Distance = 0,
} where estimate.widths.region_count() == settings.regions
  claim @play.widest == @settings.lost_motion_limit()
  claim @crept.abs() <= @settings.noise
  claim max(@drift.up, @drift.down) <= @settings.noise

pub fn Tracker.new(settings: Settings, reading: Reading) -> Tracker {
  Tracker {
    settings,
    estimate: Estimate { widths: Widths.new(settings.regions), sticking: Sticking.new() },
    reading,
    play: Play.unknown(settings.lost_motion_limit()),
  }
}

// Starts with what was learned before, and nothing known of how the load came to its reading.
pub fn Tracker.having_learned(
  settings: Settings,
  reading: Reading,
  take estimate: Estimate,
  spells: Spells,
  is_sticking_assumed: Bool,
) -> Tracker {
  require estimate.widths.region_count() == settings.regions

  play = Play.unknown(settings.lost_motion_limit())
  assumed = Assumed { sticking: is_sticking_assumed }
  Tracker { settings, estimate, spells, assumed, reading, play }
}

// Returns a tracker that goes on from another place within the slack.
pub fn Tracker.with_play(take self, play: Play, is_play_assumed: Bool) -> Tracker {
  require play.widest == @play.widest

  assumed = Assumed { ..@assumed, play: is_play_assumed }
  Tracker { ..self, play, assumed }
}

pub fn Tracker.slack_at(self, position: Position) -> Distance? {
  @estimate.widths.estimate_for(@settings.region_of(position))
}

// The width to plan with, which is 0 until there's an estimate.
pub fn Tracker.width_here(self) -> Distance { @slack_at(@reading.position) else 0 }

// The sticking to plan with, which is worse than the estimate while the load sits still.
pub fn Tracker.sticking(self) -> Sticking {
  @standstill.at_worst(@spells.at_worst(@estimate.sticking))
}

pub fn Tracker.may_stick(self, size: Distance) -> Bool {
  not @sticking().is_known_to_work(size) or @spells.casts_doubt_on(size)
}

pub fn Tracker.has_landed(self, target: Position, approach: Approach) -> Bool {
  is_from_side = @movement.direction == approach.direction() and not @movement.is_in_doubt
  (target - @reading.position).abs() <= @settings.tolerance
    and (approach is :either or is_from_side)
}

// Goes back to an earlier estimate. One that has other regions isn't this mechanism's.
pub fn Tracker.revert_estimate(edit self, take estimate: Estimate) {
  if estimate.widths.region_count() == @settings.regions { @estimate = estimate }
  @spells = Spells.new()
  @standstill.forget_sticking()
}

pub fn Tracker.forget_slack(edit self, width: Distance?) {
  @estimate.widths = Widths.new(@settings.regions, width)
  @reversal = none
}

pub fn Tracker.forget_sticking(edit self, smallest_move: Length) {
  @estimate.sticking = Sticking.new(smallest_move)
  @assumed.sticking = smallest_move > 1 or @assumed.play
  @spells = Spells.new()
  @ignored = 0
  @standstill.forget_sticking()
}

pub spec fn Tracker.differs_only_in_learning(self, other: Tracker) -> Bool {
  @settings == other.settings
    and @standstill.unanswered == other.standstill.unanswered
    and @standstill.is_jammed == other.standstill.is_jammed
    and identical(self, Tracker {
      ..other,
      estimate: @estimate,
      spells: @spells,
      standstill: @standstill,
    })
}

pub spec fn Tracker.turn_agrees_with(self, slack: Distance) -> Bool {
  not (@reversal is some(turn) and not turn.width.has(slack))
}

// Whether the limits on a move, and on its compensation, are the same for both.
pub spec fn Tracker.has_same_bounds(self, other: Tracker) -> Bool {
  @settings == other.settings
    and @reading == other.reading
    and identical(@play, other.play)
    and @standstill.unanswered == other.standstill.unanswered
}

pub fn Tracker.room(self, direction: Direction) -> Distance { @reading.room(@settings, direction) }

// Takes a reading that no known command led to, so the drive may be anywhere in the slack.
pub fn Tracker.resync(edit self, reading: Reading) {
  if (reading.position - @reading.position).abs() > @settings.noise { _ = @spells.end(none) }
  @reading = reading
  @movement = Movement {}
  @crept = 0
  @drift = Drift {}
  @reversal = none
  @ignored = 0
  @standstill = Standstill {}
  @forget_play()
}

// Takes a command and the reading that followed it.
pub fn Tracker.record(edit self, steps: Steps, reading: Reading, portion: Portion = :whole) {
  direction = direction_of(steps)
  size = steps.abs()
  change = reading.position - @reading.position
  moved = direction.signed(change)
  noise = @settings.noise
  @drift = @drift.after(steps, change, noise) else return @resync(reading)

  // A move is measured from two readings, and an end stop at either of them spoils it.
  is_clear = not @reading.is_against_stop(@settings) and not reading.is_against_stop(@settings)
  if size > 0 {
    @reversal = none
    @ignored = 0
    @standstill.is_jammed = false
    if portion is not :later_piece { @standstill.pieces = none }
  }

  if moved > noise {
    stiffened_to = @spells.end(size)
    if moved <= size + noise and not reading.is_against_stop(@settings) {
      lost = max(size - moved, 0) - @moved_unseen(direction)
      @reversal = @reversal_after(direction, lost)
      if is_clear {
        @estimate.sticking.note_stiffening(stiffened_to)
        @learn_from_movement(direction, size, lost)
      }
    }

    @note_following(direction)
    @movement = Movement { direction, can_measure: true }
  } else {
    if size > 0 and noise > 0 and @movement.direction == direction.opposite() {
      @movement.is_in_doubt = true
    }

    has_followed = @note_creep(steps, change)
    if size > 0 and not has_followed { @note_standstill(steps, portion, moved, is_clear) }
  }

  if reading.is_against_stop(@settings) { @movement.can_measure = false }
  @reading = reading
}

// How many of the steps that seem to have gone into the slack were really movement within the
// noise. A whole move is made long enough to be seen, but a piece may end just past the slack.
fn Tracker.moved_unseen(self, direction: Direction) -> Distance {
  if @standstill.pieces is none { return 0 }
  direction.signed(@crept).clamp(0, @play.gap(direction.opposite()).least)
}

// Returns none unless a movement in this direction, after `lost` steps, turned the load around.
fn Tracker.reversal_after(self, direction: Direction, lost: Steps) -> Reversal? {
  require lost + @play.gap(direction.opposite()).least >= 0

  if @movement.has_lost_count { return none }
  behind = @play.gap(direction.opposite())
  if @movement.direction != direction.opposite() or lost + behind.most > @play.widest {
    return none
  }

  width = Span { least: lost + behind.least, most: lost + behind.most }
  Reversal { position: @reading.position, width }
}

// The load followed a move, apart from `lost` of its steps.
fn Tracker.learn_from_movement(edit self, direction: Direction, size: Distance, lost: Steps) {
  require size > 0 and lost + @play.gap(direction.opposite()).least >= 0

  @estimate.sticking.note_effective(size)

  // The slack was crossed by the lost steps, and by whatever earlier moves had opened behind them.
  behind = @play.gap(direction.opposite())
  is_reversal = @movement.can_measure and @movement.direction == direction.opposite()
  if is_reversal and lost + behind.least <= @play.widest {
    seen = Span { least: lost + behind.least, most: min(lost + behind.most, @play.widest) }
    turned_at = @reading.position - direction.signed(@moved_unseen(direction))
    @estimate.widths.note_reversal(@settings.region_of(turned_at), seen, @settings.noise)
    @estimate.sticking.note_slack(seen.least)
  }
}

// Adds up changes that are each within the noise. Returns true once they come to more, which shows
// that the load is following. A reading with no command belongs to the run before it.
fn Tracker.note_creep(edit self, steps: Steps, change: Steps) -> Bool {
  direction = direction_of(if steps == 0 { @crept } else { steps })
  so_far = max(direction.signed(@crept), 0) + direction.signed(change)
  if so_far <= @settings.noise {
    @crept = direction.signed(max(so_far, 0))
    return false
  }

  @note_following(direction)
  @movement.can_measure = false
  if @movement.direction != direction { @movement.has_lost_count = true }

  // There's no telling which of the moves worked, so any spell may have been a jam.
  @spells = Spells.new()
  true
}

// The load didn't follow a command, though the reading may have `moved` within the noise.
fn Tracker.note_standstill(
  edit self,
  steps: Steps,
  portion: Portion,
  moved: Steps,
  is_clear: Bool,
) {
  direction = direction_of(steps)
  size = steps.abs()
  command = IdleCommand {
    direction,
    size,
    is_piece: portion is not :whole,
    from: @reading,
    play: @play,
    is_known_to_stick: size <= @estimate.sticking.largest_ignored(),
    is_in_spell: @spells.current is not none,
  }

  @ignored = size
  @standstill.add(command, @sticking(), @settings)
  turned = @sticking().turned_by(size)
  cause = @standstill.cause_of(command, turned, @settings)
  if cause is not :known_sticking { @standstill.add_unanswered(command, moved, @settings) }
  match cause {
    // It didn't turn the drive, so it says nothing about the slack.
    :known_sticking => {
      if @assumed.sticking and not @play.is_taken_up(direction) { @assumed.play = true }
    }
    // The end stop may have held the drive too, at any point in the move.
    :end_stop => @play = @play.after_turning(direction, Span { least: 0, most: size })
    :jam => @note_jam(is_clear)
    :slack_or_sticking => @note_lost_motion(direction, size, turned, is_clear)
  }
}

fn Tracker.note_jam(edit self, is_clear: Bool) {
  if is_clear { @estimate.sticking.note_jam() }
  @spells.dismiss()
  @standstill = Standstill { is_jammed: true }
  @movement.has_lost_count = true
  @forget_play()
}

// A command only counts as ignored if the slack can't have swallowed it.
fn Tracker.note_lost_motion(
  edit self,
  direction: Direction,
  size: Distance,
  turned: Span,
  is_clear: Bool,
) {
  // A piece may end past the slack by as much as the readings can hide.
  hidden = if @standstill.pieces is none { 0 } else { 2 * @settings.noise }
  if size > @play.gap(direction).most + hidden {
    if is_clear { @note_ignored(size) }
  } else {
    expected = @play.expected_gap(direction, @width_here())
    if is_clear and size > expected.least { @note_doubt(size) }
    @play = @play.after_turning(direction, turned)
  }
}

fn Tracker.note_ignored(edit self, size: Distance) {
  if @estimate.sticking.has_worked(size) {
    @spells.note_ignored(size)
  } else {
    @estimate.sticking.note_ignored(size)
  }
}

fn Tracker.note_doubt(edit self, size: Distance) {
  @estimate.sticking.note_doubt(size)
  @spells.note_doubt(size)
}

// The load has followed the drive in this direction.
fn Tracker.note_following(edit self, direction: Direction) {
  @play = @play.after_following(direction)
  @assumed.play = false
  @standstill = Standstill {}
  @crept = 0
}

fn Tracker.forget_play(edit self) {
  @play = Play.unknown(@play.widest)
  @assumed.play = false
  @movement.can_measure = false
}
