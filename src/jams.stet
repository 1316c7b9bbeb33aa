// Finds a jam, from the steps that the load sits through. None of this is learned or saved.
//
// A request's moves get longer until neither slack nor sticking could swallow one. Pieces can't get
// longer, and nor can a move that fills the travel, so those are added up. If a request's own moves
// still show nothing, it probes. `Standstill.cause_of` alone says that there's a jam.
//
// There are four totals, and each starts again when the load moves:
//
//   Total                  What it adds up                      What it's for
//   Standstill.unanswered  Commands one way that may have       Makes the next move longer, in
//                          turned the drive                     search of wider slack
//   Standstill.pieces      The pieces of the latest move        Shows a jam as the whole move would
//   Standstill.strain      Commands one way that couldn't       Shows a jam though no one command
//                          have been longer                     is long enough to
//   Patience.idle_steps    One request's commands, either way   Says when that request has to probe
import ./play { Play }
import ./readings { Reading }
import ./settings { Settings }
import ./sticking { Sticking }
import ./units { Direction, Distance, Span, Steps, max_position }

// A command that the load didn't follow, and what was known when it was sent.
pub data IdleCommand {
  direction: Direction,
  size: Distance,
  is_piece: Bool,
  from: Reading,
  play: Play,
  is_known_to_stick: Bool,
  is_in_spell: Bool,
}

// Why it did nothing.
pub type Cause = known_sticking | end_stop | jam | slack_or_sticking

// `before` is the place within the slack before the first of them.
pub data IdlePieces { direction: Direction, total: Distance, before: Play }

// A command of any length that goes the other way starts this again.
pub data Strain { direction: Direction = :down, total: Size = 0 }

// What the load has sat through since it last moved, whoever sent it.
pub data Standstill {
  unanswered: Steps = 0,
  pieces: IdlePieces? = none,
  strain: Strain = Strain {},
  // The longest totals of pieces that, as one command, would have left doubt of sticking, and would
  // have counted as ignored.
  doubted: Distance = 0,
  ignored: Distance = 0,
  // Whether the latest command showed a jam, which starts the totals again too.
  is_jammed: Bool = false,
}

// Adds a command to the two totals that can show a jam.
pub fn Standstill.add(edit self, command: IdleCommand, sticking: Sticking, settings: Settings) {
  IdleCommand { direction, size, .. } = command
  so_far = if @strain.direction == direction { min(@strain.total, 2 * max_position) } else { 0 }
  added = if command.is_full_length(settings) { size } else { 0 }
  @strain = Strain { direction, total: so_far + added }
  if not command.is_piece { return }

  if not settings.is_full_share(size) {
    @pieces = none  // A scrap ends the count, since it may just have stuck.
  } else if edit @pieces is some(pieces) and pieces.direction == direction {
    pieces.total = min(pieces.total + size, 2 * max_position)
    if not sticking.is_known_to_work(pieces.total) { @doubted = max(@doubted, pieces.total) }
    is_past_slack = pieces.total > pieces.before.gap(direction).most
    if is_past_slack or command.is_known_to_stick { @ignored = max(@ignored, pieces.total) }
  } else {
    @pieces = IdlePieces { direction, total: size, before: command.play }
  }
}

// Whether no longer command could have been given, so that the load is stuck if this one sticks.
// The longest stays a step off the limit, and flicker can change which limit is the further.
fn IdleCommand.is_full_length(self, settings: Settings) -> Bool {
  is_full_piece = @is_piece and settings.is_full_share(@size)
  most_room = max(@from.room(settings, :up), @from.room(settings, :down))
  longest = most_room - 1 - 2 * settings.noise
  @from.room(settings, @direction) > 0 and (is_full_piece or @size >= longest)
}

// Judges the command that was added last, which `turned` the drive that far unless it's jammed.
pub fn Standstill.cause_of(self, command: IdleCommand, turned: Span, settings: Settings) -> Cause {
  IdleCommand { direction, size, play, .. } = command
  total_shows_jam = @strain_shows_jam(settings) or @pieces_show_jam(command.is_in_spell)
  if command.is_known_to_stick and not total_shows_jam { return :known_sticking }
  if command.from.room(settings, direction) == 0 { return :end_stop }

  crossed = play.gap(direction.opposite()).least + turned.least
  if max(size, crossed) > play.widest or total_shows_jam { :jam } else { :slack_or_sticking }
}

// It has to pass the travel too, or a few moves in pieces would make a jam of an end stop.
fn Standstill.strain_shows_jam(self, settings: Settings) -> Bool {
  @strain.total > max(settings.lost_motion_limit(), settings.travel())
}

// The slack that was crossed earlier doesn't count during a spell, since a move that seemed to be
// ignored may have crossed back, and moved the load by less than the noise.
fn Standstill.pieces_show_jam(self, is_in_spell: Bool) -> Bool {
  IdlePieces { direction, total, before } = @pieces else return false
  crossed = if is_in_spell { 0 } else { before.gap(direction.opposite()).least }
  crossed + total > before.widest
}

// Adds a command that may have turned the drive. If the reading `moved` its way, within the noise,
// that may be real, and then those steps didn't go into the slack.
pub fn Standstill.add_unanswered(
  edit self,
  command: IdleCommand,
  moved: Steps,
  settings: Settings,
) {
  so_far = max(command.direction.signed(@unanswered), 0)
  total = (so_far + command.size - moved).clamp(0, settings.travel())
  @unanswered = command.direction.signed(total)
}

// Drops the totals that suggest sticking or a jam. One that has been shown still stands.
pub fn Standstill.forget_sticking(edit self) {
  self = Standstill { unanswered: @unanswered, is_jammed: @is_jammed }
}

// What the sticking would be taken for, had each move's pieces been one command.
pub fn Standstill.at_worst(self, sticking: Sticking) -> Sticking {
  if @ignored > 0 { sticking.stiffened(@ignored, @doubted) } else { sticking.doubting(@doubted) }
}

// Moves toward a target may go back and forth, or stay short for want of room, and so never show a
// jam. A probe keeps going the way that has most room, even if flicker puts that in doubt.
pub fn Standstill.way_to_probe(self, reading: Reading, settings: Settings) -> Direction {
  latest = @strain.direction
  ahead = reading.room(settings, latest) + 2 * settings.noise
  if ahead >= reading.room(settings, latest.opposite()) { latest } else { latest.opposite() }
}

// Moves that keep getting longer soon add up to the travel. This is for short ones that don't.
const idle_attempts_allowed = 20

// How many of a request's steps, and of its attempts, the load has sat through since it moved.
pub data Patience { idle_steps: Size = 0, idle_attempts: Size = 0 }

// Whether it's time to stop heading for the target, and probe whether the load can move at all.
pub fn Patience.has_run_out(self, settings: Settings) -> Bool {
  @idle_steps > settings.travel() or @idle_attempts >= idle_attempts_allowed
}

// Takes the length of the request's latest command if the load `ignored` it, or else 0.
pub fn Patience.note_command(edit self, ignored: Distance, settings: Settings) {
  if ignored == 0 {
    self = Patience {}
  } else if not @has_run_out(settings) {
    @idle_steps += ignored
  }
}

// Takes the same again, if that command ended an attempt.
pub fn Patience.note_attempt(edit self, ignored: Distance, settings: Settings) {
  if ignored > 0 and not @has_run_out(settings) { @idle_attempts += 1 }
}
