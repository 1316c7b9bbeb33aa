// Finds an end stop that no switch reports.
//
// One push that does nothing may be a lost command, or new sticking. Neither of those would make
// later runs stop at the same place. Slack that has widened would, so that has to be ruled out too.
import ./losses { Command, Losses }
import ./settings { Settings }
import ./tracker { Tracker }
import ./units { Direction, Distance, Position, Steps, direction_of }

const runs_needed = 2

// The reading at which a command in this direction left the load.
pub data Halt { direction: Direction, position: Position }

// What the load has done since a request last looked, which may be several readings ago.
pub data Trail {
  lowest: Position,
  highest: Position,
  // The latest command that the load followed.
  run: Halt? = none,
  // The latest that it didn't, though neither slack, sticking nor noise could explain that.
  stall: Halt? = none,
  // The latest command of all, and whether anything else may have turned the drive before it.
  command: Command? = none,
  is_broken: Bool = false,
}

pub fn Trail.new(position: Position) -> Trail { Trail { lowest: position, highest: position } }

pub fn Trail.note_resync(edit self, position: Position) {
  @note_reading(position)
  @command = none
  @is_broken = true
}

fn Trail.note_reading(edit self, position: Position) {
  @lowest = min(@lowest, position)
  @highest = max(@highest, position)
}

// Takes a command and the position after it, which `before` hasn't recorded yet.
pub fn Trail.note_move(edit self, before: Tracker, steps: Steps, position: Position) {
  @note_reading(position)
  if steps != 0 {
    if @command is not none { @is_broken = true }
    @command = Command { steps, from: before.reading.position, to: position }
  }

  direction = direction_of(steps)
  moved = direction.signed(position - before.reading.position)
  noise = before.settings.noise
  if moved > noise {
    @run = Halt { direction, position }
  } else if moved >= -noise and should_show(before, steps) {
    @stall = Halt { direction, position }
  }
}

// Whether a steady mechanism with nothing in its way would surely be seen to follow a command.
fn should_show(tracker: Tracker, steps: Steps) -> Bool {
  direction = direction_of(steps)

  // Flicker can pass for sticking, so with noise any command the other way may have opened slack.
  is_taken_up = tracker.play.is_taken_up(direction)
    and tracker.movement.direction == direction
    and not tracker.movement.is_in_doubt
    and not tracker.assumed.play

  is_taken_up
    and tracker.estimate.sticking.has_worked(steps.abs())
    and steps.abs() > 2 * tracker.settings.noise
}

fn Trail.has_passed(self, halt: Halt, settings: Settings) -> Bool {
  furthest = if halt.direction is :up { @highest } else { @lowest }
  halt.distance_to(furthest) > settings.noise
}

// This is negative for a position that's behind it.
fn Halt.distance_to(self, position: Position) -> Steps { @direction.signed(position - @position) }

fn Halt.is_like(self, other: Halt, noise: Distance) -> Bool {
  @direction == other.direction and @distance_to(other.position).abs() <= noise
}

// One request's evidence of an end stop.
pub type StopSearch {
  // Where pushes toward the target have stalled, unless the load has gone past since.
  pub readonly suspects: List<Suspect> = [],
  pub readonly is_found: Bool = false,
  // This starts afresh at a stall, since the mechanism may have changed just before it.
  pub readonly losses: Losses = Losses.new(),
}

pub data Suspect {
  stall: Halt,
  // How many runs have stopped there since.
  runs: Int = 0,
  is_slack_ruled_out: Bool = false,
} where 0 <= runs <= runs_needed

pub fn StopSearch.new() -> StopSearch { StopSearch {} }

pub spec fn StopSearch.blames_nothing(self) -> Bool {
  not @is_found and every suspect in @suspects { not suspect.is_slack_ruled_out }
}

pub fn StopSearch.note(edit self, trail: Trail, target: Position, settings: Settings) {
  claim if old @is_found { @is_found }
  claim if (old @suspects).is_empty() {
    @is_found == old @is_found and (@suspects.is_empty() or trail.stall is not none)
  }

  @suspects.retain(suspect => not trail.has_passed(suspect.stall, settings))
  if @suspects.is_empty() or trail.is_broken { @losses = Losses.new() }
  if not @suspects.is_empty() { @weigh(trail, target, settings) }

  stall = trail.stall else return
  is_in_way = stall.distance_to(target) > 0 and not trail.has_passed(stall, settings)
  if is_in_way and not @suspects.any(suspect => suspect.stall == stall) {
    @suspects.push(Suspect { stall })
  }
}

// Adds what the trail shows to the evidence against each suspect.
fn StopSearch.weigh(edit self, trail: Trail, target: Position, settings: Settings) {
  var unexplained: Halt? = none
  if trail.command is some(command) and @losses.note(command, settings) {
    unexplained = Halt { direction: direction_of(command.steps), position: command.to }
  }

  for edit suspect in @suspects {
    if trail.run is some(run) and run.is_like(suspect.stall, settings.noise) {
      is_short = run.distance_to(target) > settings.tolerance
      if is_short and suspect.runs < runs_needed { suspect.runs += 1 }
    }

    if unexplained is some(halt) and halt.is_like(suspect.stall, settings.noise) {
      suspect.is_slack_ruled_out = true
    }

    if suspect.runs == runs_needed and suspect.is_slack_ruled_out { @is_found = true }
  }
}
