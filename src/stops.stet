// Finds an end stop that no switch reports.
//
// One push that does nothing may be a lost command, or new sticking. Neither of those would make
// later runs stop at the same place.
import ./settings { Settings }
import ./tracker { Tracker }
import ./units { Direction, Position, Steps, direction_of }

const runs_needed = 2

// The reading at which a command in this direction left the load.
pub data Halt { direction: Direction, position: Position }

// What the load has done since a request last looked, which may be several readings ago.
pub data Trail {
  lowest: Position,
  highest: Position,
  // The latest command that the load followed.
  run: Halt? = none,
  // The latest that it didn't, though neither slack, sticking nor noise could explain that.
  stall: Halt? = none,
}

pub fn Trail.new(position: Position) -> Trail { Trail { lowest: position, highest: position } }

pub fn Trail.note_reading(edit self, position: Position) {
  @lowest = min(@lowest, position)
  @highest = max(@highest, position)
}

// Takes a command and the position after it, which `before` hasn't recorded yet.
pub fn Trail.note_move(edit self, before: Tracker, steps: Steps, position: Position) {
  @note_reading(position)
  direction = direction_of(steps)
  moved = direction.signed(position - before.reading.position)
  noise = before.settings.noise
  if moved > noise {
    @run = Halt { direction, position }
  } else if moved >= -noise and should_show(before, steps) {
    @stall = Halt { direction, position }
  }
}

// Whether a steady mechanism with nothing in its way would surely be seen to follow a command.
fn should_show(tracker: Tracker, steps: Steps) -> Bool {
  direction = direction_of(steps)

  // Flicker can pass for sticking, so with noise any command the other way may have opened slack.
  is_taken_up = tracker.play.is_taken_up(direction)
    and tracker.arrived_by == direction
    and not tracker.is_side_in_doubt
    and not tracker.is_play_assumed

  is_taken_up
    and tracker.estimate.sticking.has_worked(steps.abs())
    and steps.abs() > 2 * tracker.settings.noise
}

fn Trail.has_passed(self, halt: Halt, settings: Settings) -> Bool {
  furthest = if halt.direction is :up { @highest } else { @lowest }
  halt.distance_to(furthest) > settings.noise
}

// This is negative for a position that's behind it.
fn Halt.distance_to(self, position: Position) -> Steps { @direction.signed(position - @position) }

// One request's evidence of an end stop.
pub type StopSearch {
  // Where pushes toward the target have stalled, unless the load has gone past since.
  pub readonly suspects: List<Suspect> = [],
  pub readonly is_found: Bool = false,
}

// `runs` counts those that have stopped there since the stall.
pub data Suspect { stall: Halt, runs: Int = 0 } where 0 <= runs < runs_needed

pub fn StopSearch.new() -> StopSearch { StopSearch {} }

pub fn StopSearch.note(edit self, trail: Trail, target: Position, settings: Settings) {
  claim if old @is_found { @is_found }
  claim if (old @suspects).is_empty() {
    @is_found == old @is_found and (@suspects.is_empty() or trail.stall is not none)
  }

  @suspects.retain(suspect => not trail.has_passed(suspect.stall, settings))
  if trail.run is some(run) and run.distance_to(target) > settings.tolerance {
    for edit suspect in @suspects {
      if run.direction != suspect.stall.direction { continue }
      if run.distance_to(suspect.stall.position).abs() > settings.noise { continue }
      if suspect.runs + 1 == runs_needed { @is_found = true } else { suspect.runs += 1 }
    }
  }

  stall = trail.stall else return
  is_in_way = stall.distance_to(target) > 0 and not trail.has_passed(stall, settings)
  if is_in_way and not @suspects.any(suspect => suspect.stall == stall) {
    @suspects.push(Suspect { stall })
  }
}
