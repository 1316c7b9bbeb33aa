// Learns the slack and sticking in an actuator from commanded and observed movement, and shapes
// later commands so that it lands where it was asked.
//
// A command is a signed number of whole steps, and a reading is a position in the same unit. The
// package does no input or output: its user sends each command, and reports the reading after it.

pub module

import ./src/settings
import ./src/tracker { Tracker }
import ./src/units

pub type RegionCount = settings.RegionCount

pub type Position = units.Position
pub type Distance = units.Distance
pub type Steps = units.Steps
pub type Direction = units.Direction
pub type Span = units.Span
pub type Settings = settings.Settings
pub type Reading = tracker.Reading

// The smallest move that has any effect is more than the first of these, and at most the second.
pub data Threshold { largest_ignored: Distance, smallest_effective: Distance? }

pub type Compensator { tracker: Tracker }

// Starts from where the mechanism is now, with nothing learned.
pub fn Compensator.new(settings: Settings, reading: Reading) -> Compensator {
  Compensator { tracker: Tracker.new(settings, reading) }
}

// Reports a command that was sent, and the reading once the mechanism had settled. Every command
// has to be reported, including those that didn't come from this package.
pub fn Compensator.record(edit self, steps: Steps, reading: Reading) {
  @tracker.record(steps, reading)
}

// Reports a reading after something unknown happened, such as a turn by hand or a command that may
// not have arrived. What has been learned is kept, but not the place within the slack.
pub fn Compensator.resync(edit self, reading: Reading) { @tracker.resync(reading) }

pub fn Compensator.position(self) -> Position { @tracker.reading.position }

// The estimated width of the slack at a position, or none before the first reversal.
pub fn Compensator.slack_at(self, position: Position) -> Distance? { @tracker.slack_at(position) }

// Where the mechanism may be within its slack: how many steps it should swallow in this direction
// before it moves. Until a width is known, the upper bound comes from `max_lost_motion`.
pub fn Compensator.slack_ahead(self, direction: Direction) -> Span {
  width = @slack_at(@position()) else return @tracker.play.gap(direction)
  @tracker.play.expected_gap(direction, width)
}

pub fn Compensator.threshold(self) -> Threshold {
  sticking = @tracker.estimate.sticking
  Threshold {
    largest_ignored: sticking.largest_ignored(),
    smallest_effective: sticking.smallest_effective,
  }
}
