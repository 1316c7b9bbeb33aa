// Positions, distances and directions, all in whole steps.

// This leaves room in an Int to add up several distances, or to multiply one by a count of regions.
pub const max_position = 1_000_000_000_000_000

pub type Position = Int where -max_position <= it <= max_position
pub type Distance = Int where 0 <= it <= 2 * max_position

// A command. Positive steps go up, which is toward higher readings.
pub type Steps = Int where -2 * max_position <= it <= 2 * max_position

// The length of a command that isn't empty.
pub type Length = Int where 1 <= it <= 2 * max_position

pub type Direction = up | down

pub fn Direction.opposite(self) -> Direction {
  match self {
    :up => :down
    :down => :up
  }
}

pub fn direction_of(steps: Steps) -> Direction {
  if steps < 0 { :down } else { :up }
}

// Turns a length in this direction into a change of position, or the other way around.
pub fn Direction.signed(self, steps: Steps) -> Steps {
  match self {
    :up => steps
    :down => -steps
  }
}

// A distance that's only known to lie between two bounds, both included.
pub data Span { least: Distance, most: Distance } where least <= most

pub fn Span.has(self, distance: Int) -> Bool { @least <= distance <= @most }

pub fn Span.including(self, distance: Distance) -> Span {
  Span { least: min(@least, distance), most: max(@most, distance) }
}
