// What the user says about the mechanism, and about how to drive it.
import ./units { Direction, Distance, Length, Position, max_position }

// The upper limit keeps the table of regions small.
pub type RegionCount = Int where 1 <= it <= 1000

// The side that a target is reached from.
pub type Approach = either | from_below | from_above

// The direction that the load has to be going in as it lands, if it matters.
pub table Approach.direction(self) -> Direction? {
  :either     => none
  :from_below => :up
  :from_above => :down
}

pub data Settings {
  // The travel limits, as readings. A reading at or past one is against an end stop.
  low: Position,
  high: Position,
  approach: Approach = :either,
  // The least distance from the target at which an overshoot turns back, if the limits allow it.
  overshoot: Distance = 2,
  // A request has landed once it's within this many steps of its target.
  tolerance: Distance = 0,
  // The most that two readings differ by while the mechanism is still. Moves stay this far
  // inside the limits, and a reading this near one is against an end stop. The tolerance should be
  // at least this.
  noise: Distance = 0,
  // How many more attempts a request may make after its first one misses.
  max_corrections: Size = 10,
  // The travel is split into this many equal regions, each with its own estimate of the slack.
  regions: RegionCount = 8,
  // A generous ceiling on the slack's width and on sticking. A mechanism that sits still for more
  // steps than this, plus twice the noise, is jammed. The default is a quarter of the travel.
  max_lost_motion: Distance? = none,
  // The most steps that the driver accepts in one command. A longer move goes out in pieces.
  longest_command: Length? = none,
} where low < high

pub fn Settings.travel(self) -> Distance { @high - @low }

pub fn Settings.lost_motion_allowed(self) -> Distance {
  @max_lost_motion else @travel().ceil_div(4)
}

// The most steps that can seem to be lost without a jam. A change within the noise isn't taken for
// movement, and the readings may understate it by as much again.
pub fn Settings.lost_motion_limit(self) -> Distance {
  min(@lost_motion_allowed() + 2 * @noise, 2 * max_position)
}

// Whether a piece is as long as any that's planned, and not a scrap that a reading has left.
pub fn Settings.is_full_share(self, size: Int) -> Bool {
  @longest_command is some(longest) and size >= longest.ceil_div(2)
}

// This is rounded down.
pub fn Settings.middle_of(self, region: Size) -> Position {
  require region < @regions

  @low + (2 * region + 1) * @travel() / (2 * @regions)
}

// A position that's outside the limits belongs to the nearest region.
pub fn Settings.region_of(self, position: Int) -> Size {
  claim result < @regions

  min((position.clamp(@low, @high) - @low) * @regions / @travel(), @regions - 1)
}
