// Where the load was seen to be, and how much room that leaves it.
import ./settings { Settings }
import ./units { Direction, Distance, Position }

pub data Reading {
  position: Position,
  // The end of the travel whose switch is pressed, for a mechanism that can tell. A position at or
  // past a travel limit is against an end stop whatever this says.
  end_stop: Direction? = none,
}

// How far the load can go in a direction without passing a limit, even if this reading is off by
// all of the noise.
pub fn Reading.room(self, settings: Settings, direction: Direction) -> Distance {
  if @end_stop == direction { return 0 }
  match direction {
    :up => max(settings.high - @position - settings.noise, 0)
    :down => max(@position - settings.low - settings.noise, 0)
  }
}

pub fn Reading.is_against_stop(self, settings: Settings) -> Bool {
  @room(settings, :up) == 0 or @room(settings, :down) == 0
}
