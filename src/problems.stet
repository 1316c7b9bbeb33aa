// Why a request or a plan fails, and the grounds for that which need no move to be sent.
import ./settings { Approach, Settings }
import ./tracker { Tracker }
import ./units { Position, direction_of }

pub type Problem = outside_limits | no_room | end_stop | jammed | out_of_corrections | reading_due

Problem is Shown {
  fn text(self) -> Text {
    match self {
      :outside_limits => "the target is outside the travel limits"
      :no_room => "there's no room to approach the target inside the travel limits"
      :end_stop => "an end stop is in the way of the target"
      :jammed => "the mechanism is jammed, or its slack or sticking is more than max_lost_motion"
      :out_of_corrections => "the target was still missed after max_corrections corrections"
      :reading_due => "the last move hasn't been reported, by record or resync"
    }
  }
}

// Why the settings alone rule out a target, if they do.
pub fn refusal(settings: Settings, target: Position, approach: Approach) -> Problem? {
  if not (settings.low <= target <= settings.high) { return :outside_limits }
  if is_in_reach(settings, target, approach) { none } else { :no_room }
}

pub fn is_in_reach(settings: Settings, target: Position, approach: Approach) -> Bool {
  // A run from a limit has to be long enough to tell from noise.
  run = settings.noise + 1
  lowest = settings.low + settings.noise + if approach is :from_below { run } else { 0 }
  highest = settings.high - settings.noise - if approach is :from_above { run } else { 0 }
  target + settings.tolerance >= lowest and target - settings.tolerance <= highest
}

// Whether the target is behind a pressed switch.
pub fn is_blocked(tracker: Tracker, target: Position) -> Bool {
  offset = target - tracker.reading.position
  offset.abs() > tracker.settings.tolerance and tracker.reading.end_stop == direction_of(offset)
}
