// Where a request has found the switches. Its corrections take them for the limits, since a turn
// that ends against one measures nothing, and so would be repeated.
import ./readings { Reading }
import ./settings { Approach, Settings }
import ./units { Position }

// The latest reading at which each was pressed.
pub data Switches { low: Position? = none, high: Position? = none }

pub fn Switches.note(edit self, reading: Reading) {
  if reading.end_stop == :down { @low = reading.position }
  if reading.end_stop == :up { @high = reading.position }
}

// Brings the limits in to the switches. Returns none if that changes nothing, or leaves no travel
// between the noise margins.
pub fn Switches.narrow(self, settings: Settings, approach: Approach) -> Settings? {
  // A run may need all the room behind it, so the noise margin there is put beyond the switch.
  below = if approach is :from_below { settings.noise } else { 0 }
  above = if approach is :from_above { settings.noise } else { 0 }
  low = max((@low else settings.low) - below, settings.low)
  high = min((@high else settings.high) + above, settings.high)
  if not (2 * settings.noise < high - low < settings.travel()) { return none }
  Settings { ..settings, low, high }
}
