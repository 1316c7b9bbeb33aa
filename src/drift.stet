// Adds up the changes of reading that no command accounts for, which may each be within the noise.
import ./units { Direction, Distance, Steps }

// How far the readings have risen, and fallen, since the last command that way.
pub data Drift { up: Distance = 0, down: Distance = 0 }

pub spec fn Drift.toward(self, direction: Direction) -> Distance {
  if direction is :up { @up } else { @down }
}

// Returns none once either is more than the noise, since something else has then moved the load.
pub fn Drift.after(self, steps: Steps, change: Steps, noise: Distance) -> Drift? {
  up = if steps > 0 { 0 } else { max(@up + change, 0) }
  down = if steps < 0 { 0 } else { max(@down - change, 0) }
  if max(up, down) > noise { return none }
  Drift { up, down }
}
