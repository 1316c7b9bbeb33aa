// The line that takes a rig's commands to its actuator, and brings the readings back.
import backlash { FakeActuator, Reading }
import random

// Only the first says when a switch is pressed. The last reads too high by anything up to the
// noise.
pub type Sensor = with_switches | exact | flickering(random.Rng)

// A command, and the readings before and after it.
pub data Sent {
  steps: Int,
  from: Int,
  to: Int,
  // The slack that was really open in its direction.
  gap: Int,
  // The load had been seen to move this way, and no command had gone the other way since.
  was_taken_up: Bool,
}

pub data Wire {
  sensor: Sensor,
  // How many of the next commands will turn nothing.
  to_lose: Int = 0,
  // What has been sent since the rig last began a request.
  log: List<Sent> = [],
  // The sign of the commands for which the slack is surely taken up, or 0.
  pushing: Int = 0,
}

// A reading with no flicker.
pub fn Wire.read(self, actuator: FakeActuator) -> Reading {
  if @sensor is :with_switches { actuator.read() } else { Reading { position: actuator.position } }
}

// Sends a command from where the load was last read to be, and returns the reading after it.
pub fn Wire.send(
  edit self,
  edit actuator: FakeActuator,
  steps: Int,
  from: Int,
  noise: Int,
) -> Reading {
  gap = actuator.gap(if steps > 0 { :up } else { :down })
  if steps != 0 and @to_lose > 0 { @to_lose -= 1 } else { _ = actuator.move(steps) }
  var reading = @read(actuator)
  if edit @sensor is :flickering(rng) { reading.position += rng.below(noise + 1) }

  @log.push(Sent { steps, from, to: reading.position, gap, was_taken_up: steps * @pushing > 0 })
  if steps * @pushing < 0 { @pushing = 0 }
  if (reading.position - from).abs() > noise { @pushing = steps.sign() }
  reading
}
