// A compensator that's wired to a simulated actuator.
import backlash { Approach, Compensator, FakeActuator, Settings }
import random

pub data Rig { compensator: Compensator, actuator: FakeActuator }

pub fn Rig.new(
  take actuator: FakeActuator,
  settings: Settings = Settings { low: 0, high: 1000 },
) -> Rig {
  Rig { compensator: Compensator.new(settings, actuator.read()), actuator }
}

// Sends commands of the user's own.
pub fn Rig.jog(edit self, commands: [Int]) {
  for steps in commands { @compensator.record(steps, @actuator.move(steps)) }
}

// Carries out a request, and returns the commands that were sent.
pub fn Rig.go(edit self, target: Int, approach: Approach? = none) -> List<Int> {
  var sent = List<Int>()
  edit actuator = @actuator
  _ = @compensator.move_to(target, steps => {
    sent.push(steps)
    actuator.move(steps)
  }, approach)

  sent
}

// A target that's as likely to be a few steps away as to be across the travel.
pub fn next_target(edit rng: random.Rng, actuator: FakeActuator) -> Int {
  reach = [10, 100, actuator.high - actuator.low][rng.below(3)]
  (actuator.position - reach + rng.below(2 * reach + 1)).clamp(actuator.low, actuator.high)
}
