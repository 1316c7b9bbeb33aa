// What generated tests draw their mechanisms, settings and targets from.
import backlash { FakeActuator, Length }
import random

pub type Slack = Int where 0 <= it <= 60
pub type Noise = Int where 0 <= it <= 4
pub type LoudNoise = Int where 0 <= it <= 8
pub type SmallestMove = Int where 1 <= it <= 20
pub type StiffSmallestMove = Int where 1 <= it <= 30
pub type Overshoot = Int where 0 <= it <= 100
pub type Command = Int where -1200 <= it <= 1200

// A target that's as likely to be a few steps away as to be across the travel.
pub fn next_target(edit rng: random.Rng, actuator: FakeActuator) -> Int {
  reach = [10, 100, actuator.high - actuator.low][rng.below(3)]
  (actuator.position - reach + rng.below(2 * reach + 1)).clamp(actuator.low, actuator.high)
}

// A longest command that's often as low as README.md allows.
pub fn drivable(smallest_move: Int, noise: Int, seed: u32) -> Int {
  var rng = random.new(seed)
  max(2 * smallest_move - 1, 4 * noise + 1) + rng.below([1, 10, 200][rng.below(3)])
}

// Runs the test without a longest command, and then with one.
pub fn none_and_drivable(smallest_move: Int, noise: Int, seed: u32) -> Length? {
  if each(false, true) { drivable(smallest_move, noise, seed) } else { none }
}
