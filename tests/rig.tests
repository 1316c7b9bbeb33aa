// A compensator that's wired to a simulated actuator.
import backlash { Approach, Compensator, Direction, FakeActuator, Length, Settings, Span }
import random

pub type Slack = Int where 0 <= it <= 60

pub data Rig { compensator: Compensator, actuator: FakeActuator }

pub fn Rig.new(
  take actuator: FakeActuator,
  settings: Settings = Settings { low: 0, high: 1000 },
) -> Rig {
  Rig { compensator: Compensator.new(settings, actuator.read()), actuator }
}

// Sends commands of the user's own.
pub fn Rig.jog(edit self, commands: [Int]) {
  for steps in commands { @compensator.record(steps, @actuator.move(steps)) }
}

// Carries out a request, and returns the commands that were sent.
pub fn Rig.go(edit self, target: Int, approach: Approach? = none) -> List<Int> {
  var sent = List<Int>()
  edit actuator = @actuator
  _ = @compensator.move_to(target, steps => {
    sent.push(steps)
    actuator.move(steps)
  }, approach)

  sent
}

// A target that's as likely to be a few steps away as to be across the travel.
pub fn next_target(edit rng: random.Rng, actuator: FakeActuator) -> Int {
  reach = [10, 100, actuator.high - actuator.low][rng.below(3)]
  (actuator.position - reach + rng.below(2 * reach + 1)).clamp(actuator.low, actuator.high)
}

// A longest command that's often as low as README.md allows.
pub fn drivable(smallest_move: Int, noise: Int, seed: u32) -> Int {
  var rng = random.new(seed)
  max(2 * smallest_move - 1, 4 * noise + 1) + rng.below([1, 10, 200][rng.below(3)])
}

// Runs the test without a longest command, and then with one.
pub fn none_and_drivable(smallest_move: Int, noise: Int, seed: u32) -> Length? {
  if each(false, true) { drivable(smallest_move, noise, seed) } else { none }
}

// A mechanism with its own slack in each quarter of the travel, all of which has been learned.
pub fn Rig.learned(slacks: [Slack; 4], smallest_move: Int, settings: Settings) -> Rig {
  var rig = Rig.new(
    FakeActuator { slacks: slacks.map(slack => Int(slack)), smallest_move, position: 20 },
    Settings { ..settings, regions: 4 },
  )

  for quarter in 0..4 {
    rig.jog([250 * quarter + 200 - rig.actuator.position, -100, 100])
  }

  shortest = max(smallest_move, settings.noise + 1)
  rig.jog([shortest - 1, shortest])
  expect rig.has_learned()
  rig
}

// What rule 6 in NOTES.md means by that.
pub fn Rig.has_learned(self) -> Bool {
  threshold = @compensator.threshold()
  @knows_slack() and threshold.smallest_effective == threshold.largest_ignored + 1
}

// Whether it has the slack's width right all along the travel, and the place within it.
pub fn Rig.knows_slack(self) -> Bool {
  FakeActuator { low, high, .. } = @actuator
  positions = List.filled_by(17, i => low + i * (high - low) / 16)
  positions.all(
    position => @compensator.slack_at(position) == FakeActuator { ..@actuator, position }.slack()
  )
    and Direction.all.all(direction => {
      gap = @actuator.gap(direction)
      @compensator.slack_ahead(direction) == Span { least: gap, most: gap }
    })
}

// Whether any command could land on the target from the chosen side, starting inside the margins.
pub fn Rig.can_land_on(self, target: Int) -> Bool {
  Settings { low, high, approach, noise, tolerance, .. } = @compensator.settings()
  if approach is :either { return true }
  limit = if approach is :from_below { low } else { high }
  run = (target - limit).abs() + tolerance - noise
  run > noise
    and run + FakeActuator { ..@actuator, position: limit }.slack() >= @actuator.smallest_move
}
