// A compensator that's wired to a simulated actuator.
import backlash {
  Approach, Compensator, Direction, Distance, FakeActuator, Length, Move, Reading, Request,
  Settings, Span, Threshold,
}
import random
import ./draws { Slack }
import ./wire { Wire }

pub const usual = Settings { low: 0, high: 1000 }
pub const patient = Settings { ..usual, max_corrections: 40 }

pub data Rig { compensator: Compensator, wire: Wire, actuator: FakeActuator }

// A cold start. The readings are exact, and say when an end stop's switch is pressed.
pub fn Rig.new(take actuator: FakeActuator, settings: Settings = usual) -> Rig {
  wire = Wire { sensor: :with_switches }
  Rig { compensator: Compensator.new(settings, wire.read(actuator)), wire, actuator }
}

// A cold start with no switches. The readings flicker by all of the noise in the settings.
pub fn Rig.switchless(
  take actuator: FakeActuator,
  settings: Settings = usual,
  seed: u32 = 0,
) -> Rig {
  wire = Wire { sensor: :flickering(random.new(seed)) }
  Rig { compensator: Compensator.new(settings, wire.read(actuator)), wire, actuator }
}

// Requests have taught it a slack of 20 and no sticking, and brought it up to 550. It's switchless.
pub fn Rig.trained(settings: Settings = usual) -> Rig {
  var rig = Rig.switchless(FakeActuator { slacks: [20], position: 500 }, settings)
  for target in [600, 400, 600, 400, 549, 550] { _ = rig.go(target) }
  expect rig.has_true_estimates()
  rig
}

// The user's own commands have taught it the same, whatever the settings, and brought it up to 550.
pub fn Rig.jogged(settings: Settings = usual, has_switches: Bool = true) -> Rig {
  actuator = FakeActuator { slacks: [20], position: 500 }
  var rig = if has_switches {
    Rig.new(actuator, settings)
  } else {
    Rig.switchless(actuator, settings)
  }

  rig.jog([100, -220, 169, 1])
  expect rig.actuator.position == 550 and rig.has_true_estimates()
  rig
}

// A mechanism with its own slack in each quarter of the travel, all of which has been learned.
pub fn Rig.learned(slacks: [Slack; 4], smallest_move: Int, settings: Settings) -> Rig {
  var rig = Rig.new(
    FakeActuator { slacks: slacks.map(slack => Int(slack)), smallest_move, position: 20 },
    Settings { ..settings, regions: 4 },
  )

  for quarter in 0..4 {
    rig.jog([250 * quarter + 200 - rig.actuator.position, -100, 100])
  }

  shortest = max(smallest_move, settings.noise + 1)
  rig.jog([shortest - 1, shortest])
  expect rig.has_learned()
  rig
}

// A switchless mechanism with one width of slack, which has been learned, as has its smallest move.
pub fn Rig.with_slack(slack: Int, smallest_move: Int, settings: Settings) -> Rig {
  var rig = Rig.switchless(FakeActuator { slacks: [slack], smallest_move, position: 500 }, settings)
  rig.jog([100, -200, 100, smallest_move - 1, smallest_move])
  rig
}

// A switchless mechanism that doesn't stick yet. The last command teaches it that the shortest move
// that can be seen works.
pub fn Rig.before_wear(slack: Slack, settings: Settings, seed: u32) -> Rig {
  var rig = Rig.switchless(FakeActuator { slacks: [slack], position: 500 }, settings, seed)
  rig.jog([300, -600, 350, 2 * settings.noise + 1])
  rig
}

// Sends commands, and records each of them.
pub fn Rig.jog(edit self, commands: [Int]) {
  noise = @compensator.settings().noise
  for steps in commands {
    @compensator.record(steps, @wire.send(edit @actuator, steps, @compensator.position(), noise))
  }
}

// Carries out a request by `move_to`, and returns how many corrections it took.
pub fn Rig.land(edit self, target: Int, approach: Approach? = none) -> Int {
  noise = @compensator.settings().noise
  var reading = Reading { position: @compensator.position() }
  edit wire = @wire
  edit actuator = @actuator
  wire.log.clear()
  request = @compensator.move_to(target, steps => {
    reading = wire.send(edit actuator, steps, reading.position, noise)
    reading
  }, approach)

  request.corrections
}

// Carries out a request, and returns the commands that were sent.
pub fn Rig.go(edit self, target: Int, approach: Approach? = none) -> List<Int> {
  _ = @land(target, approach)
  @wire.log.map(sent => sent.steps)
}

// Carries out a request by `next_move`, and returns its moves. It has to land with no correction.
pub fn Rig.moves_to(edit self, target: Int, approach: Approach? = none) -> List<Move> {
  @wire.log.clear()
  var request = @compensator.request(target, approach), moves = List<Move>()
  while @compensator.next_move(edit request) is some(move) {
    @jog([move.steps])
    moves.push(move)
  }

  expect (@actuator.position - target).abs() <= @compensator.settings().tolerance
  expect request.corrections == 0
  moves
}

// Sends a request's next move. Returns false if it has landed instead.
pub fn Rig.advance(edit self, edit request: Request) -> Bool {
  move = @compensator.next_move(edit request) else return false
  @jog([move.steps])
  true
}

pub fn Rig.finish(edit self, edit request: Request) {
  while @advance(edit request) {}
}

// Replaces the compensator with one that's restored from its save, and from a fresh reading.
pub fn Rig.restart(edit self, settings: Settings? = none, is_untouched: Bool = false) {
  @compensator = Compensator.restore(
    settings else @compensator.settings(),
    @wire.read(@actuator),
    @compensator.save(),
    is_untouched,
  )
}

// What the user can see of what has been learned.
pub data Estimates { slacks: List<Int?>, threshold: Threshold }

pub fn Rig.estimates(self) -> Estimates {
  Estimates {
    slacks: List<Int?>.filled_by(21, i => @compensator.slack_at(i * 50)),
    threshold: @compensator.threshold(),
  }
}

// Whether it has those of a mechanism with a slack of 20 and no sticking.
pub fn Rig.has_true_estimates(self) -> Bool { @has_slack(20) and @has_bounds(0, 1) }

// Whether this is the estimate everywhere.
pub fn Rig.has_slack(self, width: Int?) -> Bool { @estimates().slacks.all(slack => slack == width) }

pub fn Rig.has_bounds(self, largest_ignored: Distance, smallest_effective: Distance?) -> Bool {
  @compensator.threshold() == Threshold { largest_ignored, smallest_effective }
}

// What rule 6 in NOTES.md means by "learned".
pub fn Rig.has_learned(self) -> Bool {
  threshold = @compensator.threshold()
  @knows_slack() and threshold.smallest_effective == threshold.largest_ignored + 1
}

// Whether it has the slack's width right all along the travel, and the place within it.
pub fn Rig.knows_slack(self) -> Bool {
  FakeActuator { low, high, .. } = @actuator
  positions = List.filled_by(17, i => low + i * (high - low) / 16)
  positions.all(
    position => @compensator.slack_at(position) == FakeActuator { ..@actuator, position }.slack()
  )
    and Direction.all.all(direction => {
      gap = @actuator.gap(direction)
      @compensator.slack_ahead(direction) == Span { least: gap, most: gap }
    })
}

// Whether any command could land on the target from the chosen side, starting inside the margins.
pub fn Rig.can_land_on(self, target: Int) -> Bool {
  Settings { low, high, approach, noise, tolerance, .. } = @compensator.settings()
  if approach is :either { return true }
  limit = if approach is :from_below { low } else { high }
  run = (target - limit).abs() + tolerance - noise
  run > noise
    and run + FakeActuator { ..@actuator, position: limit }.slack() >= @actuator.smallest_move
}
