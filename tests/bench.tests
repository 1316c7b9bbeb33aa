// A compensator that's wired to an actuator with no switches, by a line that can lose commands.
import backlash {
  Approach, Compensator, Distance, FakeActuator, Reading, Request, Settings, Threshold,
}
import random

// A command, and the readings before and after it.
pub data Sent {
  steps: Int,
  from: Int,
  to: Int,
  // The load had been seen to move this way, and no command had gone the other way since.
  was_taken_up: Bool,
  // `threshold()` had said, at some time, that a move this short works.
  had_worked: Bool,
}

// What the user can see of the estimate.
pub data Learned { slacks: List<Int?>, threshold: Threshold }

pub data Bench {
  compensator: Compensator,
  actuator: FakeActuator,
  // The readings flicker by all of the noise in the settings.
  flicker: random.Rng,
  does_flicker: Bool = true,
  // How many of the next commands will turn nothing.
  to_lose: Int = 0,
  // What has been sent since the latest request began.
  log: List<Sent> = [],
  // The sign of the commands for which the slack is surely taken up, or 0.
  pushing: Int = 0,
  shortest_worked: Int = Int.max_value(),
}

pub fn Bench.new(
  take actuator: FakeActuator,
  settings: Settings = Settings { low: 0, high: 1000 },
  seed: u32 = 0,
) -> Bench {
  compensator = Compensator.new(settings, Reading { position: actuator.position })
  Bench { compensator, actuator, flicker: random.new(seed) }
}

// It has learned a slack of 20 and no sticking, and has come up to 550.
pub fn Bench.trained(settings: Settings = Settings { low: 0, high: 1000 }) -> Bench {
  var bench = Bench.new(FakeActuator { slacks: [20], position: 500 }, settings)
  for target in [600, 400, 600, 400, 549, 550] { _ = bench.go(target) }
  expect bench.has_true_estimates()
  bench
}

pub fn Bench.has_true_estimates(self) -> Bool { @has_slack(20) and @has_bounds(0, 1) }

// Whether this is the estimate everywhere.
pub fn Bench.has_slack(self, width: Int?) -> Bool { @learned().slacks.all(slack => slack == width) }

pub fn Bench.has_bounds(self, largest_ignored: Distance, smallest_effective: Distance?) -> Bool {
  @compensator.threshold() == Threshold { largest_ignored, smallest_effective }
}

pub fn Bench.learned(self) -> Learned {
  Learned {
    slacks: List<Int?>.filled_by(21, i => @compensator.slack_at(i * 50)),
    threshold: @compensator.threshold(),
  }
}

// Replaces the compensator with one that's restored from its save, and from a fresh reading.
pub fn Bench.restart(edit self, settings: Settings? = none, is_untouched: Bool = false) {
  @compensator = Compensator.restore(
    settings else @compensator.settings(),
    Reading { position: @actuator.position },
    @compensator.save(),
    is_untouched,
  )
}

// Sends commands, and records each of them.
pub fn Bench.jog(edit self, commands: [Int]) {
  noise = @compensator.settings().noise
  for steps in commands {
    if steps != 0 and @to_lose > 0 { @to_lose -= 1 } else { _ = @actuator.move(steps) }
    from = @compensator.position()
    to = @actuator.position + if @does_flicker { @flicker.below(noise + 1) } else { 0 }
    had_worked = steps.abs() >= @shortest_worked
    @log.push(Sent { steps, from, to, was_taken_up: steps * @pushing > 0, had_worked })
    @compensator.record(steps, Reading { position: to })

    if steps * @pushing < 0 { @pushing = 0 }
    if (to - from).abs() > noise { @pushing = steps.sign() }
    if @compensator.threshold().smallest_effective is some(size) {
      @shortest_worked = min(@shortest_worked, size)
    }
  }
}

// Carries out a request, and returns how many corrections it took.
pub fn Bench.land(edit self, target: Int, approach: Approach? = none) -> Int {
  @log.clear()
  var request = @compensator.request(target, approach)
  @finish(edit request)
  request.corrections
}

// Sends a request's next move. Returns false if it has landed instead.
pub fn Bench.advance(edit self, edit request: Request) -> Bool {
  move = @compensator.next_move(edit request) else return false
  @jog([move.steps])
  true
}

pub fn Bench.finish(edit self, edit request: Request) {
  while @advance(edit request) {}
}

// Carries out a request, and returns the commands that were sent.
pub fn Bench.go(edit self, target: Int) -> List<Int> {
  _ = @land(target)
  @log.map(sent => sent.steps)
}
