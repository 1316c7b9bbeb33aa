// The mechanism, and the user's forgetting, that several of the proofs range over.
part of proved

// It's steady, and has one width of slack and no end stops.
pub data Mechanism {
  slack: Distance,
  // A command of this length or less has no effect.
  sticking: Distance,
  position: Position,
  // How far the drive has turned back from pushing the load up.
  backed_off: Distance,
} where backed_off <= slack

fn Mechanism.gap(self, direction: Direction) -> Distance {
  if direction is :up { @backed_off } else { @slack - @backed_off }
}

fn Mechanism.read(self) -> Reading { Reading { position: @position } }

fn Mechanism.may_read(self, position: Position, noise: Distance) -> Bool {
  0 <= position - @position <= noise
}

// Returns none if the load would go further than any reading can show.
fn Mechanism.after(self, steps: Steps) -> Mechanism? {
  if steps.abs() <= @sticking { return self }
  backed_off = (@backed_off - steps).clamp(0, @slack)
  position = try Position.of(@position + steps + backed_off - @backed_off)
  Mechanism { ..self, position, backed_off }
}

fn Mechanism.suits(self, settings: Settings) -> Bool {
  ceiling = settings.max_lost_motion else (settings.high - settings.low) / 4
  settings.noise == 0 and @slack <= ceiling and @sticking <= ceiling
}

// Whether it follows the longest command that fits, from the middle of the travel. Otherwise it
// can't be told from one that has seized.
fn Mechanism.is_movable(self, settings: Settings) -> Bool {
  @sticking < max((settings.high - settings.low - 1) / 2, 1)
}

// Whether any longest command is long enough that a move just over it can be cut in two that work.
fn Mechanism.is_drivable(self, settings: Settings) -> Bool {
  not (settings.longest_command is some(longest) and longest <= 2 * @sticking)
}

// The figure may be wrong.
pub type Forgetting = nothing | slack(Distance?) | sticking(Length)

fn forget(edit compensator: Compensator, forgetting: Forgetting) {
  match forgetting {
    :nothing => {}
    :slack(width) => compensator.forget_slack(width) catch _ {}
    :sticking(smallest_move) => compensator.forget_sticking(smallest_move) catch _ {}
  }
}

// The user may begin a new request, and then asks for a move, but may send any command. The reading
// after it is too high by `flicker`.
pub data Round { target: Position?, approach: Approach?, steps: Steps, flicker: Distance }
