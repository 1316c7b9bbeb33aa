// What's proved of a steady mechanism with one width of slack, whose readings are exact.
part of proved

pub data Mechanism {
  slack: Distance,
  // A command of this length or less has no effect.
  sticking: Distance,
  position: Position,
  // How far the drive has turned back from pushing the load up.
  backed_off: Distance,
} where backed_off <= slack

fn Mechanism.gap(self, direction: Direction) -> Distance {
  if direction is :up { @backed_off } else { @slack - @backed_off }
}

fn Mechanism.read(self) -> Reading { Reading { position: @position } }

// Returns none if the load would go further than any reading can show.
fn Mechanism.after(self, steps: Steps) -> Mechanism? {
  if steps.abs() <= @sticking { return self }
  backed_off = (@backed_off - steps).clamp(0, @slack)
  position = try Position.of(@position + steps + backed_off - @backed_off)
  Mechanism { ..self, position, backed_off }
}

fn Mechanism.suits(self, settings: Settings) -> Bool {
  ceiling = settings.max_lost_motion else (settings.high - settings.low) / 4
  settings.noise == 0 and @slack <= ceiling and @sticking <= ceiling
}

// The tracker's bounds on the place within the slack, and on sticking, have the truth between them.
spec fn holds_truth(tracker: Tracker, mechanism: Mechanism) -> Bool {
  sticking = tracker.estimate.sticking
  mechanism.suits(tracker.settings)
    and tracker.reading == mechanism.read()
    and not tracker.is_jammed
    and tracker.crept == 0
    and tracker.play.gap(:up).has(mechanism.gap(:up))
    and tracker.play.gap(:down).has(mechanism.gap(:down))
    and sticking.largest_ignored() <= mechanism.sticking
    and not sticking.is_known_to_work(mechanism.sticking)
}

// That's so from the start, whatever commands are sent.
pub fn tracks_truly(settings: Settings, start: Mechanism, commands: [Steps]) -> ProofOnly<Bool> {
  claim result

  if not start.suits(settings) { return proof_only(true) }
  var compensator = Compensator.new(settings, start.read()), mechanism = start
  for steps in commands {
    invariant holds_truth(compensator.tracked(), mechanism)

    mechanism = mechanism.after(steps) else break
    compensator.record(steps, mechanism.read())
  }

  proof_only(holds_truth(compensator.tracked(), mechanism))
}
