// Slack that's taken up gets no compensation.
part of proved

// Once the load has followed a command, the next move in that direction gets no compensation. This
// is stated in commands and readings alone, so it doesn't rely on how the slack is tracked.
pub fn compensates_needlessly(
  edit compensator: Compensator,
  edit request: Request,
  steps: Steps,
  reading: Reading,
) -> Bool {
  claim not result

  followed = steps.sign() * (reading.position - compensator.position())
  compensator.record(steps, reading)
  next = compensator.next_move(edit request) catch _ { return false }
  move = next else return false
  followed > compensator.settings().noise
    and move.steps.sign() == steps.sign()
    and move.compensation > 0
}

// The same goes for a run of commands one way, though none of them moved the load by more than the
// noise. The run ends at a command that's long enough to show a jam, or at a turn by hand, which
// is a reading that has fallen back from the furthest by more than the noise. One whose commands
// add up to a jam doesn't count.
pub fn compensates_after_inching(
  edit compensator: Compensator,
  edit request: Request,
  direction: Direction,
  run: [(Distance, Reading)],
) -> ProofOnly<Bool> {
  claim not result

  settings = compensator.settings()
  start = compensator.position()
  var furthest = 0
  spec var has_jammed = false
  for (size, reading) in run {
    spec so_far = direction.signed(compensator.position() - start)

    invariant has_jammed or has_followed(compensator.tracked(), direction, so_far)
    invariant so_far == 0 or not compensator.is_reading_due()
    invariant compensator.tracked().drift.toward(direction.opposite())
      <= max(furthest, settings.noise) - so_far

    distance = direction.signed(reading.position - start)
    if size == 0 or size > settings.lost_motion_limit() { break }
    if distance < furthest - settings.noise { break }
    furthest = max(furthest, distance)
    compensator.record(direction.signed(size), reading)
    spec has_jammed = has_jammed or compensator.tracked().standstill.is_jammed
  }

  next = compensator.next_move(edit request) catch _ { return proof_only(false) }
  move = next else return proof_only(false)
  proof_only(
    direction.signed(compensator.position() - start) > settings.noise
      and direction.signed(move.steps) > 0
      and move.compensation > 0
      and not has_jammed
  )
}

// Whether the drive is known to be pushing the load this way, or the readings have crept this far.
spec fn has_followed(tracker: Tracker, direction: Direction, distance: Int) -> Bool {
  (tracker.play.is_taken_up(direction) and tracker.play.gap(direction.opposite()).least == 0)
    or distance <= min(max(direction.signed(tracker.crept), 0), tracker.settings.noise)
}
