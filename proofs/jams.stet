// A jam isn't reported too soon.
part of proved

// A jam is only reported once the load has sat still through more steps, all one way, than
// `max_lost_motion` and the noise could account for.
pub fn reports_jam_early(
  settings: Settings,
  first: Reading,
  history: [(Steps, Reading)],
  edit request: Request,
) -> Bool {
  claim not result

  lost_motion = settings.max_lost_motion else (settings.high - settings.low) / 4
  allowance = min(lost_motion + 2 * settings.noise, settings.high - settings.low)

  // How many more steps could still be lost each way, or -1 once too many have been.
  var spare_up = allowance, spare_down = allowance
  var compensator = Compensator.new(settings, first)
  for (steps, reading) in history {
    spec strain = compensator.tracked().standstill.strain
    spec spare = if strain.direction is :up { spare_up } else { spare_down }

    invariant not compensator.is_reading_due()
    invariant spare < 0 or spare + strain.total <= allowance
    invariant spare_up < 0 or spare_up + compensator.tracked().play.gap(:down).least <= allowance
    invariant spare_down < 0 or spare_down + compensator.tracked().play.gap(:up).least <= allowance
    invariant if compensator.tracked().standstill.is_jammed { spare_up < 0 or spare_down < 0 }

    has_moved = (reading.position - compensator.position()).abs() > settings.noise
    spare_up = if has_moved { allowance } else { max(spare_up - max(steps, 0), -1) }
    spare_down = if has_moved { allowance } else { max(spare_down - max(-steps, 0), -1) }
    compensator.record(steps, reading)
  }

  _ = compensator.next_move(edit request) catch problem {
    return problem is :jammed and spare_up >= 0 and spare_down >= 0
  }

  false
}
