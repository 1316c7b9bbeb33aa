// A request that has landed came from the side that was chosen.
part of proved

// What's forgotten before a command, how far the load really went, and the reading after it.
pub data Event { forgetting: Forgetting, steps: Steps, moved: Steps, reading: Reading }

// A landing is from the side that was chosen, by what the load really did, even if the noise hid
// that. The history ends where the load moves of itself, or a reading is off by more than the
// noise. It begins with a cold start, or with any line that's accepted.
pub fn lands_from_wrong_side(
  settings: Settings,
  first: Reading,
  line: Str?,
  is_untouched: Bool,
  history: [Event],
  edit request: Request,
) -> Bool {
  claim not result

  var compensator = Compensator.new(settings, first), last_moved = 0
  if line is some(saved) {
    compensator = Compensator.restore(settings, first, saved, is_untouched) catch _ { return false }
  }

  for Event { forgetting, steps, moved, reading } in history {
    invariant if compensator.surely_came(:up) { last_moved > 0 }
    invariant if compensator.surely_came(:down) { last_moved < 0 }

    if moved != 0 and moved.sign() != steps.sign() { break }
    if (reading.position - compensator.position() - moved).abs() > settings.noise { break }
    if moved != 0 { last_moved = moved }
    forget(edit compensator, forgetting)
    compensator.record(steps, reading)
  }

  next = compensator.next_move(edit request) catch _ { return false }
  next is none and match request.approach {
    :either => false
    :from_below => last_moved <= 0
    :from_above => last_moved >= 0
  }
}

// Once the readings have gone more than the noise in a direction that no command went, however
// slowly, the load hasn't come from either side.
pub fn lands_after_turn_by_hand(
  edit compensator: Compensator,
  edit request: Request,
  direction: Direction,
  history: [(Steps, Reading)],
) -> Bool {
  claim not result

  start = compensator.position()
  for (steps, reading) in history {
    invariant direction.signed(compensator.position() - start) <= compensator.settings().noise
    invariant compensator.tracked().movement.direction is none
      or direction.signed(compensator.position() - start)
        <= compensator.tracked().drift.toward(direction)

    if direction.signed(steps) > 0 { break }
    compensator.record(steps, reading)
    if direction.signed(reading.position - start) > compensator.settings().noise {
      next = compensator.next_move(edit request) catch _ { return false }
      return next is none and request.approach is not :either
    }
  }

  false
}
