// No push on a steady mechanism looks like one into an end stop.
part of proved

// From a cold start, a steady mechanism is never told of an end stop, and no request even suspects
// one. That holds however the readings flicker within the noise, and whatever is forgotten or
// given.
//
// The suspicion is what this adds to `imagines_end_stop_after_wear`. That one rests only on slack
// explaining the runs, so it would still hold if `Trail` took the wrong pushes for stalls.
pub fn imagines_end_stop(
  settings: Settings,
  start: Mechanism,
  first: Position,
  rounds: [(Forgetting, Round)],
) -> ProofOnly<Bool> {
  claim not result

  if not start.suits(Settings { ..settings, noise: 0 }) { return proof_only(false) }
  if not (0 <= first - start.position <= settings.noise) { return proof_only(false) }
  var compensator = Compensator.new(settings, Reading { position: first }), mechanism = start
  var current: Request? = none
  for (forgetting, Round { target, approach, steps, flicker }) in rounds {
    invariant is_not_misled(compensator.tracked(), mechanism) and not compensator.has_stalled()
    invariant if current is some(request) { not requests.suspects_stop(request) }

    forget(edit compensator, forgetting)
    if target is some(position) {
      current = compensator.request(position, approach) catch _ { continue }
    }

    if edit current is some(request) {
      _ = compensator.next_move(edit request) catch problem {
        if problem is :end_stop { return proof_only(true) }
      }
    }

    if flicker > settings.noise { break }
    mechanism = mechanism.after(steps) else break
    reading = Reading { position: Position.of(mechanism.position + flicker) else break }
    compensator.record(steps, reading)
  }

  proof_only(current is some(request) and requests.suspects_stop(request))
}

// What stays true of the tracker though the readings flicker.
spec fn is_not_misled(tracker: Tracker, mechanism: Mechanism) -> Bool {
  0 <= tracker.reading.position - mechanism.position <= tracker.settings.noise
    and tracker.reading.end_stop is none
    and not tracker.estimate.sticking.has_worked(mechanism.sticking)
    and if tracker.settings.noise > 0 {
      tracker.movement.is_in_doubt
        or not (tracker.movement.direction is some(way) and mechanism.gap(way) > 0)
    } else if tracker.assumed.play {
      tracker.assumed.sticking
    } else {
      tracker.crept == 0
        and bounds_place(tracker, mechanism)
        and (tracker.assumed.sticking or bounds_sticking(tracker, mechanism))
    }
}
