// What's proved of a steady mechanism with one width of slack, whose readings are exact.
part of proved

// The tracker's bounds on the place within the slack, and on sticking, have the truth between them.
spec fn holds_truth(tracker: Tracker, mechanism: Mechanism) -> Bool {
  mechanism.suits(tracker.settings)
    and mechanism.is_movable(tracker.settings)
    and tracker.reading == mechanism.read()
    and not tracker.standstill.is_jammed
    and tracker.crept == 0
    and bounds_place(tracker, mechanism)
    and bounds_sticking(tracker, mechanism)
    and explains_standstill(tracker, mechanism)
}

// Any pieces, or commands that filled the travel, that the load has sat through went into the
// slack.
spec fn explains_standstill(tracker: Tracker, mechanism: Mechanism) -> Bool {
  tracker.standstill.ignored == 0
    and tracker.standstill.strain.total
      <= mechanism.gap(tracker.standstill.strain.direction.opposite())
    and if tracker.standstill.pieces is some(pieces) {
      back = pieces.direction.opposite()
      pieces.before.widest == tracker.play.widest
        and pieces.before.gap(back).least + pieces.total <= mechanism.gap(back)
        and pieces.before.gap(pieces.direction).most - pieces.total
          >= mechanism.gap(pieces.direction)
    } else {
      true
    }
}

spec fn bounds_place(tracker: Tracker, mechanism: Mechanism) -> Bool {
  tracker.play.gap(:up).has(mechanism.gap(:up))
    and tracker.play.gap(:down).has(mechanism.gap(:down))
}

spec fn bounds_sticking(tracker: Tracker, mechanism: Mechanism) -> Bool {
  sticking = tracker.estimate.sticking
  sticking.largest_ignored() <= mechanism.sticking
    and not sticking.has_worked(mechanism.sticking)
    and tracker.spells.current is none
}

// That's so from the start, whatever commands are sent.
pub fn tracks_truly(settings: Settings, start: Mechanism, commands: [Steps]) -> ProofOnly<Bool> {
  claim result

  if not start.suits(settings) or not start.is_movable(settings) { return proof_only(true) }
  var compensator = Compensator.new(settings, start.read()), mechanism = start
  for steps in commands {
    invariant holds_truth(compensator.tracked(), mechanism) and not compensator.is_reading_due()

    mechanism = mechanism.after(steps) else break
    compensator.record(steps, mechanism.read())
  }

  reported = compensator.threshold()
  proof_only(
    holds_truth(compensator.tracked(), mechanism)
      and reported.largest_ignored <= mechanism.sticking
      and not (reported.smallest_effective is some(size) and size <= mechanism.sticking)
  )
}

// It has the slack's width everywhere, the place within it, and the smallest move.
spec fn has_learned(tracker: Tracker, mechanism: Mechanism) -> Bool {
  sticking = tracker.estimate.sticking
  holds_truth(tracker, mechanism)
    and mechanism.is_drivable(tracker.settings)
    and tracker.estimate.widths.is_everywhere(mechanism.slack)
    and sticking.largest_ignored() == mechanism.sticking
    and sticking.smallest_effective is some(smallest)
    and smallest == mechanism.sticking + 1
    and tracker.movement.direction is some(direction)
    and tracker.play.gap(direction).least == tracker.play.gap(direction).most
    and -mechanism.gap(:up) <= tracker.standstill.unanswered <= mechanism.gap(:down)
}

// The claims below would say nothing if no commands could lead there.
pub fn can_be_learned() -> ProofOnly<Bool> {
  claim result

  var compensator =
    Compensator.new(Settings { low: 0, high: 1000, regions: 1 }, Reading { position: 500 })
  compensator.record(5, Reading { position: 505 })
  compensator.record(4, Reading { position: 505 })
  compensator.record(-100, Reading { position: 425 })
  mechanism = Mechanism { slack: 20, sticking: 4, position: 425, backed_off: 20 }
  proof_only(has_learned(compensator.tracked(), mechanism))
}

// A mechanism stays learned through any command that doesn't push on from a limit.
pub fn stays_learned(
  edit compensator: Compensator,
  before: Mechanism,
  steps: Steps,
) -> ProofOnly<Bool> {
  claim if has_learned((old compensator).tracked(), before) { result }

  Settings { low, high, .. } = compensator.settings()
  if (steps > 0 and before.position >= high) or (steps < 0 and before.position <= low) {
    return proof_only(true)
  }

  after = before.after(steps) else return proof_only(true)
  compensator.record(steps, after.read())
  proof_only(has_learned(compensator.tracked(), after))
}

// Once it's learned, a move that should arrive gets just the slack that's really open, and lands
// unless it's from a chosen side and sticks.
pub fn misses_once_learned(
  edit compensator: Compensator,
  edit request: Request,
  before: Mechanism,
) -> Bool {
  spec is_first_attempt = (old request).moves_left() - requests.moves_under_way(old request)
    > 5 * ((old request).attempts_allowed() - 1)
  spec has_met_truth = requests.hindsight_of(old request).agrees_with(before.slack)
    and (old compensator).tracked().turn_agrees_with(before.slack)
  spec applies =
    has_learned((old compensator).tracked(), before) and (is_first_attempt or has_met_truth)

  claim if applies { not result }

  next = compensator.next_move(edit request) catch _ { return false }
  move = next else return false
  if move.purpose is not :arrive { return false }
  prove identical(compensator.tracked(), (old compensator).tracked())
  prove if applies { compensator.tracked().width_here() == before.slack }

  prove if applies {
    requests.planned_with(request, compensator.tracked()).width_here == before.slack
  }

  if move.compensation != before.gap(if move.steps > 0 { :up } else { :down }) { return true }
  if move.steps.abs() <= before.sticking { return request.approach is :either }
  after = before.after(move.steps) else return true
  prove requests.unfinished_of(request) is none
  prove if applies {
    (after.position - request.target).abs() <= compensator.settings().tolerance
  }

  compensator.record(move.steps, after.read())
  prove if applies {
    compensator.surely_came(if move.steps > 0 { :up } else { :down })
  }

  further = compensator.next_move(edit request) catch _ { return true }
  further is not none
}

// That goes for every correction, whatever its request had met before the mechanism was learned.
// Nor do any pieces on the way add up to a jam.
pub fn misses_when_learned_partway(
  settings: Settings,
  start: Mechanism,
  rounds: [Round],
) -> ProofOnly<Bool> {
  claim not result

  if not start.suits(settings) or not start.is_drivable(settings) { return proof_only(false) }
  if not start.is_movable(settings) { return proof_only(false) }
  var compensator = Compensator.new(settings, start.read()), mechanism = start
  var current: Request? = none
  for Round { target, approach, steps, .. } in rounds {
    invariant holds_truth(compensator.tracked(), mechanism) and not compensator.has_stalled()
    invariant compensator.tracked().turn_agrees_with(mechanism.slack)
    invariant if current is some(request) {
      requests.hindsight_of(request).agrees_with(mechanism.slack)
        and not requests.suspects_stop(request)
    }

    if target is some(position) {
      current = compensator.request(position, approach) catch _ { continue }
    }

    if edit current is some(request) {
      _ = compensator.next_move(edit request) catch problem {
        if problem is :jammed { return proof_only(true) }
      }
    }

    mechanism = mechanism.after(steps) else break
    compensator.record(steps, mechanism.read())
  }

  var last = current else return proof_only(false)
  spec is_learned = has_learned(compensator.tracked(), mechanism)
  has_missed = misses_once_learned(edit compensator, edit last, mechanism)
  proof_only(is_learned and has_missed)
}
