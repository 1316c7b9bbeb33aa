// A mechanism that's steady, or has changed and is steady again, is never told of an end stop.
part of proved

// Whatever the compensator believes, a request is never told of an end stop unless it already
// suspected one. The user may send any command, and may `resync` in place of recording it.
pub fn imagines_end_stop_after_wear(
  edit compensator: Compensator,
  edit request: Request,
  start: Mechanism,
  calls: [Call],
) -> Bool {
  spec applies =
    not requests.suspects_stop(old request) and (old compensator).tracked().reading.end_stop is none

  claim if applies { not result }

  noise = compensator.settings().noise
  if not start.may_read(compensator.position(), noise) { return false }

  // `earlier` is from before the latest command.
  var mechanism = start
  spec var earlier = start
  for call in calls {
    invariant mechanism.may_read(compensator.position(), noise)
    invariant if applies and requests.suspects_stop(request) { request.has_begun() }
    invariant if applies { compensator.tracked().reading.end_stop is none }
    invariant if applies {
      is_sound(requests.stop_search_of(request), compensator.trailed(), earlier, mechanism, noise)
    }

    match call {
      :forget(forgetting) => forget(edit compensator, forgetting)
      :next_move => {
        spec search = requests.stop_search_of(request)
        proof stays_sound(
          search,
          compensator.trailed(),
          request.target,
          compensator.settings(),
          earlier,
          mechanism,
        )
        if is_told_end_stop(edit compensator, edit request) { return true }
      }
      :record(steps, position) | :resync(steps, position) => {
        spec earlier = if steps == 0 { earlier } else { mechanism }
        mechanism = mechanism.after(steps) else break
        if not mechanism.may_read(position, noise) { break }
        reading = Reading { position }
        if call is :record(_, _) {
          compensator.record(steps, reading)
        } else {
          compensator.resync(reading)
        }
      }
    }
  }

  false
}

pub type Call = forget(Forgetting) | next_move | record(Steps, Position) | resync(Steps, Position)

fn is_told_end_stop(edit compensator: Compensator, edit request: Request) -> Bool {
  spec before = requests.stop_search_of(old request)
  spec trail = (old compensator).trailed()

  claim if result {
    requests.stop_search_of(request).is_found or compensator.tracked().reading.end_stop is not none
  }

  claim compensator.tracked().reading == (old compensator).tracked().reading
  claim compensator.settings() == (old compensator).settings()
  claim if (old compensator).is_reading_due() {
    requests.stop_search_of(request) == before and compensator.trailed() == trail
  } else {
    compensator.trailed() == Trail.new(compensator.position())
      and if (old request).has_begun() {
        requests.stop_search_of(request)
          == searched(before, trail, (old request).target, compensator.settings())
      } else {
        requests.stop_search_of(request) == before
      }
  }

  claim if (old request).has_begun() { request.has_begun() }

  _ = compensator.next_move(edit request) catch problem { return problem is :end_stop }
  false
}

// This and `noted` let a lemma speak of a call that edits.
fn searched(search: StopSearch, trail: Trail, target: Position, settings: Settings) -> StopSearch {
  spec account = if trail.is_broken { Losses.new() } else { search.losses }
  spec outcome = if trail.command is some(command) {
    noted(account, command, settings)
  } else {
    (account, false)
  }

  claim if search.blames_nothing() and (search.suspects.is_empty() or not outcome.1) {
    result.blames_nothing()
  }

  claim result.losses == Losses.new()
    or (not search.suspects.is_empty() and result.losses == outcome.0)

  var after = copy search
  after.note(trail, target, settings)
  after
}

proof fn stays_sound(
  search: StopSearch,
  trail: Trail,
  target: Position,
  settings: Settings,
  earlier: Mechanism,
  now: Mechanism,
) {
  spec after = searched(search, trail, target, settings)

  claim if is_sound(search, trail, earlier, now, settings.noise) {
    after.blames_nothing()
      and (after.suspects.is_empty() or bounds_losses(after.losses, now, settings.noise))
  }

  if trail.command is some(command) {
    slack_explains(search.losses, command, settings, earlier, now)
  }
}

fn noted(account: Losses, command: Command, settings: Settings) -> (Losses, Bool) {
  var after = copy account
  is_unexplained = after.note(command, settings)
  (after, is_unexplained)
}

// A mechanism with nothing in its way never loses steps that slack doesn't explain.
proof fn slack_explains(
  account: Losses,
  command: Command,
  settings: Settings,
  earlier: Mechanism,
  now: Mechanism,
) {
  claim if is_true(command, earlier, now, settings.noise)
      and bounds_losses(account, earlier, settings.noise) {
    (after, is_unexplained) = noted(account, command, settings)
    not is_unexplained and bounds_losses(after, now, settings.noise)
  }
}

spec fn is_true(command: Command, earlier: Mechanism, now: Mechanism, noise: Distance) -> Bool {
  earlier.after(command.steps) == now
    and earlier.may_read(command.from, noise)
    and now.may_read(command.to, noise)
}

// While it has a suspect, its losses are true up to the trail's command, which it has yet to see.
spec fn is_sound(
  search: StopSearch,
  trail: Trail,
  earlier: Mechanism,
  now: Mechanism,
  noise: Distance,
) -> Bool {
  seen = if trail.command is none { now } else { earlier }
  is_trail_true = not (trail.command is some(command) and not is_true(command, earlier, now, noise))
  are_losses_true = trail.is_broken or bounds_losses(search.losses, seen, noise)
  search.blames_nothing() and (search.suspects.is_empty() or (is_trail_true and are_losses_true))
}

spec fn bounds_losses(account: Losses, mechanism: Mechanism, noise: Distance) -> Bool {
  not (account.shortest_worked is some(size) and size <= mechanism.sticking)
    and not (account.latest_turn is some(loss) and not is_within(mechanism.slack, loss))
    and not (account.stroke is some(stroke) and not bounds_stroke(stroke, mechanism, noise))
    and every turn in account.turns { is_within(mechanism.slack, turn.loss) }
}

spec fn is_within(slack: Distance, loss: Loss) -> Bool { loss.least <= slack <= loss.most }

// The drive has turned by the slack that's been crossed, and by as far as the load has gone.
spec fn bounds_stroke(stroke: Stroke, mechanism: Mechanism, noise: Distance) -> Bool {
  gap = mechanism.gap(stroke.direction)
  crossed = if stroke.ahead is :all { mechanism.slack - gap } else { 0 }
  least_advance = if stroke.direction is :up {
    mechanism.position - stroke.start
  } else {
    stroke.start - noise - mechanism.position
  }

  stroke.ahead is :unknown
    or ((stroke.ahead is :all or gap == 0)
      and stroke.turned - noise <= crossed + least_advance <= stroke.sent)
}
