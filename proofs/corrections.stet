// The claims on `next_move` judge a correction by the tracker that it was planned with. These say,
// in commands and readings, how far that may differ from the real one.
part of proved

// The reading after a request's next move, or after a command of the user's own, which is followed
// by a new request.
pub data Answer { own_steps: Steps?, reading: Reading }

// A correction goes by the estimated slack, unless its request has turned the load around at that
// very place. It then goes by no more than the steps that were lost in doing so.
pub fn goes_by_unmet_slack(
  settings: Settings,
  first: Reading,
  target: Position,
  answers: [Answer],
  place: Position,
) -> ProofOnly<Bool> {
  claim not result

  var compensator = Compensator.new(settings, first)
  fresh = compensator.request(target) catch _ { return proof_only(false) }
  var request = copy fresh

  // The sign of the load's last movement, the steps sent against it since, and the most that this
  // request has lost in a turn at the place, or -1.
  spec var came = 0
  spec var sent_back = 0
  spec var met = -1
  for Answer { own_steps, reading } in answers {
    spec tracker = compensator.tracked()

    invariant if tracker.movement.direction is some(way) and not tracker.movement.has_lost_count {
      came == way.signed(1) and tracker.play.gap(way).most <= sent_back
    }

    invariant if requests.hindsight_of(request).width_at(place) is some(width) { width.most <= met }
    invariant if request.has_begun() and tracker.reversal is some(turn) and turn.position == place {
      turn.width.most <= met
    }

    steps = own_steps else {
      next = compensator.next_move(edit request) catch _ { return proof_only(false) }
      next?.steps else return proof_only(false)
    }

    spec change = reading.position - compensator.position()
    spec has_moved = change.abs() > settings.noise
    spec is_turn = has_moved and change.sign() == -came and compensator.position() == place
    spec lost = sent_back + max(steps.abs() - change.abs(), 0)
    spec met = if own_steps is not none { -1 } else if is_turn { max(met, lost) } else { met }
    spec sent_back = if has_moved {
      0
    } else if steps.sign() == -came {
      sent_back + steps.abs()
    } else {
      sent_back
    }

    spec came = if has_moved { change.sign() } else { came }

    compensator.record(steps, reading)
    if own_steps is not none { request = copy fresh }
  }

  _ = compensator.next_move(edit request) catch _ { return proof_only(false) }
  spec width = requests.planned_with(request, compensator.tracked()).width_here
  proof_only(
    compensator.position() == place
      and width != (compensator.slack_at(place) else 0)
      and width > met
  )
}

// Beyond what any request would avoid, a correction only avoids lengths up to that of a move which
// ended one of its attempts by doing nothing. It never takes one for known to stick.
pub fn avoids_untried_length(
  edit compensator: Compensator,
  target: Position,
  approach: Approach?,
  answers: [Reading],
) -> ProofOnly<Bool> {
  claim not result

  var request = compensator.request(target, approach) catch _ { return proof_only(false) }
  var moves_in_attempt = 0, longest_idle = 0, has_more = false
  for reading in answers {
    invariant 0 <= moves_in_attempt < 5 and (request.moves_left() + moves_in_attempt) % 5 == 0
    invariant requests.hindsight_of(request).longest_avoided() <= longest_idle
    invariant has_more == (requests.unfinished_of(request) is not none)
    invariant if request.has_begun() and moves_in_attempt == (if has_more { 4 } else { 0 }) {
      compensator.tracked().ignored <= longest_idle
    }

    next = compensator.next_move(edit request) catch _ { return proof_only(false) }
    move = next else return proof_only(false)
    was_given_up = has_more and requests.latest_portion(request) is not :later_piece
    if was_given_up { moves_in_attempt = (moves_in_attempt + 1) % 5 }
    ends_attempt = move.purpose is :arrive or moves_in_attempt == 4
    is_idle = (reading.position - compensator.position()).abs() <= compensator.settings().noise
    if ends_attempt and is_idle { longest_idle = max(longest_idle, move.steps.abs()) }
    has_more = move.purpose is :more_to_come
    if not has_more {
      moves_in_attempt = if ends_attempt { 0 } else { moves_in_attempt + 1 }
    }

    compensator.record(move.steps, reading)
  }

  _ = compensator.next_move(edit request) catch _ { return proof_only(false) }
  prove requests.hindsight_of(request).longest_avoided() <= longest_idle
  spec real = compensator.tracked().sticking()
  spec supposed = requests.planned_with(request, compensator.tracked()).sticking
  proof_only(
    supposed.largest_doubted() > max(real.largest_doubted(), longest_idle)
      or supposed.largest_ignored() != real.largest_ignored()
      or (supposed.smallest_effective != real.smallest_effective
        and not real.is_known_to_work(longest_idle))
  )
}
