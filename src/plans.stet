// Lists moves ahead of their readings, by running a request on the readings that it expects.
import ./moves { Move, comes_from, ends_from, fall, heading, may_follow, net_advance, rise }
import ./outlook { Outlook, tracker_for_plan }
import ./pieces
import ./planner
import ./problems { Problem, is_blocked, refusal }
import ./purposes
import ./readings { Reading }
import ./requests
import ./settings { Approach, Settings }
import ./tracker { Tracker }
import ./units { Position, direction_of }

// The moves of a request's next attempt, supposing that each goes as expected. They stop short of
// one that could pass a limit if the earlier ones didn't.
pub fn plan(start: Tracker, target: Position, approach: Approach) -> List<Move> fails Problem {
  claim if succeeds {
    rise(result) <= start.room(:up) and fall(result) <= start.room(:down)
  }

  claim if succeeds {
    result.is_empty() == start.has_landed(target, approach)
      and refusal(start.settings, target, approach) is none
      and not is_blocked(start, target)
  }

  claim if fails Problem(problem) {
    refusal(start.settings, target, approach) == problem
      or (problem is :end_stop and is_blocked(start, target))
      or (problem is :no_room and planner.is_stranded(Outlook.plain(start), target, approach))
  }

  claim if succeeds { are_accepted(result, start.settings) }
  claim if succeeds and result.first() is some(first) { may_lead(first, start, target) }

  claim if succeeds and result.last() is some(last) and last.purpose is :arrive {
    (start.reading.position + net_advance(result) - target).abs() <= start.settings.tolerance
      and ends_from(last, approach, start.settings)
  }

  claim if succeeds {
    every i in 1..result.size { may_follow(result[i - 1], result[i], start.settings.noise) }
  }

  var request = requests.begin(start.settings, target, approach)
  var tracker = tracker_for_plan(start, approach)
  spec supposed = tracker
  var listed = List<Move>(), room_up = tracker.room(:up), room_down = tracker.room(:down)
  while requests.left_in_attempt(request) > 0 {
    invariant 0 <= room_up and room_up + rise(listed) == start.room(:up)
    invariant 0 <= room_down and room_down + fall(listed) == start.room(:down)
    invariant request.target == target and request.approach == approach and request.corrections == 0
    invariant if listed.is_empty() { identical(tracker, supposed) and not request.has_begun() }
    invariant not requests.has_found_stop(request)
    invariant are_accepted(listed, start.settings)
    invariant if start.settings.longest_command is none { requests.unfinished_of(request) is none }
    invariant listed.is_empty() or not is_blocked(start, target)
    invariant tracker.reading.position == start.reading.position + net_advance(listed)
    invariant if listed.first() is some(first) {
      not start.has_landed(target, approach) and may_lead(first, start, target)
    }

    invariant if listed.last() is some(last) and comes_from(last, :either, start.settings.noise) {
      tracker.play.is_taken_up(heading(last))
    }

    invariant if listed.last() is some(last) and last.purpose is :arrive {
      requests.left_in_attempt(request) == 0
        and (tracker.reading.position - target).abs() <= start.settings.tolerance
        and ends_from(last, approach, start.settings)
    }

    invariant every i in 1..listed.size {
      may_follow(listed[i - 1], listed[i], start.settings.noise)
    }

    decreases (
      requests.left_in_attempt(request),
      requests.distance_left(request),
      requests.steps_left(request),
    )

    // After the first move the readings are made up, so a problem with them only ends the plan.
    next = requests.next_move(edit request, tracker) catch problem {
      if listed.is_empty() { fail problem }
      break
    }

    move = next else break
    if request.corrections > 0 { break }  // The attempt's last move was given up.
    with_rest = move.steps.abs() + requests.steps_left(request)
    if with_rest > (if move.steps > 0 { room_up } else { room_down }) { break }
    if move.steps > 0 { room_up -= move.steps } else { room_down += move.steps }
    listed.push(move)

    advance = move.steps - direction_of(move.steps).signed(move.compensation)
    expected = Reading { position: tracker.reading.position + advance }
    tracker.record(move.steps, expected, requests.latest_portion(request))
  }

  listed
}

pub spec fn are_accepted(listed: [Move], settings: Settings) -> Bool {
  every move in listed { pieces.is_accepted(move.steps, move.purpose, settings) }
}

// Whether a plan's first move has no needless compensation, nor, if it's whole, any other steps.
pub spec fn may_lead(move: Move, tracker: Tracker, target: Position) -> Bool {
  move.compensation <= tracker.play.gap(heading(move)).most
    and (move.purpose is :more_to_come
      or purposes.is_accounted_for(move, Outlook.plain(tracker), target))
}
