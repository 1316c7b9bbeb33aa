// A request ends, and counts its attempts truly.
part of proved

// This counts a request's attempts from its moves alone: one ends with a move that should arrive,
// or after five. The request counts the same, and runs out just when the last one allowed has
// ended. So however the mechanism answers, it makes one attempt, and at most one more for each
// correction allowed. A move in pieces counts at its last, or when it's given up.
pub fn miscounts_corrections(
  edit compensator: Compensator,
  target: Position,
  approach: Approach?,
  answers: [Reading],
) -> Bool {
  claim not result

  allowed = compensator.settings().max_corrections
  var request = compensator.request(target, approach) catch _ { return false }
  var ended = 0, moves_since = 0, has_more = false
  for reading in answers {
    invariant 0 <= ended and 0 <= moves_since < 5
    invariant request.moves_left() == 5 * (1 + allowed - ended) - moves_since
    invariant has_more == (requests.unfinished_of(request) is not none)

    next = compensator.next_move(edit request) catch problem {
      if has_more and moves_since == 4 { ended += 1 }
      return problem is :out_of_corrections and ended != 1 + allowed
    }

    move = next else break
    if has_more and requests.latest_portion(request) is not :later_piece {
      moves_since = (moves_since + 1) % 5
      if moves_since == 0 { ended += 1 }
    }

    if request.corrections != ended or ended > allowed { return true }
    has_more = move.purpose is :more_to_come
    if not has_more { moves_since += 1 }
    if move.purpose is :arrive or moves_since == 5 {
      ended += 1
      moves_since = 0
    }

    compensator.record(move.steps, reading)
  }

  false
}

pub data NoAnswer {}

// `move_to` is only proved for the closures that it's given. This one stands for any mechanism,
// since it can give any readings, and fail at any point.
pub fn move_any_mechanism(
  edit compensator: Compensator,
  target: Position,
  approach: Approach?,
  edit answers: List<Reading>,
) -> Request {
  claim never panics
  claim terminates

  compensator.move_to(target, _ => answers.pop() else fail NoAnswer {}, approach)
}
