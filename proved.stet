// A rule about several calls is proved of a function that makes them. Users can't import this file.
import ./backlash { Approach, Compensator, Position, Reading }

pub data Effort { moves: Int = 0, arrivals: Int = 0 }

// However the mechanism answers, a request tries to land once and then once for each correction,
// with at most five moves for each try.
pub fn effort_of_request(
  edit compensator: Compensator,
  target: Position,
  approach: Approach?,
  answers: [Reading],
) -> Effort {
  spec attempts = 1 + (old compensator).settings().max_corrections

  claim result.arrivals <= attempts and result.moves <= 5 * attempts

  var effort = Effort {}
  var request = compensator.request(target, approach) catch _ { return effort }
  for reading in answers {
    invariant effort.arrivals + request.arrivals_left() <= attempts
    invariant effort.moves + request.moves_left() <= 5 * attempts

    next = compensator.next_move(edit request) catch _ { break }
    move = next else break
    effort.moves += 1
    if move.purpose is :arrive { effort.arrivals += 1 }
    compensator.record(move.steps, reading)
  }

  effort
}
