// The terms in which claims speak of a request, whose fields are private.
part of requests

pub spec fn Request.attempts_allowed(self) -> Int { 1 + @max_corrections }

pub spec fn Request.has_begun(self) -> Bool {
  @moves_left() < 5 * @attempts_allowed() or @unfinished is not none
}

// How many more times it could try to land.
pub spec fn Request.arrivals_left(self) -> Int {
  @max_corrections - @corrections + if @left_in_attempt > 0 { 1 } else { 0 }
}

// What the claims judge a request's latest move by. Its first attempt has to do without supposing.
pub spec fn planned_with(request: Request, tracker: Tracker) -> Outlook {
  if request.corrections == 0 { return Outlook.plain(tracker) }
  outlook_at(request.stage_after_miss(tracker.settings), request, tracker)
}

pub spec fn unfinished_of(request: Request) -> Unfinished? { request.unfinished }

pub spec fn moves_under_way(request: Request) -> Int {
  if request.unfinished is none { 0 } else { 1 }
}

// The move that a request has just handed out, with what it knows of the rest.
pub spec fn as_piece(request: Request, move: Move) -> Piece {
  Piece { move, portion: request.latest_portion, unfinished: request.unfinished }
}

// The whole of the move that a request has just begun, or none if it only went on with one.
pub spec fn begun_with(request: Request, move: Move?) -> Move? {
  if move is none or request.latest_portion is :later_piece { return none }
  request.unfinished?.whole else move
}

// A move ends, since each piece lowers the first of these, or else keeps it and lowers the second.
pub spec fn distance_left(request: Request) -> Int {
  if request.unfinished is some(rest) { rest.nearest } else { Int.max_value() }
}

pub spec fn hindsight_of(request: Request) -> Hindsight { request.hindsight }

pub spec fn stop_search_of(request: Request) -> StopSearch { request.stop_search }

pub spec fn has_found_stop(request: Request) -> Bool { request.stop_search.is_found }

pub spec fn suspects_stop(request: Request) -> Bool {
  request.stop_search.is_found or not request.stop_search.suspects.is_empty()
}

pub spec fn forgotten_by(request: Request) -> Forgotten { request.forgotten }

pub spec fn first_estimate(request: Request) -> Estimate? { request.first_estimate }
