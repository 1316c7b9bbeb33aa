// What the user has had a compensator forget.
//
// A request holds some of what was learned, and the user holds the request. So forgetting can't
// reach it, and it has to catch up when it's next asked for a move.
import ./units { Distance, Length }

// How many times each part has been forgotten, and the figure that was given the last time.
pub data Forgotten {
  slack_count: u64 = 0,
  width: Distance? = none,
  sticking_count: u64 = 0,
  smallest_move: Length = 1,
}

pub fn Forgotten.note_slack(edit self, width: Distance?) {
  @slack_count = @slack_count.checked_add(1) else count_is_full()
  @width = width
}

pub fn Forgotten.note_sticking(edit self, smallest_move: Length) {
  @sticking_count = @sticking_count.checked_add(1) else count_is_full()
  @smallest_move = smallest_move
}

pub fn count_is_full() -> never { panic("a part can't be forgotten 2^64 times") }
