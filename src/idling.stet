// Adds up the commands that the load sits through.
//
// A jam is found by moves that get longer until neither slack nor sticking could swallow them.
// Pieces can't get longer, and nor can a move that fills the travel, so it's their total that
// counts. None of this is learned or saved.
import ./play { Play }
import ./settings { Settings }
import ./sticking { Sticking }
import ./units { Direction, Distance, max_position }

// The latest move's pieces since the load last moved, and the place within the slack before them.
pub data Push { direction: Direction, total: Distance, before: Play }

// The commands that couldn't have been longer, since one of any length last went the other way.
pub data Strain { direction: Direction = :down, total: Size = 0 }

pub data Idling {
  push: Push? = none,
  strain: Strain = Strain {},
  // The longest totals since the load last moved that would have left doubt of sticking, and that
  // would have counted as ignored.
  doubted: Distance = 0,
  ignored: Distance = 0,
}

pub fn Idling.note_piece(
  edit self,
  direction: Direction,
  size: Distance,
  play: Play,
  sticking: Sticking,
  is_taken_to_stick: Bool,
) {
  if edit @push is some(push) and push.direction == direction {
    push.total = min(push.total + size, 2 * max_position)
    if not sticking.is_known_to_work(push.total) { @doubted = max(@doubted, push.total) }
    is_past_slack = push.total > push.before.gap(direction).most
    if is_past_slack or is_taken_to_stick { @ignored = max(@ignored, push.total) }
  } else {
    @push = Push { direction, total: size, before: play }
  }
}

pub fn Idling.note_strain(edit self, direction: Direction, size: Distance) {
  so_far = if @strain.direction == direction { min(@strain.total, 2 * max_position) } else { 0 }
  @strain = Strain { direction, total: so_far + size }
}

pub fn Idling.shows_jam(self, settings: Settings, is_in_spell: Bool) -> Bool {
  // It has to pass the travel too, or a few pushes in pieces would make a jam of an end stop.
  if @strain.total > max(settings.lost_motion_limit(), settings.travel()) { return true }

  // The slack that was crossed earlier doesn't count during a spell, since a move that seemed to be
  // ignored may have crossed back, and moved the load by less than the noise.
  Push { direction, total, before } = @push else return false
  crossed = if is_in_spell { 0 } else { before.gap(direction.opposite()).least }
  crossed + total > before.widest
}

// What the sticking would be taken for, had each of these moves been one command.
pub fn Idling.at_worst(self, sticking: Sticking) -> Sticking {
  if @ignored > 0 { sticking.stiffened(@ignored, @doubted) } else { sticking.doubting(@doubted) }
}
