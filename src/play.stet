// Where the drive may be within the slack.
//
// The gap in a direction is how many steps the drive can turn that way before the load follows. The
// two gaps add up to the slack's width. The bounds here come from commands and readings alone, so
// a wrong estimate of the width can't spoil them.
import ./units { Direction, Distance, Span }

pub type Play {
  // The widest that the slack could be.
  pub readonly widest: Distance,
  up: Span,
  down: Span,
} where up.most <= widest and down.most <= widest

pub fn Play.unknown(widest: Distance) -> Play {
  anywhere = Span { least: 0, most: widest }
  Play { widest, up: anywhere, down: anywhere }
}

pub fn Play.gap(self, direction: Direction) -> Span {
  match direction {
    :up => @up
    :down => @down
  }
}

pub fn Play.is_taken_up(self, direction: Direction) -> Bool { @gap(direction).most == 0 }

// The load has just followed the drive in this direction.
pub fn Play.after_following(self, direction: Direction) -> Play {
  claim result.is_taken_up(direction)

  @with_gaps(direction, Span { least: 0, most: 0 }, Span { least: 0, most: @widest })
}

// The drive turned by some distance within `turned`, and the load stayed where it was.
pub fn Play.after_turning(self, direction: Direction, turned: Span) -> Play {
  // Turning further the same way never opens the slack again.
  claim if @is_taken_up(direction) { result.is_taken_up(direction) }

  ahead = @gap(direction)
  behind = @gap(direction.opposite())

  // It can't have turned further than the gap, or the load would have followed.
  least = min(turned.least, ahead.most)
  most = min(turned.most, ahead.most)
  @with_gaps(
    direction,
    Span { least: max(ahead.least - most, 0), most: ahead.most - least },
    Span { least: min(behind.least + least, @widest), most: min(behind.most + most, @widest) },
  )
}

// Narrows a gap by supposing that the slack is `width` wide. Where that disagrees with what was
// seen, what was seen wins.
pub fn Play.expected_gap(self, direction: Direction, width: Distance) -> Span {
  claim @gap(direction).has(result.least) and @gap(direction).has(result.most)

  ahead = @gap(direction)
  behind = @gap(direction.opposite())
  Span {
    least: (width - behind.most).clamp(ahead.least, ahead.most),
    most: (width - behind.least).clamp(ahead.least, ahead.most),
  }
}

fn Play.with_gaps(self, direction: Direction, ahead: Span, behind: Span) -> Play {
  require ahead.most <= @widest and behind.most <= @widest

  match direction {
    :up => Play { widest: @widest, up: ahead, down: behind }
    :down => Play { widest: @widest, up: behind, down: ahead }
  }
}
