// Tells a mechanism that has stiffened from one that has only lost some commands.
//
// A spell is the moves that are ignored between one movement of the load and the next. One may be a
// passing jam, so it takes two to make a length that has worked count as sticking.
import json { Json }
import ./sticking { Sticking }
import ./units { Distance, Span, max_position }

pub type Spells {
  // The one that's going on, from when it first ignored a length that has worked.
  pub readonly current: Spell? = none,
  // Bounds on the longest move that sticks, if the earlier spells were real. They ignored the first
  // length, and nothing as short as the second has worked since.
  pub readonly earlier: Span? = none,
}

pub Spells is Json

pub data Spell {
  // The move that began it, which is simply sent again.
  first: Distance,
  // The longest that it has ignored since, of a length that has worked.
  repeated: Distance = 0,
  // The longest since then that did nothing, but may have gone into the slack.
  doubted: Distance = 0,
  // The shortest and the longest of all those moves.
  tried: Span,
}

pub fn Spell.longest(self) -> Distance { max(@first, @repeated) }

pub fn Spells.new() -> Spells { Spells {} }

// A move of a length that has worked did nothing, though the slack can't have swallowed it.
pub fn Spells.note_ignored(edit self, size: Distance) {
  if edit @current is some(spell) {
    spell.tried = spell.tried.including(size)
    spell.repeated = max(spell.repeated, size)
  } else {
    @current = Spell { first: size, tried: Span { least: size, most: size } }
  }
}

pub fn Spells.note_doubt(edit self, size: Distance) {
  if edit @current is some(spell) {
    spell.tried = spell.tried.including(size)
    spell.doubted = max(spell.doubted, size)
  }
}

// The load has moved, by a command of length `worked` or else by hand. Returns the longest length
// that this spell and an earlier one agree on, or 0.
pub fn Spells.end(edit self, worked: Distance?) -> Distance {
  require worked != 0

  // Sticking can't explain a spell that ignored a move as long as this one, so that was a jam.
  most = if worked is some(size) { size - 1 } else { 2 * max_position }
  var latest = @current.take()?.longest() else 0
  if latest > most { latest = 0 }
  if @earlier.take() is some(earlier) and earlier.least <= most {
    least = max(earlier.least, latest)
    @earlier = Span { least, most: max(min(earlier.most, most), least) }
    return min(earlier.least, latest)
  }

  if latest > 0 { @earlier = Span { least: latest, most } }
  0
}

// The longest length that may count as sticking once the current spell ends, or 0.
pub fn Spells.longest_agreed(self) -> Distance {
  min(@earlier?.least else 0, @current?.longest() else 0)
}

// Whether an earlier spell leaves it open that a move of this length sticks now.
pub fn Spells.casts_doubt_on(self, size: Distance) -> Bool {
  @earlier is some(earlier) and size <= earlier.most
}

// The current spell is a jam, and so says nothing about sticking.
pub fn Spells.dismiss(edit self) { @current = none }

// What the sticking is if the current spell is real. Moves that go by this get longer and longer,
// until the load follows one or a jam shows.
pub fn Spells.at_worst(self, sticking: Sticking) -> Sticking {
  spell = @current else return sticking
  sticking.stiffened(spell.repeated, spell.doubted)
}
