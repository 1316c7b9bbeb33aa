// Learns the smallest move that has any effect. A shorter one doesn't even turn the drive.
import json { Json }
import ./units { Distance, Length, Span }

pub type Sticking {
  // The largest move that sticks by the user's figure, until one that short works.
  given: Distance = 0,
  // The largest move that was ignored before a larger one worked.
  confirmed: Distance = 0,
  // The largest move that has been ignored since one last worked. It may yet turn out to be a jam.
  suspected: Distance = 0,
  // The largest move that should have crossed the slack and did nothing. Either it stuck, or the
  // slack is wider than was thought.
  doubted: Distance = 0,
  pub readonly smallest_effective: Distance? = none,
  // The shortest move that has ever worked, even if the mechanism has stiffened since.
  shortest_ever: Distance? = none,
}
  claim if @smallest_effective is some(size) { size > max(@given, max(@confirmed, @suspected)) }
  claim if @smallest_effective is some(size) { @shortest_ever is some(least) and least <= size }

pub Sticking is Json

pub fn Sticking.new(smallest_move: Length = 1) -> Sticking { Sticking { given: smallest_move - 1 } }

pub fn Sticking.largest_ignored(self) -> Distance { max(@given, max(@confirmed, @suspected)) }

pub fn Sticking.largest_doubted(self) -> Distance { max(@largest_ignored(), @doubted) }

pub fn Sticking.is_known_to_work(self, size: Distance) -> Bool {
  @smallest_effective is some(smallest) and size >= smallest
}

// Whether it's known of every length if it works.
pub fn Sticking.is_exact(self) -> Bool {
  @smallest_effective is some(size) and size == @largest_ignored() + 1
}

pub fn Sticking.has_worked(self, size: Distance) -> Bool {
  @shortest_ever is some(shortest) and size >= shortest
}

// How far a move turned the drive, given only that the load didn't follow.
pub fn Sticking.turned_by(self, size: Distance) -> Span {
  Span { least: if @is_known_to_work(size) { size } else { 0 }, most: size }
}

// A move of this size moved the load.
pub fn Sticking.note_effective(edit self, size: Distance) {
  require size > 0

  claim @is_known_to_work(size) and @largest_ignored() < size

  if size <= @given { @given = 0 }
  if size <= @confirmed { @confirmed = 0 }  // The mechanism has loosened.
  if size > @suspected { @confirmed = max(@confirmed, @suspected) }
  if size <= @doubted { @doubted = 0 }
  @suspected = 0
  @smallest_effective = min(@smallest_effective else size, size)
  @shortest_ever = min(@shortest_ever else size, size)
}

// A move of this size did nothing, though it was too long for the slack to have swallowed it.
pub fn Sticking.note_ignored(edit self, size: Distance) {
  require not @has_worked(size)

  claim not @is_known_to_work(size)

  @suspected = max(@suspected, size)
}

// Moves up to this size stick now, even if they have worked before.
pub fn Sticking.note_stiffening(edit self, size: Distance) {
  if @is_known_to_work(size) { @smallest_effective = none }
  @confirmed = max(@confirmed, size)
}

// What would be known had these moves been ignored and doubted, with none still trusted to work.
pub fn Sticking.stiffened(self, ignored: Distance, doubted: Distance) -> Sticking {
  Sticking {
    ..self,
    suspected: max(@suspected, ignored),
    doubted: max(@doubted, doubted),
    smallest_effective: none,
  }
}

pub fn Sticking.doubting(self, size: Distance) -> Sticking {
  Sticking { ..self, doubted: max(@doubted, size) }
}

// A move of this size did nothing, though the estimated slack shouldn't have swallowed it.
pub fn Sticking.note_doubt(edit self, size: Distance) {
  if not @is_known_to_work(size) { @doubted = max(@doubted, size) }
}

// The slack has turned out to be at least this wide, which may account for the moves in doubt.
pub fn Sticking.note_slack(edit self, width: Distance) {
  if @doubted <= width { @doubted = 0 }
}

// The mechanism is jammed, so the moves that it has just ignored say nothing about sticking.
pub fn Sticking.note_jam(edit self) {
  @suspected = 0
  @doubted = 0
}
