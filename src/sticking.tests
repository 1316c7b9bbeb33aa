// A mechanism that is known to ignore 4 steps and to follow 5.
fn learned() -> Sticking {
  var sticking = Sticking.new()
  sticking.note_ignored(4)
  sticking.note_effective(5)
  sticking
}

fn Sticking.bounds(self) -> (Int, Int?) { (@largest_ignored(), @smallest_effective) }

test "the bounds are the closest moves on each side of a steady threshold" (
  threshold: u8,
  sizes: List<u8>,
) {
  var sticking = Sticking.new()
  moves = sizes.filter(size => size > 0).map(size => Int(size))
  for size in moves {
    if size < threshold { sticking.note_ignored(size) } else { sticking.note_effective(size) }
  }

  expect sticking.largest_ignored() == (moves.filter(size => size < threshold).max() else 0)
  expect sticking.smallest_effective == moves.filter(size => size >= threshold).min()
}

test "only a move that's known to work surely turned the drive" {
  expect learned().turned_by(5) == Span { least: 5, most: 5 }
  expect learned().turned_by(4) == Span { least: 0, most: 4 }
}

test "a length that has stiffened still counts as having worked" {
  var sticking = learned()
  sticking.note_stiffening(7)
  sticking.note_effective(8)
  expect sticking.bounds() == (7, 8) and sticking.has_worked(5) and not sticking.has_worked(4)
}

test "a mechanism that has loosened is believed at once" {
  var sticking = learned()
  sticking.note_effective(2)
  expect sticking.bounds() == (0, 2)
}

test "what was ignored during a jam is forgotten" {
  var sticking = Sticking.new()
  sticking.note_ignored(4)
  sticking.note_effective(50)
  for size in [10, 10, 30] { sticking.note_ignored(size) }
  sticking.note_jam()
  sticking.note_effective(100)
  expect sticking.bounds() == (4, 50)
}
