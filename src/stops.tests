import ./readings { Reading }

// Whether these commands and readings show a request for `target` an end stop. The load has come up
// to 700, moves of 3 have worked, and the noise is 2. It's tried upside down too.
fn shows_stop(moves: [(Steps, Position)], target: Position = 750, tolerance: Int = 2) -> Bool {
  way = each(1, -1)
  settings = Settings { low: -1000, high: 1000, noise: 2, tolerance }
  var tracker = Tracker.new(settings, Reading { position: way * 697 }), search = StopSearch.new()
  tracker.record(way * 3, Reading { position: way * 700 })
  for (steps, position) in moves {
    var trail = Trail.new(tracker.reading.position)
    trail.note_move(tracker, way * steps, way * position)
    tracker.record(way * steps, Reading { position: way * position })
    search.note(trail, way * target, settings)
  }

  search.is_found
}

// Backs away and runs at the stop, once for each reading that a run ends at. Each run is longer
// than the last, so slack doesn't explain them.
fn runs_to(ends: [Position]) -> List<(Steps, Position)> {
  var moves = List<(Steps, Position)>()
  for at, end in ends { moves.extend([(-120, 600), (170 + 50 * at, end)]) }
  moves
}

test "the push has to be more than twice the noise" {
  size = each(4, 5)
  expect shows_stop([(size, 700)] + runs_to([700, 700])) == (size == 5)
}

test "the push has to do nothing, within the noise" {
  after = each(697..=703)
  expect shows_stop([(50, after)] + runs_to([after, after])) == (698 <= after <= 702)
}

test "the push has to begin with the slack taken up" {
  expect not shows_stop([(-10, 700), (50, 700)] + runs_to([700, 700]))
}

test "both runs have to stop within the noise of the push" {
  end = each(697..=703)
  expect shows_stop([(50, 700)] + runs_to([end, 700])) == (698 <= end <= 702)
}

test "a run that falls short is passed over, and one that goes past ends the suspicion" {
  end = each(690, 703)
  expect shows_stop([(50, 700)] + runs_to([700, end, 700, 700])) == (end == 690)
}

test "a stall somewhere else doesn't hide the first, and the first doesn't hide it" {
  end = each(650, 700)
  expect shows_stop([(50, 700)] + runs_to([650]) + [(100, 650)] + runs_to([end, end]))
}

test "the runs have to stop short of the tolerance" {
  tolerance = each(49, 50)
  expect shows_stop([(50, 700)] + runs_to([700, 700]), tolerance: tolerance) == (tolerance == 49)
}

test "a stop that isn't in the way of the target isn't found" {
  expect not shows_stop([(50, 700)] + runs_to([700, 700]), target: 650)
}

test "runs from one place have to differ in what they lose, by more than twice the noise" {
  longer = each(-5, -4, 0, 4, 5)
  expect shows_stop([(50, 700), (-120, 600), (170, 700), (-120, 600), (170 + longer, 700)])
    == (longer.abs() == 5)
}

test "runs from different places may have met different slack" {
  start = each(597, 598)
  expect shows_stop([(50, 700), (-120, 600), (170, 700), (-120, start), (220, 700)])
    == (start == 598)
}

test "slack explains no loss once the load is moving, unless the command may have stuck" {
  last = each(119, 120)
  run: List<(Steps, Position)> = [(-120, 600), (120, 700), (last, 700)]
  expect shows_stop([(50, 700)] + run + run) == (last == 120)
}

test "slack explains no loss beyond max_lost_motion, unless backing away lost as much" {
  back = each(120, 610)
  run: List<(Steps, Position)> = [(-back, 600), (610, 700)]
  expect shows_stop([(50, 700)] + run + run) == (back == 120)
}
