fn exactly(distance: Distance) -> Span { Span { least: distance, most: distance } }

test "at first the drive may be anywhere in the slack" {
  play = Play.unknown(50)
  direction = each(Direction.all)
  expect not play.is_taken_up(direction)
  expect play.expected_gap(direction, 12) == Span { least: 0, most: 12 }
}

test "pushing the load leaves all of the slack behind" {
  direction = each(Direction.all)
  play = Play.unknown(50).after_following(direction)
  expect play.expected_gap(direction, 12) == exactly(0)
  expect play.expected_gap(direction.opposite(), 12) == exactly(12)
}

test "turning back part of the way splits the slack, and returning takes it up again" {
  play = Play.unknown(50).after_following(:up).after_turning(:down, exactly(5))
  expect play.expected_gap(:up, 12) == exactly(5)
  expect play.expected_gap(:down, 12) == exactly(7)
  expect play.after_turning(:up, exactly(5)).is_taken_up(:up)
}

test "a move that may have stuck widens both gaps" {
  play = Play.unknown(50).after_following(:up).after_turning(:down, Span { least: 0, most: 5 })
  expect play.expected_gap(:up, 12) == Span { least: 0, most: 5 }
  expect play.expected_gap(:down, 12) == Span { least: 7, most: 12 }
}

test "turning without effect narrows an unknown place" {
  play = Play.unknown(50).after_turning(:up, exactly(9))
  expect play.expected_gap(:up, 12) == Span { least: 0, most: 3 }
  expect play.expected_gap(:down, 12) == Span { least: 9, most: 12 }
}

test "a gap that was seen outranks a width that's too small for it" {
  play = Play.unknown(50).after_following(:up).after_turning(:down, exactly(20))
  expect play.expected_gap(:up, 12) == exactly(20)
  expect play.expected_gap(:down, 12) == exactly(0)
  expect not play.is_taken_up(:down)
}
