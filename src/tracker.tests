// Records pairs of a command and the position that was read after it.
fn Tracker.follow(edit self, moves: [(Steps, Position)]) {
  for (steps, position) in moves { @record(steps, Reading { position }) }
}

// The load has just come up to 500, by a move that shows that 10 steps work.
fn going_up() -> Tracker {
  var tracker = Tracker.new(Settings { low: 0, high: 1000, regions: 4 }, Reading { position: 400 })
  tracker.follow([(100, 490), (10, 500)])
  tracker
}

test "steps that are lost before any reversal aren't a width" {
  expect going_up().slack_at(500) is none
  expect going_up().play.is_taken_up(:up)
}

test "a reversal measures the slack where it began" {
  var tracker = going_up()
  tracker.follow([(-412, 100), (37, 130)])
  expect tracker.slack_at(500) == 12 and tracker.slack_at(100) == 7
}

test "a reversal may take several moves, in both directions" {
  var tracker = going_up()
  tracker.follow([(-15, 500), (-15, 500), (10, 500), (-25, 495)])
  expect tracker.slack_at(500) == 40
}

test "going back into the slack and returning isn't a reversal" {
  var tracker = going_up()
  tracker.follow([(-15, 500), (35, 520)])
  expect tracker.slack_at(500) is none
}

test "a move sticks only if the slack can't have swallowed it" {
  var tracker = going_up()
  tracker.follow([(3, 500), (-6, 500)])
  expect tracker.estimate.sticking.largest_ignored() == 3
}

test "neither running into an end stop nor leaving it changes the estimate" {
  var tracker = going_up()
  tracker.follow([(-22, 490)])
  learned = copy tracker.estimate
  tracker.follow([(700, 1000), (2, 1000), (400, 1000), (-30, 1000), (-30, 990)])
  expect tracker.estimate == learned and not tracker.standstill.is_jammed
  tracker.follow([(14, 995)])
  expect tracker.slack_at(990) == 9
}

test "a switch marks an end stop that's inside the limits" {
  var tracker = going_up()
  learned = copy tracker.estimate
  tracker.record(-500, Reading { position: 30, end_stop: :down })
  tracker.record(5, Reading { position: 30 })
  tracker.follow([(50, 60)])
  expect tracker.estimate == learned
}

test "a load that something else moved may be anywhere in the slack" {
  var tracker = going_up()
  tracker.follow([each((0, 503), (0, 497), (20, 480), (-20, 510))])
  expect tracker.play == Play.unknown(250) and tracker.movement.direction is none
  expect tracker.estimate == going_up().estimate
}

test "a second reading of the same position changes nothing" {
  var tracker = going_up()
  tracker.follow([(0, 500)])
  expect tracker == going_up()
}

test "a load that goes further than it was sent teaches nothing" {
  var tracker = going_up()
  tracker.follow([(-5, 480)])
  expect tracker.estimate == going_up().estimate and tracker.play.is_taken_up(:down)
}

test "a jam is taken for neither slack nor sticking" {
  var tracker = going_up()
  tracker.follow([(4, 500), (-200, 500)])
  expect not tracker.standstill.is_jammed
  tracker.follow([(-51, 500)])
  expect tracker.standstill.is_jammed
  tracker.follow([(-60, 450)])
  expect tracker.estimate == going_up().estimate and not tracker.standstill.is_jammed
}

fn Tracker.bounds(self) -> (Int, Int?) {
  (@estimate.sticking.largest_ignored(), @estimate.sticking.smallest_effective)
}

test "one lost command isn't taken for sticking" {
  var tracker = going_up()
  tracker.follow([(90, 500)])
  expect tracker.bounds() == (0, 10)
  tracker.follow([(90, 590)])
  expect tracker.bounds() == (0, 10)
}

test "a length that has never worked is learned from one spell, and the rest of it isn't" {
  var tracker = going_up()
  tracker.follow([(30, 500), (30, 500), (4, 500), (50, 550)])
  expect tracker.bounds() == (4, 10)
}

test "a mechanism that has stiffened is believed as far as two spells agree" {
  var tracker = going_up()
  (first, second) = each((15, 30), (30, 15))
  tracker.follow([(first, 500), (50, 550), (40, 590), (second, 590), (50, 640)])
  expect tracker.bounds() == (15, 50)

  // The lengths between the new bounds have worked too.
  tracker.follow([(45, 640), (45, 640), (50, 690)])
  expect tracker.bounds() == (30, 50)
}

test "a spell is forgotten once a move that short works, even at a limit" {
  var tracker = going_up()
  tracker.follow([(30, 500), (470, 970), (30, 1000), (-100, 920), (-30, 920), (-50, 870)])
  expect tracker.bounds() == (0, 10)
}

test "a jam that's reported isn't one of the two spells" {
  var tracker = going_up()
  tracker.follow([(30, 500), (300, 500), (50, 550), (30, 550), (50, 600)])
  expect tracker.bounds() == (0, 10)
}

test "a resync only ends a spell if the load has moved" {
  var tracker = going_up()
  position = each(500, 520)
  tracker.follow([(30, 500)])
  tracker.resync(Reading { position })
  expect (tracker.spells.current is none) == (position != 500)
  tracker.follow([(50, position + 50), (30, position + 50), (50, position + 100)])
  expect tracker.bounds() == (30, 50)
}

test "a turn isn't kept if it ends at a limit, or loses more steps than any slack could" {
  var tracker = going_up()
  tracker.follow([each((-550, 0), (-300, 451))])
  expect tracker.reversal is none
}

test "a spell is forgotten once shorter moves have made the load creep" {
  var tracker = Tracker.new(Settings { low: 0, high: 1000, noise: 2 }, Reading { position: 490 })
  tracker.follow([(10, 500), (30, 500), (50, 550), (2, 552), (2, 554), (30, 554), (50, 604)])
  expect tracker.estimate.sticking.is_known_to_work(10)
}
