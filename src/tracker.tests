// Records pairs of a command and the position that was read after it.
fn Tracker.follow(edit self, moves: [(Steps, Position)]) {
  for (steps, position) in moves { @record(steps, Reading { position }) }
}

// The load has just come up to 500, by a move that shows that 10 steps work.
fn going_up() -> Tracker {
  var tracker = Tracker.new(Settings { low: 0, high: 1000, regions: 4 }, Reading { position: 400 })
  tracker.follow([(100, 490), (10, 500)])
  tracker
}

test "steps that are lost before any reversal aren't a width" {
  expect going_up().slack_at(500) is none
  expect going_up().play.is_taken_up(:up)
}

test "a reversal measures the slack where it began" {
  var tracker = going_up()
  tracker.follow([(-412, 100), (37, 130)])
  expect tracker.slack_at(500) == 12 and tracker.slack_at(100) == 7
}

test "a reversal may take several moves, in both directions" {
  var tracker = going_up()
  tracker.follow([(-15, 500), (-15, 500), (10, 500), (-25, 495)])
  expect tracker.slack_at(500) == 40
}

test "going back into the slack and returning isn't a reversal" {
  var tracker = going_up()
  tracker.follow([(-15, 500), (35, 520)])
  expect tracker.slack_at(500) is none
}

test "a move sticks only if the slack can't have swallowed it" {
  var tracker = going_up()
  tracker.follow([(3, 500), (-6, 500)])
  expect tracker.estimate.sticking.largest_ignored() == 3
}

test "neither running into an end stop nor leaving it changes the estimate" {
  var tracker = going_up()
  tracker.follow([(-22, 490)])
  learned = copy tracker.estimate
  tracker.follow([(700, 1000), (2, 1000), (400, 1000), (-30, 1000), (-30, 990)])
  expect tracker.estimate == learned and not tracker.is_jammed
  tracker.follow([(14, 995)])
  expect tracker.slack_at(990) == 9
}

test "a switch marks an end stop that's inside the limits" {
  var tracker = going_up()
  learned = copy tracker.estimate
  tracker.record(-500, Reading { position: 30, end_stop: :down })
  tracker.record(5, Reading { position: 30 })
  tracker.follow([(50, 60)])
  expect tracker.estimate == learned
}

test "a load that something else moved may be anywhere in the slack" {
  var tracker = going_up()
  tracker.follow([each((0, 503), (0, 497), (20, 480), (-20, 510))])
  expect tracker.play == Play.unknown(250) and tracker.arrived_by is none
  expect tracker.estimate == going_up().estimate
}

test "a second reading of the same position changes nothing" {
  var tracker = going_up()
  tracker.follow([(0, 500)])
  expect tracker == going_up()
}

test "a load that goes further than it was sent teaches nothing" {
  var tracker = going_up()
  tracker.follow([(-5, 480)])
  expect tracker.estimate == going_up().estimate and tracker.play.is_taken_up(:down)
}

test "a jam is taken for neither slack nor sticking" {
  var tracker = going_up()
  tracker.follow([(4, 500), (-200, 500)])
  expect not tracker.is_jammed
  tracker.follow([(-51, 500)])
  expect tracker.is_jammed
  tracker.follow([(-60, 450)])
  expect tracker.estimate == going_up().estimate and not tracker.is_jammed
}
