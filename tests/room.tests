// When a request may be told that there's no room, and when it has to land.
import backlash { Approach, Direction, FakeActuator, Move, Settings }
import ./draws { LoudNoise, Slack, SmallestMove }
import ./rig { Rig }

fn valve(noise: Int = 2, tolerance: Int = 3, slack: Int = 20, smallest_move: Int = 1) -> Rig {
  Rig.new(
    FakeActuator { slacks: [slack], smallest_move, position: 500 },
    Settings { low: 0, high: 1000, noise, tolerance },
  )
}

test "a valve that's slightly open can be shut" {
  var rig = valve()
  for target in [600, 400, 600, 0, each(6..=99)] { _ = rig.go(target) }
  _ = rig.go(0, each(Approach.either, Approach.from_above))
  expect rig.actuator.position is 2 | 3
  expect rig.actuator.gap(:down) == 0
}

test "a plan to shut a valve that's slightly open begins with a run-up" {
  var rig = valve()
  for target in [600, 400, 600, 0, 25] { _ = rig.go(target) }
  expect rig.compensator.plan(0).first()?.purpose == :overshoot
}

test "a valve with the longest travel can be shut from nearby" {
  end = 1_000_000_000_000_000
  noise = end / 1000
  var rig = Rig.new(
    FakeActuator { low: -end, high: end, slacks: [10 * noise], position: 0 },
    Settings { low: -end, high: end, noise, tolerance: noise, regions: 1000 },
  )

  for target in [end / 5, -end / 5, -end, 12 * noise - end, -end] { _ = rig.go(target) }
  expect rig.actuator.position == noise - end
}

test "a valve that's nearly open can be opened fully" {
  var rig = valve()
  for target in [600, 400, 600, 1000, 975, 1000] { _ = rig.go(target) }
  expect rig.actuator.position is 997 | 998
}

test "a valve can be shut with a tolerance that only just covers the noise" {
  var rig = valve(noise: 5, tolerance: 5)
  for target in [600, 400, 600, 0, each(11..=99), 0] { _ = rig.go(target) }
  expect rig.actuator.position == 5
}

test "a valve that sticks is shut after backing away" {
  var rig = valve(slack: 5, smallest_move: 6)
  for target in [400, 0, 15, 0] { _ = rig.go(target) }
  expect rig.actuator.position is 2 | 3
}

test "a valve that rests on a switch inside its limits can be reseated" {
  var rig = Rig.new(
    FakeActuator { low: 6, slacks: [12], position: 6 },
    Settings { low: 0, high: 1000, noise: each(0, 2), tolerance: 10 },
  )

  _ = rig.go(0, :from_above)
  expect rig.actuator.position <= 10 and rig.actuator.gap(:down) == 0
}

test "a run-up from a switch in the noise margin is measured from the margin" {
  var rig = valve(noise: 5, tolerance: 5, slack: 2, smallest_move: 9)
  rig.jog([100, 8, 9, -102, -1100])
  rig.compensator.resync(rig.actuator.read())
  expect rig.compensator.plan(0, :from_above).first()
    == Move { purpose: :overshoot, steps: 2 + 5 + 2 * 9, compensation: 2 }
}

test "a target that the tolerance leaves room for is reached from the limit's side" {
  var rig = valve(noise: 1, tolerance: 6, slack: 1, smallest_move: 6)
  for target in [600, 400, 600, 0, each(500, 8)] { _ = rig.go(target) }
  _ = rig.go(0, :from_below)
  expect rig.actuator.position <= 6 and rig.actuator.gap(:up) == 0
}

test "slack that fills much of the travel is crossed from near the target too" {
  (slack, nearer, target) = each((261, 989, 994), (451, 861, 700))
  var rig = Rig.new(
    FakeActuator { slacks: [slack], smallest_move: 20, position: each(500, nearer) },
    Settings { low: 0, high: 1000, max_lost_motion: 700 },
  )

  _ = rig.go(target)
  expect rig.actuator.position == target
}

test "a travel that's short beside the noise has room from near the target too" {
  var rig = Rig.new(
    FakeActuator { high: 30, slacks: [3], position: each(15, 4), backed_off: each(0, 3) },
    Settings { low: 0, high: 30, approach: :from_below, noise: 2, tolerance: 4 },
  )

  _ = rig.go(1)
  expect rig.actuator.position <= 5
}

test "shutting is refused before anything moves if the tolerance or the side rules it out" {
  var exacting = valve(tolerance: 1), one_sided = valve()
  expect exacting.go(0) fails :no_room
  expect one_sided.go(0, :from_below) fails :no_room
  expect exacting.actuator == valve().actuator and one_sided.actuator == valve().actuator
}

test "a switch inside the limits can still leave a side no room" {
  var rig = Rig.new(FakeActuator { low: 6, slacks: [0], position: each(6, 20, 500) })
  expect rig.go(6, :from_below) fails :no_room
  expect rig.actuator.position == 6
}

test "a run from a limit that sticks every time uses up the corrections" {
  var rig = valve(noise: 0, tolerance: 1, slack: 0, smallest_move: 10)
  expect rig.go(each(0, 1), :from_below) fails :out_of_corrections
}

test "near a limit, a learned mechanism lands at once, and backs away only for a run-up" (
  limit: Direction,
  noise: LoudNoise,
  spare_tolerance: LoudNoise,
  slack: Slack,
  smallest_move: SmallestMove,
  is_one_sided: Bool,
) {
  tolerance = noise + spare_tolerance
  var trained = valve(noise, tolerance, slack, smallest_move)
  shortest = max(smallest_move, noise + 1)
  trained.jog([100, shortest - 1, shortest, -100 - slack])

  (end, inward) = if limit is :down { (0, 1) } else { (1000, -1) }
  open_side: Approach = if limit is :down { :from_above } else { :from_below }
  run_up = slack + 2 * shortest + noise
  for start in 0..=run_up + 10 {
    from_near_end = [-1100 * inward, (slack + start) * inward]
    from_far_end = [1100 * inward, (start - 1000 - slack) * inward]
    for commands in [from_near_end, from_far_end] {
      // A last movement that's lost in the noise hides the place within the slack.
      is_place_hidden = commands == from_near_end and 0 < start <= noise
      for depth in 0..=noise + 2 {
        target = end + depth * inward
        var rig = copy trained
        rig.jog(commands)
        edit actuator = rig.actuator
        request = rig.compensator.move_to(
          target,
          steps => {
            reading = actuator.move(steps)
            expect (reading.position - end).abs() <= max(start, depth) + run_up
            reading
          },
          if is_one_sided { open_side } else { :either },
        )

        if not is_place_hidden {
          expect (start, depth, request.corrections) == (start, depth, 0)
        }

        expect (actuator.position - target).abs() <= tolerance
      }
    }
  }
}

// Nothing has been learned at first, and the slack is taken up one way or the other.
fn expect_room_from(starts: [Int], middle: FakeActuator, settings: Settings, target: Int) {
  _ = Rig.new(middle, settings).compensator.request(target) catch _ { return }

  // The only excuse for a miss is a last run from a limit that's too short to get past the
  // sticking, even with all of the slack and the tolerance.
  run = match settings.approach {
    :either => settings.travel()
    :from_below => target - settings.low - settings.noise
    :from_above => settings.high - settings.noise - target
  }

  is_cramped = run + middle.slack() + settings.tolerance < middle.smallest_move
  for position in starts + [middle.position] {
    for backed_off in [0, middle.slack()] {
      var rig = Rig.new(FakeActuator { ..middle, position, backed_off }, settings)
      var stuck = 0
      edit actuator = rig.actuator
      _ = rig.compensator.move_to(target, steps => {
        if steps.abs() < actuator.smallest_move { stuck += 1 }
        actuator.move(steps)
      }) catch problem {
        is_excused = is_cramped and stuck > 0
        expect (position, backed_off, target, problem, is_excused)
          == (position, backed_off, target, :out_of_corrections, true)
        continue
      }

      expect (rig.actuator.position - target).abs() <= settings.tolerance
    }
  }
}

test "a target by a limit that's reached from the middle has room from nearer too" (
  noise: LoudNoise,
  spare_tolerance: LoudNoise,
  slack: Slack,
  smallest_move: SmallestMove,
) {
  middle = FakeActuator { slacks: [slack], smallest_move, position: 500 }
  for approach in Approach.all {
    settings = Settings { low: 0, high: 1000, approach, noise, tolerance: noise + spare_tolerance }
    for depth in 0..=2 * noise + 2 {
      expect_room_from(List.filled_by(40, i => i), middle, settings, depth)
      expect_room_from(List.filled_by(40, i => 1000 - i), middle, settings, 1000 - depth)
    }
  }
}

test "a run from a limit that sticks is lengthened as far as the tolerance allows" {
  var rig = valve(noise: 0, tolerance: 2, slack: 0, smallest_move: 14)
  if each(false, true) { rig.jog([50, 13]) }
  _ = rig.go(13, :from_below)
  expect rig.actuator.position is 14 | 15
}

test "a run from a limit that's known to stick is lengthened by slack that isn't known yet" {
  var rig = Rig.new(FakeActuator { slacks: [2], smallest_move: 3, position: 4 })
  _ = rig.go(2, :from_below)
  expect rig.actuator.position == 2
}

test "it leaves a limit just once to look for more slack" {
  var rig = Rig.learned([5, 5, 5, 5], 10, Settings { low: 0, high: 1000, approach: :from_below })
  _ = rig.go(0, :either)
  var departures = 0
  edit actuator = rig.actuator
  expect rig.compensator.move_to(2, steps => {
    was_shut = actuator.position == 0
    reading = actuator.move(steps)
    if was_shut and reading.position > 0 { departures += 1 }
    reading
  }) fails :out_of_corrections

  expect departures == 1
}
