// Saving what was learned, and starting again from it.
import backlash { Approach, Compensator, Direction, FakeActuator, Reading, Settings, Span }
import ./rig { Rig, usual }

fn restore(line: Str) -> Compensator { Compensator.restore(usual, Reading { position: 550 }, line) }

fn is_place_unknown(rig: Rig) -> Bool {
  Direction.all.all(way => rig.compensator.slack_ahead(way) == Span { least: 0, most: 20 })
}

test "a restart keeps the estimates, but not the place within the slack or the side" {
  var rig = Rig.trained()
  rig.restart()
  expect rig.has_true_estimates() and is_place_unknown(rig)
  expect not rig.compensator.plan(550, :from_below).is_empty()
  expect rig.go(545) == [-5, -20]
}

test "a region's latest reversals are kept, so it takes two to change its slack" {
  var rig = Rig.trained()
  rig.restart()
  rig.actuator.slacks = [14]
  rig.jog([50, -100])
  expect rig.actuator.position == 514 and rig.compensator.slack_at(600) == 20
  rig.jog([100])
  expect rig.actuator.position == 600 and rig.compensator.slack_at(600) == 14
}

test "a spell is kept, and so are the lengths that have worked" {
  var rig = Rig.trained()
  rig.wire.to_lose = 1
  rig.jog([30])
  rig.actuator.position += each(0, 1)
  rig.restart()
  expect rig.has_bounds(0, 1)
  rig.jog([50])
  rig.wire.to_lose = 1
  rig.jog([30])
  expect rig.has_bounds(0, 1)
  rig.jog([50])
  expect rig.has_bounds(30, 50)
}

// Users have stored lines like this one, so every later version has to accept it.
test "a line of version 1 is restored" {
  line = `backlash-v1:{"low":0,"high":1000,"position":550,"estimate":{"widths":{"regions":[`
    + `"unmeasured","unmeasured","unmeasured",{"two":[20,20]},{"two":[20,20]},"unmeasured",`
    + `"unmeasured","unmeasured"]},"sticking":{"given":0,"confirmed":0,"suspected":0,"doubted":0,`
    + `"smallest_effective":1,"shortest_ever":1}},"spells":{},"is_sticking_assumed":false,`
    + `"contact":{"direction":"up","is_assumed":false}}:43f634ce`

  var rig = Rig.trained()
  rig.restart(is_untouched: true)
  expect Compensator.restore(usual, Reading { position: 550 }, line, true) == rig.compensator
}

test "a line may end with a line break, but not be cut short" {
  line = Rig.trained().compensator.save()
  expect restore("{line}\n") == restore(line)
  expect restore("hello") fails :damaged
  for size in 0..line.size { expect restore(line[..size]) fails :damaged }
}

test "a line with any one character changed is damaged" {
  line = Rig.trained().compensator.save()
  others = List.filled_by(256, code => Char(u8(code))) + ['\u{2028}', '\u{1f52d}']
  for at, byte in line.bytes {
    for other in others.filter(other => other != Char(byte)) {
      expect restore("{line[..at]}{other}{line[at + 1..]}") fails :damaged
    }
  }
}

fn two_widths() -> Rig {
  var rig = Rig.switchless(
    FakeActuator { slacks: [10, 30], position: 500 },
    Settings { ..usual, regions: 2 },
  )

  for target in [800, 200, 800, 200, 300] { _ = rig.go(target) }
  rig
}

test "a new region takes the slack that was estimated at its middle" {
  var longer = two_widths(), shorter = two_widths()
  longer.restart(Settings { low: 0, high: 2000, regions: 8 })
  expect [0, 499, 500, 2000].map(at => longer.compensator.slack_at(at) else -1) == [10, 10, 30, 30]
  shorter.restart(Settings { low: 0, high: 800, regions: 1 })
  expect shorter.has_slack(10)
}

test "a region's middle is rounded down, below zero too" {
  var rig = Rig.switchless(
    FakeActuator { low: -1000, high: 0, slacks: [10, 30], position: -500 },
    Settings { low: -1000, high: 0, regions: 2 },
  )

  rig.jog([300, -600, 100])
  (high, width) = each((-1, 10), (0, 30))
  rig.restart(Settings { low: -1000, high, regions: 1 })
  expect rig.has_slack(width)
}

test "a region is cut down to one reversal just when the limits or the regions differ" {
  (settings, width) = each(
    (Settings { ..usual, low: 1 }, 14),
    (Settings { ..usual, high: 999 }, 14),
    (Settings { ..usual, regions: 9 }, 14),
    (Settings { ..usual, tolerance: 1, max_lost_motion: 99, approach: :from_above }, 20),
  )

  var rig = Rig.trained()
  rig.restart(settings)
  expect rig.has_true_estimates()
  rig.actuator.slacks = [14]
  rig.jog([50, -100])
  expect rig.compensator.slack_at(600) == width and rig.compensator.slack_at(900) == 20
}

test "figures are kept as figures, and no region gets a reversal if none was measured" {
  var rig = Rig.trained()
  width: Int? = each(5, none)
  rig.compensator.forget_slack(width)
  rig.compensator.forget_sticking(10)
  rig.restart(Settings { ..usual, regions: each(8, 3) })
  expect rig.has_slack(width) and rig.has_bounds(9, none)
  rig.jog([100, -100])
  expect rig.has_slack(20) and rig.has_bounds(9, 100)
}

test "a restore is unsuited if a new region's slack would be too wide" {
  var rig = two_widths()
  narrow = Settings { ..usual, regions: 2, max_lost_motion: 29 }
  expect rig.restart(narrow) fails :unsuited
  expect rig.restart(Settings { ..narrow, max_lost_motion: 27, noise: 1 }) fails :unsuited
  expect rig.restart(Settings { ..narrow, max_lost_motion: 28, noise: 1 }) succeeds
  expect rig.restart(Settings { ..narrow, max_lost_motion: 30 }) succeeds
  expect rig.restart(Settings { ..narrow, high: 500 }) succeeds
}

test "a restore is unsuited if a figure, or sticking that was learned, is beyond max_lost_motion" {
  var rig = Rig.trained()
  match each(0..3) {
    0 => rig.compensator.forget_slack(30)
    1 => rig.compensator.forget_sticking(31)
    else => {
      rig.compensator.forget_sticking()
      rig.wire.to_lose = 1
      rig.jog([30])
    }
  }

  expect rig.restart(Settings { ..usual, max_lost_motion: 29 }) fails :unsuited
  expect rig.restart(Settings { ..usual, max_lost_motion: 30 }) succeeds
}

test "one odd reversal, or one spell, doesn't make a restore unsuited" {
  var rig = Rig.trained()
  rig.wire.to_lose = 1
  way = each(1, -1)
  rig.jog([way * 100, way * 150])
  rig.restart(Settings { ..usual, max_lost_motion: 20 })
  expect rig.has_true_estimates()
}

// They would count at the next movement, and the next save would be refused with the same settings.
test "two spells that agree on a length beyond max_lost_motion make a restore unsuited" {
  var rig = Rig.trained()
  for moves in [[100, 150], [110, 0]] {
    rig.wire.to_lose = 1
    rig.jog(moves)
  }

  expect rig.restart(Settings { ..usual, max_lost_motion: 99 }) fails :unsuited
  rig.restart(Settings { ..usual, max_lost_motion: 100 })
  rig.jog([150])
  rig.restart()
  expect rig.has_bounds(100, 150)
}

test "if the drive is untouched, slack that was taken up still is" {
  (target, approach, moves) = each<(Int, Approach, List<Int>)>(
    (545, :either, [-25]),
    (560, :either, [10]),
    (550, :from_below, [-22, 22]),
  )

  var rig = Rig.trained()
  rig.restart(Settings { ..usual, approach }, is_untouched: true)
  expect rig.go(target) == moves
}

test "is_untouched is ignored if the reading has changed by more than the new noise" {
  var rig = Rig.trained()
  noise = each(0, 2)
  change = each(-3..=3)
  rig.actuator.position += change
  rig.restart(Settings { ..usual, noise }, is_untouched: true)
  expect is_place_unknown(rig) == (change.abs() > noise)
}

test "is_untouched is ignored if a reading was due at the save, and none is due after a restore" {
  var rig = Rig.trained()
  var request = rig.compensator.request(600)
  _ = rig.compensator.next_move(edit request)
  rig.restart(is_untouched: true)
  expect is_place_unknown(rig)
  expect rig.go(545) == [-5, -20]
}

test "slack that was crossed without moving the load is taken up, but not if it was only partway" {
  var rig = Rig.trained()
  steps = each(1..=21)
  rig.jog([-steps])
  for _ in 0..each(1, 2) { rig.restart(is_untouched: true) }
  expect is_place_unknown(rig) == (steps < 20)
  expect (rig.compensator.slack_ahead(:down).most == 0) == (steps >= 20)
}

test "slack that only seemed taken up, as max_lost_motion was too low, isn't once that's raised" {
  ceiling = each(0, 10)
  var rig = Rig.switchless(
    FakeActuator { slacks: [20], position: 500 },
    Settings { ..usual, max_lost_motion: ceiling },
  )

  rig.jog([-100, -10, ceiling])
  expect rig.compensator.slack_ahead(:up).most == 0
  rig.restart(usual, is_untouched: true)
  expect rig.compensator.slack_ahead(:up) == Span { least: 0, most: 250 - ceiling }
  expect (rig.compensator.slack_ahead(:down).most == 0) == (ceiling == 0)
}
