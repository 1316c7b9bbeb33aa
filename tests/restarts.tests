// Saving what was learned, and starting again from it.
import backlash { Approach, Compensator, Direction, FakeActuator, Reading, Settings, Span }
import ./bench { Bench }

const usual = Settings { low: 0, high: 1000 }

fn restore(line: Str) -> Compensator { Compensator.restore(usual, Reading { position: 550 }, line) }

fn is_place_unknown(bench: Bench) -> Bool {
  Direction.all.all(way => bench.compensator.slack_ahead(way) == Span { least: 0, most: 20 })
}

test "a restart keeps the estimates, but not the place within the slack or the side" {
  var bench = Bench.trained()
  bench.restart()
  expect bench.has_true_estimates() and is_place_unknown(bench)
  expect not bench.compensator.plan(550, :from_below).is_empty()
  expect bench.go(545) == [-5, -20]
}

test "a region's latest reversals are kept, so it takes two to change its slack" {
  var bench = Bench.trained()
  bench.restart()
  bench.actuator.slacks = [14]
  bench.jog([50, -100])
  expect bench.actuator.position == 514 and bench.compensator.slack_at(600) == 20
  bench.jog([100])
  expect bench.actuator.position == 600 and bench.compensator.slack_at(600) == 14
}

test "a spell is kept, and so are the lengths that have worked" {
  var bench = Bench.trained()
  bench.to_lose = 1
  bench.jog([30])
  bench.actuator.position += each(0, 1)
  bench.restart()
  expect bench.has_bounds(0, 1)
  bench.jog([50])
  bench.to_lose = 1
  bench.jog([30])
  expect bench.has_bounds(0, 1)
  bench.jog([50])
  expect bench.has_bounds(30, 50)
}

// Users have stored lines like this one, so every later version has to accept it.
test "a line of version 1 is restored" {
  line = `backlash-v1:{"low":0,"high":1000,"position":550,"estimate":{"widths":{"regions":[`
    + `"unmeasured","unmeasured","unmeasured",{"two":[20,20]},{"two":[20,20]},"unmeasured",`
    + `"unmeasured","unmeasured"]},"sticking":{"given":0,"confirmed":0,"suspected":0,"doubted":0,`
    + `"smallest_effective":1,"shortest_ever":1}},"spells":{},"is_sticking_assumed":false,`
    + `"contact":{"direction":"up","is_assumed":false}}:43f634ce`

  var bench = Bench.trained()
  bench.restart(is_untouched: true)
  expect Compensator.restore(usual, Reading { position: 550 }, line, true) == bench.compensator
}

test "a line may end with a line break, but not be cut short" {
  line = Bench.trained().compensator.save()
  expect restore("{line}\n") == restore(line)
  expect restore("hello") fails :damaged
  for size in 0..line.size { expect restore(line[..size]) fails :damaged }
}

test "a line with any one character changed is damaged" {
  line = Bench.trained().compensator.save()
  others = List.filled_by(256, code => Char(u8(code))) + ['\u{2028}', '\u{1f52d}']
  for at, byte in line.bytes {
    for other in others.filter(other => other != Char(byte)) {
      expect restore("{line[..at]}{other}{line[at + 1..]}") fails :damaged
    }
  }
}

fn two_widths() -> Bench {
  var bench =
    Bench.new(FakeActuator { slacks: [10, 30], position: 500 }, Settings { ..usual, regions: 2 })

  for target in [800, 200, 800, 200, 300] { _ = bench.go(target) }
  bench
}

test "a new region takes the slack that was estimated at its middle" {
  var longer = two_widths(), shorter = two_widths()
  longer.restart(Settings { low: 0, high: 2000, regions: 8 })
  expect [0, 499, 500, 2000].map(at => longer.compensator.slack_at(at) else -1) == [10, 10, 30, 30]
  shorter.restart(Settings { low: 0, high: 800, regions: 1 })
  expect shorter.has_slack(10)
}

test "a region's middle is rounded down, below zero too" {
  var bench = Bench.new(
    FakeActuator { low: -1000, high: 0, slacks: [10, 30], position: -500 },
    Settings { low: -1000, high: 0, regions: 2 },
  )

  bench.jog([300, -600, 100])
  (high, width) = each((-1, 10), (0, 30))
  bench.restart(Settings { low: -1000, high, regions: 1 })
  expect bench.has_slack(width)
}

test "a region is cut down to one reversal just when the limits or the regions differ" {
  (settings, width) = each(
    (Settings { ..usual, low: 1 }, 14),
    (Settings { ..usual, high: 999 }, 14),
    (Settings { ..usual, regions: 9 }, 14),
    (Settings { ..usual, tolerance: 1, max_lost_motion: 99, approach: :from_above }, 20),
  )

  var bench = Bench.trained()
  bench.restart(settings)
  expect bench.has_true_estimates()
  bench.actuator.slacks = [14]
  bench.jog([50, -100])
  expect bench.compensator.slack_at(600) == width and bench.compensator.slack_at(900) == 20
}

test "figures are kept as figures, and no region gets a reversal if none was measured" {
  var bench = Bench.trained()
  width: Int? = each(5, none)
  bench.compensator.forget_slack(width)
  bench.compensator.forget_sticking(10)
  bench.restart(Settings { ..usual, regions: each(8, 3) })
  expect bench.has_slack(width) and bench.has_bounds(9, none)
  bench.jog([100, -100])
  expect bench.has_slack(20) and bench.has_bounds(9, 100)
}

test "a restore is unsuited if a new region's slack would be too wide" {
  var bench = two_widths()
  narrow = Settings { ..usual, regions: 2, max_lost_motion: 29 }
  expect bench.restart(narrow) fails :unsuited
  expect bench.restart(Settings { ..narrow, max_lost_motion: 27, noise: 1 }) fails :unsuited
  expect bench.restart(Settings { ..narrow, max_lost_motion: 28, noise: 1 }) succeeds
  expect bench.restart(Settings { ..narrow, max_lost_motion: 30 }) succeeds
  expect bench.restart(Settings { ..narrow, high: 500 }) succeeds
}

test "so it is for a figure, or for sticking that was learned" {
  var bench = Bench.trained()
  match each(0..3) {
    0 => bench.compensator.forget_slack(30)
    1 => bench.compensator.forget_sticking(31)
    else => {
      bench.compensator.forget_sticking()
      bench.to_lose = 1
      bench.jog([30])
    }
  }

  expect bench.restart(Settings { ..usual, max_lost_motion: 29 }) fails :unsuited
  expect bench.restart(Settings { ..usual, max_lost_motion: 30 }) succeeds
}

test "one odd reversal, or one spell, doesn't make a restore unsuited" {
  var bench = Bench.trained()
  bench.to_lose = 1
  way = each(1, -1)
  bench.jog([way * 100, way * 150])
  bench.restart(Settings { ..usual, max_lost_motion: 20 })
  expect bench.has_true_estimates()
}

// They would count at the next movement, and the next save would be refused with the same settings.
test "two spells that agree do" {
  var bench = Bench.trained()
  for moves in [[100, 150], [110, 0]] {
    bench.to_lose = 1
    bench.jog(moves)
  }

  expect bench.restart(Settings { ..usual, max_lost_motion: 99 }) fails :unsuited
  bench.restart(Settings { ..usual, max_lost_motion: 100 })
  bench.jog([150])
  bench.restart()
  expect bench.has_bounds(100, 150)
}

test "if the drive is untouched, slack that was taken up still is" {
  (target, approach, moves) = each<(Int, Approach, List<Int>)>(
    (545, :either, [-25]),
    (560, :either, [10]),
    (550, :from_below, [-22, 22]),
  )

  var bench = Bench.trained()
  bench.restart(Settings { ..usual, approach }, is_untouched: true)
  expect bench.go(target) == moves
}

test "my word is ignored if the reading has changed by more than the new noise" {
  var bench = Bench.trained()
  noise = each(0, 2)
  change = each(-3..=3)
  bench.actuator.position += change
  bench.restart(Settings { ..usual, noise }, is_untouched: true)
  expect is_place_unknown(bench) == (change.abs() > noise)
}

test "my word is ignored if a reading was due, and none is due afterward" {
  var bench = Bench.trained()
  var request = bench.compensator.request(600)
  _ = bench.compensator.next_move(edit request)
  bench.restart(is_untouched: true)
  expect is_place_unknown(bench)
  expect bench.go(545) == [-5, -20]
}

test "slack that was crossed without moving the load is taken up, but not if it was only partway" {
  var bench = Bench.trained()
  steps = each(1..=21)
  bench.jog([-steps])
  for _ in 0..each(1, 2) { bench.restart(is_untouched: true) }
  expect is_place_unknown(bench) == (steps < 20)
  expect (bench.compensator.slack_ahead(:down).most == 0) == (steps >= 20)
}

test "slack that only seemed taken up, as max_lost_motion was too low, isn't once that's raised" {
  ceiling = each(0, 10)
  var bench = Bench.new(
    FakeActuator { slacks: [20], position: 500 },
    Settings { ..usual, max_lost_motion: ceiling },
  )

  bench.jog([-100, -10, ceiling])
  expect bench.compensator.slack_ahead(:up).most == 0
  bench.restart(usual, is_untouched: true)
  expect bench.compensator.slack_ahead(:up) == Span { least: 0, most: 250 - ceiling }
  expect (bench.compensator.slack_ahead(:down).most == 0) == (ceiling == 0)
}
