// A move that's longer than the longest command.
import backlash { Approach, FakeActuator, Move, Purpose, Reading, Settings }
import ./bench { Bench }

const usual = Settings { low: 0, high: 1000, longest_command: 100 }

// It has learned a slack of 20 and no sticking, and has come up to 550.
fn trained(settings: Settings = usual) -> Bench {
  var bench = Bench.new(FakeActuator { slacks: [20], position: 500 }, settings)
  bench.jog([100, -220, 169, 1])
  expect bench.actuator.position == 550 and bench.has_true_estimates()
  bench
}

fn piece(steps: Int, compensation: Int = 0, purpose: Purpose = :more_to_come) -> Move {
  Move { purpose, steps, compensation }
}

fn arrival(steps: Int, compensation: Int = 0) -> Move { piece(steps, compensation, :arrive) }

// Carries out a request that has to end on its target with no correction, and returns its moves.
fn moves_to(edit bench: Bench, target: Int, approach: Approach? = none) -> List<Move> {
  var request = bench.compensator.request(target, approach), moves = List<Move>()
  while bench.compensator.next_move(edit request) is some(move) {
    bench.jog([move.steps])
    moves.push(move)
  }

  expect bench.actuator.position == target and request.corrections == 0
  moves
}

test "a move that fits isn't cut" {
  var bench = trained()
  (target, move) = each((650, arrival(100)), (470, arrival(-100, 20)))
  expect moves_to(edit bench, target) == [move]
}

test "only the last piece has the move's purpose" {
  var bench = trained()
  expect moves_to(edit bench, 850) == [piece(100), piece(100), arrival(100)]
}

test "compensation counts toward a piece's length, in a plan too" {
  var bench = trained()
  expect bench.compensator.plan(370) == [piece(-100, 20), arrival(-100)]
  expect moves_to(edit bench, 370) == [piece(-100, 20), arrival(-100)]
}

test "an overshoot is cut too" {
  var bench = trained()
  expect moves_to(edit bench, 372, :from_below)
    == [piece(-100, 20), piece(-100, 0, :overshoot), arrival(22, 20)]
}

test "an overshoot doesn't turn back as soon as a piece has passed the target" {
  var bench = trained(Settings { ..usual, overshoot: 50, longest_command: 10 })
  _ = moves_to(edit bench, 500, :from_below)
  expect bench.log.last_where(sent => sent.steps < 0)?.to == 450
}

test "the pieces count as one move" {
  var bench = trained(Settings { ..usual, longest_command: 10, max_corrections: 0 })
  expect moves_to(edit bench, 950) == List.filled(39, piece(10)) + [arrival(10)]
}

test "the slack may take several pieces" {
  var bench = trained(Settings { ..usual, longest_command: 10, max_corrections: 0 })
  expect moves_to(edit bench, 500)
    == List.filled(2, piece(-10, 10)) + List.filled(4, piece(-10)) + [arrival(-10)]
  expect bench.has_slack(20)
}

test "slack isn't crossed twice because the pieces aren't known to work" {
  var bench = trained(Settings { ..usual, longest_command: 10 })
  bench.compensator.forget_sticking()
  expect moves_to(edit bench, 547) == [piece(-10, 10), piece(-7, 7), arrival(-6, 3)]
  expect bench.has_slack(20)
}

test "a cold start lands by pieces" {
  var bench = Bench.new(FakeActuator { slacks: [20], position: 500 }, usual)
  expect moves_to(edit bench, 800) == [piece(100), piece(100), arrival(100)]
}

test "the last piece isn't a scrap that would stick" {
  var bench = trained()
  bench.actuator.smallest_move = 50
  expect moves_to(edit bench, 751) == [piece(100), piece(51), arrival(50)]
}

test "a move goes on to its last piece, though an earlier one ends within the tolerance" {
  var bench = trained(Settings { ..usual, tolerance: 80 })
  expect bench.compensator.plan(700) == [piece(75), arrival(75)]
  expect moves_to(edit bench, 700) == [piece(75), arrival(75)]
}

test "what's left is worked out from the reading, if the slack has changed" {
  var bench = trained()
  slack = each(0, 40)
  bench.actuator.slacks = [slack]
  expect moves_to(edit bench, 420) == [piece(-75, 20), arrival(-55 - slack)]
}

test "a move is given up once a piece has gone past its end" {
  var bench = trained()
  bench.compensator.forget_slack(200)
  expect bench.go(520).first_items(2) == [-100, 70]
  expect bench.actuator.position == 520
}

test "slack that's opened between two pieces is taken up again" {
  var bench = trained()
  var request = bench.compensator.request(700)
  _ = bench.advance(edit request)
  bench.jog([-8])
  expect bench.compensator.next_move(edit request) == arrival(83, 8)
}

test "a piece may be reported by resync" {
  var bench = trained(Settings { ..usual, longest_command: 10, max_corrections: 0 })
  var request = bench.compensator.request(950)
  while bench.compensator.next_move(edit request) is some(move) {
    bench.compensator.resync(Reading { position: bench.actuator.move(move.steps).position })
  }

  expect bench.actuator.position == 950
}

test "the longest command may differ at a restore" {
  var bench = trained(Settings { ..usual, longest_command: none }), restored = copy bench
  restored.restart(usual, is_untouched: true)
  expect bench.go(370) == [-200]
  expect restored.go(370) == [-100, -100]
}

test "a piece that presses a switch ends the request" {
  var bench = trained(), sent = List<Int>()
  bench.actuator.high = 750
  edit actuator = bench.actuator
  expect bench.compensator.move_to(950, steps => {
    sent.push(steps)
    actuator.move(steps)
  }) fails :end_stop

  expect sent == [100, 100] and bench.has_true_estimates()
}

test "pieces that do nothing add up to a jam" {
  var bench = trained()
  bench.to_lose = 1000
  expect bench.go(950) fails :jammed
  expect bench.log.map(sent => sent.steps) == [100, 100, 100] and bench.has_true_estimates()
}

test "my own commands are recorded as they are without the setting" {
  var limited = trained(), unlimited = trained(Settings { ..usual, longest_command: none })
  limited.to_lose = 4
  unlimited.to_lose = 4
  for steps in [100, 100, 100, 100, 400, -700] {
    limited.jog([steps])
    unlimited.jog([steps])
    expect limited.compensator.save() == unlimited.compensator.save()
  }
}

test "a jam is reported, however short the pieces and the request" {
  longest_command = each(1, 7, 10, 100, 250)
  var before = trained(Settings { ..usual, longest_command, approach: each(Approach.all) })
  if each(false, true) { before.compensator.forget_sticking() }
  if each(false, true) { before.restart() }
  before.to_lose = 1_000_000
  for target in [100, 400, 530, 549, 551, 565, 700, 999] {
    var bench = copy before
    expect bench.go(target) fails :jammed
    expect bench.learned() == before.learned()
  }
}

test "with no corrections, asking again still reports a jam" {
  var bench = trained(Settings { ..usual, longest_command: 10, max_corrections: 0 })
  bench.to_lose = 1000
  for _ in 0..2 { expect bench.go(555) fails :out_of_corrections }
  expect bench.go(555) fails :jammed
}

test "an end stop with no switch isn't taken for a jam, and spoils nothing" {
  before = trained(Settings { ..usual, longest_command: each(1, 7, 10, 100, 200) })
  for behind in [1, 15, 50, 150, 240, 250] {
    var bench = copy before
    bench.actuator.high = 700
    expect bench.go(700 + behind) fails :end_stop
    expect bench.has_true_estimates()
  }
}

test "an end stop is found though half of the push into it has never worked" {
  var bench = trained()
  bench.compensator.forget_sticking()
  bench.actuator.high = 750
  expect bench.go(900) fails :end_stop
}

test "a lost piece is made up for, and isn't taken for sticking" {
  var bench = trained()
  for target in [700, 850] {
    bench.to_lose = 1
    expect moves_to(edit bench, target) == [piece(75), piece(75), arrival(75)]
    expect bench.has_true_estimates()
  }
}

test "forgetting the sticking also forgets the pieces that were ignored" {
  var bench = trained()
  var request = bench.compensator.request(700)
  bench.to_lose = 2
  for _ in 0..2 { _ = bench.advance(edit request) }
  bench.compensator.forget_sticking()
  expect bench.compensator.plan(553) == [arrival(3)]
}

test "a request ends though the load keeps slipping back" {
  var bench = trained(), sent = 0
  expect bench.compensator.move_to(950, _ => {
    sent += 1
    Reading { position: 550 + 50 * (sent % 2) }
  }) fails :out_of_corrections
}

test "a piece that moves the load by less than the noise doesn't widen the slack" {
  var bench = trained()
  bench.restart(Settings { ..usual, noise: 2, tolerance: 2, longest_command: 11 })
  edit actuator = bench.actuator
  for target in [600, 520, 600, 520] {
    _ = bench.compensator.move_to(target, steps => actuator.move(steps))
  }

  expect bench.has_true_estimates()
}

test "nor is it taken to have left the slack open" {
  var bench = trained()
  bench.restart(Settings { ..usual, noise: 2, tolerance: 2, longest_command: 11 }, true)
  edit actuator = bench.actuator
  bench.compensator.record(-10, actuator.move(-10))
  request = bench.compensator.move_to(562, steps => {
    expect steps == 11
    actuator.move(steps)
  })

  expect actuator.position == 562 and request.corrections == 0
}

test "a piece that's wrongly thought to stick is still sent" {
  var bench = trained()
  bench.compensator.forget_sticking(51)
  expect moves_to(edit bench, 651) == [piece(51), arrival(50)]
  expect bench.has_bounds(0, 50)
}

test "pieces in a jammed slack aren't lengthened, which would leave a scrap and hide the jam" {
  var bench = Bench.new(
    FakeActuator { slacks: [0], position: 500 },
    Settings { ..usual, longest_command: 79 },
  )

  bench.jog([100, -200, 100])
  bench.to_lose = 1000
  expect bench.go(each(560..=579)) fails :jammed
}

test "flicker doesn't make an arrival turn back partway across the slack" {
  var bench = trained()
  bench.restart(Settings { ..usual, noise: 3, tolerance: 3, longest_command: 13 }, true)
  var request = bench.compensator.request(549, :from_above)
  expect bench.compensator.next_move(edit request) == piece(-12, 12)
  bench.compensator.record(-12, Reading { position: 549 })
  expect bench.compensator.next_move(edit request) == arrival(-11, 8)
}

test "slack that was crossed back unseen doesn't count toward a jam" {
  var bench = trained()
  settings = Settings { ..usual, noise: 1, tolerance: 1, max_lost_motion: 20, longest_command: 21 }
  bench.restart(settings, true)
  edit actuator = bench.actuator
  for steps in [-18, 19] { bench.compensator.record(steps, actuator.move(steps)) }
  expect bench.compensator.move_to(500, steps => actuator.move(steps)) succeeds
}
