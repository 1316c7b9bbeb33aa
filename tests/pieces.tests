// A move that's longer than the longest command.
import backlash { Approach, FakeActuator, Move, Purpose, Reading, Settings }
import ./rig { Rig }

const usual = Settings { low: 0, high: 1000, longest_command: 100 }

fn jogged(settings: Settings = usual) -> Rig { Rig.jogged(settings, has_switches: false) }

fn piece(steps: Int, compensation: Int = 0, purpose: Purpose = :more_to_come) -> Move {
  Move { purpose, steps, compensation }
}

fn arrival(steps: Int, compensation: Int = 0) -> Move { piece(steps, compensation, :arrive) }

test "a move that fits isn't cut" {
  var rig = jogged()
  (target, move) = each((650, arrival(100)), (470, arrival(-100, 20)))
  expect rig.moves_to(target) == [move]
}

test "only the last piece has the move's purpose" {
  var rig = jogged()
  expect rig.moves_to(850) == [piece(100), piece(100), arrival(100)]
}

test "compensation counts toward a piece's length, in a plan too" {
  var rig = jogged()
  expect rig.compensator.plan(370) == [piece(-100, 20), arrival(-100)]
  expect rig.moves_to(370) == [piece(-100, 20), arrival(-100)]
}

test "an overshoot that's too long is cut into pieces" {
  var rig = jogged()
  expect rig.moves_to(372, :from_below)
    == [piece(-100, 20), piece(-100, 0, :overshoot), arrival(22, 20)]
}

test "an overshoot doesn't turn back as soon as a piece has passed the target" {
  var rig = jogged(Settings { ..usual, overshoot: 50, longest_command: 10 })
  _ = rig.moves_to(500, :from_below)
  expect rig.wire.log.last_where(sent => sent.steps < 0)?.to == 450
}

test "the pieces count as one move" {
  var rig = jogged(Settings { ..usual, longest_command: 10, max_corrections: 0 })
  expect rig.moves_to(950) == List.filled(39, piece(10)) + [arrival(10)]
}

test "the slack may take several pieces" {
  var rig = jogged(Settings { ..usual, longest_command: 10, max_corrections: 0 })
  expect rig.moves_to(500)
    == List.filled(2, piece(-10, 10)) + List.filled(4, piece(-10)) + [arrival(-10)]
  expect rig.has_slack(20)
}

test "slack isn't crossed twice because the pieces aren't known to work" {
  var rig = jogged(Settings { ..usual, longest_command: 10 })
  rig.compensator.forget_sticking()
  expect rig.moves_to(547) == [piece(-10, 10), piece(-7, 7), arrival(-6, 3)]
  expect rig.has_slack(20)
}

test "a cold start lands by pieces" {
  var rig = Rig.switchless(FakeActuator { slacks: [20], position: 500 }, usual)
  expect rig.moves_to(800) == [piece(100), piece(100), arrival(100)]
}

test "the last piece isn't a scrap that would stick" {
  var rig = jogged()
  rig.actuator.smallest_move = 50
  expect rig.moves_to(751) == [piece(100), piece(51), arrival(50)]
}

test "a move goes on to its last piece, though an earlier one ends within the tolerance" {
  var rig = jogged(Settings { ..usual, tolerance: 80 })
  expect rig.compensator.plan(700) == [piece(75), arrival(75)]
  expect rig.moves_to(700) == [piece(75), arrival(75)] and rig.actuator.position == 700
}

test "what's left is worked out from the reading, if the slack has changed" {
  var rig = jogged()
  slack = each(0, 40)
  rig.actuator.slacks = [slack]
  expect rig.moves_to(420) == [piece(-75, 20), arrival(-55 - slack)]
}

test "a move is given up once a piece has gone past its end" {
  var rig = jogged()
  rig.compensator.forget_slack(200)
  expect rig.go(520).first_items(2) == [-100, 70]
  expect rig.actuator.position == 520
}

test "slack that's opened between two pieces is taken up again" {
  var rig = jogged()
  var request = rig.compensator.request(700)
  _ = rig.advance(edit request)
  rig.jog([-8])
  expect rig.compensator.next_move(edit request) == arrival(83, 8)
}

test "a piece may be reported by resync" {
  var rig = jogged(Settings { ..usual, longest_command: 10, max_corrections: 0 })
  var request = rig.compensator.request(950)
  while rig.compensator.next_move(edit request) is some(move) {
    rig.compensator.resync(Reading { position: rig.actuator.move(move.steps).position })
  }

  expect rig.actuator.position == 950
}

test "the longest command may differ at a restore" {
  var rig = jogged(Settings { ..usual, longest_command: none }), restored = copy rig
  restored.restart(usual, is_untouched: true)
  expect rig.go(370) == [-200]
  expect restored.go(370) == [-100, -100]
}

test "a piece that presses a switch ends the request" {
  var rig = jogged(), sent = List<Int>()
  rig.actuator.high = 750
  edit actuator = rig.actuator
  expect rig.compensator.move_to(950, steps => {
    sent.push(steps)
    actuator.move(steps)
  }) fails :end_stop

  expect sent == [100, 100] and rig.has_true_estimates()
}

test "pieces that do nothing add up to a jam" {
  var rig = jogged()
  rig.wire.to_lose = 1000
  expect rig.go(950) fails :jammed
  expect rig.wire.log.map(sent => sent.steps) == [100, 100, 100] and rig.has_true_estimates()
}

test "my own commands are recorded the same with and without a longest command" {
  var limited = jogged(), unlimited = jogged(Settings { ..usual, longest_command: none })
  limited.wire.to_lose = 4
  unlimited.wire.to_lose = 4
  for steps in [100, 100, 100, 100, 400, -700] {
    limited.jog([steps])
    unlimited.jog([steps])
    expect limited.compensator.save() == unlimited.compensator.save()
  }
}

test "a jam is reported, however short the pieces and the request" {
  longest_command = each(1, 7, 10, 100, 250)
  var before = jogged(Settings { ..usual, longest_command, approach: each(Approach.all) })
  if each(false, true) { before.compensator.forget_sticking() }
  if each(false, true) { before.restart() }
  before.wire.to_lose = 1_000_000
  for target in [100, 400, 530, 549, 551, 565, 700, 999] {
    var rig = copy before
    expect rig.go(target) fails :jammed
    expect rig.estimates() == before.estimates()
  }
}

test "with no corrections, asking again still reports a jam" {
  var rig = jogged(Settings { ..usual, longest_command: 10, max_corrections: 0 })
  rig.wire.to_lose = 1000
  for _ in 0..2 { expect rig.go(555) fails :out_of_corrections }
  expect rig.go(555) fails :jammed
}

test "an end stop with no switch isn't taken for a jam, and spoils nothing" {
  before = jogged(Settings { ..usual, longest_command: each(1, 7, 10, 100, 200) })
  for behind in [1, 15, 50, 150, 240, 250] {
    var rig = copy before
    rig.actuator.high = 700
    expect rig.go(700 + behind) fails :end_stop
    expect rig.has_true_estimates()
  }
}

test "an end stop is found though half of the push into it has never worked" {
  var rig = jogged()
  rig.compensator.forget_sticking()
  rig.actuator.high = 750
  expect rig.go(900) fails :end_stop
}

test "a lost piece is made up for, and isn't taken for sticking" {
  var rig = jogged()
  for target in [700, 850] {
    rig.wire.to_lose = 1
    expect rig.moves_to(target) == [piece(75), piece(75), arrival(75)]
    expect rig.has_true_estimates()
  }
}

test "forgetting the sticking also forgets the pieces that were ignored" {
  var rig = jogged()
  var request = rig.compensator.request(700)
  rig.wire.to_lose = 2
  for _ in 0..2 { _ = rig.advance(edit request) }
  rig.compensator.forget_sticking()
  expect rig.compensator.plan(553) == [arrival(3)]
}

test "a request ends though the load keeps slipping back" {
  var rig = jogged(), sent = 0
  expect rig.compensator.move_to(950, _ => {
    sent += 1
    Reading { position: 550 + 50 * (sent % 2) }
  }) fails :out_of_corrections
}

test "a piece that moves the load by less than the noise doesn't widen the slack" {
  var rig = jogged()
  rig.restart(Settings { ..usual, noise: 2, tolerance: 2, longest_command: 11 })
  edit actuator = rig.actuator
  for target in [600, 520, 600, 520] {
    _ = rig.compensator.move_to(target, steps => actuator.move(steps))
  }

  expect rig.has_true_estimates()
}

test "a piece that moves the load by less than the noise isn't taken to have left the slack open" {
  var rig = jogged()
  rig.restart(Settings { ..usual, noise: 2, tolerance: 2, longest_command: 11 }, true)
  edit actuator = rig.actuator
  rig.compensator.record(-10, actuator.move(-10))
  request = rig.compensator.move_to(562, steps => {
    expect steps == 11
    actuator.move(steps)
  })

  expect actuator.position == 562 and request.corrections == 0
}

test "a piece that's wrongly thought to stick is still sent" {
  var rig = jogged()
  rig.compensator.forget_sticking(51)
  expect rig.moves_to(651) == [piece(51), arrival(50)]
  expect rig.has_bounds(0, 50)
}

test "pieces in a jammed slack aren't lengthened, which would leave a scrap and hide the jam" {
  var rig = Rig.switchless(
    FakeActuator { slacks: [0], position: 500 },
    Settings { ..usual, longest_command: 79 },
  )

  rig.jog([100, -200, 100])
  rig.wire.to_lose = 1000
  expect rig.go(each(560..=579)) fails :jammed
}

test "flicker doesn't make an arrival turn back partway across the slack" {
  var rig = jogged()
  rig.restart(Settings { ..usual, noise: 3, tolerance: 3, longest_command: 13 }, true)
  var request = rig.compensator.request(549, :from_above)
  expect rig.compensator.next_move(edit request) == piece(-12, 12)
  rig.compensator.record(-12, Reading { position: 549 })
  expect rig.compensator.next_move(edit request) == arrival(-11, 8)
}

test "slack that was crossed back unseen doesn't count toward a jam" {
  var rig = jogged()
  settings = Settings { ..usual, noise: 1, tolerance: 1, max_lost_motion: 20, longest_command: 21 }
  rig.restart(settings, true)
  edit actuator = rig.actuator
  for steps in [-18, 19] { rig.compensator.record(steps, actuator.move(steps)) }
  expect rig.compensator.move_to(500, steps => actuator.move(steps)) succeeds
}
