// What a plan promises.
import backlash { Compensator, Reading, Settings }

test "a plan isn't refused for a problem that it only foresees" {
  var compensator = Compensator.new(
    Settings { low: -2, high: 0, approach: :from_above, noise: 2, tolerance: 100 },
    Reading { position: 1 },
  )

  plan = compensator.plan(0)
  var request = compensator.request(0)
  expect plan.first() == compensator.next_move(edit request)
  expect plan.last() is some(move) and move.purpose is not :arrive
}
