// The rules in NOTES.md, judged from outside by what the mechanism does.
import backlash { Approach, Compensator, Direction, FakeActuator, Reading, Settings }
import random
import ./draws { Command, Slack, SmallestMove, none_and_drivable }
import ./rig { Rig }

type Place = Int where 0 <= it <= 1000
type SmallFigure = Int where 1 <= it <= 200

type Event =
  | go(Place)
  | jog(Command)
  | wear(Slack)
  | stiffen(SmallestMove)
  | nudge(Place)
  | forget_slack(SmallFigure?)
  | forget_sticking(SmallFigure)
  | save
  | restore(is_untouched: Bool)

// The travel limits are 100 and 900, well inside the end stops, so that passing one would show.
test "the rules hold while the mechanism changes under it" (
  approach: Approach,
  slack: Slack,
  events: List<Event>,
  seed: u32,
) {
  longest_command = none_and_drivable(1, 0, seed)  // This one may be too low.
  var rig = Rig.new(
    FakeActuator { slacks: [slack], position: 500 },
    Settings { low: 100, high: 900, approach, max_corrections: 3, longest_command },
  )

  // The direction in which the load last moved, and whether the drive has stayed against it.
  var came_by: Direction? = none, is_engaged = false
  var line = rig.compensator.save()
  for event in events {
    match event {
      :go(target) => {
        var request = rig.compensator.request(target) catch _ { continue }
        var arrivals = 0, moves = 0
        loop {
          next = rig.compensator.next_move(edit request) catch _ { break }
          move = next else {
            expect rig.actuator.position == target
            if approach is :from_below { expect came_by == :up }
            if approach is :from_above { expect came_by == :down }
            break
          }

          if longest_command is some(longest) { expect move.steps.abs() <= longest }
          if longest_command is none or move.purpose is not :more_to_come { moves += 1 }
          if move.purpose is :arrive { arrivals += 1 }
          expect arrivals <= 4 and moves <= 20

          direction: Direction = if move.steps > 0 { :up } else { :down }
          if is_engaged and came_by == direction { expect move.compensation == 0 }

          from = rig.actuator.position
          before = rig.estimates()
          rig.jog([move.steps])
          to = rig.actuator.position
          expect min(from, 100) <= to <= max(from, 900)
          if not (100 < from < 900 and 100 < to < 900) { expect rig.estimates() == before }

          is_engaged = to != from
          if is_engaged { came_by = direction }
        }
      }
      :jog(steps) => {
        from = rig.actuator.position
        rig.jog([steps])
        is_engaged = rig.actuator.position != from
        if is_engaged {
          came_by = if steps > 0 { :up } else { :down }
        }
      }
      :wear(width) => {
        rig.actuator.slacks = [width]
        rig.actuator.backed_off = min(rig.actuator.backed_off, width)
      }
      :stiffen(size) => rig.actuator.smallest_move = size
      :forget_slack(width) => rig.compensator.forget_slack(width)
      :forget_sticking(size) => rig.compensator.forget_sticking(size)
      :save => line = rig.compensator.save()
      // The line may be stale, and the user's word wrong.
      :restore(is_untouched) => {
        settings = rig.compensator.settings()
        rig.compensator = Compensator.restore(settings, rig.actuator.read(), line, is_untouched)
        is_engaged = false
      }
      :nudge(position) => {
        rig.actuator.position = position
        rig.compensator.resync(rig.actuator.read())
        came_by = none
        is_engaged = false
      }
    }
  }
}

// Every start and target is near a limit here, or near enough for an overshoot to reach one.
test "once it has learned, it lands from anywhere to anywhere without a correction" {
  approach = each(Approach.all)
  slack = each(0, 1, 9)
  smallest_move = each(1, 4)
  var trained = Rig.new(
    FakeActuator { high: 60, slacks: [slack], smallest_move, position: 20 },
    Settings { low: 0, high: 60, approach, regions: 1 },
  )

  trained.jog([20, smallest_move - 1, smallest_move, -15 - slack])
  for start in 0..=60 {
    for is_going_up in [true, false] {
      for target in 0..=60 {
        // The last move has to fit between the target and the limit that it comes from.
        run = match approach {
          :either => 60
          :from_below => target
          :from_above => 60 - target
        }

        if run < max(smallest_move - slack, 1) { continue }

        var rig = copy trained
        rig.jog(if is_going_up { [-99, slack + start] } else { [99, start - 60 - slack] })
        edit actuator = rig.actuator
        request = rig.compensator.move_to(target, steps => actuator.move(steps))
        expect (start, target, request.corrections) == (start, target, 0)
        expect actuator.position == target
      }
    }
  }
}

test "from a cold start it lands on every target, near and far" {
  var rng = random.new(each(0..12))
  slack = each(0, 3, 20, 60)
  var rig = Rig.new(
    FakeActuator {
      slacks: [slack, slack / 2, slack + 5, slack / 3],
      smallest_move: each(1, 5, 12),
      position: rng.below(1001),
    },
    Settings { low: 0, high: 1000, approach: each(Approach.all) },
  )

  for _ in 0..30 {
    reach = [4, 30, 1000][rng.below(3)]
    target = (rig.actuator.position - reach + rng.below(2 * reach + 1)).clamp(12, 988)
    _ = rig.go(target)
    expect rig.actuator.position == target
  }
}

test "it works across the longest travel" {
  end = 1_000_000_000_000_000
  var rig = Rig.new(
    FakeActuator { low: -end, high: end, slacks: [end / 10], position: -end },
    Settings { low: -end, high: end, regions: 1000 },
  )

  for target in [end, 0, end / 2, -end, end - 1, 1 - end] {
    _ = rig.go(target)
    expect rig.actuator.position == target
  }
}
