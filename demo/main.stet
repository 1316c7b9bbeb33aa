// Focuses a telescope through worn gears, and prints the commands that each request took.
import backlash { Approach, Compensator, Position, Reading, Settings }

const slack = 14
const smallest_move = 3

// This stands in for the hardware. The compensator is told nothing about it but its readings.
type Focuser { motor: Int, lens: Position }

fn Focuser.turn(edit self, steps: Int) -> Reading {
  if steps.abs() >= smallest_move { @motor += steps }
  @lens = @lens.clamp(@motor - slack, @motor)
  Reading { position: @lens }
}

const requests: List<(Position, Approach)> = [
  (600, :either),
  (400, :either),  // The first reversal falls short, which measures the slack.
  (450, :either),
  (452, :either),  // This is too short a move for the motor.
  (300, :either),
  (250, :from_below),
  (5, :from_below),  // The limit is nearer than the slack is wide.
]

fn main() {
  var focuser = Focuser { motor: 500, lens: 500 }
  var compensator = Compensator.new(Settings { low: 0, high: 1000 }, focuser.turn(0))
  for (target, approach) in requests {
    var moves = List<Text>()
    _ = compensator.move_to(target, steps => {
      reading = focuser.turn(steps)
      moves.push("{steps} to {reading.position}")
      reading
    }, approach)

    Console.print("{target} ({approach.name}): {moves.join(", ")}")
  }

  if compensator.slack_at(500) is some(width) { Console.print("The slack is {width} steps wide.") }
  Console.print("Moves of up to {compensator.threshold().largest_ignored} steps stick.")
}
