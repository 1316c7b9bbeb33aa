// Judges whether slack explains the steps that commands have lost.
//
// It goes only by the commands that it's given, and never by the estimate. That may be from before
// the mechanism wore, and a miss would then look like something in the way.
import ./settings { Settings }
import ./units { Direction, Distance, Position, Steps, direction_of }

// A command, and the readings before and after it.
pub data Command { steps: Steps, from: Position, to: Position }

// Bounds on how many steps turned the drive without moving the load.
pub data Loss { least: Int, most: Int }

// How much of the slack is in the way.
pub type Ahead = nothing | all | unknown

// The commands one way since the load last moved, or since one went the other way.
pub data Stroke {
  direction: Direction,
  start: Position,
  ahead: Ahead,
  sent: Distance = 0,
  // The steps in those that were too long to have stuck.
  turned: Distance = 0,
} where turned <= sent

pub data Turn { position: Position, loss: Loss }

pub type Losses {
  pub readonly stroke: Stroke? = none,
  pub readonly shortest_worked: Distance? = none,
  // The first time that the load turned around at each reading.
  pub readonly turns: List<Turn> = [],
  pub readonly latest_turn: Loss? = none,
}

pub fn Losses.new() -> Losses { Losses {} }

// Takes the next command. Returns true if no width of slack explains how far the load has gone.
pub fn Losses.note(edit self, command: Command, settings: Settings) -> Bool {
  size = command.steps.abs()
  noise = settings.noise
  var stroke = stroke_of(command, @stroke.take())
  stroke.sent = Distance.of(stroke.sent + size) else return false
  has_moved = stroke.direction.signed(command.to - command.from) > noise
  if has_moved { @shortest_worked = min(@shortest_worked else size, size) }
  if @shortest_worked is some(shortest) and size >= shortest { stroke.turned += size }

  advance = stroke.direction.signed(command.to - stroke.start)
  loss = Loss { least: stroke.turned - advance - noise, most: stroke.sent - advance + noise }
  expected = @expected_of(stroke, settings) else loss
  if has_moved {
    if stroke.ahead is :all { @note_turn(Turn { position: stroke.start, loss }) }
    stroke = Stroke { direction: stroke.direction, start: command.to, ahead: :nothing }
  }

  @stroke = stroke
  loss.least > expected.most or (has_moved and loss.most < expected.least)
}

fn stroke_of(command: Command, before: Stroke?) -> Stroke {
  direction = direction_of(command.steps)
  if before is some(stroke) and stroke.direction == direction { return stroke }
  ahead: Ahead = if before?.ahead == :nothing { :all } else { :unknown }
  Stroke { direction, start: command.from, ahead }
}

// What the slack would take of a stroke, or none if there's no telling.
fn Losses.expected_of(self, stroke: Stroke, settings: Settings) -> Loss? {
  match stroke.ahead {
    :nothing => Loss { least: 0, most: 0 }
    :unknown => none
    :all => {
      // The turn before this one shows if the slack has worn past what the settings allow.
      most = max(settings.lost_motion_allowed(), (try @latest_turn).most)
      earlier = @turns.first_where(turn => (turn.position - stroke.start).abs() <= settings.noise)
      known = earlier?.loss else Loss { least: 0, most }
      Loss { ..known, most: min(known.most, most) }
    }
  }
}

fn Losses.note_turn(edit self, turn: Turn) {
  if not @turns.any(earlier => earlier.position == turn.position) { @turns.push(turn) }
  @latest_turn = turn.loss
}
