# backlash
A Stet package that learns the slack and sticking in an actuator, such as a gear train, a valve or a focus knob, and shapes its commands so that it lands where it was asked. A command is a signed number of whole steps, and a reading is a position in the same unit. You send the commands and take the readings, so the package needs no ports.

Add it with `stet add DIR local/backlash`, where DIR is this folder.

```stet
import local/backlash { Compensator, Reading, Settings }

fn main() {
  settings = Settings { low: 0, high: 1000, approach: :from_below }
  var compensator = Compensator.new(settings, Reading { position: 500 })
  var motor = 500, load = 500
  for target in [600, 400, 300] {
    _ = compensator.move_to(target, steps => {
      // Send the command here, wait for the mechanism to settle, and read where it is.
      motor += steps
      load = load.clamp(motor - 12, motor)
      Reading { position: load }
    })
  }

  Console.print("at {load}, with {compensator.slack_at(load) else 0} steps of slack")
}
```
That prints `at 300, with 12 steps of slack`. demo/main.stet is a longer program, which prints every move. Your own tests can import `FakeActuator`, a simulated mechanism.

| Call | What it does |
|-|-|
| `move_to(target, drive)` | Carries out a whole request, with its corrections. |
| `request(target)`, `next_move(edit request)` | The same, one move at a time. `record` each move before asking for the next. |
| `plan(target)` | Lists the moves that are safe to send without a reading between them. It's the whole way only if the last one's purpose is `:arrive`, or it's empty. |
| `record(steps, reading)` | Reports a command and the reading after it. Report your own commands too. |
| `resync(reading)` | Reports a reading after a turn by hand, or a command that may not have arrived. |
| `slack_at(position)` | The estimated width of the slack in that region. |
| `slack_ahead(direction)` | How many steps the slack may swallow before the load moves that way. |
| `threshold()` | Bounds on the smallest move that has any effect. |

| Setting | Default | Meaning |
|-|-|-|
| `low`, `high` | | The travel limits, as readings, within ±10^15. |
| `approach` | `:either` | `:from_below` or `:from_above` always lands from that side. A request can override it. |
| `overshoot` | 2 | The least distance from the target at which an overshoot turns back, if there's room. |
| `tolerance` | 0 | How near the target counts as landed. |
| `noise` | 0 | The most that two readings differ by while the mechanism is still. Make the tolerance at least this. |
| `max_corrections` | 10 | How many more attempts a request may make after its first. |
| `regions` | 8 | How many equal parts of the travel get their own estimate, up to 1,000. |
| `max_lost_motion` | A quarter of the travel | Sitting still for more steps than this, plus twice the noise, is a jam. |

A request that doesn't land fails with `:outside_limits`, `:no_room`, `:end_stop`, `:jammed`, `:out_of_corrections` or `:reading_due`, and keeps what it learned. Finding a slack of thousands of steps can use up the default corrections, so allow more for such a mechanism, or ask again. A request can also run out of them if it has to come from the side of a nearby limit, or if slack, sticking and noise take up much of the travel.

## What's proved
These hold for any settings, commands and readings, however wrong the estimate is.
- Each move from `next_move`, and each list from `plan`, fits between the latest reading and the limit that it heads for, with the noise to spare, even if none of it goes into the slack. That includes overshoots.
- Right after the load has followed a command, a move in the same direction gets no compensation. At other times it gets no more than the slack that's tracked as possibly open.
- A move that starts or ends against an end stop changes neither the slack's estimate nor the smallest move's.
- A request makes at most `max_corrections + 1` attempts to land, and at most five times that many moves.
- `next_move` says that a request has landed only when the reading is within the tolerance, and its last movement beyond the noise came from the chosen side.
- `request` refuses a target inside the limits just when its tolerance doesn't reach the noise margin, or the chosen side leaves no room for a run longer than the noise. Where the mechanism starts makes no difference.
- After that, `next_move` doesn't say `:no_room` unless an end stop's switch is pressed and leaves no room for such a run, or the noise margins take up the whole travel. That the request then lands is only tested.
- No call in the table panics, given arguments that fit their types. That leaves out `move_to`, which runs your code.

## What's only tested
The tests use a simulated actuator, and no real hardware.
- The estimates, and the tracked place within the slack, agree with the mechanism.
- Requests do land: from a cold start, through noise, and with no corrections once a steady mechanism has been learned.
- From near a limit, a learned mechanism lands on a target at or beside it, and backs away only for a run-up.
- `move_to` sends just the moves that `next_move` chooses, and a plan's moves reach the target.
- A jam is reported, and isn't taken for slack or sticking.
