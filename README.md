# backlash
Gears, valves and focus knobs often ignore the first few steps after they change direction, which is their *slack*. They may also ignore any move that's too short, which is *sticking*. This Stet package learns both from your commands and readings, and shapes later commands so that the mechanism lands where you asked, without passing its travel limits.

A *command* is a signed number of whole steps, and a *reading* is the position of the load, in the same unit. You send the commands and take the readings, so the package needs no ports.

## Moving to a position
Add the package with `stet add DIR local/backlash`, where DIR is this folder. Make a `Compensator` from your travel limits and a first reading. Then call `move_to` with a target, and a function that sends one command and returns the reading after it.

```stet
import local/backlash { Compensator, Reading, Settings }

fn main() {
  settings = Settings { low: 0, high: 1000, approach: :from_below }
  var compensator = Compensator.new(settings, Reading { position: 500 })
  var motor = 500, load = 500
  for target in [600, 400, 300] {
    _ = compensator.move_to(target, steps => {
      // Send the command here, wait for the mechanism to settle, and read where it is.
      motor += steps
      load = load.clamp(motor - 12, motor)
      Reading { position: load }
    })
  }

  Console.print("at {load}, with {compensator.slack_at(load) else 0} steps of slack")
}
```
That prints `at 300, with 12 steps of slack`. demo/main.stet is a longer program, which prints every move. Your own tests can import `FakeActuator`, a simulated mechanism.

Each call of `move_to` is one *request*. It makes an *attempt* to land, which ends with a move that should arrive, or after five moves. If that misses, it makes more attempts, which are *corrections*. If your mechanism has a switch at an end stop, say when it's pressed, as in `Reading { position, end_stop: :up }`.

| Setting | Default | Meaning |
|-|-|-|
| `low`, `high` | | The travel limits, as readings, within ±10^15. |
| `approach` | `:either` | `:from_below` or `:from_above` always lands from that side. A request or a plan can override it. |
| `overshoot` | 2 | The least distance from the target at which an overshoot turns back, if there's room. |
| `tolerance` | 0 | How near the target counts as landed. |
| `noise` | 0 | The most that readings flicker by while the mechanism is still. Moves stay this far inside the limits. Make the tolerance at least this. |
| `max_corrections` | 10 | How many more attempts a request may make after its first. |
| `regions` | 8 | How many equal parts of the travel get their own estimate of the slack, up to 1,000. |
| `max_lost_motion` | A quarter of the travel | Sitting still for more steps than this, plus twice the noise, is a jam. |
| `longest_command` | None | The most steps that your driver accepts in one command. |

A position, command or setting outside its type's range panics where you pass it, and so does a `low` that isn't below `high`.

## When a request fails
| Failure | What it means | What to do |
|-|-|-|
| `:outside_limits` | The target isn't between `low` and `high`. | Ask for one that is. |
| `:no_room` | The target is too near a limit or a pressed switch to reach from your side, as the low limit is from below. Or it's nearer to a limit than `noise` and the tolerance allow. | Name another side for this request, or widen the tolerance. |
| `:end_stop` | The target is behind a pressed switch, or the request has found an end stop that has none. | Ask for a target short of it, or clear the way. If it's there for good, set the limit at it. |
| `:jammed` | The load has sat still for more steps than `max_lost_motion` allows. | Clear the jam and ask again. If the slack or sticking really is that large, raise the setting. |
| `:out_of_corrections` | Every attempt that you allowed has missed. | Ask again, which usually lands, or raise `max_corrections`. Finding a slack of thousands of steps, a jam on a long travel, or an end stop through flicker can take more than the default. Try 40. |
| `:reading_due` | A move was handed out and hasn't been reported, as when your function has failed. | Take a reading, and pass it to `record`, or to `resync` if the command may not have arrived. |

A request that fails keeps what it learned, unless it found an end stop with no switch. [Limits](#limits) lists the cases that these remedies don't cure.

## The other calls
| Call | What it does |
|-|-|
| `request(target)`, `next_move(edit request)` | These carry out a request one move at a time. `record` each move before asking for the next. |
| `record(steps, reading)` | This reports a command and the reading after it. Report your own commands too, and a reading with no command as 0 steps. |
| `resync(reading)` | This reports a reading after a turn by hand, or a command that may not have arrived. It forgets the place within the slack, and the side that the load came from. |
| `slack_at(position)` | This gives the estimated width of the slack in that region. |
| `slack_ahead(direction)` | This says how many steps the slack may swallow before the load moves that way. |
| `threshold()` | This gives bounds on the smallest move that has any effect. |

A steady mechanism is *learned* when `slack_at` and `slack_ahead` give its slack and the place within it, and the bounds of `threshold()` are a step apart. It then lands without corrections. Ordinary requests soon teach the slack, but those bounds only close as you ask for short moves. Until they have, a move whose length is between them may stick, and cost corrections.

## Restarting
`save()` gives what has been learned as one line of printable ASCII, and `Compensator.restore` starts from such a line. Storing it is your job. **Save between requests,** since an end stop can't take back what a line already holds.

```stet
import io
import local/backlash { Compensator, Reading, Settings }

fn start(settings: Settings, reading: Reading) -> Compensator {
  line = io.read_text("focuser.save") catch io.Error { reason: :missing, .. } {
    return Compensator.new(settings, reading)
  }

  Compensator.restore(settings, reading, line) catch refusal {
    Log.line("starting cold, since {refusal}")
    Compensator.new(settings, reading)
  }
}

fn main() {
  compensator = start(Settings { low: 0, high: 1000 }, Reading { position: 500 })

  // Make your requests here, and save after each has ended.
  io.save("focuser.save", compensator.save())
}
```
Your program needs permission to read and edit that file, which `stet needs --fix` gives it.

The restored compensator has each region's latest reversals, any figures that you gave, and all that was known about sticking. No request carries over, no reading is due, and it hasn't come from either side. A line begins with `backlash-v1:`, and has about 400 characters, or up to 65,000 with 1,000 regions.

- The place within the slack is unknown, unless you pass `is_untouched: true`, to say that the drive hasn't been turned since the save. Slack that was taken up one way then still is. That's ignored if a reading was due at the save, or the fresh reading differs from the saved one by more than the new `noise`.
- Any setting may differ. If the limits or `regions` do, each new region takes the slack that was estimated at its middle.
- It fails with `:damaged` if the line is cut short, has a character changed or isn't a save. White space around it is ignored. Start cold instead.
- It fails with `:unsuited` if some region's slack, or a length that sticks, would exceed `max_lost_motion` plus twice the noise. Raise that setting, or start cold.

## Forgetting, and figures that you know
After a repair, `forget_slack()` and `forget_sticking()` put that part back as at a cold start. You can call them at any time. The other part stays, as do the place within the slack, the side that the load came from and any reading that's due. So if the repair has turned the drive, `resync` too.

If you know a figure, pass it. `forget_slack(20)` makes 20 the estimate everywhere, until any reversal is measured. `forget_sticking(10)` makes moves under 10 count as sticking, until one is seen to work. A figure fails with `:unsuited` by the same rule as a restore, and then changes nothing.

## Sending moves without readings
`plan(target)` lists the moves that are safe to send without a reading between them. They go the whole way only if the last one's purpose is `:arrive`, or the list is empty. `record` each move that you send, or else `resync` after the last.

When nothing is known of the place within the slack, as after `resync`, a one-sided plan supposes that the slack was last taken up from its own side. So once a learned mechanism has landed from that side, each such plan ends on its target, if its moves are clear of the limits. It isn't empty even if the load is already there, since `resync` forgets the side. A request doesn't suppose that place.

## A driver with a longest command
With `longest_command` set, a longer move goes out as the fewest pieces that will do, with its compensation counted in. Report each like any move, and the rest is worked out from its reading. Your own commands may be of any length.

Only the last piece has the move's purpose, and the others have `:more_to_come`. A piece's `compensation` is how many of its own steps are meant for the slack. The last two share their steps, so that neither is a scrap that sticks: with a longest command of 100, a move of 201 is 100, 51 and 50.

The pieces count as one of an attempt's five moves. If a reading shows that a move can't go on, it has no last piece, and the request goes on from there.

The setting may be less than the slack, but make it **at least twice the smallest move, less one, and more than four times `noise`.** With no sticking or noise, 1 will do.

## When the load doesn't move
**A jam** is reported whatever `max_lost_motion` is, given enough corrections. If its own moves don't show one, a request keeps pushing the way that has most room, until those commands add up to more than both that setting and the travel.

**Lost commands** are told from sticking by whether they recur. The moves that are ignored between one movement of the load and the next are a *spell*. A length that has worked counts as sticking only once two spells have each ignored a move at least that long, beyond what slack explains, with no move that short working between them.

**A switch inside the limits** counts as a limit for the corrections of a request that has seen it pressed.

**An end stop with no switch** is suspected when a push toward the target does nothing, though the slack is taken up, and its length has worked before and is more than twice the noise. It's found when two later runs in the same request each move the load and stop at that reading, short of the tolerance, and slack doesn't explain the steps that they lost. `slack_at` and `threshold()` then go back to how they were when the request began, or to how forgetting has since left them.

## Limits

### Landing
- A request may never land if slack, sticking and noise take up much of the travel.
- Near a limit it takes extra moves, since each has to fit even if none of it goes into the slack.
- Now and then a request runs out of corrections beside a limit or a sharp change of slack. Beside a limit, it can need more than the default however often you ask, if the mechanism has stiffened or its pieces rock inside the slack.
- A smallest move that you give tends to stay even if it's too high, since requests avoid shorter moves. It costs detours, and a one-sided target that's nearer than that to the limit behind it may never land.

### Jams and lost commands
- A `max_lost_motion` of many times the travel takes many commands to show a jam. Even the default can use up the default corrections on a long travel.
- A mechanism that ignores the longest command that fits counts as jammed. So can one that has stiffened a lot, if the moves that now stick in one turn add up to more than `max_lost_motion`.
- Two spells of lost commands pass for sticking, if no move that short works between them. So does one, for a length that has never worked. Every shorter move is then a detour, until you `record` a short one that works, or call `forget_sticking`.
- A command that's lost in turning around passes for slack, which later reversals put right. So does new sticking that's only met in turning around, which keeps costing corrections until you give the smallest move.

### End stops
Neither a switch nor a stop without one is remembered, so the next request may run into it again. To keep every move off it, set the limit there.

A stop with no switch can be missed, and then passes for slack and sticking, in these cases:
- The push into it is within twice the noise, or of a length that has never worked, as after a cold start or `forget_sticking`.
- The request runs out of corrections first. Finding a stop usually takes six to nine, or more if the readings flicker.
- Slack could explain its runs. That's so if no two start at the same reading, if those that do lose the same steps to within twice the noise, if all that's lost is a piece that may have stuck, or if you send your own commands or `resync` between them.
- It's nearer to the target than the smallest move, or a longest command hides it.
- It's only hit by your own commands, or by a request that lands all the same.

A stop is called a jam if the target is more than `max_lost_motion` behind it. It can be if an overshoot heads into it, or if a piece that's pushed into it is shorter than any move that has worked.

A jam that keeps coming back at one place is taken for an end stop. Very rarely, so are lost commands with flicker. With `noise` set, so very rarely is a sharp change of slack within the noise of where the runs start, on a mechanism that has also stiffened.

### Plans
- If a one-sided plan supposes wrongly, it falls short by up to the width of the slack, and its overshoot may have compensation that isn't needed. That happens after you back the drive off by hand, or send a plan that stopped before its arrival.
- A plan for `:either` supposes nothing, so after `resync` it can miss by the width of the slack.
- Sending plan after plan may never land a mechanism that isn't learned, even if you record every move. Use a request, whose corrections go by what it has run into.

### Pieces
- If the longest command is lower than advised above, a request needn't land, or may say `:jammed`. It still ends, and keeps to the limits.
- With `noise` set too, a one-sided request can rarely miss however many corrections it has, unless the mechanism is learned.
- If `max_lost_motion` is within twice the noise of the slack, flicker can very rarely pass for a jam, so keep it well above.
- Finding a jam takes `max_lost_motion` steps, which can be millions of pieces on a long travel.
- A plan can stop partway through a move's pieces if the slack has widened.
- A plan lists its pieces one by one, at 16 bytes each, so use `move_to` or `next_move` for a move of many millions of them.

## What's proved
These hold for any settings, commands and readings, however wrong an estimate or a figure is, and however stale a save. **They don't promise that a request lands.** `stet prove --list-claims` prints the exact claims, with some finer ones.
- **No move passes a limit.** Each move, and each plan, fits with the noise to spare, even if none of it goes into the slack. That includes overshoots.
- **No command is longer** than `longest_command`, and a request only cuts a move that's too long.
- **Slack that's taken up gets no compensation.** Right after the load has followed a command, a move the same way gets none. At other times it gets no more than the commands and readings leave possible, which can be far more than `slack_ahead`.
- **An end stop teaches nothing.** A command that starts or ends at a limit, or with a switch pressed, changes neither estimate, though the other pieces of its move can. A `move_to` that finds a stop with no switch leaves both as they were.
- **A landing is real.** A request succeeds, and a plan is empty, only if the reading is within the tolerance and the load was seen to come from the chosen side. A plan that ends with `:arrive` adds up to the target, within the tolerance, and ends from that side.
- **A request ends,** after at most `max_corrections + 1` attempts of at most five moves. It says `:out_of_corrections` only when all of them have ended.
- **A failure has grounds.** `:outside_limits`, `:end_stop` and `:reading_due` mean what the table says, though finding a stop with no switch is only tested. A target that `request` accepts is only told `:no_room` at a pressed switch, or if the noise margins fill the travel. A request says `:jammed` only after a move of its own.
- **A restart keeps what was learned.** With the same settings, and without `is_untouched`, what's saved gives just what `resync` would have left. That it comes through the line intact is only tested.
- **Forgetting resets just that part,** and a figure is refused just when it's unsuited. A request that's asked for a move straight afterward drops what it held of it.
- **No call that's described here panics,** given arguments that fit their types and fewer than 2^64 forgettings. What's said of `move_to` is proved for a function of yours that gives any readings or fails at any point, and does nothing else.

These are proved for whole moves and your own commands, but not for pieces:
- The side is that of the load's real last movement, even one that the noise hid. This needs every command to be recorded, the readings to keep to `noise`, and the load to move only when and where it's sent. After a turn by hand of more than the noise, however slow, it hasn't landed from either side.
- From a cold start, with no `resync` or forgetting, `:jammed` takes more steps one way than `max_lost_motion` plus twice the noise, or than the whole travel.
- From such a start, one spell never makes a length that has worked count as sticking, unless an end stop has since taken back that it worked.

These are proved for a steady mechanism with one width of slack, and nothing in its way:
- It's never told `:end_stop`, however the readings flicker within the noise. It only has to be steady since the request began, so this holds after any wear.
- From a cold start as above, the bounds of `threshold()` hold the truth, and it's never called jammed. Once it's learned, with no doubt of its place in the slack, the move that should arrive lands, unless that's from a chosen side and sticks. All this needs exact readings with `noise` at 0, slack and sticking within `max_lost_motion`, a smallest move of 1 or under half the travel, and any longest command not to be too low.

## What's only tested
The tests use a simulated actuator, and no real hardware. Apart from the cases under Limits, these are the main things that they show:
- Requests alone are enough to learn a mechanism. It then lands with no corrections on every target that it can reach, also with `noise` set and a different slack in each region. With readings that flicker, it's only tested to land.
- Requests land from a cold start, and from any start near a limit, unless the longest run from that limit, with its slack and the tolerance, is shorter than the smallest move.
- Given 40 corrections, requests land where the slack changes within a region, after the mechanism has worn or stiffened, near a switch inside the limits, and however wrong the figures are.
- A learned mechanism that's sent each plan lands, by the same moves as `move_to`. From one side and clear of the limits, it does so without readings too.
- A learned mechanism's pieces are as few as will do, and add up to the moves that it gets with no longest command. Requests in pieces also land from a cold start, through flicker and after wear.
- A jam is reported, in the middle of the travel or at a limit, and leaves a learned mechanism's estimates as they were.
- Shorter requests take no detour after one spell, and a mechanism that has stiffened is believed after two.
- A request finds an end stop with no switch just when a slow model of the rule does. A worn mechanism whose slack differs along the travel isn't told of one, with `noise` at 0.
- A restored compensator sends the same moves as the saved one would after `resync`. A sample line is refused wherever it's cut, and whichever character is changed. A CRC-32 sees to the second, and is no defense against forgery.
