# backlash
A Stet package that learns the slack and sticking in an actuator, such as a gear train, a valve or a focus knob, and shapes its commands so that it lands where it was asked. A command is a signed number of whole steps, and a reading is a position in the same unit. You send the commands and take the readings, so the package needs no ports.

Add it with `stet add DIR local/backlash`, where DIR is this folder.

```stet
import local/backlash { Compensator, Reading, Settings }

fn main() {
  settings = Settings { low: 0, high: 1000, approach: :from_below }
  var compensator = Compensator.new(settings, Reading { position: 500 })
  var motor = 500, load = 500
  for target in [600, 400, 300] {
    _ = compensator.move_to(target, steps => {
      // Send the command here, wait for the mechanism to settle, and read where it is.
      motor += steps
      load = load.clamp(motor - 12, motor)
      Reading { position: load }
    })
  }

  Console.print("at {load}, with {compensator.slack_at(load) else 0} steps of slack")
}
```
That prints `at 300, with 12 steps of slack`. demo/main.stet is a longer program, which prints every move. Your own tests can import `FakeActuator`, a simulated mechanism.

| Call | What it does |
|-|-|
| `move_to(target, drive)` | Carries out a whole request, with its corrections. |
| `request(target)`, `next_move(edit request)` | The same, one move at a time. `record` each move before asking for the next. |
| `plan(target)` | Lists the moves that are safe to send without a reading between them. It's the whole way only if the last one's purpose is `:arrive`, or it's empty. `record` each move that you send, or else `resync` after the last. |
| `record(steps, reading)` | Reports a command and the reading after it. Report your own commands too, and a reading with no command as 0 steps. |
| `resync(reading)` | Reports a reading after a turn by hand, or a command that may not have arrived. |
| `save()` | What has been learned, as one line of printable ASCII. |
| `Compensator.restore(settings, reading, line)` | Starts from such a line. |
| `forget_slack(width)`, `forget_sticking(smallest_move)` | Forgets that part. Leave out the figure if you don't know it. |
| `slack_at(position)` | The estimated width of the slack in that region. |
| `slack_ahead(direction)` | How many steps the slack may swallow before the load moves that way. |
| `threshold()` | Bounds on the smallest move that has any effect. |

| Setting | Default | Meaning |
|-|-|-|
| `low`, `high` | | The travel limits, as readings, within ±10^15. |
| `approach` | `:either` | `:from_below` or `:from_above` always lands from that side. A request can override it. |
| `overshoot` | 2 | The least distance from the target at which an overshoot turns back, if there's room. |
| `tolerance` | 0 | How near the target counts as landed. |
| `noise` | 0 | The most that two readings differ by while the mechanism is still. Make the tolerance at least this. |
| `max_corrections` | 10 | How many more attempts a request may make after its first. |
| `regions` | 8 | How many equal parts of the travel get their own estimate, up to 1,000. |
| `max_lost_motion` | A quarter of the travel | Sitting still for more steps than this, plus twice the noise, is a jam. |
| `longest_command` | None | The most steps that your driver accepts in one command. |

A request that doesn't land fails with `:outside_limits`, `:no_room`, `:end_stop`, `:jammed`, `:out_of_corrections` or `:reading_due`, and keeps what it learned, unless it found an end stop with no switch. Finding a slack of thousands of steps can use up the default corrections, so allow more for such a mechanism, or ask again. So can finding a jam, unless `max_lost_motion` is set well below a long travel. Now and then a request runs out of them beside a limit or a sharp change of slack, and usually lands if you ask again. It may never land if slack, sticking and noise take up much of the travel.

**A jam** is reported whatever `max_lost_motion` is, given enough corrections. If its own moves don't show one, a request keeps pushing the way that has most room, as far as fits, until those commands add up to more than both that setting and the travel. So a setting of many times the travel takes many commands. A mechanism that ignores the longest command that fits counts as jammed too.

**A switch inside the limits** counts as a limit for the corrections of a request that has seen it pressed. It isn't remembered, so the next request may run into it again. To keep every move off it, set the limit at the switch.

**An end stop with no switch** is found by one rule. A push toward the target does nothing, though the slack is taken up, and its length has worked before and is more than twice the noise. Then two later runs that way in the same request each move the load and stop at that reading, within the noise, short of the tolerance, and the load hasn't passed it in between. **And slack doesn't explain the steps that they lost.** The request then fails with `:end_stop`, and `slack_at` and `threshold()` are as when it began. The stop isn't remembered, so the next request may try again.

Slack takes the same steps from every run that starts at the same reading, and none once the load is moving. Nor does it take more than `max_lost_motion`, unless backing away lost as much. All of that is judged within the noise, and a command may just have stuck if none that short has worked since the push.

**A passing jam** is told from sticking by another. The moves that are ignored between one movement of the load and the next are a *spell*. A length that has worked counts as sticking only once two spells have each ignored a move at least that long, beyond what slack explains, with no move that short working between them. After just one, `threshold()` is as before, though that request's corrections may still avoid the length.

These two rules can't catch everything:
- An end stop isn't found if the push into it is of a length that has never worked, as after a cold start or `forget_sticking`, or is within twice the noise. Nor is it if the request runs out of corrections first, and finding one usually takes six to nine, or more if the readings flicker. The stop then passes for slack and sticking.
- Nor is it found while slack could explain its runs. That's so if no two start at the same reading, if those that do lose the same steps to within twice the noise, if all that's lost is a piece that may have stuck, or if you send your own commands or `resync` between them.
- With `noise` set, a sharp change of slack within the noise of where the runs start can very rarely pass for an end stop, on a mechanism that has also stiffened.
- A request may say `:jammed` first. It does if the target is more than `max_lost_motion` behind the stop, and can if its overshoot heads into the stop.
- A stop that's only hit by your own commands, or by a request that lands all the same, can pass for slack and sticking too.
- A mechanism that has stiffened a lot can be called jammed, if the moves that now stick in one turn add up to more than `max_lost_motion`.
- A jam that keeps coming back at one place is taken for an end stop.
- Two spells of lost commands pass for sticking, if no move that short works between them. So does one, for a length that has never worked. Every shorter move is then a detour, until you `record` a short one that works, or call `forget_sticking`.
- A command that's lost in turning around passes for slack, which later reversals put right. So does new sticking that's only met in turning around, which keeps costing corrections until you give the smallest move.

**Plans without readings.** `resync` forgets the place within the slack, and the side that it came from, so a one-sided plan on the target isn't empty. When nothing is known of that place, a one-sided plan supposes that the slack was last taken up from its own side. So once a learned mechanism has landed from that side, each such plan ends on its target, if its moves are clear of the limits.
- If the supposition is wrong, as after backing the drive off by hand or sending a plan that stopped before its arrival, **the plan falls short** by up to the width of the slack. Its overshoot may then have compensation that isn't needed.
- A request supposes nothing. Nor does a plan for `:either`, which can miss by the width of the slack.

A steady mechanism is *learned* when `slack_at` and `slack_ahead` give its slack and the place within it, and the bounds of `threshold()` are a step apart. Ordinary requests soon teach the slack, but those bounds only close as you ask for short moves. Until they have, a move whose length is between them may stick, and cost corrections.

## A longest command
With `longest_command` set, no move that's handed out, sent or listed in a plan is longer, with its compensation included. A longer one goes out as the fewest pieces that will do. Report each like any move, and the rest is worked out from its reading. Only the last piece has the move's purpose, and the others have `:more_to_come`. A piece's `compensation` is how many of its own steps are meant for the slack. Your own commands may be of any length.

The last two pieces share their steps, so that neither is a scrap that sticks. With a longest command of 100, a move of 201 is 100, 51 and 50.

**How low it can go.** It may be less than the slack, but half of it has to move the mechanism and be seen to. So make it **at least twice the smallest move, less one, and more than four times `noise`.** With no sticking or noise, 1 will do. Any lower, and a request needn't land, or may say `:jammed`. It still ends, and keeps to the limits.

- The pieces count as one of an attempt's five moves, however many there are.
- A move is given up, with no last piece, if a reading leaves too little of it or no room for it, or the load sits through all that was left. It still counts as one, and the request goes on from there.
- Pieces that do nothing add up, so a jam is still reported, and so are most end stops. A stop with no switch can be called a jam a little sooner, if a piece that's pushed into it is shorter than any move that has worked.
- Keep `max_lost_motion` well above the slack. If the two are within twice the noise, flicker can very rarely pass for a jam.
- A plan lists its pieces one by one, at 16 bytes each, so use `move_to` or `next_move` for a move of many millions of them.

## Restarting
Storing the line is your job. **Save between requests,** since an end stop can't take back what a line already holds.

```stet
import io
import local/backlash { Compensator, Reading, Settings }

fn start(settings: Settings, reading: Reading) -> Compensator {
  line = io.read_text("focuser.save") catch io.Error { reason: :missing, .. } {
    return Compensator.new(settings, reading)
  }

  Compensator.restore(settings, reading, line) catch refusal {
    Log.line("starting cold, since {refusal}")
    Compensator.new(settings, reading)
  }
}

// Call this after a request has ended.
fn store(compensator: Compensator) { io.save("focuser.save", compensator.save()) }
```
The restored compensator has each region's latest reversals, any figures that you gave, and all that was known about sticking. No request carries over, no reading is due, and it hasn't come from either side. A line begins with `backlash-v1:`, and has about 400 characters, or up to 65,000 with 1,000 regions.

- **The place within the slack** is unknown, unless you pass `is_untouched: true`, to say that the drive hasn't been turned since the save. Slack that was taken up one way then still is. That's ignored if a reading was due at the save, or the fresh reading differs from the saved one by more than the new `noise`.
- **Any setting may differ.** If the limits or `regions` do, each new region starts with one reversal, which is the slack that was estimated at its middle. If none had been measured, no region gets one.
- **It fails with `:damaged`** if the line is cut short, has a character changed or isn't a save. White space around it is ignored.
- **It fails with `:unsuited`** if some region's slack, or a length that sticks, would exceed `max_lost_motion` plus twice the noise.

## Forgetting, and known figures
`forget_slack()` and `forget_sticking()` put that part back as at a cold start, at any time. The other part stays, as do the place within the slack, the side that it came from and any reading that's due. So if a repair has turned the drive, `resync` too. If a request that's under way then finds an end stop, the forgotten part goes back to how forgetting left it.

- `forget_slack(20)` makes 20 the estimate everywhere, until any reversal is measured.
- `forget_sticking(10)` makes moves under 10 count as sticking, until one is seen to work. Requests avoid such moves, so a figure that's too high tends to stay. It costs detours, and a one-sided target that's nearer than that to the limit behind it may never land.

A figure fails with `:unsuited` by the same rule as a restore, and then changes nothing.

## Known limits
These are beside what the rules above can't catch.
- With both `noise` and a longest command set, a one-sided request can rarely go round for ever, unless the mechanism is learned.
- Sending plan after plan may never land a mechanism that isn't learned, even if you record every move. Use a request, whose corrections go by what it has run into.
- With a longest command, a plan can stop partway through a move's pieces if the slack has widened.
- Beside a limit, a request can need more corrections than the default however often you ask, if the mechanism has stiffened or its pieces rock inside the slack.
- An end stop with no switch can be missed if it's nearer to the target than the smallest move, or because of a longest command. It then spoils the estimates.
- With flicker, lost commands can very rarely pass for an end stop.
- Finding a jam in pieces takes `max_lost_motion` steps, which can be millions of commands on a long travel.

## What's proved
These hold for any settings, commands and readings, however wrong the estimate or a figure is, and however stale a save. They don't promise that a request lands, and the known limits give some that never do. Two marks narrow a proof:
- † From a cold start, with no `resync`, and nothing forgotten or given.
- ‡ For whole moves and your own commands, but not for the pieces that a request hands out.

**Limits**
- Each move from `next_move`, and each list from `plan`, fits between the latest reading and the limit that it heads for, with the noise to spare, even if none of it goes into the slack. That includes overshoots.
- A command that starts or ends at a limit, or with a switch pressed, changes neither the slack's estimate nor the smallest move's. The other pieces of its move still can.
- A `move_to` that fails with `:end_stop`, and has no switch to show for it, leaves both estimates as they were.

**Pieces**
- No move from `next_move`, `move_to` or `plan` is longer than `longest_command`. Without that setting, none is `:more_to_come`.
- `next_move` only cuts a move that's too long. Its pieces all go its way, and take the compensation first. Only the last has its purpose, and that one should end where the move was to, or within the tolerance if it arrives. That they're as few as will do, and that a move is only given up for the reasons above, are only tested. None of this is proved of a plan's pieces.

**Compensation**
- Right after the load has followed a command, a move in the same direction gets no compensation. The same goes for a run of short commands whose readings add up to more than the noise, unless it has shown a jam.‡ At other times it gets no more than the commands and readings leave possible. In turning around that can be far more than `slack_ahead`, up to `max_lost_motion` plus twice the noise.
- Unless it's only making room, a move gets at least what the estimate says is open, or all the steps of a piece that's too short for that. A later piece needn't, once the readings have crept its way. A correction goes by what its own request has run into, where that differs.
- A correction only departs from the estimated slack at a reading where its request has turned the load around, and then goes by no more than the steps lost in such a turn.† It avoids a length that other requests would try only if a command at least that long did nothing, in the last move of one of its attempts. Both are proved for a request with no other commands or readings among its moves.
- The rest of a whole move's steps are limited by its purpose. An arrival ends within the tolerance, and a take-up goes halfway, or as far as fits. An overshoot, or a move that makes room, goes no further than a run-up needs, or halfway to a limit. The slack only comes into a run-up near a limit. A correction may go by narrower limits, and that those are switches which it has met is only tested.
- A plan's first move keeps to those upper bounds too, except that the bound by purpose isn't proved if it's cut. What a one-sided plan supposes of the slack is only tested. A later one gets no compensation if the move before it should visibly move the load the same way. The lengths of the later ones are only proved as a total.

**Landing**
- `next_move` says that a request has landed, `move_to` succeeds, and a plan is empty, only when the reading is within the tolerance and the load came from the chosen side.
- The side goes by its real last movement, even one that the noise hid, as long as it only moves when and where it's sent, every command is recorded, and the readings keep to `noise`.‡
- Once the readings have gone more than the noise in a direction that no command went, however slowly, it hasn't landed from either side.‡
- If a plan ends with `:arrive`, its moves without their compensation add up to the target, within the tolerance, and the last comes from the chosen side.
- `move_to` sends just the moves that `next_move` chooses, and records just the readings that come back. The proof stops at the one line that calls your `drive`.

**Sticking**
- A length that `threshold()` has said works isn't reported as sticking until two spells have each ignored a move at least that long, with no move that short working between them. Nor does the upper bound rise from that length sooner.†‡ The exception is a request that finds an end stop with no switch, and takes back the lengths that worked during it. That a move which slack explains isn't counted is only tested.

**Restarting and forgetting**
- With the same settings, and without `is_untouched`, what's saved gives just the estimates, spells and place that `resync` would have left. That it comes through the line intact and is accepted, and that the same moves follow, are only tested.
- A restored compensator has no reading due, hasn't come from either side, and reports no slack or sticking that's unsuited. No text makes `restore` panic.
- A figure is refused just when it's unsuited, and then nothing changes. Otherwise `slack_at` or `threshold()` reports just that figure, or nothing learned if you gave none. The other part, the place, the side and any reading that's due are unchanged.
- A request that's asked for a move straight after forgetting holds nothing of that part, either for its corrections or for an end stop to put back. With other calls in between, that's only tested.

**Giving up**
- A request makes at most `max_corrections + 1` attempts to land, and at most five times that many moves, counting a move's pieces as one. It says `:out_of_corrections` only when all those attempts have ended.
- It says `:end_stop` only if a switch is pressed, with the target behind it by more than the tolerance, or the request has found a stop that has none. It hands out no move after finding one. That it finds them by the rule above is only tested.
- It says `:jammed` only after a move of its own, and reading the same position again doesn't clear a jam.
- It doesn't say `:jammed` until the commands one way, since the load was last seen to move, add up to more than `max_lost_motion` plus twice the noise, or than the whole travel.†‡
- `request` refuses a target inside the limits just when its tolerance doesn't reach the noise margin, or the chosen side leaves no room for a run longer than the noise. Where the mechanism starts makes no difference.
- After that, it doesn't say `:no_room` unless an end stop's switch is pressed and leaves no room for such a run, or the noise margins take up the whole travel. That the request then lands is only tested.
- `plan` refuses whatever `request` does. Beyond that it fails only for a pressed switch or `:no_room` as above, or because a reading is due.
- No call in the table panics, given arguments that fit their types and fewer than 2^64 forgettings, and `move_to` always ends. What's said of `move_to` is proved for a `drive` that gives any readings or fails at any point, and does nothing else.

These hold for a steady mechanism with one width of slack, exact readings, `noise` at 0 and no end stop in its way, whose slack and sticking are within `max_lost_motion`. Apart from the one about end stops, they need the smallest move to be 1 or under half the travel, and any longest command not to be too low.
- Whatever is sent, the truth is between the bounds of `threshold()`, and between the tracked bounds on the place within the slack. It's never called jammed.†
- It's never told `:end_stop`. For this it only has to be steady since the request began, so it holds after any wear, stale save or `resync`. It also holds with `noise` set, however the readings flicker within it, whatever you forget or give, and beyond `max_lost_motion`.
- Once it's learned, and the commands since the load last moved leave no doubt of its place, it stays so through any command that doesn't push on from a limit.
- The move that should arrive, or its last piece, then gets just the slack that's really open, and lands, even in a request that began before it was learned.† The exception is a move from a chosen side that sticks. That this only happens where a limit leaves too short a run, and that a request gets to its arrival within its first attempt, are only tested.

## What's only tested
The tests use a simulated actuator, and no real hardware.
- The slack's estimate comes to agree with the mechanism, and requests alone are enough to learn one.
- A learned mechanism lands with no corrections on every target that it can reach, also with `noise` set and a different slack in each region. With readings that flicker, it's only tested to land.
- Once just the slack is learned, a request away from the limits takes a correction only if a move sticks at a length that wasn't known to, and no length sticks more than twice.
- Requests land from a cold start, and from any start near a limit, unless the longest run from that limit, with its slack and the tolerance, is shorter than the smallest move.
- Given 40 corrections, requests land where the slack changes within a region, or where the slack or the sticking has changed since it was learned. For new sticking, that's tested with `noise` set too.
- A worn mechanism whose slack differs along the travel isn't told `:end_stop`, with `noise` at 0.
- Given 40 corrections, a cold request near a switch inside the limits lands, apart from the first known limit. It meets the switch twice at most, unless it approaches from that side.
- From near a limit, a learned mechanism lands on a target at or beside it, and backs away only for a run-up.
- A learned mechanism that's sent each plan lands, by the same moves as `move_to`. From one side and clear of the limits, it ends on its targets without readings too.
- A learned mechanism's pieces add up to just the moves that it gets with no longest command, in requests and in plans. With one that isn't too low, requests also land from a cold start, through flicker, and after the mechanism has changed or a figure was wrong, and jams and end stops are reported, apart from the known limits.
- A jam is reported, in the middle of the travel or at a limit, whatever `max_lost_motion` is, and leaves a learned mechanism's estimates as they were.
- A request finds an end stop with no switch just when a slow model of the rule does, and by `next_move` too it has then learned nothing.
- Shorter requests take no detour after one spell, and a mechanism that has stiffened is believed after two.
- A sample line is refused wherever it's cut, and whichever character is changed. A CRC-32 sees to the second, and is no defense against forgery.
- What `is_untouched` keeps, what new regions start with, and that a restore is only refused as unsuited when it is.
- Given 40 corrections, requests land however wrong the figures are, if those leave room for the run.

## What's checked at run time
A position, command or setting outside its type's range panics where you pass it, and so does a `low` that isn't below `high`.
