# Reviews

## 2027-01-08, at 5df3625

**Tried,** through a caller that isn't committed: millions of generated requests and plans, each with and without `longest_command`. They had cold, trained and restored starts, starts at a limit, noise and flicker, lost commands, jams, end stops with and without a switch, and slack or sticking that changed. Also a travel of 10^15, 1,000 regions, and moves of nine million pieces. No command was too long, no request passed a limit or landed falsely, and nothing panicked.

Below, the limits are 0 and 1000, other settings are the defaults, and readings are exact. Unless a case says otherwise, the mechanism starts at 500 with its slack taken up upward, and follows a command of any length. Each bug's first input was also run on `FakeActuator`.

### Bugs, worst first

**1. With `noise` set, a one-sided request may never land once the mechanism has stiffened.**
- Input: a slack of 20, `approach: :from_below`, `noise: 1`, `tolerance: 1`, `max_corrections: 40` and no longest command. Record my own commands of 100, -220, 168 and 2, which end at 550. From then on, commands under 23 do nothing. Ask for 500.
- Right: it lands, as it does within 10 corrections if `noise` is 0. README.md says that given 40 corrections, requests land where the sticking has changed. NOTES.md says that this only "costs several corrections".
- Seen: it sends 22, 6, 18, 54, -54 over and over, and fails with `:out_of_corrections` at 532. It also fails with 1,000 corrections, and on each of 20 tries. It lands after `forget_sticking(23)`.
- How often: take slacks of 0 to 30 and new smallest moves of 2 to 40, with the tolerance equal to the noise, trained by requests for 600, 400 and 550. Of those 1,209 mechanisms, none still misses 500 on a second try with no noise. With a noise of 1, 2 and 3, it's 54, 138 and 260.

**2. With `longest_command` set, a cold request on a steady mechanism can rock inside the slack for ever.**
- Input: `FakeActuator { slacks: [80], position: 0, backed_off: 80 }`, which is a shut valve, with `approach: :from_below` and `longest_command: 16`. Ask for 20, which lands, and then for 18.
- Right: it lands, as it does by four moves without the setting. README.md says that with no sticking or noise a longest command of 1 will do, and that requests land from a cold start.
- Seen: it goes to 32, then sends -15, -15, 15, 15 over and over, all as `:more_to_come`, and the load never moves again. It fails with `:out_of_corrections`, also with 1,000 corrections, and on each of 100 tries.
- So does a first request for 2, from either side, with `FakeActuator { slacks: [40], position: 0, backed_off: 20 }` and a longest command of 25. It stays at 31.
- How often: 9 of 150,000 generated cold starts failed five tries running, and none did without the setting.

**3. Sending each plan, and recording every move, can repeat the same plans for ever.** Each input below still hadn't landed after 3,000 plans, and no call failed. It should land, since `move_to` does on the same input, and the mechanism is steady by then.
- A slack of 50, a cold start, from below, and a longest command of 10. From the fourth on, every plan for 500 is -10, -10, -10, -6, -5, 10, 10, 10, 6, 5, and the load never moves. Without the setting, the fourth plan lands.
- A slack of 20, from below, and a longest command of 25. After requests for 600, 400 and 550, the slack widens to 100. From the third on, every plan for 530 is -21, -21, 21, 21, and the load stays at 550. Without the setting, the tenth plan lands.
- A slack of 3, a cold start, from below, `noise: 2`, `tolerance: 3` and no longest command. After the plan for 600 and the first for 550, the plans for 550 alternate between 6 and -9, 3. The load goes between 556 and 550, and `slack_at` between 0 and 3.
- A slack of 21 with the drive backed off by 9, a smallest move of 20, a cold start, from below, and no longest command. The plans for 20 go round by 154, 77, 0 and 22.

**4. A plan can list only some of a move's pieces.**
- Input: a slack of 20, `noise: 1`, `tolerance: 1` and `longest_command: 5`. Record my own commands of 100, -220, 169 and 2. The slack then widens to 100. Send and record three plans for 545, and ask for a fourth.
- Right: its last piece has the move's purpose. NOTES.md says "A plan lists all of a move's pieces, or none".
- Seen: 31 pieces, every one `:more_to_come`. They add up to -155, of which 154 is compensation, though the target is 6 away.

### Named gaps that could hurt, for the owner to decide
These have a slack of 20, unless they say otherwise.
- **A longest command can hide an end stop with no switch.** Set it to 100, ask for 600, 400, 600, 400 and 550, put a stop at 700, and ask for 730. It runs into the stop a dozen times and says `:out_of_corrections`. The slack is then 50, moves up to 30 count as sticking, and 650 to 652 goes by way of 602. Without the setting it says `:end_stop`, and spoils nothing. README.md excuses a push whose length has never worked, but the ticket says that an end stop is still reported. On other inputs, the setting finds a stop that's missed without it.
- **A stop that's nearer to the target than the smallest move is missed too,** even once the mechanism is learned. With a smallest move of 5 and a stop at 700, 703 from below hits it eleven times, and leaves a slack of 26.
- **Finding a jam can take millions of commands.** With a travel of 10^9, the default `max_lost_motion` and a longest command of 100, a request for 1,000 steps pushed 2,500,001 commands into a jam before it said so.
- **One lost command can make every shorter move a detour,** if its length has never worked. After requests for 600, 400 and 600 and a lost command of 15, 700 to 703 goes by way of 683. One push of my own into a stop with no switch gives the same bounds.
- **Asking again beside a limit doesn't always help.** With a slack of 5, from below and a longest command of 100, ask for 600, 400, 550 and 50. Commands under 20 then stop working. Six requests for 20 all ran out of corrections at 39. Allowing more corrections lands it.
- **With flicker, lost commands can pass for an end stop.** That was 14 of 2.4 million requests in the runs that lost commands, and 13 of those had a longest command. A piece that merely ends near where a command was lost counts as a run that stopped there.

## 2027-01-08, second review, at 21b140b

**Tried,** through a caller that isn't committed, what the first review doesn't list:
- 1.5 million generated runs of up to 30 requests. They had switches inside the limits, starts outside them, slack that varies within a region, slack and sticking that change together, stale saves, right and wrong figures, `resync`, readings between moves, and extremes of `overshoot`, `tolerance`, `max_corrections` and `max_lost_motion`.
- 200,000 runs that go on after a jam or an end stop. Every request landed once a jam had cleared.
- 200,000 random mixes of calls on odd limits and readings, with several requests under way at once, forgetting and restores. Nothing panicked. With the same settings, every save was accepted, and gave the same moves as `resync`.
- README.md's first example, from another project by `stet add`. It prints what it says.

The defaults for the inputs are as in the first review. Each input was run by `move_to` on `FakeActuator`. Each still fails with 1,000 corrections, and on each of 100 more tries.

### Bugs, worst first

**1. A mechanism that has both widened and stiffened is told `:end_stop` every time, with nothing in its way.** One step of each is enough.
- Input: a slack of 20, and requests for 600, 400, 600, 400, 549 and 550. The slack then becomes 21, and commands under 2 do nothing. Ask for 371.
- Right: it lands, as it does after either change alone, or after `forget_sticking()`. README.md says that requests land where the slack or the sticking has changed, and that a mechanism that has stiffened is believed after two spells.
- Seen: it sends -199, -1, -1, 24, -24, -1, -1, 25, -25, and fails with `:end_stop` at 372. Each later try sends the last eight again. The slack stays at 20, and no length counts as sticking.
- The same happens if the change comes between a save and a restore as untouched. That compensator only ever drives a steady mechanism, which rule 9 in NOTES.md says is never told `:end_stop`.
- How often: 2,290 of 95,190 inputs, with new slacks of 21 to 30, smallest moves of 2 to 20 and targets of 300 to 800. None of 15,030 failed where at most one of the two changed.
- For the owner: these readings do meet the letter of the rule for an end stop with no switch, so that rule and the promises above disagree. README.md doesn't list this among what the rule gets wrong.

**2. With a switch inside the limits, a cold request near it can run into the end stop for ever.** The mechanism is steady, and needs no noise, sticking or longest command.
- Input: `FakeActuator { slacks: [10], position: 0, backed_off: 10 }`, which sits on its home switch, with `low: -100` and `approach: :from_above`. Ask for 10.
- Right: it lands, as it does by seven moves with `low: 0`. README.md says that requests land from a cold start.
- Seen: it sends 12, 10, -2, -6, -18, 20, 10, and then -10, -30, 30 over and over. Each -30 runs into the stop. It fails with `:out_of_corrections`, and `slack_at` stays none.
- So does `FakeActuator { high: 700, slacks: [40], position: 500 }`, from below, with a noise and tolerance of 2. Ask for 700, and then for 630. It repeats -150, 40, 120, and lands if the `high` setting is 700.
- How often: from the home switch as above, with slacks up to 60, smallest moves up to 20 and targets up to 60, 44 of 1,248 failed twenty tries running. It's 107 with a noise of 2, and none with `low: 0`.

**3. With a generous `max_lost_motion`, a jam may never be reported.**
- Input: a slack of 20 and `max_lost_motion: 500`. Record my own commands of 100, -220, 119 and 1, which end at 500. From then on, every command does nothing. Ask for 600.
- Right: `:jammed`, as it says after three commands if the setting is 400. README.md says that sitting still for more steps than the setting is a jam. It warns that finding one can use up the default corrections, but here no number of them helps.
- Seen: it sends 100, 100, 401, -270, and then -499 over and over, and fails with `:out_of_corrections`. Given 1,000 corrections, it pushed 4,997 commands into the jam.
- How often: of 816 mixes of start, target and side, with five tries of 100 corrections, a setting of 250 or 300 missed no jam. 400 missed 8, 500 missed 200, and 1,000 missed 426.

**4. With `noise` set, a one-sided request on a steady mechanism can go round for ever, clear of the limits.** Unlike the first review's bugs 1 and 2, nothing has stiffened, and the load never reaches a limit.
- Input: a slack that grows along the travel, `slacks: List.filled_by(50, i => 10 + i)`, with `approach: :from_above`, `noise: 3` and `tolerance: 4`. Ask for 496, which lands, and then for 940.
- Right: it lands, as it does by four moves if `noise` is 0. README.md says that given 40 corrections, requests land where the slack changes within a region.
- Seen: it repeats -59, -36, 93, to readings of 939, 903 and 941, and fails with `:out_of_corrections`. Later tries repeat -60, -5, 64.
- With one width of slack, it took a longest command: a slack of 20, a smallest move of 20, from below, a noise and tolerance of 2, and `longest_command: 40`, which README.md allows. Ask for 498, and then for 506. It repeats 21, 19, 38, -30, -29. It lands without the setting, or without the noise.
- How often: 355 of 100,000 runs with a growing slack had a request that failed four tries of 40 corrections. With one width it was about 1 in 100,000.

### Named gaps that could hurt, for the owner to decide
- **Sending plans without readings can hold a one-sided target off for good.** With a slack of 20 and from below, record my own commands of 100, -220, 169 and 1. Then send each plan for 450 and `resync`, as README.md offers. The first reaches 450, but the next isn't empty: it's -2 and 22, which takes the load to 470. It's still there after 100 plans, each of -22 and 22. README.md only says that the next plan can miss.
