# Reviews

## 2027-01-08, at 5df3625

**Tried,** through a caller that isn't committed: millions of generated requests and plans, each with and without `longest_command`. They had cold, trained and restored starts, starts at a limit, noise and flicker, lost commands, jams, end stops with and without a switch, and slack or sticking that changed. Also a travel of 10^15, 1,000 regions, and moves of nine million pieces. No command was too long, no request passed a limit or landed falsely, and nothing panicked.

Below, the limits are 0 and 1000, other settings are the defaults, and readings are exact. Unless a case says otherwise, the mechanism starts at 500 with its slack taken up upward, and follows a command of any length. Each bug's first input was also run on `FakeActuator`.

### Bugs, worst first

**1. With `noise` set, a one-sided request may never land once the mechanism has stiffened.**
- Input: a slack of 20, `approach: :from_below`, `noise: 1`, `tolerance: 1`, `max_corrections: 40` and no longest command. Record my own commands of 100, -220, 168 and 2, which end at 550. From then on, commands under 23 do nothing. Ask for 500.
- Right: it lands, as it does within 10 corrections if `noise` is 0. README.md says that given 40 corrections, requests land where the sticking has changed. NOTES.md says that this only "costs several corrections".
- Seen: it sends 22, 6, 18, 54, -54 over and over, and fails with `:out_of_corrections` at 532. It also fails with 1,000 corrections, and on each of 20 tries. It lands after `forget_sticking(23)`.
- How often: take slacks of 0 to 30 and new smallest moves of 2 to 40, with the tolerance equal to the noise, trained by requests for 600, 400 and 550. Of those 1,209 mechanisms, none still misses 500 on a second try with no noise. With a noise of 1, 2 and 3, it's 54, 138 and 260.

**2. With `longest_command` set, a cold request on a steady mechanism can rock inside the slack for ever.**
- Input: `FakeActuator { slacks: [80], position: 0, backed_off: 80 }`, which is a shut valve, with `approach: :from_below` and `longest_command: 16`. Ask for 20, which lands, and then for 18.
- Right: it lands, as it does by four moves without the setting. README.md says that with no sticking or noise a longest command of 1 will do, and that requests land from a cold start.
- Seen: it goes to 32, then sends -15, -15, 15, 15 over and over, all as `:more_to_come`, and the load never moves again. It fails with `:out_of_corrections`, also with 1,000 corrections, and on each of 100 tries.
- So does a first request for 2, from either side, with `FakeActuator { slacks: [40], position: 0, backed_off: 20 }` and a longest command of 25. It stays at 31.
- How often: 9 of 150,000 generated cold starts failed five tries running, and none did without the setting.

**3. Sending each plan, and recording every move, can repeat the same plans for ever.** Each input below still hadn't landed after 3,000 plans, and no call failed. It should land, since `move_to` does on the same input, and the mechanism is steady by then.
- A slack of 50, a cold start, from below, and a longest command of 10. From the fourth on, every plan for 500 is -10, -10, -10, -6, -5, 10, 10, 10, 6, 5, and the load never moves. Without the setting, the fourth plan lands.
- A slack of 20, from below, and a longest command of 25. After requests for 600, 400 and 550, the slack widens to 100. From the third on, every plan for 530 is -21, -21, 21, 21, and the load stays at 550. Without the setting, the tenth plan lands.
- A slack of 3, a cold start, from below, `noise: 2`, `tolerance: 3` and no longest command. After the plan for 600 and the first for 550, the plans for 550 alternate between 6 and -9, 3. The load goes between 556 and 550, and `slack_at` between 0 and 3.
- A slack of 21 with the drive backed off by 9, a smallest move of 20, a cold start, from below, and no longest command. The plans for 20 go round by 154, 77, 0 and 22.

**4. A plan can list only some of a move's pieces.**
- Input: a slack of 20, `noise: 1`, `tolerance: 1` and `longest_command: 5`. Record my own commands of 100, -220, 169 and 2. The slack then widens to 100. Send and record three plans for 545, and ask for a fourth.
- Right: its last piece has the move's purpose. NOTES.md says "A plan lists all of a move's pieces, or none".
- Seen: 31 pieces, every one `:more_to_come`. They add up to -155, of which 154 is compensation, though the target is 6 away.

### Named gaps that could hurt, for the owner to decide
These have a slack of 20, unless they say otherwise.
- **A longest command can hide an end stop with no switch.** Set it to 100, ask for 600, 400, 600, 400 and 550, put a stop at 700, and ask for 730. It runs into the stop a dozen times and says `:out_of_corrections`. The slack is then 50, moves up to 30 count as sticking, and 650 to 652 goes by way of 602. Without the setting it says `:end_stop`, and spoils nothing. README.md excuses a push whose length has never worked, but the ticket says that an end stop is still reported. On other inputs, the setting finds a stop that's missed without it.
- **A stop that's nearer to the target than the smallest move is missed too,** even once the mechanism is learned. With a smallest move of 5 and a stop at 700, 703 from below hits it eleven times, and leaves a slack of 26.
- **Finding a jam can take millions of commands.** With a travel of 10^9, the default `max_lost_motion` and a longest command of 100, a request for 1,000 steps pushed 2,500,001 commands into a jam before it said so.
- **One lost command can make every shorter move a detour,** if its length has never worked. After requests for 600, 400 and 600 and a lost command of 15, 700 to 703 goes by way of 683. One push of my own into a stop with no switch gives the same bounds.
- **Asking again beside a limit doesn't always help.** With a slack of 5, from below and a longest command of 100, ask for 600, 400, 550 and 50. Commands under 20 then stop working. Six requests for 20 all ran out of corrections at 39. Allowing more corrections lands it.
- **With flicker, lost commands can pass for an end stop.** That was 14 of 2.4 million requests in the runs that lost commands, and 13 of those had a longest command. A piece that merely ends near where a command was lost counts as a run that stopped there.
