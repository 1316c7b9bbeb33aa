# Notes

## Rules that must always hold
1. Every move fits inside the travel limits with the noise to spare, even an overshoot, however wrong an estimate or a figure is, and however stale a save.
2. A move gets no compensation when the slack is already taken up in its direction, except in a one-sided plan's overshoot when nothing is known of the place within the slack.
3. Running into an end stop leaves what was learned as it was, or as forgetting has since left it. The exception is a stop with no switch that isn't found, as README.md lists.
4. A request always ends, after no more corrections than I allowed.
5. If I'm told that it landed, it's within my tolerance, and it came from the side that I chose, however wrong a figure or stale a save.
6. Once it has learned a steady mechanism, it lands without corrections, on any target that the mechanism can reach from my side, unless my longest command is lower than README.md says it can go. It has learned one when `slack_at` and `slack_ahead` give its slack and the place within it, and the bounds of `threshold()` are a step apart.
7. If my mechanism can land on a target from the middle of its travel, I'm never told that there's no room just because it starts nearer.
8. A steady mechanism with nothing in its way is never told `:end_stop`, even if its readings flicker within the noise, it has worn or a save is stale. The one exception is with noise set: a worn mechanism can be, if its slack changes sharply within the noise of where its runs start.
9. One spell of lost commands alone never makes a length that has worked count as sticking.
10. With the same settings, and without my word that it's untouched, a restored compensator does just what the saved one would, had it been told of a turn by hand to that reading.
11. What I had it forget never comes back, unless it's learned afresh.
12. I'm never given a command that's longer than my `longest_command`.
13. Given enough corrections, a mechanism that has seized is reported as jammed, whatever I allow for lost motion.
14. Once a learned mechanism has landed from my side, each plan from that side that I send without readings ends on its target, if its moves are clear of the limits.

## Other rules

### Readings and slack
- A region's slack is the median of its last three reversals. A region with none borrows from the nearest that has some.
- Commands one way whose readings add up to more than the noise have taken up the slack, but don't measure it.
- A change of reading within the noise isn't counted as steps that went into the slack, when deciding whether the slack is wider than estimated.
- Where the place within the slack is in doubt, the first try adds the least compensation, and later tries triple the excess.
- Unless it's only making room, a move gets at least the compensation that the estimate says is open. Its other steps are limited by its purpose: a take-up goes halfway or as far as fits, and an overshoot, or a move that makes room, goes no further than a run-up needs, or halfway to a limit.
- With noise set, any command against the side that it came from may have pushed the load back unseen, so it has to come from that side again before it has landed.
- Movement against the command, or without one, is taken for a turn by hand: the place within the slack is forgotten, and the estimates are kept. That includes movement that only adds up to more than the noise over several readings.

### Near the limits
- A reading is against an end stop if it says so, or if it's past a limit or within `noise` of one.
- A target inside the limits is refused just when its tolerance doesn't reach the noise margin, or the chosen side leaves no room for a run longer than the noise. After that, `:no_room` takes a pressed switch that leaves no room for such a run, or noise margins that fill the travel.
- A mechanism that starts outside the limits is only moved back toward them.
- A run-up is measured from where the run has to stop, which is short of a target in the noise margin or behind a pressed end stop.
- Where a limit leaves the chosen side only a short run, that's tried even if it's expected to stick, and then goes as far past the target as the tolerance allows. So does a run from a limit after a shorter one did nothing. If the longest is known to stick, the mechanism leaves the limit to see whether the slack there is wider. If it always sticks, the request runs out of corrections.
- When no move that's wanted fits in the travel, the mechanism is sent toward the middle, and the request goes on from there.

### Sticking and spells
- A move that's shorter than the smallest effective one is taken not to turn the drive at all. A target that near is reached by going away and coming back.
- A length has worked if a move that short has ever moved the load, clear of the limits, even if the mechanism has stiffened since.
- A spell is counted when the load next moves, by a command or by hand. It's forgotten if it's reported as a jam, if a move as short as its longest works, if the load creeps, or if a request finds an end stop.
- Until the load moves, a spell's first move is sent once more, and later ones get longer, which is how a jam is found. That goes on into the next request or plan, whose first move takes no detour unless its length is within those that the spell has tried.
- Until the load moves, asking again doesn't retry a length that a spell has ignored. After two lost commands of 49, a request for 3 steps is one move, but one for 49 takes a detour, once. Retrying would keep a jam from ever being reported when `max_corrections` is 0.

### Corrections
- A correction that turns around where its request has turned before goes by the narrowest slack that it met there, even at a limit. The first turn after a jam, or after creeping back, doesn't count. Once the bounds of `threshold()` are a step apart, the estimate stands if that turn agrees with it.
- A correction also avoids any length of move that the request may have seen stick, and one that did nothing though it was longer than that slack, even by less than the noise. With noise set, it also avoids the length of the request's third turn that went unseen, and of any later one. None of this outlasts the request.
- While one spell stands, a correction doesn't trust a length that its own request saw do nothing, unless a move that short has worked since the spell.
- A correction doesn't take a switch for a limit if such a limit would refuse the target. It keeps no noise margin from the switch that it approaches from, as its run may need that room.

### Jams
- The pieces of one move that the load sits through add up, to show a jam and to make later moves longer. Only a piece's own length is learned as working or sticking. My own commands don't add up in that way.
- Commands one way that couldn't have been longer add up from one move to the next, and show a jam once they pass both the travel and `max_lost_motion` plus twice the noise. Those are pieces of at least half the longest command, and any command that would reach to a step from the further limit.
- Once the load has sat through more of a request's steps than the travel, or 20 of its attempts, its corrections only push the way that has most room. They get longer with each attempt, and ignore any switch that isn't pressed, until the load moves or a jam shows.

### End stops with no switch
- A push only suggests an end stop if the load was last seen to move that way. With noise set, no command may have gone the other way since, as flicker can hide what that did to the slack. Once I've given a smallest move, nor may one that was taken to stick, as my figure may be too high.
- A run counts if it stops within the noise of the push, and the load hasn't passed that place in between.
- Slack takes the same steps from every run that starts at the same reading, and none once the load is moving. Nor does it take more than `max_lost_motion`, unless backing away lost as much. All of that is judged within the noise, and a command may just have stuck if none that short has worked since the push.
- Whether slack explains a shortfall is judged only by the commands since the push, and never by the estimate. A `resync`, or a command of my own between two moves, starts that afresh.
- A request that finds an end stop also takes back what my own commands have taught since its first move.

### Pieces
- A move is chosen as if there were no longest command, and then cut. What's left of it heads for where the whole move was to end, and goes on though the load is already within the tolerance.
- A move is given up if a reading leaves too little of it to send or no room for it, or once the load has sat through as many steps as were left of it. It still counts as one of the five.
- A piece of at least half the longest command is sent even if its length is thought to stick. Once one that has never worked does stick, with the slack taken up, the next is as long as it may be.

### Plans
- A plan is refused only for what's so now. A problem that it only foresees ends it early.
- A plan lists none of a move's pieces if the whole move might not fit. It lists only some of a move that it foresees being given up.
- Nothing is known of the place within the slack after a cold start, a turn by hand or a jam, nor after a restore that doesn't keep it. A one-sided plan stops supposing that place once a command has been recorded, unless that was known to stick.

### Forgetting and restoring
- Forgetting a part also drops what any request that's under way has met of it, so its corrections don't go by that. The request keeps its count of corrections, and its evidence of an end stop.
- A smallest move that I gave is dropped whole once a shorter move works, clear of the limits. Until then it outlasts any sticking that's learned and unlearned above it.
- If the limits or `regions` differ at a restore, each new region starts with one reversal, which is the slack that was estimated at its middle. If none had been measured, no region gets one.
- A restore is judged unsuited by what `slack_at` and `threshold()` would then report, and by any length that two spells agree on, though the second hasn't ended. One odd reversal, one spell, or a saved region that no new one draws on doesn't make it so.
- My word that the drive is untouched keeps slack that `slack_ahead` gave as taken up at the save. A place partway across the slack isn't kept.
- A line that names another version of the format is refused as damaged.
- A request is only for the compensator that began it, and not for one that's restored from that.
