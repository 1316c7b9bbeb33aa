# Notes

## Open questions
- Rule 16 has one exception. With noise set, runs that start within the noise of each other are taken to meet the same slack. If it changes sharply just there, a worn mechanism can be told `:end_stop`, as in 2 of about 290,000 drawn requests. Flicker hides where a run starts, so the rule seems to need that. Is it acceptable?
- Should a switch inside the limits be remembered from one request to the next? It isn't, so that first attempts and plans are as they were. A new request may therefore run into it once more.

## Rules that must always hold
1. Every move fits inside the travel limits with the noise to spare, even an overshoot, and even if what was learned is wrong.
2. A move gets no compensation when the slack is already taken up in its direction, except in a one-sided plan's overshoot when nothing is known of the place within the slack.
3. Running into an end stop never changes what has been learned, unless it's one with no switch that isn't found, as README.md lists.
4. A request always ends, after no more corrections than I allowed.
5. If I'm told that it landed, it's within my tolerance, and it came from the side that I chose.
6. Once it has learned a steady mechanism, it lands without corrections, on any target that the mechanism can reach from my side, unless my longest command is lower than README.md says it can go. It has learned one when `slack_at` and `slack_ahead` give its slack and the place within it, and the bounds of `threshold()` are a step apart.
7. If my mechanism can land on a target from the middle of its travel, I'm never told that there's no room just because it starts nearer.
8. A request that finds an end stop with no switch leaves what was learned as it was, or as forgetting has since left it.
9. A steady mechanism with nothing in its way is never told `:end_stop`, even if its readings flicker within the noise.
10. One spell of lost commands alone never makes a length that has worked count as sticking.
11. With the same settings, and without my word that it's untouched, a restored compensator does just what the saved one would, had it been told of a turn by hand to that reading.
12. However wrong a figure or stale a save, no move passes the limits, and a request that's said to have landed has landed.
13. What I had it forget never comes back, unless it's learned afresh.
14. I'm never given a command that's longer than my `longest_command`.
15. Without that setting, no move is cut or changed for it.
16. With nothing in its way, a mechanism that has worn and is steady again is never told `:end_stop`, even after a stale save.
17. Given enough corrections, a mechanism that has seized is reported as jammed, whatever I allow for lost motion.
18. Once a learned mechanism has landed from my side, each plan from that side that I send without readings ends on its target, if its moves are clear of the limits.

## Other rules
- A command is a signed distance, in the same unit as the readings. The travel limits are readings.
- Compensation is never counted on to vanish into the slack near a limit. A move has to fit even if every one of its steps moves the mechanism, which costs extra moves there.
- A side that can't be approached from, as with the low limit from below, is refused. A request can name another side for itself.
- With noise set, any command against the side that it came from may have pushed the load back unseen, so it has to come from that side again before it has landed.
- Commands one way whose readings add up to more than the noise have taken up the slack, but don't measure it.
- An attempt ends with a move that should arrive, or after five moves. Each attempt after the first is a correction.
- A move is chosen as if there were no longest command, and then cut. Its pieces are as long as they may be, except that the last two share what's left, so that neither is a scrap that sticks.
- What's left of a move heads for where the whole move was to end, and goes on though the load is already within the tolerance.
- A move is given up, with no last piece, if a reading leaves too little of it to send or no room for it, or once the load has sat through as many steps as were left of it. It still counts as one of the five.
- A piece of at least half the longest command is sent even if its length is thought to stick. Once one that has never worked does stick, with the slack taken up, the next is as long as it may be.
- The pieces of one move that the load sits through add up, to show a jam and to make later moves longer. Only a piece's own length is learned as working or sticking. My own commands don't add up in that way.
- Commands one way that couldn't have been longer add up from one move to the next, and show a jam once they pass both the travel and `max_lost_motion` plus twice the noise. Those are pieces of at least half the longest command, and any command that would reach to a step from the further limit.
- A piece teaches like any command, even if a later piece of its move presses an end stop's switch.
- A reading is against an end stop if it says so, or if it's past a limit or within `noise` of one. Moves stay `noise` inside the limits, and a target whose tolerance doesn't reach that far is refused.
- A run-up is measured from where the run has to stop, which is short of a target in the noise margin or behind a pressed end stop.
- Where a limit leaves the chosen side only a short run, that's tried even if it's expected to stick, and then goes as far past the target as the tolerance allows. So does a run from a limit after a shorter one did nothing. If the longest is known to stick, the mechanism leaves the limit to see whether the slack there is wider. If it always sticks, the request runs out of corrections.
- When no move that's wanted fits in the travel, the mechanism is sent toward the middle, and the request goes on from there.
- Once the load has sat through more of a request's steps than the travel, or 20 of its attempts, its corrections only push the way that has most room. They get longer with each attempt, and ignore any switch that isn't pressed, until the load moves or a jam shows.
- Leaving an end stop teaches nothing either, since that move is measured from a reading against it.
- A push only suggests an end stop if the load was last seen to move that way. With noise set, no command may have gone the other way since, as flicker can hide what that did to the slack. Once I've given a smallest move, nor may one that was taken to stick, as my figure may be too high.
- Whether slack explains a shortfall is judged only by the commands since the push, and never by the estimate. A `resync`, or a command of my own between two moves, starts that afresh.
- A request that finds an end stop goes back to what was learned before its first move, which also drops any lengths that have worked since, and what my own commands taught. It never hands out another move.
- A region's slack is the median of its last three reversals. A region with none borrows from the nearest that has some.
- A correction that turns around where its request has turned before goes by the narrowest slack that it met there, even at a limit. The first turn after a jam, or after creeping back, doesn't count. Once the bounds of `threshold()` are a step apart, the estimate stands if that turn agrees with it.
- A correction also avoids any length of move that the request may have seen stick, and one that did nothing though it was longer than that slack, even by less than the noise. With noise set, it also avoids the length of the request's third turn that went unseen, and of any later one. None of this outlasts the request.
- A correction takes a switch that its request has seen pressed for a limit, unless such a limit would refuse the target. It keeps no noise margin from the switch that it approaches from, as its run may need that room.
- A change of reading within the noise isn't counted as steps that went into the slack, when deciding whether the slack is wider than estimated.
- Where the place within the slack is in doubt, the first try adds the least compensation, and later tries triple the excess.
- A move that's shorter than the smallest effective one is taken not to turn the drive at all. A target that near is reached by going away and coming back.
- A length between the bounds of `threshold()` is still tried, since that's how the smallest move is learned. If it sticks, that costs a correction.
- A length has worked if a move that short has ever moved the load, clear of the limits, even if the mechanism has stiffened since.
- A spell is counted when the load next moves, by a command or by hand. It's forgotten if it's reported as a jam, if a move as short as its longest works, if the load creeps, or if a request finds an end stop.
- Until the load moves, a spell's first move is sent once more, and later ones get longer, which is how a jam is found. That goes on into the next request or plan, whose first move takes no detour unless its length is within those that the spell has tried.
- Until the load moves, asking again doesn't retry a length that a spell has ignored. After two lost commands of 49, a request for 3 steps is one move, but one for 49 takes a detour, once. Retrying would keep a jam from ever being reported when `max_corrections` is 0.
- Sticking that's only met in turning around isn't learned, since slack explains it. A mechanism that has stiffened beyond its run-up then costs several corrections on each one-sided request that has to overshoot. Giving the smallest move is the cure.
- While one spell stands, a correction doesn't trust a length that its own request saw do nothing, unless a move that short has worked since the spell.
- Movement against the command, or without one, is taken for a turn by hand: the place within the slack is forgotten, and the estimates are kept. That includes movement that only adds up to more than the noise over several readings.
- A mechanism that starts outside the limits is only moved back toward them.
- A plan is refused only for what's so now. A problem that it only foresees ends it early.
- A plan lists none of a move's pieces if the whole move might not fit. It lists only some of a move that it foresees being given up.
- A plan that was sent without readings is reported by `resync`, which forgets the place within the slack.
- Nothing is known of that place after a cold start, a turn by hand or a jam either, nor after a restore that doesn't keep it. A one-sided plan stops supposing once a command has been recorded, unless that was known to stick.
- A travel that's mostly slack, sticking and noise needn't always land.
- Once a move has been handed out, no other is until `record` or `resync` is called.
- Forgetting a part also drops what any request that's under way has met of it, so its corrections don't go by that. The request keeps its count of corrections, and its evidence of an end stop.
- Forgetting drops any figure that I gave for that part before.
- A smallest move that I gave is dropped whole once a shorter move works, clear of the limits. Until then it outlasts any sticking that's learned and unlearned above it. So if it's too long, a target that's nearer than that to the limit that I approach from may never land.
- A restore is judged unsuited by what `slack_at` and `threshold()` would then report, and by any length that two spells agree on, though the second hasn't ended. One odd reversal, one spell, or a saved region that no new one draws on doesn't make it so.
- My word that the drive is untouched keeps slack that `slack_ahead` gave as taken up at the save. A place partway across the slack isn't kept.
- A line that names another version of the format is refused as damaged.
- A request is only for the compensator that began it, and not for one that's restored from that.
