# Notes

## Open questions about the spec
- **Is a command a distance or a position?** It's taken to be a signed number of steps, in the same unit as the readings. The travel limits are readings.
- **May compensation be counted on to vanish into the slack near a limit?** No, since the estimate may be wrong. A move has to fit inside the limits even if every one of its steps moves the mechanism. That costs extra moves near a limit.
- **What if the chosen side can't be approached from, as with the low limit from below?** The request is refused, since the spec says "always". A request can name another side for itself.

## Rules that must always hold
1. No move takes my mechanism past a travel limit, even an overshoot, and even if what was learned is wrong.
2. A move gets no compensation when the slack is already taken up in its direction.
3. Running into an end stop never changes what has been learned.
4. A request always ends, after no more corrections than I allowed.
5. If I'm told that it landed, it's within my tolerance, and it came from the side that I chose.
6. Once it has learned a steady mechanism, it lands without corrections.
