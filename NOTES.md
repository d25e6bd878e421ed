# Notes

## Open questions
- **What if the news is due, and only items that aren't expendable are left to cut?** The spec
  wants both the news on time and those items whole. So the item on air is paused, and it and the
  others go on after the news. The owner may prefer to lose a short tail than to hear it later.
- **What if a player has more audio than the schedule says?** An item's length is taken to be all
  the airtime that it's given, so it ends there, whatever its kind. Otherwise a live relay would
  never end.
- **Where does a show go on after a crash?** It's joined where the clock says it would be by now.
  That repeats nothing and keeps the night on time, but what fell in the outage is never heard.

## Rules that must always hold
1. Listeners never get dead air. Every moment has a player's audio or filler.
2. Listeners never get static from a split sample.
3. The news starts on time.
4. Only expendable items are cut to make up time, and the log says why each was picked.
5. A player that doesn't recover is stopped, and so is everything that it started.
6. A finished show is never replayed, whether after a crash or a new schedule.
7. The log tells what really aired.
