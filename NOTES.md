# Notes

## Open questions
- **May a player shift up at any time?** The spec doesn't say. If so, the best opening would be to
  shift straight to the top and guess. So a scale opens only once the pace is fast enough for it.
- **How many scales are there?** The spec doesn't say. There are ten, 0 to 9, and the pace goes on
  rising at the last one, so that every run ends.
- **How much may be hidden?** The spec says that the key is never random, which is taken to mean that
  the player never has to guess either. So one row of groups always stays in view.

## Rules that must always hold
1. The right key always follows from the replacement rule. It's never random, and the order never
   settles into a loop.
2. Every group covers exactly the tiles beneath it, without gaps or overlaps.
3. My shift takes effect only at a boundary that both scales share, and at the first such boundary.
   It never moves me.
4. The right key takes me over exactly one tile and never costs a life. A wrong key never moves me.
5. My distances at each scale add up to the distance that I really went.
6. Each shift up slows the tapping and hides more, but the screen always shows enough to work out
   the next key.
