# Notes

## Open questions about the spec
- **What is a stay "in whole weeks", when a passage isn't?** A stay here is an exact number of weeks
  from the day of arrival, so a boat that arrives on a Thursday leaves on a Thursday. Fixed calendar
  weeks would have meant rounding a stay, and a rounded stay can overrun a visa.
- **Which month's score does a passage get, if it spans two?** Each day of sailing earns its own
  month's score, so a long passage counts for more than a short one.
- **Is the day of arrival a day of the passage?** For forbidden seasons it is, which is the safer
  reading. It earns no score.
- **Whose season ends a slip?** A late departure can cost a later passage its season, or overrun
  the stay. So the chart gives both the slip that the whole voyage can absorb, and the last day to
  leave in this passage's own season.

## Rules that must always hold
1. We're never at sea in a season that we refused, even one that wraps around the new year.
2. Every stay is a whole number of weeks, from its minimum to its maximum.
3. No other itinerary that keeps those two rules has a better total score.
4. We're only told that there's no itinerary if there is none, and the chart then names the first
   passage that can't be reached.
5. If we leave late by no more than the slip shown, we can still finish in the same seasons and
   within our stays. One week more, and we can't.
6. The chart shows the itinerary that was found, over the right months.
7. A mistake in our file is reported, and never skipped or guessed at.
