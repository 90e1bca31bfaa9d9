# Notes

## Open questions about the spec
- **What is a stay "in whole weeks", when a passage isn't?** A stay here is an exact number of weeks
  from the day of arrival, so a boat that arrives on a Thursday leaves on a Thursday. Fixed calendar
  weeks would have meant rounding a stay, and a rounded stay can overrun a visa.
- **Which month's score does a passage get, if it spans two?** Each day of sailing earns its own
  month's score, so a long passage counts for more than a short one.
- **Is the day of arrival a day of the passage?** For forbidden seasons it is, which is the safer
  reading. It earns no score.
- **Whose season ends a slip?** A late departure can cost a later passage its season, or overrun
  the stay. So the chart gives both the slip that the whole voyage can absorb, and the last day to
  leave in this passage's own season.
- **May a name mention one month?** `avoid Jan to Feb: gales, Jul: fog` keeps `Jul: fog` as part of
  the name, and July isn't avoided. The same goes for `Jun to Nvo`, where only one month can be
  read. Refusing those would also turn away `Cape May gales` and `ice off Jan Mayen`.

## Rules that must always hold
1. We're never at sea in a season that we refused, even one that wraps around the new year.
2. Every stay is a whole number of weeks, from its minimum to its maximum.
3. No other itinerary that keeps those two rules has a better total score.
4. We're only told that there's no itinerary if there is none, and the chart then names the first
   passage that can't be reached.
5. If we leave late by no more than the slip shown, we can still finish in the same seasons and
   within our stays. One week more, and we can't.
6. The chart shows the itinerary that was found, over the right months.
7. A mistake in our file is reported, and never skipped or guessed at.

## Other rules
- Among itineraries with the same total, every departure is the earliest. A better total always
  wins, however small the gain and however long the wait that the stays allow.
- Each slip supposes that the earlier passages left as planned, and ignores the score. If a season
  and the stay end it in the same week, the chart names the season, and of several seasons, the
  earliest passage's.
- With no itinerary, the chart threads the best one as far as it goes, with no slips. It marks each
  day on which any itinerary would be ready for the passage that can't be reached. If those skip
  some weeks, the words say in how many weeks we'd be ready.
- A season that ends on `Feb 28` leaves February 29 open. One that ends on `Feb` or `Feb 29` doesn't.
- A season's name that mentions two months is refused as a second season, unless they differ and the
  season has all of the months from one to the other, as in `Nov to Mar: gales, worst Dec to Jan`.
  So is one with `to`, a month and a colon, and a passage's name with `avoid` and then two months.
- The months run from the start to two months past the last thing that's planned, and at least a
  year. A last departure beyond them is given in words alone.
- A comment is a line that begins with `#`, or what follows a `#` that stands alone.
- A line ends with LF or CR LF. Any other line break inside one, such as a lone CR, is a mistake.
- `title` is optional. A voyage whose longest stays would take it past the year 9999 is refused.
- The chart is never saved over the voyage's file, whether that's named or is given by `< FILE`.
  The file behind a pipe can't be known, so `cat plan | sailing-seasons -o plan` does replace it.
