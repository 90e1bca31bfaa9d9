# Notes

## Rules that must always hold
1. We're never at sea in a season that we refused, even one that wraps around the new year.
2. Every stay in an itinerary is a whole number of weeks, from its minimum to its maximum.
3. An itinerary meets every date that we gave. No date bends a season or a stay.
4. No other itinerary that keeps those three rules has a better total score.
5. We're only told that there's no itinerary if there is none, and we're then told the first passage
   that no itinerary can sail, meeting its dates and all earlier ones.
6. If we leave late by no more than the slip shown, with its odd days, we can still finish in the
   same seasons, within our stays and meeting every date. Later stays may be cut by the day, down to
   their minimums. One day more, and we can't: that day always breaks the limit that's named.
7. The chart shows the itinerary that was found, over the right months.
8. The list and the chart always tell the same plan, and give the same slips to the day.
9. A mistake in our file is reported, and never skipped or guessed at. A name that isn't refused is
   just a name, and no limit in it is planned for.
10. `-o` never replaces a voyage that has no mistakes, or the file that the input came from.

## Other rules
- A comment is a line that begins with `#`, or what follows a `#` that stands alone.
- A line ends with LF or CR LF. Any other line break inside one, such as a lone CR, is a mistake.
- `title` is optional.
- A voyage whose longest stays would take it past the year 9999 is refused.
- A season that ends on `Feb 28` leaves February 29 open. One that ends on `Feb` or `Feb 29` doesn't.
- A name is refused if it seems to hold a limit. Beyond README.md's rule for numbers and colons,
  that means just these:

  | What it holds | Refused in | For example |
  |-|-|-|
  | `leave` or `arrive`, then `from` or `by`, then a date in figures | any name, or a title | `Madeira arrive by 2027-12-20`, but not `gales, so leave by Oct 1` |
  | `avoid` and then two months | a passage's or a date's name | `Out, avoid Jun to Nov` |
  | two months, unless they differ and the season has all of the months from one to the other | a season's name | `Nov to Mar: gales, Jun to Aug`, but not `Nov to Mar: gales, worst Dec to Jan` |
  | a day and a month, even if there's no such day | a date's name | `December 20th` or `4 July party`, but not a month or a year alone |
- The day of arrival earns no score.
- The total without the dates is given even when they cost nothing.
- A slip ignores the score.
- On the chart, a slip of less than a week gives its days with no `0 weeks`.
- With no itinerary, the chart threads the best one as far as it goes, with no slips. It marks each
  day on which any itinerary would be ready for the passage that can't be reached. If those skip
  some weeks, the words say in how many weeks we'd be ready. The departure that comes nearest is
  chosen from all of those days, so the threaded itinerary needn't lead to it.
- The months run from the start to two months past the last thing that's planned, which includes a
  slip's odd days, and at least a year. Dates and last departures add no months, and one that's
  outside them is given in words alone.
- Nothing on the chart is cut off or overlaps, however many dates a passage has, except that lines
  pass behind the months' scores, and the itinerary covers a last departure or the end of a slip
  that's on the planned day or within a few pixels of it.
- If the file that `-o` names has something in it and can't be read, it may be a voyage. So it's
  left alone, and the command exits with 3.
