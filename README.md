# Sailing Seasons Chart

List the passages of a long voyage, and this command finds the departures with the best total
weather score that keep you out of forbidden seasons and within your stays in port. It draws a row
of shaded months for each passage as an SVG picture, threads the itinerary down the rows, and shows
how late each departure can slip.

    stet build -o tmp/sailing-seasons
    tmp/sailing-seasons examples/round-the-world.txt -o tmp/chart.svg

Open the chart in a browser. With no file it reads standard input, and with no `-o` it prints the
SVG. It exits with 1 if there's no itinerary, and the chart then names the first passage that can't
be reached. It exits with 2 for a mistake in the input, and with 3 if the chart can't be written.

## The voyage file

    title Across the Atlantic
    start 2027-05-03  # the first stay begins on this day

    passage Falmouth to Las Palmas
      stay   0 to 20 weeks
      sail   14 days
      scores 1 1 2 4 7 9 9 8 6 3 1 1
      avoid  Oct 15 to Mar: Biscay gales

    passage Las Palmas to St Lucia
      stay   4 to 24 weeks
      sail   21 days
      scores 9 8 8 7 5 3 2 1 1 3 6 8
      avoid  Jun to Nov: hurricanes

- `stay` is the time in port **before** the passage, in whole weeks from the day you arrived.
  `stay 3 weeks` means exactly three.
- `scores` run from January to December, and from 0 (worst) to 10 (best). Each day of sailing earns
  its month's score, and a row shows its average.
- `avoid` is a forbidden season, with both of its ends. A month with no day counts whole, and the
  name is optional. A passage can have any number of them, each on its own line. No day from
  departure to arrival falls in one. A name that looks like a second season is refused, so put a
  remark about other months after a `#`. A lone month in a season's name isn't avoided:
  `avoid Jan to Feb: gales, Jul: fog` leaves July open.

## Reading the chart

The dark line is the itinerary. The amber area is the **slip**: how many weeks late you can leave
and still sail every later passage in the same season, cutting later stays to their minimums if you
must. The words beside the row say what ends it. The dotted line is the **last departure** that
beats this passage's own forbidden season, whatever that does to your stays and the later passages.

## What's proved, and what's tested

Proved, for any voyage as it was read, whenever the planner returns an answer:
- No day of a passage is in a forbidden season, even one that wraps around the new year.
- Every stay is a whole number of weeks, from its minimum to its maximum.
- The total score is right, and no itinerary that keeps those rules scores more. None that scores as
  much leaves any port sooner.
- If an itinerary exists, one is found. If not, the planner stops at the first passage that no
  itinerary can sail.
- If the earlier passages left as planned, and you leave late by any whole number of weeks up to the
  slip, you can still sail that passage and every later one in its planned season, within all your
  stays. After a longer delay you can't, however you choose the later stays.
- The limit that's blamed for a slip is the right one: the first passage that would miss its season
  after one more week, or else the stay.
- The last departure is the last day to leave before the passage would meet its next forbidden season.

The proofs begin after the file has been read, and stop at the days and weeks that are handed to the
chart. These are only tested:
- **The chart and its words.** Tests chart generated voyages of up to twelve passages, and read each
  SVG back by its own month and year headings. The shades, scores, hatching, itinerary, amber areas,
  dotted lines, and the words about the voyage are compared with a separate, slow model.
- **The days on which a passage that can't be reached was ready,** against that model.
- **Reading the file.** Generated voyages read back as they were written, and a sample's words are
  spoiled one at a time, and its lines repeated and misplaced, to see that each mistake is reported.
  A loosely written season that runs on from a name has to be reported, or else avoided.
- **The command:** that it charts the planner's answer for the file that it's given, its exit codes,
  that it doesn't save over the voyage, and that it doesn't crash.

No test renders the chart. The room for a passage's name is compared with widths that were measured
in one font, for Latin, Greek and Cyrillic place names. Nothing checks that the other text fits.
