# Sailing Seasons Chart

This command helps you plan a long voyage around the weather. You list your passages, and it finds
the departures with the best total weather score that keep you out of forbidden seasons, within your
stays in port and to the dates that you've promised. It draws a row of shaded months for each
passage as an SVG picture, threads the itinerary down the rows, and shows how late each departure
can slip.

## Planning a voyage

A voyage is a text file. This one is examples/atlantic.txt:

    title Across the Atlantic
    start 2027-05-03  # the first stay begins on this day

    passage Falmouth to Las Palmas
      stay   0 to 20 weeks
      sail   14 days
      scores 1 1 2 4 7 9 9 8 6 3 1 1
      avoid  Oct 15 to Mar: Biscay gales

    passage Las Palmas to St Lucia
      stay   4 to 24 weeks
      sail   21 days
      scores 9 8 8 7 5 3 2 1 1 3 6 8
      avoid  Jun to Nov: hurricanes
      arrive by 2027-12-27: family flies in

From the top of the project, build the program and ask it to list the plan:

    stet build -o tmp/sailing-seasons
    tmp/sailing-seasons examples/atlantic.txt --list

The second command prints this:

    1. Falmouth to Las Palmas: stay 5 weeks, leave 2027-06-07, arrive 2027-06-21, slip 15 weeks (stay limit)
    2. Las Palmas to St Lucia: stay 24 weeks, leave 2027-12-06, arrive 2027-12-27, slip 0 weeks (passage 2: arrive by 2027-12-27)
    Total score 294 (315 without the dates)

So the boat waits five weeks in Falmouth for June's weather, and could leave up to 15 weeks later
than that. It has no time to spare in Las Palmas, because the family flies in on the day that it
arrives. To draw the same plan as a chart, run this, and open tmp/chart.svg in a browser:

    tmp/sailing-seasons examples/atlantic.txt -o tmp/chart.svg

There's a voyage of several years in examples/round-the-world.txt.

## Writing a voyage file

- `stay` is the time in port **before** the passage, in whole weeks from the day you arrived.
  `stay 3 weeks` means exactly three.
- `scores` run from January to December, and from 0 (worst) to 10 (best). Each day of sailing earns
  its month's score, and a row shows its average.
- `avoid` is a forbidden season, with both of its ends. A month with no day counts whole. No day
  from departure to arrival falls in a forbidden season.
- `leave from`, `leave by`, `arrive from` and `arrive by` are dates that you've promised. `from`
  means on or after that day, and `by` on or before it. No date bends a season or a stay, so dates
  that can't be met mean no itinerary.
- A passage can have any number of seasons and dates, each on its own line. Each may have a name
  after a colon, within the [limits on names](#limits-on-names).

## Reading the chart

The dark line is the itinerary. The amber area is the **slip**: how late you can leave and still
sail every later passage in the same season and meet every date, cutting later stays by the day to
their minimums if you must. The words beside the row give its whole weeks, its **odd days** and the
last day that you may leave, in red if it's less than a week:

    Can slip 2 weeks 5 days, to 26 Nov 2029 (season closes)

On a chart of several years, a slip of one to three days is too narrow to see, and only its words
give it.

The limit in brackets is the one that one more day would break. If that day would break several,
it's the first of them: the passages in turn, each with its season and then its dates as in the
file, and the stay last.

The dotted line is the **last departure** that beats this passage's own forbidden season, whatever
that does to your stays, your dates and the later passages. It has a ring on its day, and stops at
the edge of the months if it would arrive beyond them.

Each date is listed beside its passage, and marked by a purple bar with an arrow toward the days
that it allows. A date to leave is above its row, and a date to arrive is below it. If a passage
can't meet its dates, a ring picks out the safe departure that comes nearest.

## Reading the list

Each line gives a passage's stay in port, its days of departure and arrival, and its slip with the
limit that ends it. A slip's odd days follow its weeks, as in `slip 2 weeks 5 days` or
`slip 0 weeks 1 day`. If you gave any dates, the last line also gives the best total without them.

With no itinerary, the list has the best one as far as it goes, without slips, and ends with a line
like one of these:

    No itinerary: passage 2 always meets a forbidden season
    No itinerary: passage 2 misses its dates by 7 days at best, leaving 2027-12-06

## Input, output and exit codes

With no file the command reads standard input, and with no `-o` it prints the chart or the list. It
exits with 1 if there's no itinerary, and then names the first passage that can't be reached. It
exits with 2 for a mistake in the input, and with 3 if the output can't be written.

However the input arrives, `-o` refuses to replace an ordinary file that reads as a voyage with no
mistakes, and exits with 2. **A voyage that has a mistake isn't protected,** and is replaced like an
old chart or any other file. Nor can the command stop the shell's own `> FILE`.

## Limits on names

A season or a date that's written inside a name would never be planned for. So a season's name that
looks like a second season is refused, and so is a date's name that has a day and a month. Use
another line for another limit, and put a remark after a `#`.

**A season's or a date's name may have one number, of up to four digits, and no colon.** A number is
a run of the digits 0 to 9, so `90-day visa` and `flight BA2157` are fine, and `flight at 10:30` is
refused.

A limit that gets past these rules **isn't planned for**: `avoid Jan to Feb: gales, Jul fog` leaves
July open, and `leave from 2027-05-03: crew joins, leave by Christmas` sets no deadline.

## What's proved, and what's tested

These statements are proved for any voyage as it was read, whenever the planner returns an answer:
- No day of a passage is in a forbidden season, even one that wraps around the new year.
- Every stay in the itinerary is a whole number of weeks, from its minimum to its maximum.
- Every date is met.
- The total score is right, and no itinerary that keeps those rules scores more. None that scores as
  much leaves any port sooner.
- If an itinerary exists, one is found. If not, the planner stops at the first passage that no
  itinerary can sail.
- You can leave late by any number of days up to the slip, and still sail that passage and every
  later one in its planned season, within all your stays and meeting all your dates. One day later
  you can't, however you choose the later stays. This supposes that the earlier passages left as
  planned. After a delay of whole weeks, the later stays can be whole weeks too.
- The limit that's named for a slip is broken by one more day, even with the later stays cut as
  short as they may be. It's the first such limit, in the order given above.
- The total without the dates is the best for the same voyage with none, and is never less than the
  total with them.
- For a passage that can't be reached, "misses its dates" gives the safe departure whose worst miss
  is the fewest days, the earliest on a tie, and that number of days is right. "Always meets a
  forbidden season" is said only if no departure is safe. Both are proved for the days on which you
  were found to be ready to leave. Finding those days is only tested.
- The last departure is the last day to leave before the passage would meet its next forbidden
  season.

The proofs begin after the file has been read, and stop at the days and weeks that are handed to the
chart or the list. The rest is only tested:
- **The chart and its words** are read back from the SVG, by its own month and year headings, for
  generated voyages of up to twelve passages. The shades, scores, hatching, itinerary, amber areas,
  dotted lines, dates' marks, and the words about the voyage are compared with a separate, slow
  model. Two charts without dates are pinned by their checksums. Each score has to be painted after
  every line that crosses its row, with a pale edge of its own.
- **The list** of a generated voyage has to match one that's copied off the chart, and each slip has
  to be as many days as its amber area is wide.
- **The days on which you were ready** for a passage that can't be reached are compared with the
  same model.
- **Reading the file** is tested on generated voyages, which have to read back as they were written.
  A sample's words are spoiled one at a time, and its lines repeated and misplaced, to see that each
  mistake is reported. A loosely written season that runs on from a name has to be reported, or else
  avoided. A date in a name is tried in a fixed set of spellings, and the rule for numbers and
  colons is tried on generated names.
- **The command** is run to see that it charts or lists the planner's answer for the file that it's
  given, exits with the right code and doesn't crash, and that `-o` doesn't save over a voyage,
  however the input arrives.

No test renders the chart. The room for a passage's name is compared with widths that were measured
in one font, for Latin, Greek and Cyrillic place names. So is the room for a date's name in the
widest Latin letter. Lines of words and dates' marks are checked to be apart from top to bottom.
Nothing checks that the other text fits.
