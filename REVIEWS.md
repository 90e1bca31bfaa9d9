# Reviews

## 2027-01-09, at 121b65f

One bug, in reading the file. None was found in the planner, the slips or the drawing.

The cases below each add lines to this voyage, and run it with `--list` and without:

    start 2027-05-03
    passage A to B
      stay 0 to 30 weeks
      sail 14 days
      scores 1 1 2 4 7 9 9 8 6 3 1 1

### Bug: a second date written as `20.05.27` or `20-05-27` is silently skipped

- **Input:** `leave from 2027-05-03: crew joins, leave by 20.05.27`
- **Right answer:** exit 2, with a mistake on line 6, as for `20/05/27` and `20.05.2027`. README.md
  says that a second date in the name is refused unless it's in other words, and this is a whole
  date in figures. NOTES.md says that a date's name can't hold another date, and rule 9 that a
  mistake is never skipped.
- **What it did:** exit 0 with no warning, and a plan that leaves 18 days after that date:
  `leave 2027-06-07, arrive 2027-06-21, slip 25 weeks (stay limit)`. The chart prints
  `Must leave from 3 May 2027: crew joins, leave by 20.05.27` beside it, as if that were kept.
  `20-05-27`, `20.5.27` and `20270520` do the same, and so does `20/5`, which has no year.

### For the owner to decide

These are known gaps, and each could hurt.

1. **A slip can name a limit that isn't the one that ends it** (the open question in NOTES.md). Its
   days are right, but a couple who trust the reason would try to move the wrong thing. It happened
   in 507 of the 4,868 slips below, on voyages that were made to be tight.
   - `leave by 2027-06-08: visa` and `avoid Jun 28 to Nov` give
     `Can slip 1 day, to 8 Jun 2027 (season closes)`, just above
     `Last departure this season: 13 Jun 2027`. It's the visa that ends the slip.
   - It needs no dates. Changing the stay to `stay 5 weeks`, with `avoid Jun 27 to Nov`, gives
     `Can’t slip a day (season closes)`, though the season leaves five days. It's the stay that
     ends the slip. The ticket's words would give those five days, past the stay's maximum.
2. **A season within one month is skipped if it runs on from a name.**
   `avoid Nov to Dec: gales, Jun 1 to 30: fog` exits 0 and sails from June 7 to 21. README.md warns
   of a lone month, but this has a range of days and a name of its own.
3. **A deadline in words is skipped, even with its day, month and year.**
   `avoid Nov to Dec: gales, leave by 20 May 2027` exits 0 and leaves on June 7. So does
   `leave from 2027-05-03: crew joins, leave by Christmas`, whose deadline is never looked at.
   README.md warns only of the second.
4. **`cat plan | sailing-seasons -o plan` replaces the voyage with its chart,** and exits 0.

### What was tried

- 3,000 random voyages against a separate day-by-day model, with ties, leap days, the year 2100,
  seasons that wrap and dates within days of each other. Every list and exit code matched, for
  1,216 itineraries and 1,784 voyages with none. So did each chart's departures, refused days, amber
  bars and the last day in each slip's words.
- About 100 odd files: dates and months in names, lines run together, comments, line ends, markup
  and control characters, huge numbers, the years 0 and 9999, and a voyage given twice. The example
  was also cut short at every byte. Nothing panicked.
- Saving over the voyage, through a link, to a full disk and to a missing folder, reading from a
  named pipe, and piping the program into itself.
- Three charts in Chromium, one with no itinerary and very long names. No text was cut off or ran
  into other text. There was no font for the Japanese and Tamil names, so their room is unchecked.
- Size: 30 passages with stays of up to ten years take 0.1 s, and 1,000 passages take 2 s. The
  slowest, a passage of 3,000 days after a stay of up to 200,000 weeks, takes 7 s.

## 2027-01-09, second review, at 12f78aa

Two small bugs, both in what the chart shows. Neither changes the plan, the list or the chart's
words. This review looked where the last didn't, and mostly at charts as a browser paints them. The
code hasn't changed since then, so that review's bug and gaps are still open.

### Bug 1: the itinerary's line hides a month's score, and can make a 10 read as 0

- **Input:**

      start 2027-06-01
      passage A to B
        stay 0 weeks
        sail 16 days
        scores 1 1 2 4 7 10 9 8 6 3 1 1

- **Right answer:** June's `10` can be read. NOTES.md says that nothing on the chart overlaps or is
  cut off, and this is the score of the month that we sail in.
- **What it did:** in Chromium, the line covers the `1` and leaves most of the `0`, so the best month
  seems to have the worst score. A single digit can vanish altogether, as the `9`s for July 2027 in
  row 1 and May 2030 in row 10 of examples/round-the-world.txt do. In 400 random charts, with 1,513
  passages sailed, the line covered the middle of 205 scores.

### Bug 2: a last departure inside the chart's months can have no dotted line

- **Input:** examples/round-the-world.txt, with its last line changed to
  `avoid Sep 15 to Oct: hurricanes`.
- **Right answer:** row 10 marks 28 July 2030, since the months run to the end of August 2030.
  README.md says that the dotted line is the last departure, and NOTES.md leaves it to the words
  alone only if it's outside the months.
- **What it did:** the words say `Last departure this season: 28 Jul 2030`, but the row has no dotted
  line and no ring. That season's hatching is off the page too, so the row looks open to its end.

### More for the owner to decide

1. **On a chart of several years, a slip of one to three days shows no amber.** The area is in the
   file and has the right width, but the itinerary's line covers it. So the picture looks like
   `Can’t slip a day`, and only the words tell them apart. To see it, add `leave by 2029-05-07` to
   passage 7 of the example. Four days show a sliver.
2. **More limits are skipped when they run on from a name,** as README.md warns in general. Added to
   the first review's voyage, each of these exits 0, stays 5 weeks and sails from June 7 to 21:
   - `leave from 2027-05-03: crew joins, Jun to Aug: hurricanes`, though a season is refused in a
     season's name.
   - `avoid Nov to Dec: gales, leave before 2027-05-20`, and the same with `leave on` or just `by`.
   - `avoid Nov to Dec: gales stay 2 to 3 weeks`.
   - `avoid Nov to Dec: gales, leave by 20.05.27`, and `leave by 2027 05 20` or `leave by 20, May 2027`
     in a date's name. These are worth trying when the first review's bug is mended.

### What was tried

- The ticket's promise that the rest is as before, on 1,500 random voyages, against a build of
  51fe2ab. Every list and exit code matched, but for the odd days. So did the charts of the 432
  voyages with no itinerary, byte for byte.
- For the other 1,068: moving the voyage 400 years on, pinning each departure with `leave from` and
  `leave by`, and striking out the dates to check the total without them. All agreed.
- Measuring every piece of text on 400 charts in Chromium, with capitals, arrows, and Greek, Cyrillic,
  Hebrew and Arabic names. None was cut off, or ran into other text or out of its room. With only the
  wider DejaVu fonts, three passages' names ran up to 11 pixels into the months, and one season's
  name was wider than its hatching.
- About 30 ways to name the input and output, among them `..` in a path, /dev/stdin, closed streams,
  a dangling link, a write that fails halfway and 16 runs that save to one file at once. None left
  half a chart. Only the shell could change the voyage: `>> plan` adds to it, and
  `<(cat plan) -o plan` replaces it, like the pipe that's already listed.
- 45 more odd lines, and names with characters that XML forbids. Nothing panicked, and the charts
  with those characters were well formed.
- Size: 30 passages with 200 seasons each take 2 s. With 1,000 dates each they take 0.2 s.
