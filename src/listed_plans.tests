// Worked examples: voyages that are given to the real command, and the exact lists that it prints.
import server/scenarios { CommandResult, run_command }
import ./main { refusal, with_tool }

const atlantic: List<Text> = [
  """
    passage Falmouth to Las Palmas
      stay 0 to 20 weeks
      sail 14 days
      scores 1 1 2 4 7 9 9 8 6 3 1 1
      avoid Oct 15 to Mar: Biscay gales
    """,
  """
    passage Las Palmas to St Lucia
      stay 4 to 24 weeks
      sail 21 days
      scores 9 8 8 7 5 3 2 1 1 3 6 8
      avoid Jun to Nov: hurricanes
    """,
  """
    passage St Lucia to Panama
      stay 4 to 20 weeks
      sail 9 days
      scores 4 4 6 8 8 5 4 3 2 3 6 5
      avoid Jun to Nov: hurricanes
    """,
]

// Returns the first passages across the Atlantic, with these lines added to each.
fn crossing(dates: [Str]) -> Text {
  var input = "start 2027-05-03\n"
  for index, lines in dates {
    input += "{atlantic[index]}\n"
    for line in lines.lines() { input += "  {line}\n" }
  }

  input
}

fn expect_list(input: Str, expected: CommandResult) {
  with_tool(() => { expect run_command("--list", input: input) == expected })
}

fn stuck_in_las_palmas(stdout: Str) -> CommandResult {
  CommandResult {
    ..refusal(1, "no itinerary: passage 2, Las Palmas to St Lucia, can't be reached"),
    stdout,
  }
}

const readme_example: [u8] = embed "../examples/atlantic.txt"

test "the example in README.md is listed as it's shown there" with scenarios {
  stdout = """
    1. Falmouth to Las Palmas: stay 5 weeks, leave 2027-06-07, arrive 2027-06-21, slip 15 weeks (stay limit)
    2. Las Palmas to St Lucia: stay 24 weeks, leave 2027-12-06, arrive 2027-12-27, slip 0 weeks (passage 2: arrive by 2027-12-27)
    Total score 294 (315 without the dates)

    """
  expect_list(readme_example.utf8_lossy(), CommandResult { stdout })
}

test "a voyage without dates is listed" with scenarios {
  stdout = """
    1. Falmouth to Las Palmas: stay 9 weeks, leave 2027-07-05, arrive 2027-07-19, slip 11 weeks (stay limit)
    2. Las Palmas to St Lucia: stay 24 weeks, leave 2028-01-03, arrive 2028-01-24, slip 0 weeks (stay limit)
    3. St Lucia to Panama: stay 10 weeks, leave 2028-04-03, arrive 2028-04-12, slip 7 weeks (passage 3: season)
    Total score 387

    """
  expect_list(crossing(["", "", ""]), CommandResult { stdout })
}

test "the family's flights move the plan, and cost some of its score" with scenarios {
  stdout = """
    1. Falmouth to Las Palmas: stay 5 weeks, leave 2027-06-07, arrive 2027-06-21, slip 15 weeks (stay limit)
    2. Las Palmas to St Lucia: stay 24 weeks, leave 2027-12-06, arrive 2027-12-27, slip 0 weeks (passage 2: arrive by 2027-12-27)
    3. St Lucia to Panama: stay 19 weeks, leave 2028-05-08, arrive 2028-05-17, slip 1 week (stay limit)
    Total score 366 (387 without the dates)

    """
  expect_list(
    crossing([
      "",
      "arrive by 2027-12-27: family flies in",
      "leave from 2028-05-02: family flies home",
    ]),
    CommandResult { stdout },
  )
}

test "a season that ends on February 28 leaves the leap day open" with scenarios {
  input = """
    start 2028-02-01
    passage A to B
      stay 0 to 5 weeks
      sail 1 day
      scores 5 5 5 5 5 5 5 5 5 5 5 5
      avoid Dec to Feb 28: gales, worst Dec to Jan
    """
  stdout = """
    1. A to B: stay 4 weeks, leave 2028-02-29, arrive 2028-03-01, slip 1 week (stay limit)
    Total score 5

    """
  expect_list(input, CommandResult { stdout })
}

test "a file with a byte-order mark, CR LF and a # in a name is listed" with scenarios {
  input = """
    title Spring  # draft
    start 2027-01-04
    passage Leg #2
      stay 0 to 8 weeks
      sail 10 days
      scores 9 4 4 4 4 4 4 4 4 4 4 4
      arrive from 2027-02-01: berth booked

    """
  stdout = """
    1. Leg #2: stay 3 weeks, leave 2027-01-25, arrive 2027-02-04, slip 5 weeks (stay limit)
    Total score 75 (90 without the dates)

    """
  expect_list("\u{feff}" + input.replace("\n", "\r\n"), CommandResult { stdout })
}

// Odd days

test "a season leaves odd days" with scenarios {
  stdout = """
    1. Falmouth to Las Palmas: stay 5 weeks, leave 2027-06-07, arrive 2027-06-21, slip 16 weeks 3 days (passage 1: season)
    Total score 126

    """
  input = crossing([""]).replace("0 to 20", "0 to 30")
  expect_list(input, CommandResult { stdout })
}

test "the family's flights leave one day to wait for weather" with scenarios {
  stdout = """
    1. Falmouth to Las Palmas: stay 5 weeks, leave 2027-06-07, arrive 2027-06-21, slip 15 weeks (stay limit)
    2. Las Palmas to St Lucia: stay 25 weeks, leave 2027-12-13, arrive 2028-01-03, slip 0 weeks 1 day (passage 2: arrive by 2028-01-04)
    Total score 296 (315 without the dates)

    """
  input = crossing(["", "arrive by 2028-01-04: family flies in"]).replace("4 to 24", "4 to 30")
  expect_list(input, CommandResult { stdout })
}

test "six days aren't a week" with scenarios {
  stdout = """
    1. Falmouth to Las Palmas: stay 5 weeks, leave 2027-06-07, arrive 2027-06-21, slip 15 weeks (stay limit)
    2. Las Palmas to St Lucia: stay 28 weeks, leave 2028-01-03, arrive 2028-01-24, slip 0 weeks 6 days (passage 2: leave by 2028-01-09)
    Total score 315 (315 without the dates)

    """
  input = crossing(["", "leave by 2028-01-09: visas run out"]).replace("4 to 24", "4 to 30")
  expect_list(input, CommandResult { stdout })
}

test "seven days are a week, with no odd days" with scenarios {
  stdout = """
    1. Falmouth to Las Palmas: stay 5 weeks, leave 2027-06-07, arrive 2027-06-21, slip 15 weeks (stay limit)
    2. Las Palmas to St Lucia: stay 28 weeks, leave 2028-01-03, arrive 2028-01-24, slip 1 week (passage 2: leave by 2028-01-10)
    Total score 315 (315 without the dates)

    """
  input = crossing(["", "leave by 2028-01-10: visas run out"]).replace("4 to 24", "4 to 30")
  expect_list(input, CommandResult { stdout })
}

test "the canal booking gives an earlier passage its odd day" with scenarios {
  stdout = """
    1. Falmouth to Las Palmas: stay 19 weeks, leave 2027-09-13, arrive 2027-09-27, slip 1 week (stay limit)
    2. Las Palmas to St Lucia: stay 14 weeks, leave 2028-01-03, arrive 2028-01-24, slip 1 week 1 day (passage 3: arrive by 2028-03-09)
    3. St Lucia to Panama: stay 5 weeks, leave 2028-02-28, arrive 2028-03-08, slip 0 weeks 1 day (passage 3: arrive by 2028-03-09)
    Total score 323 (387 without the dates)

    """
  input = crossing(["leave from 2027-09-13: house sale", "", "arrive by 2028-03-09: canal booking"])
  expect_list(input, CommandResult { stdout })
}

test "a later season gives an earlier passage its odd days" with scenarios {
  stdout = """
    1. Falmouth to Las Palmas: stay 5 weeks, leave 2027-06-07, arrive 2027-06-21, slip 5 weeks (stay limit)
    2. Las Palmas to St Lucia: stay 28 weeks, leave 2028-01-03, arrive 2028-01-24, slip 8 weeks 4 days (passage 3: season)
    3. St Lucia to Panama: stay 10 weeks, leave 2028-04-03, arrive 2028-04-15, slip 6 weeks 4 days (passage 3: season)
    Total score 411

    """
  input = crossing(["", "", ""])
    .replace("0 to 20", "0 to 10")
    .replace("4 to 24", "20 to 50")
    .replace("4 to 20", "8 to 20")
    .replace("9 days", "12 days")
  expect_list(input, CommandResult { stdout })
}

// The limit that ends a slip

test "with no season or date in the way, a slip ends with the stay" with scenarios {
  stdout = """
    1. Falmouth to Las Palmas: stay 5 weeks, leave 2027-06-07, arrive 2027-06-21, slip 25 weeks (stay limit)
    Total score 126

    """
  input = crossing([""]).replace("0 to 20", "0 to 30").replace("avoid", "# avoid")
  expect_list(input, CommandResult { stdout })
}

test "the canal booking ends an earlier passage's slip" with scenarios {
  stdout = """
    1. Falmouth to Las Palmas: stay 19 weeks, leave 2027-09-13, arrive 2027-09-27, slip 1 week (stay limit)
    2. Las Palmas to St Lucia: stay 14 weeks, leave 2028-01-03, arrive 2028-01-24, slip 0 weeks (passage 3: arrive by 2028-03-01)
    3. St Lucia to Panama: stay 4 weeks, leave 2028-02-21, arrive 2028-03-01, slip 0 weeks (passage 3: arrive by 2028-03-01)
    Total score 309 (387 without the dates)

    """
  expect_list(
    crossing([
      "leave from 2027-09-13: house sale",
      "",
      "arrive by 2028-03-01: canal booking\nleave by 2028-02-27",
    ]),
    CommandResult { stdout },
  )
}

test "a slip names the visa that ends it, and not the season that closes later" with scenarios {
  stdout = """
    1. Falmouth to Las Palmas: stay 5 weeks, leave 2027-06-07, arrive 2027-06-21, slip 0 weeks 1 day (passage 1: leave by 2027-06-08)
    Total score 126 (126 without the dates)

    """
  input = crossing(["leave by 2027-06-08: visa\navoid Jun 28 to Nov"])
  expect_list(input, CommandResult { stdout })
  with_tool(() => {
    expect run_command("", input: input).stdout
      .contains(">Can slip 1 day, to 8 Jun 2027 (leave by 8 Jun 2027)<")
  })
}

test "a slip names the stay that ends it, and not the season that closes later" with scenarios {
  stdout = """
    1. Falmouth to Las Palmas: stay 5 weeks, leave 2027-06-07, arrive 2027-06-21, slip 0 weeks (stay limit)
    Total score 126

    """
  expect_list(crossing(["avoid Jun 27 to Nov"]).replace("0 to 20", "5"), CommandResult { stdout })
}

test "a slip names the flight that ends it, among limits with numbers in their names"
    with scenarios {
  more = """
      avoid Jul 12 to Nov: force 8 gales  # worst Jul 20 to 30: ask locally
      leave from 2027-05-10: Anna's 60th
    passage Leg 2: B to C, 300 miles
      stay 2 to 3 weeks
      sail 3 days
      scores 5 5 5 5 5 5 5 5 5 5 5 5
      arrive by 2027-07-28: 90-day visa
      leave by 2027-07-23: flight BA2157
      arrive by 2027-07-26: haul-out
    """
  stdout = """
    1. Falmouth to Las Palmas: stay 5 weeks, leave 2027-06-07, arrive 2027-06-21, slip 2 weeks 4 days (passage 2: leave by 2027-07-23)
    2. Leg 2: B to C, 300 miles: stay 2 weeks, leave 2027-07-05, arrive 2027-07-08, slip 1 week (stay limit)
    Total score 141 (141 without the dates)

    """
  expect_list(crossing([""]) + more, CommandResult { stdout })
}

// No itinerary

test "the hurricane season makes us a week late for Christmas" with scenarios {
  stdout = """
    1. Falmouth to Las Palmas: stay 5 weeks, leave 2027-06-07, arrive 2027-06-21
    No itinerary: passage 2 misses its dates by 7 days at best, leaving 2027-12-06

    """
  expect_list(crossing(["", "arrive by 2027-12-20: Christmas"]), stuck_in_las_palmas(stdout))
}

test "two dates can fall between two weekly departures" with scenarios {
  stdout = """
    1. Falmouth to Las Palmas: stay 5 weeks, leave 2027-06-07, arrive 2027-06-21
    No itinerary: passage 2 misses its dates by 2 days at best, leaving 2027-12-06

    """
  expect_list(
    crossing(["", "leave from 2027-12-08\nleave by 2027-12-11"]),
    stuck_in_las_palmas(stdout),
  )
}

test "an earlier date can leave a passage only its forbidden season" with scenarios {
  stdout = """
    1. Falmouth to Las Palmas: stay 0 weeks, leave 2027-05-03, arrive 2027-05-17
    No itinerary: passage 2 always meets a forbidden season

    """
  expect_list(
    crossing(["arrive by 2027-05-31", "arrive by 2028-01-31"]),
    stuck_in_las_palmas(stdout),
  )
}

test "if the first passage can't be reached, the list says only that" with scenarios {
  input = """
    start 2027-06-01
    passage A to B
      stay 0 to 4 weeks
      sail 5 days
      scores 5 5 5 5 5 5 5 5 5 5 5 5
      avoid Jun to Nov: hurricanes
    passage B to C
      stay 1 week
      sail 1 day
      scores 5 5 5 5 5 5 5 5 5 5 5 5
    """
  expect_list(input, CommandResult {
    ..refusal(1, "no itinerary: passage 1, A to B, can't be reached"),
    stdout: "No itinerary: passage 1 always meets a forbidden season\n",
  })
}
