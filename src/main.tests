// These tests run the real main on a simulated machine.
import file_details
import random
import tasks
import server/scenarios {
  CommandResult, main_host, read_file, read_file_bytes, run_command, start_command, write_file,
}
import ./helpers { file_text }
import ./model { long_voyage, random_voyage }

const sample = """
  title Out and back  # and home for supper
  start 2027-01-04
  passage Out
    stay 0 to 20 weeks
    sail 10 days
    scores 1 1 9 1 1 1 1 1 1 1 1 1
  passage Back
    stay 2 to 4 weeks
    sail 5 days
    scores 5 5 5 5 5 5 5 5 5 5 5 5
    avoid Nov 15 to Feb: gales
    arrive by 2027-06-30: supper
  """

fn with_tool(scene: fn()) {
  scenarios.run(main, autostart: false, files: [("plan", sample)], scene)
}

fn refusal(exit_code: u8, message: Str) -> CommandResult {
  CommandResult { exit_code, stderr: "sailing-seasons: {message}\n" }
}

test "the chart is the same whether it's printed or saved" with scenarios {
  with_tool(() => {
    printed = run_command("plan")
    expect printed.exit_code == 0 and printed.stdout.contains("<title>Out and back</title>")
    expect run_command("", input: sample) == printed
    expect run_command("plan -o chart.svg") == CommandResult {}
    expect read_file("chart.svg") == printed.stdout
  })
}

test "the command charts or lists the best itinerary of the voyage that it's given" (seed: u64)
    with scenarios {
  var rng = random.new(seed)
  most_dates = each(0, 4)
  drawn = if rng.below(4) == 0 {
    long_voyage(edit rng, most_dates).0
  } else {
    random_voyage(edit rng, most_dates)
  }

  best = Plan.best(drawn)
  stuck_at = best.departures.size + 1
  ending = if stuck_at <= drawn.passages.size {
    refusal(1, "no itinerary: passage {stuck_at}, Leg {stuck_at}, can't be reached")
  } else {
    CommandResult {}
  }

  with_tool(() => {
    expect run_command("", input: file_text(drawn))
      == CommandResult { ..ending, stdout: page.svg(drawn, best) }
    expect run_command("--list", input: file_text(drawn))
      == CommandResult { ..ending, stdout: listing.text(drawn, best) }
  })
}

test "with no itinerary, there's still a chart" with scenarios {
  with_tool(() => {
    expect run_command("-o chart.svg", input: sample.replace("Nov 15 to Feb", "Nov to Sep"))
      == refusal(1, "no itinerary: passage 2, Back, can't be reached")
    expect read_file("chart.svg") is not none
  })
}

test "a mistake leaves the last chart and the voyage alone" with scenarios {
  with_tool(() => {
    write_file("chart.svg", "old")
    expect run_command("-o chart.svg", input: sample.replace("5 days", "5"))
      == refusal(2, "line 9: `sail` needs at least one whole day, such as 10 days")
    expect run_command("-o chart.svg", input: "") == refusal(2, "there's no `start` line")
    expect run_command("plan --oot chart.svg").exit_code == 2
    expect run_command("plan -o ./plan") == refusal(2, "the chart would overwrite the voyage")
    expect read_file("chart.svg") == "old" and read_file("plan") == sample
  })
}

test "a file that can't be read or written is reported" with scenarios {
  with_tool(() => {
    write_file("binary", [u8(0xff)])
    expect run_command("binary") == refusal(2, "the voyage isn't UTF-8 text")
    expect run_command("x") == refusal(2, "\"x\": no such file or folder")
    expect run_command("plan -o x/y.svg")
      == refusal(3, "couldn't write the chart: \"x/y.svg\": no such file or folder")
  })
}

// Changes one byte of a valid input, or truncates the input there.
test "damaged input doesn't hang or crash the program" (position: u16, new_byte: u8?) {
  var input = copy sample.bytes
  index = Int(position) % input.size
  if new_byte is some(byte) { input[index] = byte } else { input.truncate(index) }
  _ = tasks.isolated(limits: tasks.Limits { cpu: :total(5s), memory: 1 << 28 }, () => {
    voyage = voyage_file.read(input.utf8_lossy()) catch _ { return 0 }
    best = Plan.best(voyage)
    page.svg(voyage, best).size + listing.text(voyage, best).size
  })
}

test "a reader that goes away ends the tool with 141" with scenarios {
  with_tool(() => {
    process = start_command("plan")
    process.close_output()
    expect process.wait_for_exit(1m) == 141
  })
}

test "the list is saved as the chart is" with scenarios {
  with_tool(() => {
    expect run_command("plan --list -o list") == CommandResult {}
    expect read_file("list") == run_command("plan --list").stdout
    expect run_command("plan --list -o plan") == refusal(2, "the list would overwrite the voyage")
    expect run_command("plan --list -o x/y")
      == refusal(3, "couldn't write the list: \"x/y\": no such file or folder")
    expect read_file("plan") == sample
  })
}

const atlantic: List<Text> = [
  """
    passage Falmouth to Las Palmas
      stay 0 to 20 weeks
      sail 14 days
      scores 1 1 2 4 7 9 9 8 6 3 1 1
      avoid Oct 15 to Mar: Biscay gales
    """,
  """
    passage Las Palmas to St Lucia
      stay 4 to 24 weeks
      sail 21 days
      scores 9 8 8 7 5 3 2 1 1 3 6 8
      avoid Jun to Nov: hurricanes
    """,
  """
    passage St Lucia to Panama
      stay 4 to 20 weeks
      sail 9 days
      scores 4 4 6 8 8 5 4 3 2 3 6 5
      avoid Jun to Nov: hurricanes
    """,
]

// Returns the first passages across the Atlantic, with these lines added to each.
fn crossing(dates: [Str]) -> Text {
  var input = "start 2027-05-03\n"
  for index, lines in dates {
    input += "{atlantic[index]}\n"
    for line in lines.lines() { input += "  {line}\n" }
  }

  input
}

fn expect_list_of(input: Str, expected: CommandResult) {
  with_tool(() => { expect run_command("--list", input: input) == expected })
}

fn expect_list(dates: [Str], expected: CommandResult) { expect_list_of(crossing(dates), expected) }

fn stuck_in_las_palmas(stdout: Str) -> CommandResult {
  CommandResult {
    ..refusal(1, "no itinerary: passage 2, Las Palmas to St Lucia, can't be reached"),
    stdout,
  }
}

test "a voyage without dates is listed" with scenarios {
  stdout = """
    1. Falmouth to Las Palmas: stay 9 weeks, leave 2027-07-05, arrive 2027-07-19, slip 11 weeks (stay limit)
    2. Las Palmas to St Lucia: stay 24 weeks, leave 2028-01-03, arrive 2028-01-24, slip 0 weeks (stay limit)
    3. St Lucia to Panama: stay 10 weeks, leave 2028-04-03, arrive 2028-04-12, slip 7 weeks (passage 3: season)
    Total score 387

    """
  expect_list(["", "", ""], CommandResult { stdout })
}

test "the family's flights move the plan, and cost some of its score" with scenarios {
  stdout = """
    1. Falmouth to Las Palmas: stay 5 weeks, leave 2027-06-07, arrive 2027-06-21, slip 15 weeks (stay limit)
    2. Las Palmas to St Lucia: stay 24 weeks, leave 2027-12-06, arrive 2027-12-27, slip 0 weeks (passage 2: arrive by 2027-12-27)
    3. St Lucia to Panama: stay 19 weeks, leave 2028-05-08, arrive 2028-05-17, slip 1 week (stay limit)
    Total score 366 (387 without the dates)

    """
  expect_list(
    ["", "arrive by 2027-12-27: family flies in", "leave from 2028-05-02: family flies home"],
    CommandResult { stdout },
  )
}

test "the canal booking ends an earlier passage's slip" with scenarios {
  stdout = """
    1. Falmouth to Las Palmas: stay 19 weeks, leave 2027-09-13, arrive 2027-09-27, slip 1 week (stay limit)
    2. Las Palmas to St Lucia: stay 14 weeks, leave 2028-01-03, arrive 2028-01-24, slip 0 weeks (passage 3: arrive by 2028-03-01)
    3. St Lucia to Panama: stay 4 weeks, leave 2028-02-21, arrive 2028-03-01, slip 0 weeks (passage 3: arrive by 2028-03-01)
    Total score 309 (387 without the dates)

    """
  expect_list(
    [
      "leave from 2027-09-13: house sale",
      "",
      "arrive by 2028-03-01: canal booking\nleave by 2028-02-27",
    ],
    CommandResult { stdout },
  )
}

test "the hurricane season makes us a week late for Christmas" with scenarios {
  stdout = """
    1. Falmouth to Las Palmas: stay 5 weeks, leave 2027-06-07, arrive 2027-06-21
    No itinerary: passage 2 misses its dates by 7 days at best, leaving 2027-12-06

    """
  expect_list(["", "arrive by 2027-12-20: Christmas"], stuck_in_las_palmas(stdout))
}

test "two dates can fall between two weekly departures" with scenarios {
  stdout = """
    1. Falmouth to Las Palmas: stay 5 weeks, leave 2027-06-07, arrive 2027-06-21
    No itinerary: passage 2 misses its dates by 2 days at best, leaving 2027-12-06

    """
  expect_list(["", "leave from 2027-12-08\nleave by 2027-12-11"], stuck_in_las_palmas(stdout))
}

test "an earlier date can leave a passage only its forbidden season" with scenarios {
  stdout = """
    1. Falmouth to Las Palmas: stay 0 weeks, leave 2027-05-03, arrive 2027-05-17
    No itinerary: passage 2 always meets a forbidden season

    """
  expect_list(["arrive by 2027-05-31", "arrive by 2028-01-31"], stuck_in_las_palmas(stdout))
}

test "a mistake in a date gives no list" with scenarios {
  expect_list(
    ["", "leave from 2027-12-06: crew joins, by 2027-12-20"],
    refusal(
      2,
      "line 12: `leave` has two dates, and each needs its own line (or put a # before a remark)",
    ),
  )
  expect_list(
    ["arrive by 2027-06-31", ""],
    refusal(
      2,
      "line 7: `arrive` needs `from` or `by` and a date, such as by 2027-10-10: family flies in",
    ),
  )
}

test "a season leaves odd days" with scenarios {
  stdout = """
    1. Falmouth to Las Palmas: stay 5 weeks, leave 2027-06-07, arrive 2027-06-21, slip 16 weeks 3 days (passage 1: season)
    Total score 126

    """
  input = crossing([""]).replace("0 to 20", "0 to 30")
  expect_list_of(input, CommandResult { stdout })
}

test "the family's flights leave one day to wait for weather" with scenarios {
  stdout = """
    1. Falmouth to Las Palmas: stay 5 weeks, leave 2027-06-07, arrive 2027-06-21, slip 15 weeks (stay limit)
    2. Las Palmas to St Lucia: stay 25 weeks, leave 2027-12-13, arrive 2028-01-03, slip 0 weeks 1 day (passage 2: arrive by 2028-01-04)
    Total score 296 (315 without the dates)

    """
  input = crossing(["", "arrive by 2028-01-04: family flies in"]).replace("4 to 24", "4 to 30")
  expect_list_of(input, CommandResult { stdout })
}

test "six days aren't a week" with scenarios {
  stdout = """
    1. Falmouth to Las Palmas: stay 5 weeks, leave 2027-06-07, arrive 2027-06-21, slip 15 weeks (stay limit)
    2. Las Palmas to St Lucia: stay 28 weeks, leave 2028-01-03, arrive 2028-01-24, slip 0 weeks 6 days (passage 2: leave by 2028-01-09)
    Total score 315 (315 without the dates)

    """
  input = crossing(["", "leave by 2028-01-09: visas run out"]).replace("4 to 24", "4 to 30")
  expect_list_of(input, CommandResult { stdout })
}

test "seven days are a week, with no odd days" with scenarios {
  stdout = """
    1. Falmouth to Las Palmas: stay 5 weeks, leave 2027-06-07, arrive 2027-06-21, slip 15 weeks (stay limit)
    2. Las Palmas to St Lucia: stay 28 weeks, leave 2028-01-03, arrive 2028-01-24, slip 1 week (passage 2: leave by 2028-01-10)
    Total score 315 (315 without the dates)

    """
  input = crossing(["", "leave by 2028-01-10: visas run out"]).replace("4 to 24", "4 to 30")
  expect_list_of(input, CommandResult { stdout })
}

test "the canal booking gives an earlier passage its odd day" with scenarios {
  stdout = """
    1. Falmouth to Las Palmas: stay 19 weeks, leave 2027-09-13, arrive 2027-09-27, slip 1 week (stay limit)
    2. Las Palmas to St Lucia: stay 14 weeks, leave 2028-01-03, arrive 2028-01-24, slip 1 week 1 day (passage 3: arrive by 2028-03-09)
    3. St Lucia to Panama: stay 5 weeks, leave 2028-02-28, arrive 2028-03-08, slip 0 weeks 1 day (passage 3: arrive by 2028-03-09)
    Total score 323 (387 without the dates)

    """
  input = crossing(["leave from 2027-09-13: house sale", "", "arrive by 2028-03-09: canal booking"])
  expect_list_of(input, CommandResult { stdout })
}

test "a later season gives an earlier passage its odd days" with scenarios {
  stdout = """
    1. Falmouth to Las Palmas: stay 5 weeks, leave 2027-06-07, arrive 2027-06-21, slip 5 weeks (stay limit)
    2. Las Palmas to St Lucia: stay 28 weeks, leave 2028-01-03, arrive 2028-01-24, slip 8 weeks 4 days (passage 3: season)
    3. St Lucia to Panama: stay 10 weeks, leave 2028-04-03, arrive 2028-04-15, slip 6 weeks 4 days (passage 3: season)
    Total score 411

    """
  input = crossing(["", "", ""])
    .replace("0 to 20", "0 to 10")
    .replace("4 to 24", "20 to 50")
    .replace("4 to 20", "8 to 20")
    .replace("9 days", "12 days")
  expect_list_of(input, CommandResult { stdout })
}

const a_to_b = """
  start 2027-05-03
  passage A to B
    stay 0 to 30 weeks
    sail 14 days
    scores 1 1 2 4 7 9 9 8 6 3 1 1

  """

test "a limit that runs on from a name is a mistake" with scenarios {
  own_line = "in its name, which needs its own line"
  one_each = "and each needs its own line (or put a # before a remark)"
  rule = "can have one number in its name, of up to four digits, and no colon"
  simple = "{rule}, so use another line for a limit, or a # for a remark"
  (name, last_line, message) = each<(Str, Str, Text)>(
    (
      "A to B arrive by 2027-06-01",
      "",
      "line 2: `passage` has a `leave` or `arrive` date {own_line}",
    ),
    ("A to B, avoid Jun to Nov", "", "line 2: `passage` has an `avoid` {own_line}"),
    (
      "A to B",
      "avoid Nov to Dec: gales, Jun to Aug",
      "line 6: `avoid` has two seasons, {one_each}",
    ),
    ("A to B", "avoid Nov to Dec: gales, Jun 1 to 30: fog", "line 6: `avoid` {simple}"),
    ("A to B", "leave by 2027-07-01: 4 July party", "line 6: `leave` has two dates, {one_each}"),
    ("A to B", "leave from 2027-05-03: crew joins, leave by 20.05.27", "line 6: `leave` {simple}"),
    (
      "A to B",
      "leave from 2027-05-03: crew joins, Jun to Aug: hurricanes",
      "line 6: `leave` {simple}",
    ),
  )
  expect_list_of(a_to_b.replace("A to B", name) + last_line, refusal(2, message))
}

test "a season that ends on February 28 leaves the leap day open" with scenarios {
  input = """
    start 2028-02-01
    passage A to B
      stay 0 to 5 weeks
      sail 1 day
      scores 5 5 5 5 5 5 5 5 5 5 5 5
      avoid Dec to Feb 28: gales, worst Dec to Jan
    """
  stdout = """
    1. A to B: stay 4 weeks, leave 2028-02-29, arrive 2028-03-01, slip 1 week (stay limit)
    Total score 5

    """
  expect_list_of(input, CommandResult { stdout })
}

test "a file with a byte-order mark, CR LF and a # in a name is listed" with scenarios {
  input = """
    title Spring  # draft
    start 2027-01-04
    passage Leg #2
      stay 0 to 8 weeks
      sail 10 days
      scores 9 4 4 4 4 4 4 4 4 4 4 4
      arrive from 2027-02-01: berth booked

    """
  stdout = """
    1. Leg #2: stay 3 weeks, leave 2027-01-25, arrive 2027-02-04, slip 5 weeks (stay limit)
    Total score 75 (90 without the dates)

    """
  expect_list_of("\u{feff}" + input.replace("\n", "\r\n"), CommandResult { stdout })
}

test "if the first passage can't be reached, the list says only that" with scenarios {
  input = """
    start 2027-06-01
    passage A to B
      stay 0 to 4 weeks
      sail 5 days
      scores 5 5 5 5 5 5 5 5 5 5 5 5
      avoid Jun to Nov: hurricanes
    passage B to C
      stay 1 week
      sail 1 day
      scores 5 5 5 5 5 5 5 5 5 5 5 5
    """
  expect_list_of(input, CommandResult {
    ..refusal(1, "no itinerary: passage 1, A to B, can't be reached"),
    stdout: "No itinerary: passage 1 always meets a forbidden season\n",
  })
}

test "a slip names the visa that ends it, and not the season that closes later" with scenarios {
  stdout = """
    1. A to B: stay 5 weeks, leave 2027-06-07, arrive 2027-06-21, slip 0 weeks 1 day (passage 1: leave by 2027-06-08)
    Total score 126 (126 without the dates)

    """
  input = a_to_b + "leave by 2027-06-08: visa\navoid Jun 28 to Nov"
  with_tool(() => {
    expect run_command("--list", input: input) == CommandResult { stdout }
    expect run_command("", input: input).stdout
      .contains(">Can slip 1 day, to 8 Jun 2027 (leave by 8 Jun 2027)<")
  })
}

test "a slip names the stay that ends it, and not the season that closes later" with scenarios {
  stdout = """
    1. A to B: stay 5 weeks, leave 2027-06-07, arrive 2027-06-21, slip 0 weeks (stay limit)
    Total score 126

    """
  expect_list_of(a_to_b.replace("0 to 30", "5") + "avoid Jun 27 to Nov", CommandResult { stdout })
}

test "a slip names the flight that ends it, among limits with numbers in their names"
    with scenarios {
  more = """
      avoid Jul 12 to Nov: force 8 gales  # worst Jul 20 to 30: ask locally
      leave from 2027-05-10: Anna's 60th
    passage Leg 2: B to C, 300 miles
      stay 2 to 3 weeks
      sail 3 days
      scores 5 5 5 5 5 5 5 5 5 5 5 5
      arrive by 2027-07-28: 90-day visa
      leave by 2027-07-23: flight BA2157
      arrive by 2027-07-26: haul-out
    """
  stdout = """
    1. A to B: stay 5 weeks, leave 2027-06-07, arrive 2027-06-21, slip 2 weeks 4 days (passage 2: leave by 2027-07-23)
    2. Leg 2: B to C, 300 miles: stay 2 weeks, leave 2027-07-05, arrive 2027-07-08, slip 1 week (stay limit)
    Total score 141 (141 without the dates)

    """
  expect_list_of(a_to_b + more, CommandResult { stdout })
}

test "a variation that's piped in isn't saved over the voyage" with scenarios {
  stdout = """
    1. A to B: stay 5 weeks, leave 2027-06-07, arrive 2027-06-21, slip 25 weeks (stay limit)
    Total score 126

    """
  with_tool(() => {
    write_file("plan.txt", a_to_b)
    expect run_command("--list -o plan.txt", input: a_to_b.replace("0 to 30", "0 to 3"))
      == refusal(2, "the list would overwrite a voyage")
    expect run_command("plan.txt --list") == CommandResult { stdout }
  })
}

test "a voyage that has a mistake is replaced like any other file" with scenarios {
  with_tool(() => {
    write_file("old.txt", a_to_b + "  sail soon\n")
    expect run_command("--list -o old.txt", input: a_to_b) == CommandResult {}
    expect read_file("old.txt") == run_command("--list", input: a_to_b).stdout
  })
}

// Draws what may be in the output's place already, and says if it's a voyage with no mistakes.
fn old_contents(edit rng: random.Rng) -> (List<u8>, Bool) {
  drawn = random_voyage(edit rng, most_dates: 2)
  best = Plan.best(drawn)
  filler = rng.below([3, 9000][rng.below(2)])
  lead: List<Text> = ["", "\u{feff}", "# {"é".repeat(filler)}\n", " \u{a0}\n".repeat(filler)]
  text = lead[rng.below(4)] + file_text(drawn).replace("\n", ["\n", "\r\n"][rng.below(2)])
  others: List<List<u8>> = [
    concat([page.svg(drawn, best)]),
    concat([listing.text(drawn, best)]),
    concat([text, "sail soon\n"]),
    concat([text, "# ", [u8(0xff)]]),
    [],
  ]
  if rng.below(2) == 0 { (concat([text]), true) } else { (others[rng.below(others.size)], false) }
}

test "however the input arrives, the output replaces anything but a voyage" (seed: u64)
    with scenarios {
  var rng = random.new(seed)
  (before, is_voyage) = old_contents(edit rng)
  (flag, noun) = each(("", "chart"), ("--list", "list"))
  (file, input) =
    each(("plan", ""), ("", sample), ("", sample.replace("Nov 15 to Feb", "Nov to Sep")))
  with_tool(() => {
    write_file("old", before)
    printed = run_command("{file} {flag}", input: input)
    saved = run_command("{file} {flag} -o old", input: input)
    if is_voyage {
      expect saved == refusal(2, "the {noun} would overwrite a voyage")
      expect read_file_bytes("old") == before
    } else {
      expect saved == CommandResult { ..printed, stdout: "" }
      expect read_file("old") == printed.stdout
    }
  })
}

test "a file that can't be read may be a voyage, so it isn't replaced" with scenarios {
  with_tool(() => {
    write_file("old", sample)
    main_host().edit_disk(disk => {
      with Fs, Disk, FileInfo, FileControl = edit disk { file_details.chmod("old", 0o200) }
    })

    expect run_command("plan -o old")
      == refusal(3, "couldn't write the chart: \"old\": access is denied")
    expect read_file("old") == sample
  })
}
