// These tests run the real main on a simulated machine. Worked examples of what it lists are in
// listed_plans.tests.
import file_details
import random
import tasks
import server/scenarios {
  CommandResult, main_host, read_file, read_file_bytes, run_command, start_command, write_file,
}
import ./helpers { file_text }
import ./model { long_voyage, random_voyage, with_and_without_dates }

const sample = """
  title Out and back  # and home for supper
  start 2027-01-04
  passage Out
    stay 0 to 20 weeks
    sail 10 days
    scores 1 1 9 1 1 1 1 1 1 1 1 1
  passage Back
    stay 2 to 4 weeks
    sail 5 days
    scores 5 5 5 5 5 5 5 5 5 5 5 5
    avoid Nov 15 to Feb: gales
    arrive by 2027-06-30: supper
  """

pub fn with_tool(scene: fn()) {
  scenarios.run(main, autostart: false, files: [("plan", sample)], scene)
}

pub fn refusal(exit_code: u8, message: Str) -> CommandResult {
  CommandResult { exit_code, stderr: "sailing-seasons: {message}\n" }
}

test "the command charts or lists the best itinerary of the voyage that it's given" (seed: u64)
    with scenarios {
  var rng = random.new(seed)
  most_dates = with_and_without_dates()
  drawn = if rng.below(4) == 0 {
    long_voyage(edit rng, most_dates).0
  } else {
    random_voyage(edit rng, most_dates)
  }

  best = Plan.best(drawn)
  stuck_at = best.departures.size + 1
  ending = if stuck_at <= drawn.passages.size {
    refusal(1, "no itinerary: passage {stuck_at}, Leg {stuck_at}, can't be reached")
  } else {
    CommandResult {}
  }

  with_tool(() => {
    expect run_command("", input: file_text(drawn))
      == CommandResult { ..ending, stdout: page.svg(drawn, best) }
    expect run_command("--list", input: file_text(drawn))
      == CommandResult { ..ending, stdout: listing.text(drawn, best) }
  })
}

test "with no itinerary, there's still a chart" with scenarios {
  with_tool(() => {
    expect run_command("-o chart.svg", input: sample.replace("Nov 15 to Feb", "Nov to Sep"))
      == refusal(1, "no itinerary: passage 2, Back, can't be reached")
    expect read_file("chart.svg") is not none
  })
}

test "a reader that goes away ends the tool with 141" with scenarios {
  with_tool(() => {
    process = start_command("plan")
    process.close_output()
    expect process.wait_for_exit(1m) == 141
  })
}

// Mistakes in the input

test "a file that can't be read or written is reported" with scenarios {
  with_tool(() => {
    write_file("binary", [u8(0xff)])
    expect run_command("binary") == refusal(2, "the voyage isn't UTF-8 text")
    expect run_command("x") == refusal(2, "\"x\": no such file or folder")
    expect run_command("plan -o x/y.svg")
      == refusal(3, "couldn't write the chart: \"x/y.svg\": no such file or folder")
  })
}

test "a mistake in a date gives no list" with scenarios {
  (line, message) = each(
    (
      "leave from 2027-12-06: crew joins, by 2027-12-20",
      "`leave` has two dates, and each needs its own line (or put a # before a remark)",
    ),
    (
      "arrive by 2027-06-31",
      "`arrive` needs `from` or `by` and a date, such as by 2027-10-10: family flies in",
    ),
  )
  with_tool(() => {
    expect run_command("--list", input: "{sample}\n  {line}") == refusal(2, "line 13: {message}")
  })
}

test "a limit that runs on from a name is a mistake" with scenarios {
  own_line = "in its name, which needs its own line"
  one_each = "and each needs its own line (or put a # before a remark)"
  rule = "can have one number in its name, of up to four digits, and no colon"
  simple = "{rule}, so use another line for a limit, or a # for a remark"
  (name, last_line, message) = each<(Str, Str, Text)>(
    (
      "A to B arrive by 2027-06-01",
      "",
      "line 2: `passage` has a `leave` or `arrive` date {own_line}",
    ),
    ("A to B, avoid Jun to Nov", "", "line 2: `passage` has an `avoid` {own_line}"),
    (
      "A to B",
      "avoid Nov to Dec: gales, Jun to Aug",
      "line 6: `avoid` has two seasons, {one_each}",
    ),
    ("A to B", "avoid Nov to Dec: gales, Jun 1 to 30: fog", "line 6: `avoid` {simple}"),
    ("A to B", "leave by 2027-07-01: 4 July party", "line 6: `leave` has two dates, {one_each}"),
    ("A to B", "leave from 2027-05-03: crew joins, leave by 20.05.27", "line 6: `leave` {simple}"),
    (
      "A to B",
      "leave from 2027-05-03: crew joins, Jun to Aug: hurricanes",
      "line 6: `leave` {simple}",
    ),
  )
  input = """
    start 2027-05-03
    passage {name}
      stay 0 to 30 weeks
      sail 14 days
      scores 1 1 2 4 7 9 9 8 6 3 1 1
      {last_line}
    """
  with_tool(() => {
    expect run_command("--list", input: input) == refusal(2, message)
  })
}

// Changes one byte of a valid input, or truncates the input there.
test "damaged input doesn't hang or crash the program" (position: u16, new_byte: u8?) {
  var input = copy sample.bytes
  index = Int(position) % input.size
  if new_byte is some(byte) { input[index] = byte } else { input.truncate(index) }
  _ = tasks.isolated(limits: tasks.Limits { cpu: :total(5s), memory: 1 << 28 }, () => {
    voyage = voyage_file.read(input.utf8_lossy()) catch _ { return 0 }
    best = Plan.best(voyage)
    page.svg(voyage, best).size + listing.text(voyage, best).size
  })
}

// Saving with -o

test "the chart is the same whether it's printed or saved" with scenarios {
  with_tool(() => {
    printed = run_command("plan")
    expect printed.exit_code == 0 and printed.stdout.contains("<title>Out and back</title>")
    expect run_command("", input: sample) == printed
    expect run_command("plan -o chart.svg") == CommandResult {}
    expect read_file("chart.svg") == printed.stdout
  })
}

test "the list is saved as the chart is" with scenarios {
  with_tool(() => {
    expect run_command("plan --list -o list") == CommandResult {}
    expect read_file("list") == run_command("plan --list").stdout
    expect run_command("plan --list -o plan") == refusal(2, "the list would overwrite the voyage")
    expect run_command("plan --list -o x/y")
      == refusal(3, "couldn't write the list: \"x/y\": no such file or folder")
    expect read_file("plan") == sample
  })
}

test "a mistake leaves the last chart and the voyage alone" with scenarios {
  with_tool(() => {
    write_file("chart.svg", "old")
    expect run_command("-o chart.svg", input: sample.replace("5 days", "5"))
      == refusal(2, "line 9: `sail` needs at least one whole day, such as 10 days")
    expect run_command("-o chart.svg", input: "") == refusal(2, "there's no `start` line")
    expect run_command("plan --oot chart.svg").exit_code == 2
    expect run_command("plan -o ./plan") == refusal(2, "the chart would overwrite the voyage")
    expect read_file("chart.svg") == "old" and read_file("plan") == sample
  })
}

test "a variation that's piped in isn't saved over the voyage" with scenarios {
  with_tool(() => {
    expect run_command("--list -o plan", input: sample.replace("0 to 20", "0 to 3"))
      == refusal(2, "the list would overwrite a voyage")
    expect read_file("plan") == sample
  })
}

test "a voyage that has a mistake is replaced like any other file" with scenarios {
  with_tool(() => {
    write_file("old.txt", sample + "\n  sail soon\n")
    expect run_command("--list -o old.txt", input: sample) == CommandResult {}
    expect read_file("old.txt") == run_command("--list", input: sample).stdout
  })
}

// Draws what may be in the output's place already, and says if it's a voyage with no mistakes.
fn old_contents(edit rng: random.Rng) -> (List<u8>, Bool) {
  drawn = random_voyage(edit rng, most_dates: 2)
  best = Plan.best(drawn)
  filler = rng.below([3, 9000][rng.below(2)])
  lead: List<Text> = ["", "\u{feff}", "# {"é".repeat(filler)}\n", " \u{a0}\n".repeat(filler)]
  text = lead[rng.below(4)] + file_text(drawn).replace("\n", ["\n", "\r\n"][rng.below(2)])
  others: List<List<u8>> = [
    concat([page.svg(drawn, best)]),
    concat([listing.text(drawn, best)]),
    concat([text, "sail soon\n"]),
    concat([text, "# ", [u8(0xff)]]),
    [],
  ]
  if rng.below(2) == 0 { (concat([text]), true) } else { (others[rng.below(others.size)], false) }
}

test "however the input arrives, the output replaces anything but a voyage" (seed: u64)
    with scenarios {
  var rng = random.new(seed)
  (before, is_voyage) = old_contents(edit rng)
  (flag, noun) = each(("", "chart"), ("--list", "list"))
  (file, input) =
    each(("plan", ""), ("", sample), ("", sample.replace("Nov 15 to Feb", "Nov to Sep")))
  with_tool(() => {
    write_file("old", before)
    printed = run_command("{file} {flag}", input: input)
    saved = run_command("{file} {flag} -o old", input: input)
    if is_voyage {
      expect saved == refusal(2, "the {noun} would overwrite a voyage")
      expect read_file_bytes("old") == before
    } else {
      expect saved == CommandResult { ..printed, stdout: "" }
      expect read_file("old") == printed.stdout
    }
  })
}

test "a file that can't be read may be a voyage, so it isn't replaced" with scenarios {
  with_tool(() => {
    write_file("old", sample)
    main_host().edit_disk(disk => {
      with Fs, Disk, FileInfo, FileControl = edit disk { file_details.chmod("old", 0o200) }
    })

    expect run_command("plan -o old")
      == refusal(3, "couldn't write the chart: \"old\": access is denied")
    expect read_file("old") == sample
  })
}
