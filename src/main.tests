// These tests run the real main on a simulated machine.
import random
import tasks
import server/scenarios { CommandResult, read_file, run_command, start_command, write_file }
import ./helpers { file_text }
import ./model { long_voyage, random_voyage }

const plan = """
  title Out and back  # and home for supper
  start 2027-01-04
  passage Out
    stay 0 to 20 weeks
    sail 10 days
    scores 1 1 9 1 1 1 1 1 1 1 1 1
  passage Back
    stay 2 to 4 weeks
    sail 5 days
    scores 5 5 5 5 5 5 5 5 5 5 5 5
    avoid Nov 15 to Feb: gales
    arrive by 2027-06-30: supper
  """

fn with_tool(scene: fn()) {
  scenarios.run(main, autostart: false, files: [("plan", plan)], scene)
}

fn refusal(exit_code: u8, message: Str) -> CommandResult {
  CommandResult { exit_code, stderr: "sailing-seasons: {message}\n" }
}

test "the chart is the same whether it's printed or saved" with scenarios {
  with_tool(() => {
    printed = run_command("plan")
    expect printed.exit_code == 0 and printed.stdout.contains("<title>Out and back</title>")
    expect run_command("", input: plan) == printed
    expect run_command("plan -o chart.svg") == CommandResult {}
    expect read_file("chart.svg") == printed.stdout
  })
}

test "the command charts the best itinerary of the voyage that it's given" (seed: u64)
    with scenarios {
  var rng = random.new(seed)
  most_dates = each(0, 4)
  drawn = if rng.below(4) == 0 {
    long_voyage(edit rng, most_dates).0
  } else {
    random_voyage(edit rng, most_dates)
  }

  best = planner.best_itinerary(drawn)
  stuck_at = best.departures.size + 1
  ending = if stuck_at <= drawn.passages.size {
    refusal(1, "no itinerary: passage {stuck_at}, Leg {stuck_at}, can't be reached")
  } else {
    CommandResult {}
  }

  with_tool(() => {
    expect run_command("", input: file_text(drawn))
      == CommandResult { ..ending, stdout: page.svg(drawn, best) }
  })
}

test "with no itinerary, there's still a chart" with scenarios {
  with_tool(() => {
    expect run_command("-o chart.svg", input: plan.replace("Nov 15 to Feb", "Nov to Sep"))
      == refusal(1, "no itinerary: passage 2, Back, can't be reached")
    expect read_file("chart.svg") is not none
  })
}

test "a mistake leaves the last chart and the voyage alone" with scenarios {
  with_tool(() => {
    write_file("chart.svg", "old")
    expect run_command("-o chart.svg", input: plan.replace("5 days", "5"))
      == refusal(2, "line 9: `sail` needs at least one whole day, such as 10 days")
    expect run_command("-o chart.svg", input: "") == refusal(2, "there's no `start` line")
    expect run_command("plan --oot chart.svg").exit_code == 2
    expect run_command("plan -o ./plan") == refusal(2, "the chart would overwrite the voyage")
    expect read_file("chart.svg") == "old" and read_file("plan") == plan
  })
}

test "a file that can't be read or written is reported" with scenarios {
  with_tool(() => {
    write_file("binary", [u8(0xff)])
    expect run_command("binary") == refusal(2, "the voyage isn't UTF-8 text")
    expect run_command("x") == refusal(2, "\"x\": no such file or folder")
    expect run_command("plan -o x/y.svg")
      == refusal(3, "couldn't write the chart: \"x/y.svg\": no such file or folder")
  })
}

// Changes one byte of a valid input, or truncates the input there.
test "damaged input doesn't hang or crash the program" (position: u16, new_byte: u8?) {
  var input = copy plan.bytes
  index = Int(position) % input.size
  if new_byte is some(byte) { input[index] = byte } else { input.truncate(index) }
  _ = tasks.isolated(limits: tasks.Limits { cpu: :total(5s), memory: 1 << 28 }, () => {
    voyage = voyage_file.read(input.utf8_lossy()) catch _ { return 0 }
    page.svg(voyage, planner.best_itinerary(voyage)).size
  })
}

test "a reader that goes away ends the tool with 141" with scenarios {
  with_tool(() => {
    process = start_command("plan")
    process.close_output()
    expect process.wait_for_exit(1m) == 141
  })
}
