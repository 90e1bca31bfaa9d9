// sailing-seasons [FILE] [--list] [-o OUTPUT]
//
// Exits with 1 if there's no itinerary, with 2 for a mistake in the command or the voyage, and with
// 3 if the chart or the list couldn't be written.
import cli
import io
import system
import ./chart/page
import ./listing
import ./plan { Plan }
import ./voyage_file

// Finds the best departures for a voyage, and charts them through its seasons as an SVG picture.
data Options {
  file: cli.File?,  // the voyage, which is otherwise read from standard input
  list: Bool,       // give the plan as text, in place of the chart
  out: cli.File?,   // save the chart or the list here, and don't print it
}

Options is cli.Cli { file as "FILE", out as "-o --out OUTPUT" }

// A file that's no voyage may be too large to read whole, so this much of it is looked at first.
const head_bytes = 4096

type Failure = no_itinerary(Text) | bad_input(Text) | write_failed(Text)

// `source` is the file that the bytes came from, by its name or as standard input.
data Input { bytes: List<u8>, source: io.Stat? }

fn read_input(file: cli.File?) -> Input {
  if file is some(named) {
    Input { bytes: io.reader(named.path()).read_all(), source: io.stat(named.path()) }
  } else if io.open_stdin() is some(redirected) {
    Input { bytes: redirected.read_all(), source: redirected.stat() }
  } else {
    Input { bytes: io.stdin().read_all(), source: none }
  }
}

// Reports whether the file reads as a voyage with no mistakes. It fails if it can't tell.
fn holds_voyage(path: Path, existing: io.Stat) -> Bool {
  // Reading a pipe or a device could wait forever.
  if existing.kind != :file or existing.size == 0 { return false }

  file = io.open(path)
  if file.read_exact(0, head_bytes) is some(head) and not voyage_file.can_begin_with(head) {
    return false
  }

  bytes = file.read_all()
  text = bytes.utf8() else return false
  _ = voyage_file.read(text) catch voyage_file.Mistake(_) { return false }
  true
}

// If saving here would destroy a voyage, returns what the message calls it.
//
// Neither test is enough alone. What the input came from may not read as a voyage a second time, if
// it's a named pipe or has changed since. And only its contents give away any other voyage, even
// the one that was piped in, since a pipe hides its file.
fn voyage_at(path: Path, source: io.Stat?) -> Str? {
  existing = try io.stat(path)
  if source is some(input_file) and existing.is_same_file(input_file) { return "the voyage" }
  if holds_voyage(path, existing) { return "a voyage" }
  none
}

fn write_failure(noun: Str, reason: io.Error) -> Failure {
  :write_failed("couldn't write the {noun}: {reason}")
}

// `noun` is what the messages call the output.
fn save(out: cli.File?, noun: Str, output: Str, source: io.Stat?) {
  if out is some(named) {
    // A file that can't be read may be a voyage, so it's left alone too.
    at_risk = voyage_at(named.path(), source) catch e { fail write_failure(noun, e) }
    if at_risk is some(which) { fail Failure.bad_input("the {noun} would overwrite {which}") }
  }

  io.save_or_print(out?.path(), add => add(output)) catch e { fail write_failure(noun, e) }
}

fn run(options: Options) {
  input = read_input(options.file) catch e { fail Failure.bad_input("{e}") }
  text = input.bytes.utf8() else fail Failure.bad_input("the voyage isn't UTF-8 text")
  voyage = voyage_file.read(text) catch voyage_file.Mistake(mistake) {
    place = if mistake.line is some(line) { "line {line}: " } else { "" }
    fail Failure.bad_input(place + mistake.message)
  }

  plan = Plan.best(voyage)
  if options.list {
    save(options.out, "list", listing.text(voyage, plan), input.source)
  } else {
    save(options.out, "chart", page.svg(voyage, plan), input.source)
  }

  if plan.outcome is :dead_end(blocked) {
    name = voyage.passages[blocked.index].name
    fail Failure.no_itinerary("no itinerary: passage {blocked.index + 1}, {name}, can't be reached")
  }
}

// Prints the message on standard error, with any control characters escaped, and returns the code.
fn report_error(exit_code: u8, message: Str) -> u8 {
  io.report(exit_code, "sailing-seasons: {system.unquoted_line(message)}")
}

fn main() -> u8 {
  options = cli.read<Options>("sailing-seasons") catch e { return cli.report(e) }
  run(options) catch failure {
    return match failure {
      :no_itinerary(message) => report_error(1, message)
      :bad_input(message) => report_error(2, message)
      :write_failed(message) => report_error(3, message)
    }
  }

  0
}
