// sailing-seasons [FILE] [-o CHART]
//
// Exits with 1 if there's no itinerary, with 2 for a mistake in the command or the voyage, and with
// 3 if the chart couldn't be written.
import cli
import io
import system
import ./chart/page
import ./planner
import ./voyage_file

// Finds the best departures for a voyage, and charts them through its seasons as an SVG picture.
data Options {
  file: cli.File?,  // the voyage, which is otherwise read from standard input
  out: cli.File?,   // save the chart here, and don't print it
}

Options is cli.Cli { file as "FILE", out as "-o --out CHART" }

type Failure = no_itinerary(Text) | bad_input(Text) | write_failed(Text)

fn read_input(file: cli.File?) -> Text {
  bytes = io.reader_or_stdin(file?.path()).read_all() catch e { fail Failure.bad_input("{e}") }
  bytes.into_text() else fail Failure.bad_input("the voyage isn't UTF-8 text")
}

fn save_chart(options: Options, chart: Str) {
  {
    if options.file is some(file)
        and options.out is some(out)
        and io.is_same_file(file.path(), out.path()) {
      fail Failure.bad_input("the chart would overwrite the voyage")
    }

    io.save_or_print(options.out?.path(), add => add(chart))
  } catch io.Error(e) {
    fail Failure.write_failed("couldn't write the chart: {e}")
  }
}

fn run(options: Options) {
  voyage = voyage_file.read(read_input(options.file)) catch voyage_file.Mistake(mistake) {
    place = if mistake.line is some(line) { "line {line}: " } else { "" }
    fail Failure.bad_input(place + mistake.message)
  }

  itinerary = planner.best_itinerary(voyage)
  save_chart(options, page.svg(voyage, itinerary))

  reached = itinerary.departures.size
  if voyage.passages.get(reached) is some(blocked) {
    fail Failure.no_itinerary(
      "no itinerary: passage {reached + 1}, {blocked.name}, can't be reached"
    )
  }
}

// Prints the message on standard error, with any control characters escaped, and returns the code.
fn report_error(exit_code: u8, message: Str) -> u8 {
  io.report(exit_code, "sailing-seasons: {system.unquoted_line(message)}")
}

fn main() -> u8 {
  options = cli.read<Options>("sailing-seasons") catch e { return cli.report(e) }
  run(options) catch failure {
    return match failure {
      :no_itinerary(message) => report_error(1, message)
      :bad_input(message) => report_error(2, message)
      :write_failed(message) => report_error(3, message)
    }
  }

  0
}
