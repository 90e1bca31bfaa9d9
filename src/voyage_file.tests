// The tests of what a name may hold are in names.tests.
import random
import ./helpers { between, date, file_text, passage, promised }
import ./model { long_voyage, random_voyage, with_and_without_dates }

pub const sample = """
  # Our plan
  title Atlantic circuit
  start 2027-05-03

  passage Leg #1 to Madeira  # by way of Biscay
    stay 0 to 6 weeks
    sail 10 days
    scores 1 2 3 4 5 6 7 8 9 10 0 1
    avoid Nov 15 to Mar: gales
    avoid Aug to Aug
    arrive by   2027-10-10: family flies in  # was 2027-10-03
    leave  from 2027-09-13
  """

// Returns the mistake that's found once part of the sample has been replaced.
pub fn mistake_with(part: Str, replacement: Str) -> Text {
  _ = read(sample.replace(part, replacement)) catch e { return "{e.line else 0}: {e.message}" }
  "no mistake"
}

test "reads every kind of line" {
  forbidden = [Season { ..between("11-15", "03-31"), name: "gales" }, between("08-01", "08-31")]
  promises = [
    promised(:arrive, :latest, "2027-10-10", "family flies in"),
    promised(:leave, :earliest, "2027-09-13"),
  ]
  leg = passage(0, 6, 10, [1, 2, 3, 4, 5, 6, 7, 8, 9, 10, 0, 1], forbidden, promises)
  expect read(sample) == Voyage {
    title: "Atlantic circuit",
    start: date("2027-05-03"),
    passages: [Passage { ..leg, name: "Leg #1 to Madeira" }],
  }
}

test "a voyage that's written out reads back the same" (seed: u64) {
  var rng = random.new(seed)
  most_dates = with_and_without_dates()
  for drawn in [random_voyage(edit rng, most_dates), long_voyage(edit rng, most_dates).0] {
    expect read(file_text(drawn)) == drawn
  }
}

test "a voyage with no title gets a plain one" {
  expect read(sample.replace("title Atlantic circuit\n", "")).title == "Sailing seasons"
}

test "reads a file as other editors save it" {
  expect read("\u{feff}" + sample.replace("\n", "\r\n")) == read(sample)
  expect read(sample.replace("sail 10 ", "sail\u{a0}10\u{a0}").replace("  ", "\t")) == read(sample)
}

test "any kind of space reads as a plain one, even beside a #" {
  space = each("\t", "\u{a0}", "\u{2009}", "\u{202f}", "\u{3000}")
  text = sample.replace("weeks", "weeks # a visa").replace("gales", "gales #")
  for at, byte in text.bytes {
    if byte != ' ' { continue }
    found = read(text[..at] + space + text[at + 1..])
    expect file_text(found).replace(space, " ") == file_text(read(sample))
  }
}

test "a voyage is never ruled out by its first bytes, wherever they end" {
  space = each(" ", "\t", "\u{a0}", "\u{2009}", "\u{3000}")
  line_end = each("\n", "\r\n", "\r\u{c}\n\u{85}")
  text = each("", "\u{feff}") + sample.replace(" ", space).replace("\n", line_end + space)
  expect read(text).passages.size == 1
  for size in 0..=text.size { expect can_begin_with(text.bytes[..size]) }
}

test "other files are ruled out by their first bytes" {
  expect not can_begin_with(each("<svg xmlns", "1. A to B", "\u{0}\u{0}", "# Log\n\nDay 1"))
}

test "a mistake is reported with its line" {
  expect mistake_with("avoid Aug", "aviod Aug")
    == "10: `aviod` isn't one of title, start, passage, stay, sail, scores, avoid, leave, arrive"
  expect mistake_with("Nov 15", "Nov 31")
    == "9: `avoid` needs a season, such as Jun 1 to Nov 30: hurricanes"
  expect mistake_with("09-13", "09-31")
    == "12: `leave` needs `from` or `by` and a date, such as from 2027-09-13: house sale"
  expect mistake_with("05-03", "02-29") == "3: `start` needs a date, such as 2027-05-03"
  expect mistake_with("Leg #1 to Madeira", "")
    == "5: `passage` needs a name, such as Falmouth to Madeira"
  expect mistake_with("avoid Aug to Aug", "sail 3 days") == "10: `sail` is given twice"
}

test "a missing or misplaced line is a mistake" {
  expect mistake_with("stay", "# stay") == "5: `passage` has no `stay` line"
  expect mistake_with("sail", "# sail") == "5: `passage` has no `sail` line"
  expect mistake_with("scores", "# scores") == "5: `passage` has no `scores` line"
  expect mistake_with("start", "# start") == "0: there's no `start` line"
  expect mistake_with("# Our plan", "avoid May to Jun")
    == "1: `avoid` has to come after a `passage` line"
  expect mistake_with("avoid Aug", "title Aug")
    == "10: `title` has to come before the first passage"
  expect read("start 2027-01-01") fails Mistake { line: none, message: "there are no passages" }
}

test "a voyage has to end inside the calendar" {
  expect mistake_with("2027-05-03", "9999-11-09") == "no mistake"
  expect mistake_with("2027-05-03", "9999-11-10")
    == "0: with its longest stays, the voyage would end after 9999"
}

test "an unusual line break can't hide a season in a comment or a name" {
  line_break = each("\r", "\u{b}", "\u{c}", "\u{85}", "\u{2028}", "\u{2029}")
  before = each("# hurricanes", "avoid Jan to Feb # gales", "avoid Jan to Feb: gales")
  expect mistake_with("avoid Aug to Aug", "{before}{line_break}avoid Jun to Nov")
    == "10: this line has an unusual line break inside it, so retype it"
  expect mistake_with("avoid Aug to Aug", "{line_break}avoid Jun to Nov{line_break}")
    == "no mistake"
}

// These lines have no comments, and their limits have no names, so that every word of a limit
// counts.
const header: List<Text> = ["title Atlantic circuit", "start 2027-05-03"]

const details: List<Text> = [
  "stay 0 to 6 weeks",
  "sail 10 days",
  "scores 1 2 3 4 5 6 7 8 9 10 0 1",
  "avoid Nov 15 to Mar",
  "leave by 2027-10-01",
  "arrive from 2027-09-20",
  "passage Onward",
  "stay 3 weeks",
  "sail 1 day",
  "avoid June to August 9",
  "scores 5 5 5 5 5 5 5 5 5 5 5 5",
]

fn plain_lines() -> List<Text> { header + ["passage Out"] + details }

test "no word of a date, a stay, a sailing time, the scores or a season is passed over" {
  lines = plain_lines()
  expect read(lines.join("\n")) succeeds
  for index, line in lines {
    words = line.words().map(word => copy word)
    if words[0] is "title" | "passage" { continue }
    for at, word in words {
      for wrong in ["x", "x{word}", "{word}x", "{word}#", "x {word}", "{word} x", "{word} {word}"] {
        var spoiled = copy lines
        spoiled[index] = (words[..at] + [wrong] + words[at + 1..]).join(" ")
        expect read(spoiled.join("\n")) fails mistake and mistake.line == index + 1
      }
    }
  }
}

test "only seasons and dates can be given twice" {
  for index, line in plain_lines() {
    keyword = line.cut(' ').0
    if keyword == "passage" { continue }
    var doubled = plain_lines()
    doubled.insert(index, line)
    if keyword is "avoid" | "leave" | "arrive" {
      expect read(doubled.join("\n")) succeeds
    } else {
      expect read(doubled.join("\n")) fails mistake
        and mistake == Mistake { line: index + 2, message: "`{keyword}` is given twice" }
    }
  }
}

test "no kind of line is passed over for being in the wrong place" {
  text = plain_lines().join("\n")
  for line in details[..6] {
    expect read("{line}\n{text}") fails mistake and mistake.line == 1
  }

  for line in header {
    expect read("{text}\n{line}") fails mistake and mistake.line == plain_lines().size + 1
  }
}
