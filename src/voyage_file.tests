import random
import time
import ./helpers { between, date, day, file_text, passage, promised }
import ./model { Model, long_voyage, random_voyage }

const sample = """
  # Our plan
  title Atlantic circuit
  start 2027-05-03

  passage Leg #1 to Madeira  # by way of Biscay
    stay 0 to 6 weeks
    sail 10 days
    scores 1 2 3 4 5 6 7 8 9 10 0 1
    avoid Nov 15 to Mar: gales
    avoid Aug to Aug
    arrive by   2027-10-10: family flies in  # was 2027-10-03
    leave  from 2027-09-13
  """

// Returns the mistake that's found once part of the sample has been replaced.
fn mistake_with(part: Str, replacement: Str) -> Text {
  _ = read(sample.replace(part, replacement)) catch e { return "{e.line else 0}: {e.message}" }
  "no mistake"
}

test "reads every kind of line" {
  forbidden = [Season { ..between("11-15", "03-31"), name: "gales" }, between("08-01", "08-31")]
  promises = [
    promised(:arrive, :latest, "2027-10-10", "family flies in"),
    promised(:leave, :earliest, "2027-09-13"),
  ]
  leg = passage(0, 6, 10, [1, 2, 3, 4, 5, 6, 7, 8, 9, 10, 0, 1], forbidden, promises)
  expect read(sample) == Voyage {
    title: "Atlantic circuit",
    start: date("2027-05-03"),
    passages: [Passage { ..leg, name: "Leg #1 to Madeira" }],
  }
}

test "reads a file as other editors save it" {
  expect read("\u{feff}" + sample.replace("\n", "\r\n")) == read(sample)
  expect read(sample.replace("sail 10 ", "sail\u{a0}10\u{a0}").replace("  ", "\t")) == read(sample)
}

test "any kind of space reads as a plain one, even beside a #" {
  space = each("\t", "\u{a0}", "\u{2009}", "\u{202f}", "\u{3000}")
  text = sample.replace("weeks", "weeks # a visa").replace("gales", "gales #")
  for at, byte in text.bytes {
    if byte != ' ' { continue }
    found = read(text[..at] + space + text[at + 1..])
    expect file_text(found).replace(space, " ") == file_text(read(sample))
  }
}

test "a voyage is never ruled out by its first bytes, wherever they end" {
  space = each(" ", "\t", "\u{a0}", "\u{2009}", "\u{3000}")
  line_end = each("\n", "\r\n", "\r\u{c}\n\u{85}")
  text = each("", "\u{feff}") + sample.replace(" ", space).replace("\n", line_end + space)
  expect read(text).passages.size == 1
  for size in 0..=text.size { expect can_begin_with(text.bytes[..size]) }
}

test "other files are ruled out by their first bytes" {
  expect not can_begin_with(each("<svg xmlns", "1. A to B", "\u{0}\u{0}", "# Log\n\nDay 1"))
}

test "a mistake is reported with its line" {
  expect mistake_with("avoid Aug", "aviod Aug")
    == "10: `aviod` isn't one of title, start, passage, stay, sail, scores, avoid, leave, arrive"
  expect mistake_with("Nov 15", "Nov 31")
    == "9: `avoid` needs a season, such as Jun 1 to Nov 30: hurricanes"
  expect mistake_with("09-13", "09-31")
    == "12: `leave` needs `from` or `by` and a date, such as from 2027-09-13: house sale"
  expect mistake_with("05-03", "02-29") == "3: `start` needs a date, such as 2027-05-03"
  expect mistake_with("Leg #1 to Madeira", "")
    == "5: `passage` needs a name, such as Falmouth to Madeira"
  expect mistake_with("avoid Aug to Aug", "sail 3 days") == "10: `sail` is given twice"
}

test "a missing or misplaced line is a mistake" {
  expect mistake_with("stay", "# stay") == "5: `passage` has no `stay` line"
  expect mistake_with("sail", "# sail") == "5: `passage` has no `sail` line"
  expect mistake_with("scores", "# scores") == "5: `passage` has no `scores` line"
  expect mistake_with("start", "# start") == "0: there's no `start` line"
  expect mistake_with("# Our plan", "avoid May to Jun")
    == "1: `avoid` has to come after a `passage` line"
  expect mistake_with("avoid Aug", "title Aug")
    == "10: `title` has to come before the first passage"
  expect read("start 2027-01-01") fails Mistake { line: none, message: "there are no passages" }
}

const header: List<Text> = ["title Atlantic circuit", "start 2027-05-03"]

const details: List<Text> = [
  "stay 0 to 6 weeks",
  "sail 10 days",
  "scores 1 2 3 4 5 6 7 8 9 10 0 1",
  "avoid Nov 15 to Mar",
  "leave by 2027-10-01",
  "arrive from 2027-09-20",
  "passage Onward",
  "stay 3 weeks",
  "sail 1 day",
  "avoid June to August 9",
  "scores 5 5 5 5 5 5 5 5 5 5 5 5",
]

fn plain_lines() -> List<Text> { header + ["passage Out"] + details }

fn mistake_in(lines: [Text]) -> Mistake? {
  _ = read(lines.join("\n")) catch e { return e }
  none
}

test "no word of a date, a stay, a sailing time, the scores or a season is passed over" {
  lines = plain_lines()
  expect mistake_in(lines) is none
  for index, line in lines {
    words = line.words().map(word => copy word)
    if words[0] is "title" | "passage" { continue }
    for at, word in words {
      for wrong in ["x", "x{word}", "{word}x", "{word}#", "x {word}", "{word} x", "{word} {word}"] {
        var spoiled = copy lines
        spoiled[index] = (words[..at] + [wrong] + words[at + 1..]).join(" ")
        expect mistake_in(spoiled)?.line == index + 1
      }
    }
  }
}

test "only seasons and dates can be given twice" {
  for index, line in plain_lines() {
    keyword = line.cut(' ').0
    if keyword == "passage" { continue }
    var doubled = plain_lines()
    doubled.insert(index, line)
    expect mistake_in(doubled)
      == if keyword is "avoid" | "leave" | "arrive" {
        none
      } else {
        Mistake { line: index + 2, message: "`{keyword}` is given twice" }
      }
  }
}

test "no kind of line is passed over for being in the wrong place" {
  for line in details[..6] { expect mistake_in([line] + plain_lines())?.line == 1 }
  for line in header {
    expect mistake_in(plain_lines() + [line])?.line == plain_lines().size + 1
  }
}

test "an unusual line break can't hide a season in a comment or a name" {
  line_break = each("\r", "\u{b}", "\u{c}", "\u{85}", "\u{2028}", "\u{2029}")
  before = each("# hurricanes", "avoid Jan to Feb # gales", "avoid Jan to Feb: gales")
  expect mistake_with("avoid Aug to Aug", "{before}{line_break}avoid Jun to Nov")
    == "10: this line has an unusual line break inside it, so retype it"
  expect mistake_with("avoid Aug to Aug", "{line_break}avoid Jun to Nov{line_break}")
    == "no mistake"
}

test "a second season isn't taken for part of the first one's name" {
  second =
    each(", Jun to Nov: hurricanes", "; june 1 to november 30 : hurricanes", " avoid Jun to Nov:")
  expect mistake_with("gales", "gales{second}")
    == "9: `avoid` has two seasons, and each needs its own line (or put a # before a remark)"
  expect mistake_with("gales", each("gales, worst Dec to Jan", "Biscay to Madeira gales"))
    == "no mistake"
}

test "a second season is refused without a name of its own, or with a slip in its spelling" {
  second = each(
    ", Jun to Nov",
    ", Jun to Nov (hurricanes)",
    ", Jun to Sept: hurricanes",
    ", Jnu to Nov: hurricanes",
    ", Jun-Nov: hurricanes",
    ", 1 Jun to 30 Nov: hurricanes",
  )
  expect mistake_with("gales", "gales{second}").starts_with("9: `avoid` has two seasons")
}

test "a second season is refused even if the first has both of its ends" {
  second = each("Mar to Dec", "Nov to Dec", "Jan 20 to Jan 10")
  expect mistake_with("gales", "gales, {second}").starts_with("9: `avoid` has two seasons")
}

test "a season isn't taken for part of a passage's name" {
  expect mistake_with("Madeira", "Madeira avoid Jun to Nov: hurricanes")
    == "5: `passage` has an `avoid` in its name, which needs its own line"
}

// Writes a day as someone might who hasn't read README.md.
fn loosely(edit rng: random.Rng, date: time.Date, has_day: Bool) -> Text {
  name = time.month_names[date.month - 1]
  short = name.first_bytes([3, 4, 9][rng.below(3)])
  month = [copy short, "{short}.", short.lower_ascii(), short.upper_ascii()][rng.below(4)]
  if not has_day { return month }
  forms: List<Text> = [
    "{month} {date.day}",
    "{month}{date.day}",
    "{date.day} {month}",
    "the {date.day}th of {month}",
  ]
  forms[rng.below(forms.size)]
}

// Draws any season at all, and a loose way to write it.
fn loose_season(edit rng: random.Rng) -> (Season, Text) {
  first = time.Date.from_day_number(day("2000-01-01") + rng.below(366))
  last = time.Date.from_day_number(day("2000-01-01") + rng.below(366))
  has_days = rng.below(2) == 0
  link = [" to ", " To ", "-", " – ", "\u{a0}to\u{a0}", " until ", " through to "][rng.below(7)]
  text = loosely(edit rng, first, has_days) + link + loosely(edit rng, last, has_days)
  (from, to) = if has_days {
    (first, last)
  } else {
    (first.year_month().first_day(), last.year_month().last_day())
  }

  (between("{from}"[5..], "{to}"[5..]), text)
}

test "a season that runs on from a name is either avoided or reported" (seed: u64) {
  var rng = random.new(seed)
  (season, written) = loose_season(edit rng)
  [from, to] = List.filled_by(2, _ => time.month_names[rng.below(12)]) else panic("there are two")
  lead = [
    "passage Out{[" ", ", ", "\t"][rng.below(3)]}avoid ",
    "passage Out\navoid {from} 10 to {to} 20: gales{[", ", ";", " and ", " avoid ", "/"][rng.below(5)]}",
  ][rng.below(2)]
  lines = header + [lead + written + ["", ": ice", " ice", " (ice)"][rng.below(4)]] + details[..3]
  found = read(lines.join("\n")) catch mistake {
    expect mistake.line == header.size + lead.lines().size
    return
  }

  var meant = copy found
  meant.passages[0].forbidden = [season]
  (avoided, wanted) = (Model(found), Model(meant))
  for today in day("2028-01-01")..=day("2028-12-31") {
    expect wanted.is_open(0, today, today) or not avoided.is_open(0, today, today)
  }
}

test "a name may mention a place, or months that its own season avoids" {
  name = each(
    "Cape May gales",
    "ice off Jan Mayen",
    "Cape May to Bermuda gales",
    "marine fog, and decks awash",
    "gales (Dec–Feb)",
  )
  expect read(sample.replace("gales", name)).passages[0].forbidden[0].name == name

  heading = each("Cape May to Jan Mayen", "Azores (May to Jul)", "Inland, to avoid Cape May")
  expect read(sample.replace("Leg #1 to Madeira", heading)).passages[0].name == heading
}

test "a second date isn't taken for part of the first one's name" {
  second = each(
    "2027-12-20",
    "2027-10-10",
    "2027-06-31",
    "2027-6-1",
    "2027/12/20",
    "2027–12–20",
    "20.12.2027",
    "20/12/27",
    "20 Dec",
    "20-Dec-2027",
    "Dec. 20",
    "December the 20th",
    "the 1st of sept",
  )
  name =
    each("{second}", "crew joins, by {second}", "({second}): crew", "crew joins arrive by {second}")
  expect mistake_with("family flies in", name)
    == "11: `arrive` has two dates, and each needs its own line (or put a # before a remark)"
}

test "a date's name may have a number, or months, that aren't a date" {
  name = each(
    "Christmas 2027",
    "90-day visa",
    "Jan's 60th",
    "Cape May, 2 nights",
    "flight BA2157",
    "must arrive by 5pm",
    "away from May to July",
    "berth #12",
  )
  expect read(sample.replace("family flies in", name)).passages[0].promises[0].name == name
}

test "a harmless name is refused too, if it has two numbers, a long one or a colon" {
  name = each(
    "flight at 10:30",
    "flight BA2157 at 10:30",
    "the 2027-28 season",
    "booking 12345",
    "booking 12345-67-89",
    "ring 555-123-4567",
    "as of 2027-01-09",
    "Biscay to Madeira: gales",
    "Cape May to Bermuda: gales",
  )
  expect mistake_with("gales", name).starts_with("9: `avoid` can have one number in its name")
  expect mistake_with("family flies in", name).starts_with("11: `arrive` ")
}

// Draws a name from numbers, marks and words that aren't months, and says if a season or a date may
// have it. Only 0 to 9 are digits.
fn drawn_name(edit rng: random.Rng) -> (Text, Bool) {
  marks = [" ", ", ", ".", "-", "/", " to ", " #x", "th ", "é", "\u{a0}", "٣", "½", ":", " : "]
  var name = "", lengths = List<Int>()
  for _ in 0..=rng.below(3) {
    if rng.below(2) == 0 {
      length = rng.between(1, 6)
      for _ in 0..length { name.add_int(rng.below(10)) }
      lengths.push(length)
    } else {
      name += "fog"
    }

    name += marks[rng.below(marks.size)]
  }

  name += ["x", "", "7"][rng.below(3)]
  if name.ends_with("7") { lengths.push(1) }
  (unicode.trim(name), lengths is [] | [1..=4] and not name.contains(":"))
}

test "a season's or a date's name can have just one short number, and no colon" (seed: u64) {
  var rng = random.new(seed)
  (name, is_allowed) = drawn_name(edit rng)
  (old_name, line) = each(("gales", 9), ("family flies in", 11))
  text = sample.replace(old_name, name).replace("arrive by", each("arrive by", "leave from"))
  if is_allowed {
    leg = read(text).passages[0]
    expect name == if line == 9 { leg.forbidden[0].name } else { leg.promises[0].name }
  } else {
    expect read(text) fails Mistake { line: some(at), message }
      and at == line
      and message.contains(" # ")
  }
}

test "a title, a passage's name and a comment can have any numbers and colons" (seed: u64) {
  var rng = random.new(seed)
  name = drawn_name(edit rng).0
  expect read(sample.replace("Atlantic circuit", name)).title == name
  expect read(sample.replace("Leg #1 to Madeira", name)).passages[0].name == name
  expect read(sample.replace("gales", "gales # {name}").replace("was", name)) == read(sample)
}

test "a date's line isn't taken for part of another line's name" {
  (name, line) = each(("circuit", 2), ("Madeira", 5), ("gales", 9), ("flies in", 11))
  kind = each("leave from", "leave  by", "arrive from", "Arrive\u{a0}by:")
  run_on = "{name}{each("", " ", ", ", "\t")}{kind} {each("2027-12-20", "2027-6-31: canal")}"
  expect read(sample.replace(name, run_on)) fails Mistake { line: some(at), .. } and at == line
}

test "the message says which line has run on from a name" {
  expect mistake_with("Madeira", "Madeira arrive by 2027-12-20")
    == "5: `passage` has a `leave` or `arrive` date in its name, which needs its own line"
  expect mistake_with("flies in", "flies in avoid Jun to Nov")
    == "11: `arrive` has an `avoid` in its name, which needs its own line"
  expect mistake_with("flies in", "flies in avoid Jun to Nov: hurricanes")
    .starts_with("11: `arrive` can have one number in its name")
}

test "a name that's refused for several reasons gets the message of the first" {
  expect mistake_with("Madeira", "Madeira leave by 2027-12-20 avoid Jun to Nov")
    .starts_with("5: `passage` has an `avoid`")
  expect mistake_with("gales", "gales at 10:30, Jun to Nov")
    .starts_with("9: `avoid` has two seasons")
  expect mistake_with("flies in", "flies in at 10:30 on 20 Dec, avoid Jun to Nov")
    .starts_with("11: `arrive` has two dates")
}

test "other names may still mention a date, or leaving and arriving" {
  name = each("Leave from Falmouth on 2027-05-03", "as of 2027-01-09", "gales, so leave by Nov 1")
  found = read(sample.replace("Atlantic circuit", name).replace("Leg #1 to Madeira", name))
  expect found.title == name and found.passages[0].name == name

  remark = "gales, so leave by Nov 1"
  expect read(sample.replace("gales", remark)).passages[0].forbidden[0].name == remark
}

test "a voyage with no title gets a plain one" {
  expect read(plain_lines()[1..].join("\n")).title == "Sailing seasons"
}

test "a voyage has to end inside the calendar" {
  expect mistake_with("2027-05-03", "9999-11-09") == "no mistake"
  expect mistake_with("2027-05-03", "9999-11-10")
    == "0: with its longest stays, the voyage would end after 9999"
}

test "a voyage that's written out reads back the same" (seed: u64) {
  var rng = random.new(seed)
  most_dates = each(0, 4)
  for drawn in [random_voyage(edit rng, most_dates), long_voyage(edit rng, most_dates).0] {
    expect read(file_text(drawn)) == drawn
  }
}
