// These read whole files, so that they also show which checks each kind of line gets. In the
// sample, the title is on line 2, and the passage's, season's and date's names are on lines 5, 9
// and 11.
import random
import ./helpers { between, day }
import ./model { Model }
import ./voyage_file { Mistake, mistake_with, read, sample }

test "a name that's refused for several reasons gets the message of the first" {
  expect mistake_with("Madeira", "Madeira leave by 2027-12-20 avoid Jun to Nov")
    .starts_with("5: `passage` has an `avoid`")
  expect mistake_with("gales", "gales at 10:30, Jun to Nov")
    .starts_with("9: `avoid` has two seasons")
  expect mistake_with("flies in", "flies in at 10:30 on 20 Dec, avoid Jun to Nov")
    .starts_with("11: `arrive` has two dates")
  expect mistake_with("flies in", "flies in avoid Jun to Nov: hurricanes")
    .starts_with("11: `arrive` can have one number in its name")
}

// Numbers and colons

test "a harmless name is refused too, if it has two numbers, a long one or a colon" {
  name = each(
    "flight at 10:30",
    "flight BA2157 at 10:30",
    "the 2027-28 season",
    "booking 12345",
    "booking 12345-67-89",
    "ring 555-123-4567",
    "as of 2027-01-09",
    "Biscay to Madeira: gales",
    "Cape May to Bermuda: gales",
  )
  expect mistake_with("gales", name).starts_with("9: `avoid` can have one number in its name")
  expect mistake_with("family flies in", name).starts_with("11: `arrive` ")
}

// Draws a name from numbers, marks and words that aren't months, and says if a season or a date may
// have it. Only 0 to 9 are digits.
fn drawn_name(edit rng: random.Rng) -> (Text, Bool) {
  marks = [" ", ", ", ".", "-", "/", " to ", " #x", "th ", "é", "\u{a0}", "٣", "½", ":", " : "]
  var name = "", lengths = List<Int>()
  for _ in 0..=rng.below(3) {
    if rng.below(2) == 0 {
      length = rng.between(1, 6)
      for _ in 0..length { name.add_int(rng.below(10)) }
      lengths.push(length)
    } else {
      name += "fog"
    }

    name += marks[rng.below(marks.size)]
  }

  name += ["x", "", "7"][rng.below(3)]
  if name.ends_with("7") { lengths.push(1) }
  (unicode.trim(name), lengths is [] | [1..=4] and not name.contains(":"))
}

test "a season's or a date's name can have just one short number, and no colon" (seed: u64) {
  var rng = random.new(seed)
  (name, is_allowed) = drawn_name(edit rng)
  (old_name, line) = each(("gales", 9), ("family flies in", 11))
  text = sample.replace(old_name, name).replace("arrive by", each("arrive by", "leave from"))
  if is_allowed {
    leg = read(text).passages[0]
    expect name == if line == 9 { leg.forbidden[0].name } else { leg.promises[0].name }
  } else {
    expect read(text) fails Mistake { line: some(at), message }
      and at == line
      and message.contains(" # ")
  }
}

test "a title, a passage's name and a comment can have any numbers and colons" (seed: u64) {
  var rng = random.new(seed)
  name = drawn_name(edit rng).0
  expect read(sample.replace("Atlantic circuit", name)).title == name
  expect read(sample.replace("Leg #1 to Madeira", name)).passages[0].name == name
  expect read(sample.replace("gales", "gales # {name}").replace("was", name)) == read(sample)
}

// Seasons in a name

test "a second season is refused, even with no name of its own or a slip in its spelling" {
  second = each(
    ", Jun to Nov: hurricanes",
    "; june 1 to november 30 : hurricanes",
    " avoid Jun to Nov:",
    ", Jun to Nov",
    ", Jun to Nov (hurricanes)",
    ", Jun to Sept: hurricanes",
    ", Jnu to Nov: hurricanes",
    ", Jun-Nov: hurricanes",
    ", 1 Jun to 30 Nov: hurricanes",
    // The first season has days in both of these months, but not every day from one to the other.
    ", Mar to Dec",
    ", Nov to Dec",
    ", Jan 20 to Jan 10",
  )
  expect mistake_with("gales", "gales{second}")
    == "9: `avoid` has two seasons, and each needs its own line (or put a # before a remark)"
}

test "an `avoid` line isn't taken for part of a passage's or a date's name" {
  expect mistake_with("Madeira", "Madeira avoid Jun to Nov: hurricanes")
    == "5: `passage` has an `avoid` in its name, which needs its own line"
  expect mistake_with("flies in", "flies in avoid Jun to Nov")
    == "11: `arrive` has an `avoid` in its name, which needs its own line"
}

// Writes a day as someone might who hasn't read README.md.
fn loosely(edit rng: random.Rng, date: time.Date, has_day: Bool) -> Text {
  name = time.month_names[date.month - 1]
  short = name.first_bytes([3, 4, 9][rng.below(3)])
  month = [copy short, "{short}.", short.lower_ascii(), short.upper_ascii()][rng.below(4)]
  if not has_day { return month }
  forms: List<Text> = [
    "{month} {date.day}",
    "{month}{date.day}",
    "{date.day} {month}",
    "the {date.day}th of {month}",
  ]
  forms[rng.below(forms.size)]
}

// Draws any season at all, and a loose way to write it.
fn loose_season(edit rng: random.Rng) -> (Season, Text) {
  first = time.Date.from_day_number(day("2000-01-01") + rng.below(366))
  last = time.Date.from_day_number(day("2000-01-01") + rng.below(366))
  has_days = rng.below(2) == 0
  link = [" to ", " To ", "-", " – ", "\u{a0}to\u{a0}", " until ", " through to "][rng.below(7)]
  text = loosely(edit rng, first, has_days) + link + loosely(edit rng, last, has_days)
  (from, to) = if has_days {
    (first, last)
  } else {
    (first.year_month().first_day(), last.year_month().last_day())
  }

  (between("{from}"[5..], "{to}"[5..]), text)
}

test "a season that runs on from a name is either avoided or reported" (seed: u64) {
  var rng = random.new(seed)
  (season, written) = loose_season(edit rng)
  [from, to] = List.filled_by(2, _ => time.month_names[rng.below(12)]) else panic("there are two")
  lead = [
    "passage Out{[" ", ", ", "\t"][rng.below(3)]}avoid ",
    "passage Out\navoid {from} 10 to {to} 20: gales{[", ", ";", " and ", " avoid ", "/"][rng.below(5)]}",
  ][rng.below(2)]
  ending = ["", ": ice", " ice", " (ice)"][rng.below(4)]
  text = """
    start 2027-05-03
    {lead}{written}{ending}
    stay 0 to 6 weeks
    sail 10 days
    scores 1 2 3 4 5 6 7 8 9 10 0 1
    """
  found = read(text) catch mistake {
    expect mistake.line == 1 + lead.lines().size
    return
  }

  var meant = copy found
  meant.passages[0].forbidden = [season]
  (avoided, wanted) = (Model(found), Model(meant))
  for today in day("2028-01-01")..=day("2028-12-31") {
    expect wanted.is_open(0, today, today) or not avoided.is_open(0, today, today)
  }
}

test "a name may mention a place, or months that its own season avoids" {
  name = each(
    "Cape May gales",
    "ice off Jan Mayen",
    "Cape May to Bermuda gales",
    "marine fog, and decks awash",
    "gales (Dec–Feb)",
    "gales, worst Dec to Jan",
    "Biscay to Madeira gales",
  )
  expect read(sample.replace("gales", name)).passages[0].forbidden[0].name == name

  heading = each("Cape May to Jan Mayen", "Azores (May to Jul)", "Inland, to avoid Cape May")
  expect read(sample.replace("Leg #1 to Madeira", heading)).passages[0].name == heading
}

// Dates in a name

test "a second date isn't taken for part of the first one's name" {
  second = each(
    "2027-12-20",
    "2027-10-10",
    "2027-06-31",
    "2027-6-1",
    "2027/12/20",
    "2027–12–20",
    "20.12.2027",
    "20/12/27",
    "20 Dec",
    "20-Dec-2027",
    "Dec. 20",
    "December the 20th",
    "the 1st of sept",
  )
  name =
    each("{second}", "crew joins, by {second}", "({second}): crew", "crew joins arrive by {second}")
  expect mistake_with("family flies in", name)
    == "11: `arrive` has two dates, and each needs its own line (or put a # before a remark)"
}

test "a date's line isn't taken for part of another line's name" {
  (name, line) = each(("circuit", 2), ("Madeira", 5), ("gales", 9), ("flies in", 11))
  kind = each("leave from", "leave  by", "arrive from", "Arrive\u{a0}by:")
  run_on = "{name}{each("", " ", ", ", "\t")}{kind} {each("2027-12-20", "2027-6-31: canal")}"
  expect read(sample.replace(name, run_on)) fails Mistake { line: some(at), .. } and at == line
}

test "the message says when a date's line has run on from a passage's name" {
  expect mistake_with("Madeira", "Madeira arrive by 2027-12-20")
    == "5: `passage` has a `leave` or `arrive` date in its name, which needs its own line"
}

test "a date's name may have a number, or months, that aren't a date" {
  name = each(
    "Christmas 2027",
    "90-day visa",
    "Jan's 60th",
    "Cape May, 2 nights",
    "flight BA2157",
    "must arrive by 5pm",
    "away from May to July",
    "berth #12",
  )
  expect read(sample.replace("family flies in", name)).passages[0].promises[0].name == name
}

test "other names may still mention a date, or leaving and arriving" {
  name = each("Leave from Falmouth on 2027-05-03", "as of 2027-01-09", "gales, so leave by Nov 1")
  found = read(sample.replace("Atlantic circuit", name).replace("Leg #1 to Madeira", name))
  expect found.title == name and found.passages[0].name == name

  remark = "gales, so leave by Nov 1"
  expect read(sample.replace("gales", remark)).passages[0].forbidden[0].name == remark
}
