// What a title, and the name of a passage, a season or a date, may hold. A limit that has run on
// into a name would never be planned for, so a name that seems to have one is refused. Since it's
// looking for mistakes, this file takes many more spellings than a limit's own line may use.
//
// The first four functions list the checks that each kind of name gets. A name may fail several,
// and the first one gives the message, so their order matters.
import time
import unicode
import ./fields
import ./promise { Bound, Event }
import ./season { Season }

// A message follows the keyword of the line that has the name.
pub table Refusal | message: Str {
  date_line       | "has a `leave` or `arrive` date in its name, which needs its own line"
  avoid_line      | "has an `avoid` in its name, which needs its own line"
  two_seasons     | "has two seasons, and each needs its own line (or put a # before a remark)"
  two_dates       | "has two dates, and each needs its own line (or put a # before a remark)"
  not_simple      | "can have one number in its name, of up to four digits, and no colon, so use another line for a limit, or a # for a remark"
}

pub fn title_refusal(title: Str) -> Refusal? {
  if has_date_line(title) { return :date_line }
  none
}

pub fn passage_refusal(name: Str) -> Refusal? {
  if has_avoid_line(name) { return :avoid_line }
  if has_date_line(name) { return :date_line }
  none
}

// This takes the whole season, since its name may mention its own months.
pub fn season_refusal(season: Season) -> Refusal? {
  if has_another_season(season) or has_named_season(season.name) { return :two_seasons }
  if not is_simple_name(season.name) { return :not_simple }
  none
}

pub fn promise_refusal(name: Str) -> Refusal? {
  if has_date(name) { return :two_dates }
  if not is_simple_name(name) { return :not_simple }
  if has_avoid_line(name) { return :avoid_line }
  none
}

// A simple name has at most one number, of up to four digits, and no colon. That leaves no room for
// most limits, however they're spelled.
fn is_simple_name(name: Str) -> Bool {
  numbers = unicode.split_where(name, c => not c.is_digit()).filter(digits => not digits.is_empty())
  numbers.size <= 1 and numbers.all(digits => digits.size <= 4) and not name.has(':')
}

// Reports whether a season's name goes on to another season, as in "gales, Jun to Nov". Months that
// it already avoids are just a remark, as in "Nov to Mar: gales, worst Dec to Jan".
fn has_another_season(season: Season) -> Bool {
  months = months_mentioned(season.name)
  for at in 1..months.size {
    (from, to) = (months[at - 1], months[at])

    // From a month to itself may be most of a year, as Jun 20 to Jun 10 is.
    if from == to or not season.covers_months(from, to) { return true }
  }

  false
}

// Finds the end of a season and its colon, as in "gales, Jnu to Nov: ice", however it begins. The
// colon would make `is_simple_name` refuse the name anyway, so this only chooses the message.
fn has_named_season(name: Str) -> Bool {
  (before_colon, some(_)) = name.cut_last(':') else return false
  before_colon.split(':').any(part => {
    unicode.words(part).split_where(word => word == "to") is [_, .., last]
      and fields.season_end(last) is not none
  })
}

// Reports whether a name goes on to a season's line, as in "Out, avoid Jun to Nov".
fn has_avoid_line(name: Str) -> Bool {
  name.lower_ascii().cut_text("avoid").1 is some(rest) and months_mentioned(rest).size >= 2
}

// Reports whether a name has a date anywhere, as in "crew joins, by 2027-12-20". A date in figures
// has three numbers, which `is_simple_name` would refuse anyway, so looking for one only chooses
// the message. But nothing else refuses a day and a month, as in "4 July party".
fn has_date(name: Str) -> Bool {
  pieces = pieces_of(name)
  for at in 0..pieces.size {
    if starts_with_figures(pieces[at..]) { return true }
  }

  has_day_and_month(pieces)
}

// Reports whether a name goes on to a date's line, as in "gales, leave by 2027-10-01". Two lines
// that were joined may have no space between them.
fn has_date_line(name: Str) -> Bool {
  pieces = pieces_of(name).filter(piece => piece != ":")
  for at in 2..pieces.size {
    if Event.all.any(event => pieces[at - 2].ends_with(event.name))
        and Bound.all.any(bound => pieces[at - 1] == bound.word)
        and starts_with_figures(pieces[at..]) {
      return true
    }
  }

  false
}

fn months_mentioned(text: Str) -> List<time.Month> {
  unicode.split_where(text, c => not unicode.is_letter(c)).filter_map(word => month_mentioned(word))
}

// Takes any word that is the first three or more letters of a month.
fn month_mentioned(word: Str) -> time.Month? {
  if word.size < 3 { return none }
  index =
    try time.month_names.find_where(name => word.equals_no_case_ascii(name.first_bytes(word.size)))
  index + 1
}

// Finds "20 Dec", "Dec. 20" or "the 20th of December".
fn has_day_and_month(pieces: [Text]) -> Bool {
  words = pieces.filter(piece => {
    not is_separator(piece) and piece is not "st" | "nd" | "rd" | "th" | "of" | "the"
  })

  for at in 1..words.size {
    for (day, month) in [(at - 1, at), (at, at - 1)] {
      if is_day_of_month(words[day]) and month_mentioned(words[month]) is not none { return true }
    }
  }

  false
}

fn is_day_of_month(piece: Str) -> Bool { piece.parse_digits(10) is some(day) and 1 <= day <= 31 }

// Takes 2027-12-20, 20.12.2027 or 20/12/27, whether or not there's such a day.
fn starts_with_figures(pieces: [Text]) -> Bool {
  [first, mark, middle, second_mark, last, ..] = pieces else return false
  if not (is_number(first) and is_number(middle) and is_number(last)) { return false }
  if not (is_separator(mark) and is_separator(second_mark)) { return false }
  match (first.size, middle.size, last.size) {
    (4, 1..=2, 1..=2) | (1..=2, 1..=2, 4) => true
    (1..=2, 1..=2, 2) => mark == "/"
    else => false
  }
}

type CharKind = digit | letter | space | mark

fn kind(c: Char) -> CharKind {
  if c.is_digit() { return :digit }
  if unicode.is_letter(c) { :letter } else if c.is_space() { :space } else { :mark }
}

// Splits a name into its numbers, its words in lower case, and the marks between them.
fn pieces_of(name: Str) -> List<Text> {
  var pieces = List<Text>(), previous = CharKind.space
  for c in name.chars {
    current = kind(c)
    if current != :space {
      if current != previous { pieces.push("") }
      pieces[pieces.size - 1].push_char(c.lower_ascii())
    }

    previous = current
  }

  pieces
}

fn is_number(piece: Str) -> Bool { piece.chars.all(c => c.is_digit()) }

// An editor may have changed a hyphen into any of these dashes.
fn is_separator(piece: Str) -> Bool {
  piece.chars.all(c => c is '-' | '/' | '.' | '\u{2010}'..='\u{2015}' | '\u{2212}')
}
