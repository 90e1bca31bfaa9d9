// Finds dates inside names, where they'd never be planned for. It takes many more spellings than a
// `leave` or `arrive` line does, since it's looking for mistakes.
import unicode
import ./fields { month_mentioned }
import ./promise { Bound, Event }

type Kind = digit | letter | space | mark

fn kind(c: Char) -> Kind {
  if c.is_digit() { return :digit }
  if unicode.is_letter(c) { :letter } else if c.is_space() { :space } else { :mark }
}

// Splits a name into its numbers, its words in lower case, and the marks between them.
fn pieces_of(name: Str) -> List<Text> {
  var pieces = List<Text>(), previous = Kind.space
  for c in name.chars {
    current = kind(c)
    if current != :space {
      if current != previous { pieces.push("") }
      pieces[pieces.size - 1].push_char(c.lower_ascii())
    }

    previous = current
  }

  pieces
}

fn is_number(piece: Str) -> Bool { piece.chars.all(c => c.is_digit()) }

// An editor may have changed a hyphen into any of these dashes.
fn is_separator(piece: Str) -> Bool {
  piece.chars.all(c => c is '-' | '/' | '.' | '\u{2010}'..='\u{2015}' | '\u{2212}')
}

// Takes 2027-12-20, 20.12.2027 or 20/12/27, whether or not there's such a day.
fn starts_with_figures(pieces: [Text]) -> Bool {
  [first, mark, middle, second_mark, last, ..] = pieces else return false
  if not (is_number(first) and is_number(middle) and is_number(last)) { return false }
  if not (is_separator(mark) and is_separator(second_mark)) { return false }
  match (first.size, middle.size, last.size) {
    (4, 1..=2, 1..=2) | (1..=2, 1..=2, 4) => true
    (1..=2, 1..=2, 2) => mark == "/"
    else => false
  }
}

fn is_day_of_month(piece: Str) -> Bool { piece.parse_digits(10) is some(day) and 1 <= day <= 31 }

// Finds "20 Dec", "Dec. 20" or "the 20th of December".
fn has_day_and_month(pieces: [Text]) -> Bool {
  words = pieces.filter(piece => {
    not is_separator(piece) and piece is not "st" | "nd" | "rd" | "th" | "of" | "the"
  })

  for at in 1..words.size {
    for (day, month) in [(at - 1, at), (at, at - 1)] {
      if is_day_of_month(words[day]) and month_mentioned(words[month]) is not none { return true }
    }
  }

  false
}

// Reports whether a name has a date anywhere, as in "crew joins, by 2027-12-20".
pub fn has_date(name: Str) -> Bool {
  pieces = pieces_of(name)
  for at in 0..pieces.size {
    if starts_with_figures(pieces[at..]) { return true }
  }

  has_day_and_month(pieces)
}

// Reports whether a name goes on to a date's line, as in "gales, leave by 2027-10-01". Two lines
// that were joined may have no space between them.
pub fn has_date_line(name: Str) -> Bool {
  pieces = pieces_of(name).filter(piece => piece != ":")
  for at in 2..pieces.size {
    if Event.all.any(event => pieces[at - 2].ends_with(event.name))
        and Bound.all.any(bound => pieces[at - 1] == bound.word)
        and starts_with_figures(pieces[at..]) {
      return true
    }
  }

  false
}
