// Reads a voyage file, in which each line is a keyword and its value. README.md has an example.
import time
import unicode
import ./fields
import ./names
import ./promise { Event, Promise }
import ./season { Season }
import ./voyage { Passage, SailingDays, Score, Stay, Voyage, fits_calendar }

// `line` is none for a mistake in the file as a whole.
pub data Mistake { line: Int?, message: Text }

table Keyword | expected: Str {
  title       | "a name for the voyage"
  start       | "a date, such as 2027-05-03"
  passage     | "a name, such as Falmouth to Madeira"
  stay        | "whole weeks with the minimum first, such as 2 to 6 weeks"
  sail        | "at least one whole day, such as 10 days"
  scores      | "twelve whole numbers from 0 to 10, January first"
  avoid       | "a season, such as Jun 1 to Nov 30: hurricanes"
  leave       | "`from` or `by` and a date, such as from 2027-09-13: house sale"
  arrive      | "`from` or `by` and a date, such as by 2027-10-10: family flies in"
}

type Line { number: Int, keyword: Keyword, value: Str }

fn Line.mistake(self, problem: Str) -> Mistake {
  Mistake { line: @number, message: "`{@keyword.name}` {problem}" }
}

fn Line.malformed(self) -> Mistake { @mistake("needs {@keyword.expected}") }

fn Line.fail_if(self, refusal: names.Refusal?) {
  if refusal is some(reason) { fail @mistake(reason.message) }
}

// Stores the value that was read from this line. A second line can't replace the first.
fn Line.set_once<T>(self, edit slot: T?, take value: T?) {
  if slot is not none { fail @mistake("is given twice") }
  if value is none { fail @malformed() }
  slot = value
}

// A comment is a line that begins with #, or what follows a # that stands alone, so that a passage
// can be named "Leg #2".
fn without_comment(text: Str) -> Str {
  if text.starts_with("#") { return "" }
  chars = unicode.char_indices(text).list()
  for index, (at, c) in chars {
    if c == '#'
        and chars[index - 1].1.is_space()
        and (chars.get(index + 1)?.1 else ' ').is_space() {
      return unicode.trim(text[..at])
    }
  }

  text
}

// An editor may start a new line at one of these, although `lines` doesn't. What looks like the
// next line would then be lost in a comment or a name.
fn is_unusual_line_break(c: Char) -> Bool {
  c is '\r' | '\u{b}' | '\u{c}' | '\u{85}' | '\u{2028}' | '\u{2029}'
}

fn read_lines(text: Str) -> List<Line> {
  var lines = List<Line>()
  for index, raw in text.trim_prefix("\u{feff}").lines() {
    trimmed = unicode.trim(raw)
    if trimmed.chars.any(c => is_unusual_line_break(c)) {
      fail Mistake {
        line: index + 1,
        message: "this line has an unusual line break inside it, so retype it",
      }
    }

    content = without_comment(trimmed)
    if content.is_empty() { continue }
    (word, rest) = unicode.split_prefix_where(content, c => not c.is_space())
    keyword = Keyword.from_name(word) else {
      known = Keyword.all.map(keyword => keyword.name).join(", ")
      fail Mistake { line: index + 1, message: "`{word}` isn't one of {known}" }
    }

    if rest.is_empty() {
      fail Line { number: index + 1, keyword, value: "" }.malformed()
    }

    lines.push(Line { number: index + 1, keyword, value: unicode.trim(rest) })
  }

  lines
}

// Returns false only if no voyage's file begins with these bytes, which may end anywhere.
pub fn can_begin_with(head: [u8]) -> Bool {
  head.trim_partial_char().utf8_lossy().trim_prefix("\u{feff}").lines().all(line => {
    (word, _) = unicode.split_prefix_where(unicode.trim(line), c => not c.is_space())
    word.starts_with("#") or Keyword.all.any(keyword => keyword.name.starts_with(word))
  })
}

fn read_season(line: Line) -> Season {
  season = fields.forbidden_season(line.value) else fail line.malformed()
  line.fail_if(names.season_refusal(season))
  season
}

fn read_promise(line: Line, event: Event) -> Promise {
  promise = fields.promise(event, line.value) else fail line.malformed()
  line.fail_if(names.promise_refusal(promise.name))
  promise
}

fn read_passage(heading: Line, details: [Line]) -> Passage {
  heading.fail_if(names.passage_refusal(heading.value))

  var stay: Stay? = none, days: SailingDays? = none, scores: [Score; 12]? = none
  var forbidden = List<Season>(), promises = List<Promise>()
  for line in details {
    match line.keyword {
      :stay => line.set_once(edit stay, fields.stay(line.value))
      :sail => line.set_once(edit days, fields.sailing_days(line.value))
      :scores => line.set_once(edit scores, fields.scores(line.value))
      :avoid => forbidden.push(read_season(line))
      :leave => promises.push(read_promise(line, :leave))
      :arrive => promises.push(read_promise(line, :arrive))
      :title | :start => fail line.mistake("has to come before the first passage")
      :passage => panic("the next passage ends this one's lines")
    }
  }

  Passage {
    name: heading.value,
    stay: stay else fail heading.mistake("has no `stay` line"),
    days: days else fail heading.mistake("has no `sail` line"),
    scores: scores else fail heading.mistake("has no `scores` line"),
    forbidden,
    promises,
  }
}

pub fn read(text: Str) -> Voyage {
  lines = read_lines(text)
  sections = lines.split_where(line => line.keyword == :passage)
  var title: Text? = none, start: time.Date? = none
  for line in sections[0] {
    match line.keyword {
      :title => {
        line.fail_if(names.title_refusal(line.value))
        line.set_once(edit title, copy line.value)
      }
      :start => line.set_once(edit start, time.Date.parse(line.value))
      else => fail line.mistake("has to come after a `passage` line")
    }
  }

  var passages = List<Passage>()
  for index, heading in lines.filter(line => line.keyword == :passage) {
    passages.push(read_passage(heading, sections[index + 1]))
  }

  first_day = start else fail Mistake { line: none, message: "there's no `start` line" }
  if passages.is_empty() {
    fail Mistake { line: none, message: "there are no passages" }
  }

  if not fits_calendar(first_day, passages) {
    fail Mistake { line: none, message: "with its longest stays, the voyage would end after 9999" }
  }

  Voyage { title: title else "Sailing seasons", start: first_day, passages }
}
