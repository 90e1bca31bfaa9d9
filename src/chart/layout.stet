// Where days and rows are on the page. Time runs to the right, and the passages run down.
import time
import unicode
import ../voyage { Voyage }

pub const margin = 28
pub const band_height = 50
pub const gap_height = 30   // between two bands, where the stay in port is drawn
pub const line_height = 16  // of the words beside a band
pub const lane_height = 13  // for the mark of one date, above or below a band
pub const legend_line_height = 22
const first_row_top = 198
const min_timeline_width = 1000

// The marks of the dates to leave go between `top` and the band.
pub data Row { top: Int, band_top: Int }

// The timeline has every month from `first_month` to `last_month`, and begins at `left`.
// `rows` has one more item than there are passages, for where another would go.
pub data Layout {
  first_month: time.YearMonth,
  last_month: time.YearMonth,
  left: Int,
  rows: List<Row>,
}

// Each of a passage's dates adds a line to the words beside it, which pushes the later rows down.
// That also leaves room below the band to mark its dates to arrive. The legend has a line for them.
fn stack_rows(voyage: Voyage) -> List<Row> {
  var rows = List<Row>(), top = first_row_top
  if voyage.has_dates() { top += legend_line_height }
  for passage in voyage.passages {
    band_top = top + lane_height * passage.promises.count(promise => promise.event == :leave)
    rows.push(Row { top, band_top })
    top = band_top + band_height + gap_height + line_height * passage.promises.size
  }

  rows + [Row { top, band_top: top }]
}

// Covers the days from the voyage's start to `last` and two months more, and at least a year, so
// that every season is seen.
pub fn Layout.covering(voyage: Voyage, last: time.Date, left: Int) -> Layout {
  first_month = voyage.start.year_month()
  later_months = max(first_month.months_until(last.year_month()) + 2, 11)
  end_of_calendar = time.YearMonth { year: 9999, month: 12 }
  Layout {
    first_month,
    last_month: first_month.plus_months(later_months) else end_of_calendar,
    left,
    rows: stack_rows(voyage),
  }
}

pub fn Layout.months(self) -> List<time.YearMonth> { @first_month.through(@last_month) }
pub fn Layout.first_day(self) -> Int { @first_month.first_day().day_number() }
pub fn Layout.last_day(self) -> Int { @last_month.last_day().day_number() }

// A short voyage is stretched to fill the page, and a long one makes the page wider.
fn Layout.day_width(self) -> F64 {
  max(F64(min_timeline_width) / F64(@last_day() + 1 - @first_day()), 1.0)
}

// Returns where the day begins.
pub fn Layout.edge(self, day: Int) -> F64 { F64(@left) + F64(day - @first_day()) * @day_width() }
pub fn Layout.noon(self, day: Int) -> F64 { @edge(day) + @day_width() / 2.0 }
pub fn Layout.right(self) -> F64 { @edge(@last_day() + 1) }

pub fn Layout.row_top(self, row: Int) -> Int { @rows[row].top }
pub fn Layout.band_top(self, row: Int) -> Int { @rows[row].band_top }

pub fn px(x: F64) -> Text { x.to_fixed(1) }

// Letters of other alphabets may be as wide as capitals. Those that take two columns have room.
fn is_wide_letter(c: Char) -> Bool {
  if Int(c) < 128 { return c is 'A'..='Z' | 'm' | 'w' }
  unicode.is_letter(c) and unicode.char_width(c) == 1
}

// An estimate that errs on the wide side, since the viewer chooses the font.
pub fn text_width(text: Str, font_size: Int) -> Int {
  wide_letters = text.char_list().count(c => is_wide_letter(c))
  (unicode.display_width(text) * 52 + wide_letters * 32) * font_size / 100
}
