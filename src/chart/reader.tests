// Reads a finished chart as a person would: a date from the headings over a mark, and a row from
// the band that it's on. It calls none of the program's functions, and panics on a chart that
// makes no sense.
import time

pub const month_names: [Str; 12] = [
  "Jan", "Feb", "Mar", "Apr", "May", "Jun", "Jul", "Aug", "Sep", "Oct", "Nov", "Dec",
]

// Positions are rounded to a tenth of a pixel, and a day is at least one pixel wide.
const rounding = 0.2

const line_height = 12.0
const commands = ascii_set("MLHV")

// `text` includes that of the elements inside, such as a tooltip.
pub data Element { tag: Text, attributes: Map<Text, Text>, text: Text }

pub fn Element.attribute(self, name: Str) -> Text { @attributes.get(name) else "" }

pub fn Element.number(self, name: Str) -> F64 {
  @attribute(name).to_float() else panic("an attribute isn't a number")
}

fn parse(svg: Str) -> List<Element> {
  var elements = List<Element>(), open = List<Int>()
  for piece in svg.split('<').list()[1..] {
    (tag, some(text)) = piece.cut('>') else panic("a tag doesn't end")
    if tag.strip_prefix("/") is some(name) {
      closed = elements[open.pop() else panic("no element is open")]
      if closed.tag != name { panic("the tags don't nest") }
      if name == "title" { elements[open[open.size - 1]].text = closed.text }
      continue
    }

    (name, rest) = tag.replace("\"", "'").cut(' ')
    parts = (rest else "").split('\'').list()
    var attributes = Map<Text, Text>()
    for at in 1..parts.size by 2 {
      attributes[parts[at - 1].trim().trim_suffix("=")] = parts[at]
    }

    if not tag.ends_with("/") { open.push(elements.size) }
    elements.push(Element { tag: name, attributes, text })
  }

  if not open.is_empty() { panic("an element isn't closed") }
  elements
}

// A stay in port is drawn `above` its passage's band.
pub type Level = above(Int) | top(Int) | inside(Int) | bottom(Int)

pub data Spot { day: Int, level: Level }

pub data Span { from: F64, to: F64 }

fn Element.span(self, start: Str, size: Str) -> Span {
  Span { from: @number(start), to: @number(start) + @number(size) }
}

// The first band's cells are the columns, and `months` has the heading of each.
pub data Chart {
  elements: List<Element>,
  bands: List<Span> = [],
  columns: List<Span> = [],
  months: List<time.YearMonth> = [],
}

pub fn Chart.new(svg: Str) -> Chart {
  var chart = Chart { elements: parse(svg) }
  for cell in chart.all("cell") {
    chart.bands.push_unique(cell.span("y", "height"))
    if chart.bands.size == 1 { chart.columns.push(cell.span("x", "width")) }
  }

  chart.months = chart.headings(:above(0))
  chart
}

pub fn Chart.all(self, class: Str) -> List<Element> {
  @elements.filter(element => element.attribute("class") == class)
}

pub fn Chart.first_day(self) -> Int { @months[0].first_day().day_number() }
pub fn Chart.last_day(self) -> Int { @months[@months.size - 1].last_day().day_number() }

pub fn Chart.level(self, y: F64) -> Level {
  row = @bands.find_where(band => y <= band.to) else return :above(@bands.size)
  band = @bands[row]
  if y < band.from { return :above(row) }
  if y == band.from { :top(row) } else if y == band.to { :bottom(row) } else { :inside(row) }
}

// Returns the row whose band this rectangle covers from top to bottom.
pub fn Chart.row_of(self, rectangle: Element) -> Int {
  @bands.find(rectangle.span("y", "height")) else panic("it isn't on one band")
}

pub fn Chart.column(self, x: F64) -> Int {
  @columns.find_last_where(column => column.from <= x) else panic("it's left of the months")
}

// Each month belongs to the nearest year that's written to its left.
pub fn Chart.headings(self, level: Level) -> List<time.YearMonth> {
  years = @all("year").filter(year => @level(year.number("y")) == level)
  var months = List<time.YearMonth>()
  for heading in @all("month").filter(heading => @level(heading.number("y")) == level) {
    x = heading.number("x")
    if @column(x) != months.size { panic("a heading isn't over its own column") }
    year = years.last_where(year => year.number("x") <= x)?.text.to_int()
      else panic("a month has no year")
    month = month_names.find(heading.text) else panic("a heading isn't a month")
    months.push(time.YearMonth { year, month: month + 1 })
  }

  months
}

// Returns the day that begins at this position, or would if it were `days_before` further left.
pub fn Chart.day_starting(self, x: F64, days_before: F64 = 0.0) -> Int {
  at = @column(x)
  share = (x - @columns[at].from) / (@columns[at].to - @columns[at].from)
  days = share * F64(@months[at].last_day().day) - days_before
  if (days - days.round()).abs() > rounding { panic("it's between two days") }
  @months[at].first_day().day_number() + (days.round().to_int() else panic("a cell has no width"))
}

// Returns the first and last days that a rectangle covers.
pub fn Chart.days_under(self, rectangle: Element) -> (Int, Int) {
  across = rectangle.span("x", "width")
  (@day_starting(across.from), @day_starting(across.to) - 1)
}

// A mark for a day is in the middle of that day.
pub fn Chart.spot(self, x: F64, y: F64) -> Spot {
  Spot { day: @day_starting(x, days_before: 0.5), level: @level(y) }
}

pub fn Chart.dots(self, class: Str) -> List<Spot> {
  @all(class).map(dot => @spot(dot.number("cx"), dot.number("cy")))
}

// Returns the ends and corners of each line or path of this class.
pub fn Chart.lines(self, class: Str) -> List<List<Spot>> {
  @all(class).map(line => line.corners().map(((x, y)) => @spot(x, y)))
}

pub fn Element.corners(self) -> List<(F64, F64)> {
  if @tag == "line" {
    return [(@number("x1"), @number("y1")), (@number("x2"), @number("y2"))]
  }

  var corners = List<(F64, F64)>(), x = 0.0, y = 0.0
  for word in @attribute("d").trim_suffix("Z").replace("V", " V").words() {
    number = word.trim_chars(commands).to_float() else panic("a path has an unknown command")
    if word[0] is 'M' | 'L' | 'H' { x = number } else { y = number }
    if word[0] is not 'M' | 'L' { corners.push((x, y)) }
  }

  corners
}

// Returns the top and bottom of any mark, or none for an element that paints nothing itself.
pub fn Element.extent(self) -> Span? {
  match @tag {
    "g" | "title" => none
    "rect" => @span("y", "height")
    "text" => Span { from: @number("y") - 10.0, to: @number("y") + 2.0 }
    "circle" => Span { from: @number("cy") - @number("r"), to: @number("cy") + @number("r") }
    "path" | "line" => {
      heights = @corners().map(((_, y)) => y).sorted_by(y => y)
      Span { from: heights[0], to: heights[heights.size - 1] }
    }
    else => panic("it's an unknown kind of mark")
  }
}

// Returns the value that the style sheets give a property of this class.
pub fn Chart.style(self, class: Str, property: Str) -> Text? {
  var found: Text? = none
  for sheet in @elements.filter(element => element.tag == "style") {
    for rule in sheet.text.split('}') {
      (selectors, some(body)) = rule.cut('{') else continue
      if not selectors.split(',').any(selector => selector.trim() == ".{class}") { continue }
      for setting in body.split(';') {
        if setting.trim().strip_prefix("{property}: ") is some(value) { found = copy value }
      }
    }
  }

  found
}

// A date's mark is a bar, and then an arrow from the middle of that. `across` and `down` are its
// extent.
pub data Arrow { spot: Spot, points_later: Bool, tooltip: Text, across: Span, down: Span }

pub fn Chart.arrows(self) -> List<Arrow> {
  marks = @elements.filter(element => element.attribute("class") is "from-date" | "by-date")
  marks.map(mark => {
    [(x, top), (_, bottom), (_, y), (tip, _), ..] = mark.corners() else panic("it isn't an arrow")
    Arrow {
      spot: @spot(x, y),
      points_later: tip > x,
      tooltip: mark.text,
      across: Span { from: min(x, tip), to: max(x, tip) },
      down: Span { from: top, to: bottom },
    }
  })
}

// Returns the lines of text that are left of the months, and level with this row. Its dates may go
// on below its band, as far as the next one.
pub fn Chart.lines_beside(self, row: Int) -> List<Element> {
  band = @bands[row]
  next = @bands.get(row + 1)?.from else F64.infinity()
  @elements.filter(element => {
    lowest = if element.attribute("class") == "promise" { next } else { band.to + line_height }
    element.tag == "text"
      and element.number("x") < @columns[0].from
      and band.from <= element.number("y") <= lowest
  })
}

pub fn Chart.words_beside(self, row: Int) -> List<Text> {
  @lines_beside(row).map(line => line.text)
}

// Returns the legend's shades, from left to right.
pub fn Chart.scale(self) -> List<Element> {
  @all("").filter(element => element.attributes.has("x") and element.attributes.has("fill"))
}
