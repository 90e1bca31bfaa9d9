// Everything is painted in the right order, with a style, and with room of its own.
import ../reader { Span }
import ./charted { charted, charted_with }

// The cells are opaque, and the amber area nearly so. The next test covers the scores.
test "no mark is painted over, or lies off the page" (seed: u64) {
  chart = charted(seed).chart
  classes = chart.elements.map(element => element.attribute("class"))
  for (under, over) in [
    ("paper", "cell"),
    ("cell", "route-edge"),
    ("slip-area", "route-edge"),
    ("route-edge", "route"),
  ] {
    if classes.find_last_where(class => class == under) is some(last) {
      expect classes.find(over) is some(first) and last < first
    }
  }

  var painted = Set<Int>()
  for element in reverse chart.elements {
    match element.attribute("class") {
      "cell" => painted.add(chart.row_of(element))
      "forbidden" | "blocked" => expect not painted.has(chart.row_of(element))
      "slip-area" | "last-chance" | "refused-route" =>
        expect chart.level(element.corners()[0].1) is :top(row) and not painted.has(row)
      else => {}
    }
  }

  picture = chart.elements[0]
  expect picture.attribute("viewBox")
    == "0 0 {picture.attribute("width")} {picture.attribute("height")}"
  expect chart.columns[chart.columns.size - 1].to < picture.number("width")
  expect chart.elements.all(
    element => element.tag != "text" or 0.0 < element.number("y") < picture.number("height")
  )
}

// The veil over a passage that we never come to is meant to fade its scores, with all the rest.
test "nothing is painted over a score, and only a veil fades one" (seed: u64) {
  chart = charted(seed).chart
  first = chart.elements.find_where(element => element.attribute("class") == "score")
    else panic("there are no scores")
  var later = List<Span>()
  for element in reverse chart.elements[first..] {
    extent = element.extent() else continue
    match element.attribute("class") {
      "score" => expect later.all(mark => mark.to < extent.from or extent.to < mark.from)
      "veil" => {}
      else => later.push(extent)
    }
  }
}

// A dark number can't be read on a dark line, even if it's on top.
test "each score has a solid edge of paper, which parts it from any line beneath" {
  chart = charted(0).chart
  expect chart.style("score", "stroke") == chart.style("paper", "fill")
  expect chart.style("score", "stroke-width") == "3px"
  expect chart.style("score", "paint-order") == "stroke"
  expect chart.style("score", each("opacity", "stroke-opacity")) is none
}

// A mark with no style would be drawn in solid black, or not at all.
test "every mark has a style" (seed: u64) {
  chart = charted(seed).chart
  style = chart.elements.filter(element => element.tag == "style").map(sheet => sheet.text).join("")
  styled = Set.of(style.replace(",", " ").words().map(word => copy word))
  for element in chart.elements {
    for class in element.attribute("class").words() {
      expect styled.has(".{class}") or class is "key" | "detail"
    }
  }

  pattern = chart.elements.first_where(element => element.tag == "pattern")?.attribute("id") else ""
  expect style.contains(".forbidden \{ fill: url(#{pattern}) }")
}

test "a date's mark has a lane to itself, on its own band's side of the stay in port" (seed: u64) {
  chart = charted_with(seed, most_dates: 9).chart
  arrows = chart.arrows()
  texts =
    chart.elements.filter(text => text.tag == "text" and text.number("x") >= chart.columns[0].from)
  for at, arrow in arrows {
    Span { from, to } = arrow.down
    expect arrows[..at].all(other => other.down.to < from or to < other.down.from)
    expect chart.bands.all(band => band.to < from or to < band.from - 5.0)
    expect texts.all(text => text.number("y") + 2.0 < from or to < text.number("y") - 10.0)
    expect arrow.across.to < chart.elements[0].number("width")

    :above(row) = arrow.spot.level else panic("it's on a band")
    if chart.all("stay").get(row) is some(stay) {
      expect (stay.number("y") < from) == arrow.tooltip.starts_with("Must leave")
    }
  }
}

test "the lines beside the rows don't overlap, however many dates there are" (seed: u64) {
  chart = charted_with(seed, most_dates: 9).chart
  var above = 0.0
  for row in 0..chart.bands.size {
    for at, line in chart.lines_beside(row) {
      expect line.number("y") - above >= if at == 0 { 32.0 } else { 16.0 }
      above = line.number("y")
    }
  }
}
