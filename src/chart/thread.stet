// The marks that go over the bands: the itinerary's thread, the slips, the last departures, and the
// dead end with its refused departures and the veil over the passages after it.
import markup
import ../slip { Slip }
import ../voyage { Passage, Voyage }
import ./layout { Layout, band_height, gap_height, px }

// A sailing slants across its band, from noon on the day that it leaves, at the top, to noon on the
// day that it arrives, at the bottom.
data Sailing { leaves: F64, arrives: F64, top: Int, bottom: Int }

fn Sailing.new(layout: Layout, passage: Passage, departure: Int, row: Int) -> Sailing {
  top = layout.band_top(row)
  Sailing {
    leaves: layout.noon(departure),
    arrives: layout.noon(departure + passage.days),
    top,
    bottom: top + band_height,
  }
}

// Returns where the line ends, as a point of a path.
fn Sailing.end(self) -> Text { "{px(@arrives)} {@bottom}" }

// The same, for a line that has to stop at `right` if it gets there before it arrives.
fn Sailing.end_before(self, right: F64) -> Text {
  if @arrives < right { return @end() }
  share = (right - @leaves) / (@arrives - @leaves)
  "{px(right)} {px(F64(@top) + share * F64(band_height))}"
}

fn port_level(layout: Layout, row: Int) -> Int { layout.row_top(row) - gap_height / 2 }

// The caption goes beyond the end of the stay, where there's room for it however short that is.
fn stay_caption(layout: Layout, weeks: Int, departure: Int, row: Int) -> Html {
  x = px(layout.noon(departure) + 8.0)
  "<text class='stay' x='{x}' y='{port_level(layout, row) + 4}'>{weeks.with_noun("week", "weeks")} in port</text>"
}

// The itinerary is one line, which crosses a band at sea and runs between bands in port.
pub fn route(layout: Layout, voyage: Voyage, departures: [Int]) -> Html {
  start = px(layout.noon(voyage.start.day_number()))
  var path = "M{start} {port_level(layout, 0)}", marks = List<Html>()
  for row, departure in departures {
    sailing = Sailing(layout, voyage.passages[row], departure, row)
    leaves = px(sailing.leaves)
    path += " H{leaves} V{sailing.top} L{sailing.end()} V{port_level(layout, row + 1)}"
    marks.push(stay_caption(layout, voyage.stay_weeks(departures, row), departure, row))
    marks.push("<circle class='departure' cx='{leaves}' cy='{sailing.top}' r='4.5'/>")
  }

  end = px(layout.noon(voyage.stay_start(departures, departures.size)))
  """
    <path class='route-edge' d='{path}'/><path class='route' d='{path}'/>{marks}
    <circle class='terminus' cx='{start}' cy='{port_level(layout, 0)}' r='4'/>
    <circle class='terminus' cx='{end}' cy='{port_level(layout, departures.size)}' r='4'/>

    """
}

// Shades all that the passage sweeps over as it slips, under a bar that ends on the latest
// departure.
pub fn slip_area(layout: Layout, passage: Passage, departure: Int, slip: Slip, row: Int) -> Html {
  if slip.days == 0 { return "" }
  planned = Sailing(layout, passage, departure, row)
  latest = Sailing(layout, passage, departure + slip.days, row)
  (leaves, leaves_late, top) = (px(planned.leaves), px(latest.leaves), planned.top)
  """
    <path class='slip-area' d='M{leaves} {top} H{leaves_late} L{latest.end()} H{px(planned.arrives)} Z'/>
    <line class='slip' x1='{leaves}' x2='{leaves_late}' y1='{top}' y2='{top}'/>

    """
}

// Draws the last departure that would beat the next forbidden season, if it's within the months.
// Its dotted line has the class `last-chance`, since its ring has `last-departure`.
pub fn last_departure(layout: Layout, passage: Passage, departure: Int, row: Int) -> Html {
  day = slip.last_departure(passage, departure) else return ""
  if day > layout.last_day() { return "" }
  sailing = Sailing(layout, passage, day, row)
  (leaves, end) = (px(sailing.leaves), sailing.end_before(layout.right()))
  """
    <path class='last-chance' d='M{px(layout.noon(departure))} {sailing.top} H{leaves} L{end}'/>
    <circle class='last-departure' cx='{leaves}' cy='{sailing.top}' r='3'/>

    """
}

// Outlines the passage that can't be reached, and draws each way that it was tried.
pub fn dead_end(layout: Layout, passage: Passage, refused: [Int], row: Int) -> Html {
  var tries = List<Html>()
  for departure in refused {
    sailing = Sailing(layout, passage, departure, row)
    leaves = px(sailing.leaves)
    tries.push("<path class='refused-route' d='M{leaves} {sailing.top} L{sailing.end()}'/>")
    tries.push("<circle class='refused' cx='{leaves}' cy='{sailing.top}' r='3'/>")
  }

  (top, width) = (layout.band_top(row), px(layout.right() - F64(layout.left)))
  "<rect class='blocked' x='{layout.left}' y='{top}' width='{width}' height='{band_height}'/>{tries}\n"
}

// Picks out the refused departure that comes nearest to the passage's dates.
pub fn nearest(layout: Layout, passage: Passage, departure: Int, row: Int) -> Html {
  sailing = Sailing(layout, passage, departure, row)
  leaves = px(sailing.leaves)
  """
    <path class='nearest-route' d='M{leaves} {sailing.top} L{sailing.end()}'/>
    <circle class='nearest' cx='{leaves}' cy='{sailing.top}' r='4.5'/>

    """
}

// Fades a passage that comes after the one that can't be reached.
pub fn veil(layout: Layout, row: Int) -> Html {
  top = layout.row_top(row) - 10
  height = layout.row_top(row + 1) - 20 - top
  "<rect class='veil' x='0' y='{top}' width='{px(layout.right())}' height='{height}'/>\n"
}
