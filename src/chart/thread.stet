// The itinerary as one line, which slants across a band at sea and runs between bands in port.
import markup
import ../slip { Slip, last_departure }
import ../voyage { Passage, Voyage }
import ./layout { Layout, band_height, gap_height, px }

fn port_level(layout: Layout, row: Int) -> Int { layout.row_top(row) - gap_height / 2 }

// The caption goes beyond the end of the stay, where there's room for it however short that is.
fn stay_caption(layout: Layout, weeks: Int, departure: Int, row: Int) -> Html {
  x = px(layout.noon(departure) + 8.0)
  "<text class='stay' x='{x}' y='{port_level(layout, row) + 4}'>{weeks.with_noun("week", "weeks")} in port</text>"
}

pub fn route(layout: Layout, voyage: Voyage, departures: [Int]) -> Html {
  start = px(layout.noon(voyage.start.day_number()))
  var path = "M{start} {port_level(layout, 0)}", marks = List<Html>()
  for row, departure in departures {
    top = layout.band_top(row)
    leaves = px(layout.noon(departure))
    arrives = px(layout.noon(departure + voyage.passages[row].days))
    path += " H{leaves} V{top} L{arrives} {top + band_height} V{port_level(layout, row + 1)}"
    marks.push(stay_caption(layout, voyage.stay_weeks(departures, row), departure, row))
    marks.push("<circle class='departure' cx='{leaves}' cy='{top}' r='4.5'/>")
  }

  end = px(layout.noon(voyage.stay_start(departures, departures.size)))
  """
    <path class='route-edge' d='{path}'/><path class='route' d='{path}'/>{marks}
    <circle class='terminus' cx='{start}' cy='{port_level(layout, 0)}' r='4'/>
    <circle class='terminus' cx='{end}' cy='{port_level(layout, departures.size)}' r='4'/>

    """
}

// Shades all that the passage sweeps over as it slips, under a bar that ends on the latest
// departure.
pub fn slip_area(layout: Layout, passage: Passage, departure: Int, slip: Slip, row: Int) -> Html {
  if slip.days == 0 { return "" }
  top = layout.band_top(row)
  bottom = top + band_height
  latest = departure + slip.days
  [leaves, arrives, leaves_late, arrives_late] = [
    departure,
    departure + passage.days,
    latest,
    latest + passage.days,
  ].map(day => px(layout.noon(day))) else panic("there are four corners")
  """
    <path class='slip-area' d='M{leaves} {top} H{leaves_late} L{arrives_late} {bottom} H{arrives} Z'/>
    <line class='slip' x1='{leaves}' x2='{leaves_late}' y1='{top}' y2='{top}'/>

    """
}

// Draws the last passage that would beat the next forbidden season, if it leaves within the months.
// Its line stops at their edge.
pub fn last_chance(layout: Layout, passage: Passage, departure: Int, row: Int) -> Html {
  last = last_departure(passage, departure) else return ""
  if last > layout.last_day() { return "" }
  top = layout.band_top(row)
  (leaves, arrives) = (layout.noon(last), layout.noon(last + passage.days))
  end: Text = if arrives < layout.right() {
    "{px(arrives)} {top + band_height}"
  } else {
    share = (layout.right() - leaves) / (arrives - leaves)
    "{px(layout.right())} {px(F64(top) + share * F64(band_height))}"
  }

  """
    <path class='last-chance' d='M{px(layout.noon(departure))} {top} H{px(leaves)} L{end}'/>
    <circle class='last-departure' cx='{px(leaves)}' cy='{top}' r='3'/>

    """
}

// Outlines the passage that can't be reached, and draws each way that it was tried.
pub fn dead_end(layout: Layout, passage: Passage, refused: [Int], row: Int) -> Html {
  top = layout.band_top(row)
  var tries = List<Html>()
  for departure in refused {
    leaves = px(layout.noon(departure))
    arrives = px(layout.noon(departure + passage.days))
    tries.push("<path class='refused-route' d='M{leaves} {top} L{arrives} {top + band_height}'/>")
    tries.push("<circle class='refused' cx='{leaves}' cy='{top}' r='3'/>")
  }

  width = px(layout.right() - F64(layout.left))
  "<rect class='blocked' x='{layout.left}' y='{top}' width='{width}' height='{band_height}'/>{tries}\n"
}

// Picks out the refused departure that comes nearest to the passage's dates.
pub fn nearest(layout: Layout, passage: Passage, departure: Int, row: Int) -> Html {
  top = layout.band_top(row)
  leaves = px(layout.noon(departure))
  arrives = px(layout.noon(departure + passage.days))
  """
    <path class='nearest-route' d='M{leaves} {top} L{arrives} {top + band_height}'/>
    <circle class='nearest' cx='{leaves}' cy='{top}' r='4.5'/>

    """
}

// Fades a passage that comes after the one that can't be reached.
pub fn veil(layout: Layout, row: Int) -> Html {
  top = layout.row_top(row) - 10
  height = layout.row_top(row + 1) - 20 - top
  "<rect class='veil' x='0' y='{top}' width='{px(layout.right())}' height='{height}'/>\n"
}
