// The itinerary as one line, which slants across a band at sea and runs between bands in port.
import markup
import ../voyage { Voyage }
import ./layout { Layout, band_height, band_top, gap_height, px }

fn port_level(row: Int) -> Int { band_top(row) - gap_height / 2 }

// The caption goes beyond the end of the stay, where there's room for it however short that is.
fn stay_caption(layout: Layout, weeks: Int, departure: Int, row: Int) -> Html {
  x = px(layout.noon(departure) + 8.0)
  "<text class='stay' x='{x}' y='{port_level(row) + 4}'>{weeks.with_noun("week", "weeks")} in port</text>"
}

pub fn route(layout: Layout, voyage: Voyage, departures: [Int]) -> Html {
  start = px(layout.noon(voyage.start.day_number()))
  var path = "M{start} {port_level(0)}", marks = List<Html>()
  for row, departure in departures {
    top = band_top(row)
    leaves = px(layout.noon(departure))
    arrives = px(layout.noon(departure + voyage.passages[row].days))
    path += " H{leaves} V{top} L{arrives} {top + band_height} V{port_level(row + 1)}"
    marks.push(stay_caption(layout, voyage.stay_weeks(departures, row), departure, row))
    marks.push("<circle class='departure' cx='{leaves}' cy='{top}' r='4.5'/>")
  }

  end = px(layout.noon(voyage.stay_start(departures, departures.size)))
  """
    <path class='route-edge' d='{path}'/><path class='route' d='{path}'/>{marks}
    <circle class='terminus' cx='{start}' cy='{port_level(0)}' r='4'/>
    <circle class='terminus' cx='{end}' cy='{port_level(departures.size)}' r='4'/>

    """
}
