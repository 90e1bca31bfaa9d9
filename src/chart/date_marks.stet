// Marks each date with a bar on its day, and an arrow toward the days that it allows. A date to
// leave goes above its band, and a date to arrive below. Each has a lane, so that none hides
// another.
import markup
import ../promise { Bound, Event }
import ../voyage { Passage }
import ./labels { promise_line }
import ./layout { Layout, band_height, lane_height, px }

pub const arrow_length = 16

pub fn arrow(bound: Bound, x: F64, y: Int) -> Text {
  direction = match bound {
    :earliest => 1.0
    :latest => -1.0
  }

  tip = px(x + direction * F64(arrow_length))
  barb = px(x + direction * F64(arrow_length - 5))
  "M{px(x)} {y - 5} V{y + 5} M{px(x)} {y} H{tip} M{barb} {y - 3} L{tip} {y} L{barb} {y + 3}"
}

// The first lane above a band stays clear of the dots on the band's edge.
fn lane_middle(layout: Layout, event: Event, lane: Int, row: Int) -> Int {
  match event {
    :leave => layout.band_top(row) - 12 - lane_height * lane
    :arrive => layout.band_top(row) + band_height + 8 + lane_height * lane
  }
}

// A date outside the months has no mark.
pub fn draw(layout: Layout, passage: Passage, row: Int) -> Html {
  var marks = List<Html>()
  for event in Event.all {
    shown = passage.promises.filter(promise => {
      promise.event == event and layout.first_day() <= promise.day <= layout.last_day()
    })

    for lane, promise in shown {
      path = arrow(promise.bound, layout.noon(promise.day), lane_middle(layout, event, lane, row))
      marks.push(
        "<path class='{promise.bound.word}-date' d='{path}'><title>{promise_line(promise)}</title></path>"
      )
    }
  }

  "{marks}"
}
