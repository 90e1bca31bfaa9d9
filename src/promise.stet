// The dates that we've promised, such as to arrive by a certain day. What README.md, the chart and
// the messages call a date is a `Promise` in the code: one `leave` or `arrive` line of the file.
import time

pub type Event = leave | arrive

// Both of these allow the day itself.
pub table Bound | word: Str {
  earliest      | "from"
  latest        | "by"
}

pub data Promise { event: Event, bound: Bound, day: time.DayNumber, name: Text = "" }

// Returns the words that come before the day, such as "arrive by".
pub fn Promise.kind(self) -> Text { "{@event.name} {@bound.word}" }

pub spec fn is_kept(promise: Promise, departure: Int, arrival: Int) -> Bool {
  match (promise.event, promise.bound) {
    (:leave, :earliest) => departure >= promise.day
    (:leave, :latest) => departure <= promise.day
    (:arrive, :earliest) => arrival >= promise.day
    (:arrive, :latest) => arrival <= promise.day
  }
}

// Returns the days that a sailing has to spare, which are negative if it misses the date.
pub fn Promise.margin(self, departure: Int, arrival: Int) -> Int {
  claim (result >= 0) == is_kept(self, departure, arrival)

  day = match @event {
    :leave => departure
    :arrive => arrival
  }

  match @bound {
    :earliest => day - @day
    :latest => @day - day
  }
}
