// How near a passage comes to dates that it can't meet.
import time
import ./promise { is_kept }
import ./voyage { Passage, is_safe }

// Leaving on `departure` misses one of the passage's dates by `days`, and none by more.
pub data NearMiss { departure: Int, days: Int }

// Each date, taken alone, would be met by sailing this many days sooner or later.
pub spec fn is_within(passage: Passage, departure: Int, days: Int) -> Bool {
  arrival = departure + passage.days
  every promise in passage.promises {
    is_kept(promise, departure - days, arrival - days)
      or is_kept(promise, departure + days, arrival + days)
  }
}

// Of the safe days in `ready`, none comes nearer than `nearest`, and no earlier one comes as near.
// It's none just if no day is safe.
pub spec fn is_nearest(passage: Passage, ready: [Int], nearest: NearMiss?) -> Bool {
  miss = nearest else return every day in ready { not is_safe(passage, day) }
  miss.days >= 0
    and ready.has(miss.departure)
    and is_safe(passage, miss.departure)
    and is_within(passage, miss.departure, miss.days)
    and every day in ready {
      if is_safe(passage, day) {
        (miss.days == 0 or not is_within(passage, day, miss.days - 1))
          and (day >= miss.departure or not is_within(passage, day, miss.days))
      }
    }
}

fn worst_miss(passage: Passage, departure: time.DayNumber) -> Int {
  var worst = 0
  for promise in passage.promises {
    worst = max(worst, -promise.margin(departure, departure + passage.days))
  }

  worst
}

// Returns none if leaving on any of these days meets a forbidden season.
pub fn nearest(passage: Passage, ready: [Int]) -> NearMiss? {
  claim is_nearest(passage, ready, result)

  var best: NearMiss? = none
  for departure in ready {
    days = worst_miss(passage, departure)
    if best is some(other) and (other.days, other.departure) <= (days, departure) { continue }
    if passage.can_leave_on(departure) { best = NearMiss { departure, days } }
  }

  best
}
