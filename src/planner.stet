// Finds the best itinerary. Stays are whole weeks, so the days on which a port can be reached are
// a week apart. For each port in turn, the planner keeps the best way to arrive on each of them.
part proofs/planner

import time
import ./near_miss { NearMiss, is_nearest }
import ./voyage {
  Passage, Voyage, arrival_before, is_allowed_stay, is_allowed_departure, is_legal, passage_score,
  total_score,
}
import ./windows

// The first passage that can't be reached is the one at `index`. `refused` has every day on which
// the stays would let it leave, and each meets a forbidden season or misses a date. `nearest` is
// the best of them that only misses dates.
pub data DeadEnd { index: Int, refused: List<Int>, nearest: NearMiss? }

// There's a departure day for each passage, or for each one before the dead end if there is one.
pub data Itinerary { departures: List<Int>, total: Int, dead_end: DeadEnd? = none }

// The best total score so far, and the week of arrival in the port before that led to it.
data Arrival { total: Size, previous_week: Int }

// `arrivals[week]` is for the day `first_day + 7 * week`, and is none if no itinerary arrives then.
data Port { first_day: Int, arrivals: List<Arrival?> }

// Scores aren't negative, so any arrival outranks none.
fn rank(arrival: Arrival?) -> Int { arrival?.total else -1 }

// For each week that the passage might leave, from the earliest, returns the best week to have
// arrived in this port.
fn Port.best_weeks(self, passage: Passage) -> List<Int> {
  stay_range = passage.stay.max_weeks - passage.stay.min_weeks
  windows.best_positions(@arrivals.map(arrival => rank(arrival)), stay_range)
}

// Returns the days on which the passage could leave this port, if it had no seasons or dates.
fn Port.ready_days(self, passage: Passage) -> List<Int> {
  var days = List<Int>()
  for week, previous_week in @best_weeks(passage) {
    if @arrivals[previous_week] is not none {
      days.push(@first_day + 7 * (passage.stay.min_weeks + week))
    }
  }

  days
}

// Returns the port at the other end of the passage.
fn Port.sail(self, passage: Passage) -> Port {
  claim follows(self, passage, result)

  first_departure = @first_day + 7 * passage.stay.min_weeks
  var arrivals = List<Arrival?>()
  for week, previous_week in @best_weeks(passage) {
    invariant arrivals.size == week

    // Each week that's done holds the best way to sail in that week.
    invariant every done, arrival in arrivals { is_best_arrival(self, passage, done, arrival) }

    departure = first_departure + 7 * week
    if @arrivals[previous_week] is some(previous)
        and passage.is_on_time(departure)
        and passage.can_leave_on(departure) {
      arrivals.push(Arrival { total: previous.total + passage.score(departure), previous_week })
    } else {
      arrivals.push(none)
    }
  }

  Port { first_day: first_departure + passage.days, arrivals }
}

// Returns the home port, and then each port that some itinerary reaches.
fn reachable_ports(voyage: Voyage) -> List<Port> {
  claim is_chain(voyage, result)
  claim result[result.size - 1].arrivals.any(arrival => arrival is not none)
  claim every rival: List<Int> {
    if is_legal(voyage, rival) { rival.size < result.size }
  }

  at_home = Arrival { total: 0, previous_week: 0 }
  var ports: List<Port> = [Port { first_day: voyage.start.day_number(), arrivals: [at_home] }]
  for index, passage in voyage.passages {
    next = ports[index].sail(passage)
    if next.arrivals.all(arrival => arrival is none) {
      prove every rival: List<Int> {
        if is_legal(voyage, rival) { rival.size < ports.size }
      } by {
        dead_end(voyage, ports, next, rival)
      }

      break
    }

    ports.push(next)
  }

  ports
}

// Follows an arrival in the last port back to the home port.
fn departures_to(voyage: Voyage, ports: [Port], last_week: Int) -> List<Int> {
  proved require is_chain(voyage, ports)
  proved require 0 <= last_week < ports[ports.size - 1].arrivals.size
  proved require ports[ports.size - 1].arrivals[last_week] is not none
  claim result.size == ports.size - 1 and is_legal(voyage, result)
  claim total_score(voyage, result) == rank(ports[ports.size - 1].arrivals[last_week])
  claim is_traced(voyage, ports, result)
  claim arrival_before(voyage, result, result.size)
    == ports[ports.size - 1].first_day + 7 * last_week

  var departures = List.filled(ports.size - 1, 0), week = last_week
  for index in reverse 0..departures.size {
    invariant every later in index..departures.size {
      passage = voyage.passages[later]
      arrived = if later == index {
        ports[index].first_day + 7 * week
      } else {
        departures[later - 1] + voyage.passages[later - 1].days
      }

      is_allowed_departure(passage, departures[later])
        and is_allowed_stay(passage.stay, departures[later] - arrived)
        and is_link(ports[later], passage, ports[later + 1], arrived, departures[later])
    }

    invariant rank(ports[index].arrivals[week])
        + score_between(voyage, departures, index, departures.size)
      == rank(ports[ports.size - 1].arrivals[last_week])

    invariant if index == departures.size {
      week == last_week
    } else {
      arrival_before(voyage, departures, departures.size)
        == ports[ports.size - 1].first_day + 7 * last_week
    }

    spec unchanged = departures
    destination = ports[index + 1]
    arrival = destination.arrivals[week] else panic("an arrival only follows another one")
    departures[index] = destination.first_day + 7 * week - voyage.passages[index].days
    proof score_grows_backward(voyage, unchanged, departures, index)
    week = arrival.previous_week
  }

  departures
}

// Returns the itinerary that gets furthest, with the best total score. Among equals, it takes the
// earliest departures, which leave the most room to slip.
pub fn best_itinerary(voyage: Voyage) -> Itinerary {
  claim is_legal(voyage, result.departures)
  claim result.total == total_score(voyage, result.departures)

  // No legal itinerary gets further, and none that gets as far scores more.
  claim every rival: List<Int> {
    if is_legal(voyage, rival) { rival.size <= result.departures.size }
  }

  claim every rival: List<Int> {
    if is_legal(voyage, rival) and rival.size == result.departures.size {
      total_score(voyage, rival) <= result.total
    }
  }

  // None that scores as much has any departure that's earlier.
  claim every rival: List<Int> {
    if is_legal(voyage, rival)
        and rival.size == result.departures.size
        and total_score(voyage, rival) == result.total {
      every index, departure in result.departures { departure <= rival[index] }
    }
  }

  // There's a dead end just if some passage has no departure, and it's at the first of those.
  claim (result.dead_end is none) == (result.departures.size == voyage.passages.size)
  claim if result.dead_end is some(blocked) {
    blocked.index == result.departures.size
      and is_nearest(voyage.passages[blocked.index], blocked.refused, blocked.nearest)
  }

  ports = reachable_ports(voyage)
  furthest = ports[ports.size - 1]
  totals = furthest.arrivals.map(arrival => rank(arrival))
  week = totals.find_max_by(total => total) else panic("a reachable port has an arrival")
  prove every rival: List<Int> {
    if is_legal(voyage, rival) and rival.size == ports.size - 1 {
      total_score(voyage, rival) <= totals[week]
    }
  } by {
    last_port_bounds(voyage, ports, totals[week], rival)
  }

  departures = departures_to(voyage, ports, week)
  prove every rival: List<Int> {
    if is_legal(voyage, rival)
        and rival.size == departures.size
        and total_score(voyage, rival) == totals[week] {
      every index, departure in departures { departure <= rival[index] }
    }
  } by {
    ties_go_early(voyage, ports, departures, week, rival)
  }

  total = totals[week]
  index = departures.size
  passage = voyage.passages.get(index) else return Itinerary { departures, total }
  refused = furthest.ready_days(passage)
  nearest = near_miss.nearest(passage, refused)
  Itinerary { departures, total, dead_end: DeadEnd { index, refused, nearest } }
}

// Returns the best total if nothing had been promised, or none if nothing was.
pub fn total_without_dates(voyage: Voyage) -> Int? {
  claim (result is none) == every passage in voyage.passages { passage.promises.is_empty() }

  // It's the best of the same voyage with no dates, which is never worse than one that meets them.
  claim if result is some(total) { total == best_itinerary(voyage.without_dates()).total }
  claim every rival: List<Int> {
    if result is some(total) and is_legal(voyage, rival) and rival.size == voyage.passages.size {
      total_score(voyage, rival) <= total
    }
  }

  if not voyage.has_dates() { return none }
  free = voyage.without_dates()

  // Striking out the dates leaves an itinerary legal, and its score as it was.
  prove every rival: List<Int> {
    if is_legal(voyage, rival) {
      is_legal(free, rival) and total_score(free, rival) == total_score(voyage, rival)
    }
  }

  best_itinerary(free).total
}
