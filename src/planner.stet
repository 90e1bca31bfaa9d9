// Finds the best itinerary. Stays are whole weeks, so the days on which a port can be reached are
// a week apart. For each port in turn, the planner keeps the best way to arrive on each of them.
import ./voyage { Passage, Voyage }
import ./windows

// There's a departure day for each passage, up to the first one that can't be reached.
pub data Itinerary { departures: List<Int>, total: Int }

// The best total score so far, and the week of arrival in the port before that led to it.
data Arrival { total: Int, previous_week: Int }

// `arrivals[week]` is for the day `first_day + 7 * week`, and is none if no itinerary arrives then.
data Port { first_day: Int, arrivals: List<Arrival?> }

// Scores aren't negative, so any arrival outranks none.
fn rank(arrival: Arrival?) -> Int { arrival?.total else -1 }

// For each week that the passage might leave, from the earliest, returns the best week to have
// arrived in this port.
fn Port.best_weeks(self, passage: Passage) -> List<Int> {
  spare_weeks = passage.stay.max_weeks - passage.stay.min_weeks
  windows.best_positions(@arrivals.map(arrival => rank(arrival)), spare_weeks)
}

// Returns the port at the other end of the passage.
fn Port.sail(self, passage: Passage) -> Port {
  first_departure = @first_day + 7 * passage.stay.min_weeks
  var arrivals = List<Arrival?>()
  for week, previous_week in @best_weeks(passage) {
    departure = first_departure + 7 * week
    if @arrivals[previous_week] is some(previous) and passage.can_leave_on(departure) {
      arrivals.push(Arrival { total: previous.total + passage.score(departure), previous_week })
    } else {
      arrivals.push(none)
    }
  }

  Port { first_day: first_departure + passage.days, arrivals }
}

// Returns the home port, and then each port that some itinerary reaches.
fn reachable_ports(voyage: Voyage) -> List<Port> {
  at_home = Arrival { total: 0, previous_week: 0 }
  var ports: List<Port> = [Port { first_day: voyage.start.day_number(), arrivals: [at_home] }]
  for index, passage in voyage.passages {
    next = ports[index].sail(passage)
    if next.arrivals.all(arrival => arrival is none) { break }
    ports.push(next)
  }

  ports
}

// Follows an arrival in the last port back to the home port.
fn departures_to(voyage: Voyage, ports: [Port], last_week: Int) -> List<Int> {
  var departures = List.filled(ports.size - 1, 0), week = last_week
  for index in reverse 0..departures.size {
    destination = ports[index + 1]
    arrival = destination.arrivals[week] else panic("an arrival only follows another one")
    departures[index] = destination.first_day + 7 * week - voyage.passages[index].days
    week = arrival.previous_week
  }

  departures
}

// Returns the itinerary that gets furthest, with the best total score. Among equals, it takes the
// earliest departures, which leave the most room to slip.
pub fn best_itinerary(voyage: Voyage) -> Itinerary {
  ports = reachable_ports(voyage)
  totals = ports[ports.size - 1].arrivals.map(arrival => rank(arrival))
  week = totals.find_max_by(total => total) else panic("a reachable port has an arrival")
  Itinerary { departures: departures_to(voyage, ports, week), total: totals[week] }
}
