// What the chart and the list both tell: the itinerary, and how it ends.
import ./planner { DeadEnd, Itinerary }
import ./slip { Slip }
import ./voyage { Voyage }

// This is the one answer to "is there an itinerary?". Only a complete one has slips, and it has one
// for each passage.
pub type Outcome = complete(slips: List<Slip>) | dead_end(DeadEnd)

pub data Plan { departures: List<Int>, total: Int, outcome: Outcome }

pub fn Plan.new(voyage: Voyage, take itinerary: Itinerary) -> Plan {
  Itinerary { departures, total, dead_end } = take itinerary
  outcome: Outcome = match take dead_end {
    none => :complete(slip.slips(voyage, departures))
    some(blocked) => :dead_end(blocked)
  }

  Plan { departures, total, outcome }
}

pub fn Plan.best(voyage: Voyage) -> Plan { Plan(voyage, planner.best_itinerary(voyage)) }
