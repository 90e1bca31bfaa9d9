// The tests in this folder chart generated voyages, read each chart back, and compare all that's on
// it with the model. This file makes the charts.
import random
import ../../model { Model, long_voyage, random_voyage, with_and_without_dates }
import ../../plan { Plan }
import ../../planner { Itinerary }
import ../../slip { Slip }
import ../../voyage { Voyage }
import ../page
import ../reader { Chart }

pub data Charted { voyage: Voyage, itinerary: Itinerary, model: Model, chart: Chart }

pub fn Charted.new(voyage: Voyage, itinerary: Itinerary) -> Charted {
  chart = Chart(page.svg(voyage, Plan(voyage, itinerary)))
  Charted { voyage, itinerary, model: Model(voyage), chart }
}

// A short voyage often can't be finished. A long one keeps the itinerary that it was drawn with,
// since a distant passage's season seldom ends a slip in the best one.
pub fn charted_with(seed: u64, most_dates: Int) -> Charted {
  var rng = random.new(seed)
  if rng.below(3) == 0 {
    (long, departures) = long_voyage(edit rng, most_dates)
    return Charted(long, Itinerary { departures, total: Model(long).total(departures) })
  }

  short = random_voyage(edit rng, most_dates)
  Charted(short, planner.best_itinerary(short))
}

pub fn charted(seed: u64) -> Charted { charted_with(seed, with_and_without_dates()) }

pub fn Charted.is_complete(self) -> Bool { @itinerary.departures.size == @voyage.passages.size }

pub fn Charted.refused(self) -> List<Int> { @itinerary.dead_end?.refused else [] }

pub fn Charted.slips(self) -> List<Slip> {
  if @is_complete() { @model.slips(@itinerary.departures) } else { [] }
}
