// What it costs to end a case, on each thing that could come to be known about it. Many of a
// countdown's plans end alike, so it works each of these out just once.
import ./batches { subsets_of }
import ./expectations { cost_of_ending, possible_news }
import ./knowledge { Knowledge }
import ./lookups { Lookup, grades }
import ./policy { Policy }

// The costs are by `place_of` what's known.
pub type Endings { costs: List<F64> }

// A place has a digit for each lookup, which is its answer, or one more for when that isn't known.
const unknown_digit = grades.size
const digit_count = unknown_digit + 1
const place_count = digit_count.pow(Lookup.all.size)

fn place_of(known: Knowledge) -> Int {
  var place = 0
  for lookup in Lookup.all {
    span = known.spans.get(lookup)
    place = place * digit_count + if span.is_known() { span.best } else { unknown_digit }
  }

  place
}

// It covers what's known now, with any answers to any of these lookups.
pub fn Endings.new(known: Knowledge, lookups: [Lookup], policy: Policy) -> Endings {
  var costs = List.filled(place_count, 0.0)
  for heard in subsets_of(lookups) {
    for (news, _) in possible_news(known, heard) {
      costs[place_of(news)] = cost_of_ending(news, policy)
    }
  }

  Endings { costs }
}

pub fn Endings.cost(self, known: Knowledge) -> F64 { @costs[place_of(known)] }

// The average cost, once these lookups have answered too.
pub fn Endings.cost_on_hearing(self, known: Knowledge, heard: [Lookup]) -> F64 {
  possible_news(known, heard).sum(((news, chance)) => chance * @cost(news))
}
