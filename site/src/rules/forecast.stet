// Estimates what each course of action will cost when time can't run out, from each service's
// average delay.
import ./batches { batches_of }
import ./expectations { cost_of_ending, possible_news, share_who_stay }
import ./knowledge { Knowledge }
import ./lookups { Lookup, PerLookup, per_lookup }
import ./policy { Policy }

// The fees and the wait that the console expects before one lookup is answered.
pub data Estimate { fees: F64, wait: F64, is_asked: Bool }

// A moment in a case, either the present or one that the console imagines.
pub data Forecast {
  known: Knowledge,
  waited: F64,
  wanted: List<Lookup>,
  estimates: PerLookup<Estimate>,
  policy: Policy,
}

// The chance that someone who has waited this long leaves during a further wait.
fn chance_of_leaving(waited: F64, further: F64) -> F64 {
  if share_who_stay(waited) == 0.0 { return 1.0 }
  1.0 - share_who_stay(waited + further) / share_who_stay(waited)
}

// The cost of getting these answers side by side, and then doing whatever is cheapest.
pub fn Forecast.cost_of_waiting(self, batch: [Lookup]) -> F64 {
  fees = batch.sum(lookup => @estimates.get(lookup).fees)
  wait = batch.map(lookup => @estimates.get(lookup).wait).max() else 0.0
  leaves = chance_of_leaving(@waited, wait)
  afterward = possible_news(@known, batch)
    .sum(((known, chance)) => chance * @after(batch, wait, known).least_cost())

  fees + leaves * F64(@policy.lost_customer_cost) + (1.0 - leaves) * afterward
}

fn Forecast.least_cost(self) -> F64 {
  var least = cost_of_ending(@known, @policy)
  for batch in batches_of(@wanted) { least = min(least, @cost_of_waiting(batch)) }
  least
}

fn Forecast.after(self, batch: [Lookup], wait: F64, known: Knowledge) -> Forecast {
  Forecast {
    known,
    waited: @waited + wait,
    wanted: @wanted.filter(lookup => not batch.has(lookup)),
    estimates: per_lookup(lookup => @estimates.get(lookup).after(wait)),
    policy: @policy,
  }
}

// A call that was already made carries on while the console waits for others.
fn Estimate.after(self, wait: F64) -> Estimate {
  Estimate { ..self, wait: if @is_asked { max(@wait - wait, 0.0) } else { @wait } }
}
