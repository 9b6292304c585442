// Estimates what each course of action will cost when time can't run out. Nothing here has to
// be right for the rules to hold, since it only ranks the moves that they allow.
import ./applicants { least_patience, most_patience }
import ./knowledge { Knowledge }
import ./lookups { Dollars, Lookup, PerLookup, frequency, grades, has_no_repeats, per_lookup }
import ./offer { likelihood, offer }
import ./policy { Policy }
import ./rating { full_price }

// The fees and the wait that the console expects before one lookup is answered.
pub data Estimate { fees: F64, wait: F64, is_asked: Bool }

// A moment in a case, either the present or one that the console imagines.
pub data Forecast {
  known: Knowledge,
  waited: F64,
  wanted: List<Lookup>,
  estimates: PerLookup<Estimate>,
  policy: Policy,
}

// The chance that someone who has waited this long leaves during a further wait.
pub fn chance_of_leaving(waited: F64, further: F64) -> F64 {
  if share_who_stay(waited) == 0.0 { return 1.0 }
  1.0 - share_who_stay(waited + further) / share_who_stay(waited)
}

pub fn share_who_stay(wait: F64) -> F64 {
  ((F64(most_patience) - wait) / F64(most_patience - least_patience)).clamp(0.0, 1.0)
}

// How far this price is from the full price, on average.
pub fn expected_error(known: Knowledge, price: Dollars) -> F64 {
  risks = known.possible_risks()
  errors = risks.sum(risk => {
    full = full_price(known.value, risk) else panic("only eligible homes are offered a price")
    (full - price).abs() * likelihood(risk)
  })

  F64(errors) / F64(risks.sum(likelihood))
}

// The cost of a referral, or of a quote if one is allowed and is cheaper.
pub fn cost_of_ending(known: Knowledge, policy: Policy) -> F64 {
  referral = F64(policy.referral_cost)
  price = offer(known, policy.tolerance) else return referral
  min(referral, expected_error(known, price))
}

// Every set of these lookups that could be waited for together.
pub fn batches_of(lookups: [Lookup]) -> List<List<Lookup>> {
  claim result.is_empty() == lookups.is_empty()
  claim every batch in result {
    not batch.is_empty() and every lookup in batch { lookups.has(lookup) }
  }

  claim if has_no_repeats(lookups) {
    every batch in result { has_no_repeats(batch) }
  }

  // The last has them all.
  claim every lookup in lookups { result.last() is some(batch) and batch.has(lookup) }

  var batches = List<List<Lookup>>()
  for lookup in lookups {
    larger = batches.map(batch => batch + [lookup])
    batches.push([lookup])
    batches.append(larger)
  }

  batches
}

// The cost of getting these answers side by side, and then doing whatever is cheapest.
pub fn Forecast.cost_of_waiting(self, batch: [Lookup]) -> F64 {
  fees = batch.sum(lookup => @estimates.get(lookup).fees)
  wait = batch.map(lookup => @estimates.get(lookup).wait).max() else 0.0
  leaves = chance_of_leaving(@waited, wait)
  afterward = possible_news(@known, batch)
    .sum(((known, chance)) => chance * @after(batch, wait, known).least_cost())

  fees + leaves * F64(@policy.lost_customer_cost) + (1.0 - leaves) * afterward
}

fn Forecast.least_cost(self) -> F64 {
  var least = cost_of_ending(@known, @policy)
  for batch in batches_of(@wanted) { least = min(least, @cost_of_waiting(batch)) }
  least
}

fn Forecast.after(self, batch: [Lookup], wait: F64, known: Knowledge) -> Forecast {
  Forecast {
    known,
    waited: @waited + wait,
    wanted: @wanted.filter(lookup => not batch.has(lookup)),
    estimates: per_lookup(lookup => @estimates.get(lookup).after(wait)),
    policy: @policy,
  }
}

// A call that was already made carries on while the console waits for others.
fn Estimate.after(self, wait: F64) -> Estimate {
  Estimate { ..self, wait: if @is_asked { max(@wait - wait, 0.0) } else { @wait } }
}

// What could be known once these answers are in, and the chance of each.
pub fn possible_news(known: Knowledge, batch: [Lookup]) -> List<(Knowledge, F64)> {
  var news: List<(Knowledge, F64)> = [(known, 1.0)]
  for lookup in batch {
    answers = grades.filter(grade => known.spans.get(lookup).has(grade))
    total = F64(answers.sum(frequency))
    news = news.flat_map(
      ((before, chance)) => answers.map(
        answer => (before.learning(lookup, answer), chance * F64(frequency(answer)) / total)
      )
    )
  }

  news
}
