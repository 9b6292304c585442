// What the console expects of customers, answers and endings. A forecast and a countdown both start
// from these.
import ./applicants { least_patience, most_patience }
import ./knowledge { Knowledge }
import ./lookups { Dollars, Lookup, frequency, grades }
import ./offer { likelihood, offer }
import ./policy { Policy }
import ./rating { full_price }

// The share of customers who are still there after this wait.
pub fn share_who_stay(wait: F64) -> F64 {
  ((F64(most_patience) - wait) / F64(most_patience - least_patience)).clamp(0.0, 1.0)
}

// What could be known once these answers are in, and the chance of each.
pub fn possible_news(known: Knowledge, batch: [Lookup]) -> List<(Knowledge, F64)> {
  var news: List<(Knowledge, F64)> = [(known, 1.0)]
  for lookup in batch {
    answers = grades.filter(grade => known.spans.get(lookup).has(grade))
    total = F64(answers.sum(frequency))
    news = news.flat_map(
      ((before, chance)) => answers.map(
        answer => (before.learning(lookup, answer), chance * F64(frequency(answer)) / total)
      )
    )
  }

  news
}

// How far this price is from the full price, on average.
pub fn expected_error(known: Knowledge, price: Dollars) -> F64 {
  risks = known.possible_risks()
  errors = risks.sum(risk => {
    full = full_price(known.value, risk) else panic("only eligible homes are offered a price")
    (full - price).abs() * likelihood(risk)
  })

  F64(errors) / F64(risks.sum(likelihood))
}

// The cost of a referral, or of a quote if one is allowed and is cheaper.
pub fn cost_of_ending(known: Knowledge, policy: Policy) -> F64 {
  referral = F64(policy.referral_cost)
  price = offer(known, policy.tolerance) else return referral
  min(referral, expected_error(known, price))
}
