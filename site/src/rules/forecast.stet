// Estimates what each course of action will cost when time can't run out, from each service's
// average delay.
import ./assessment { Assessment }
import ./batches { batches_of }
import ./expectations { cost_of_ending, possible_news, share_who_stay }
import ./knowledge { Knowledge }
import ./lookups { Lookup, PerLookup, per_lookup }
import ./policy { Policy }
import ./services { Service }

// A moment in a case, either the present or one that the console imagines.
pub type Forecast {
  known: Knowledge,
  waited: F64,
  useful: List<Lookup>,
  estimates: PerLookup<Estimate>,
  policy: Policy,
}

pub fn Forecast.new(assessment: Assessment) -> Forecast {
  situation = assessment.situation
  Forecast {
    known: situation.known,
    waited: F64(situation.waited),
    useful: assessment.useful,
    estimates: per_lookup(
      it => Estimate(it, situation.services.get(it), situation.progress.get(it))
    ),
    policy: situation.policy,
  }
}

// The cost of buying these lookups now, and waiting for them. With none to buy, it's the cost of
// waiting for whichever calls under way are worth it, since the console decides again at each
// answer.
pub fn Forecast.cost_of_buying(self, bought: [Lookup]) -> F64 {
  if not bought.is_empty() { return @cost_of_hearing(bought) }
  asked = @useful.filter(lookup => @estimates.get(lookup).is_asked)
  batches_of(asked).map(batch => @cost_of_hearing(batch)).min()
    else panic("there's something to wait for")
}

// The cost of getting these answers side by side, and then doing whatever is cheapest.
fn Forecast.cost_of_hearing(self, batch: [Lookup]) -> F64 {
  fees = batch.sum(lookup => @estimates.get(lookup).fees)
  wait = batch.map(lookup => @estimates.get(lookup).wait).max() else 0.0
  leaves = chance_of_leaving(@waited, wait)
  afterward = possible_news(@known, batch)
    .sum(((known, chance)) => chance * @after(batch, wait, known).least_cost())

  fees + leaves * F64(@policy.lost_customer_cost) + (1.0 - leaves) * afterward
}

fn Forecast.least_cost(self) -> F64 {
  var least = cost_of_ending(@known, @policy)
  for batch in batches_of(@useful) { least = min(least, @cost_of_hearing(batch)) }
  least
}

fn Forecast.after(self, batch: [Lookup], wait: F64, known: Knowledge) -> Forecast {
  Forecast {
    known,
    waited: @waited + wait,
    useful: @useful.filter(lookup => not batch.has(lookup)),
    estimates: per_lookup(lookup => @estimates.get(lookup).after(wait)),
    policy: @policy,
  }
}

// The chance that someone who has waited this long leaves during a further wait.
fn chance_of_leaving(waited: F64, further: F64) -> F64 {
  if share_who_stay(waited) == 0.0 { return 1.0 }
  1.0 - share_who_stay(waited + further) / share_who_stay(waited)
}

// The fees and the wait that the console expects before one lookup is answered.
data Estimate { fees: F64, wait: F64, is_asked: Bool }

// A call that's overdue is still expected to take this share of its service's delay.
const least_share_left = 0.15

// It allows for asking again after each failure. `progress` is that of any call that's under way.
fn Estimate.new(lookup: Lookup, service: Service, progress: F64?) -> Estimate {
  (fee, delay, calls) = (F64(lookup.fee), F64(service.delay), service.expected_calls())
  share_done = progress
    else return Estimate { fees: fee * calls, wait: delay * calls, is_asked: false }

  retries = calls - 1.0
  wait = delay * (max(1.0 - share_done, least_share_left) + retries)
  Estimate { fees: fee * retries, wait, is_asked: true }
}

// A call that was already made carries on while the console waits for others.
fn Estimate.after(self, wait: F64) -> Estimate {
  Estimate { ..self, wait: if @is_asked { max(@wait - wait, 0.0) } else { @wait } }
}
