// Estimates what each course of action will cost when time could run out. Average delays won't
// do then, so this goes by the chance that each answer has come by each moment.
import ./assessment { Assessment }
import ./batches { batches_of, subsets_of }
import ./endings { Endings }
import ./expectations { possible_news, share_who_stay }
import ./knowledge { Knowledge }
import ./lookups { Lookup, PerLookup, per_lookup }
import ./prospect { Prospect }
import ./services { tick }
import ./situation { Situation }

// The time that's left is cut into equal steps, which are single ticks in the last three seconds.
// Step 0 begins now. Lists by step have one more entry, for the longest wait itself.
const most_steps = 30

// The cost from each step onward, for a customer who is still there.
type Costs = List<F64>

pub type Countdown {
  known: Knowledge,
  asked: List<Lookup>,
  unasked: List<Lookup>,
  lost_customer_cost: F64,
  ticks_per_step: F64,

  // The share of customers who are still there at each step.
  staying: List<F64>,

  // Only a useful lookup has one. They're frozen so that `get` doesn't copy their lists.
  prospects: PerLookup<Frozen<Prospect>?>,
  endings: Endings,
}

// It's only for a situation that has a longest wait.
pub fn Countdown.new(assessment: Assessment) -> Countdown {
  Situation { known, waited, progress, services, policy } = assessment.situation
  seconds = policy.longest_wait else panic("there's a longest wait to count down to")
  ticks = (seconds * 1_000 - waited) / tick
  steps = min(ticks, most_steps)
  moments = List.filled_by(steps + 1, step => step * ticks / steps)
  Countdown {
    known,
    asked: assessment.asked(),
    unasked: assessment.unasked(),
    lost_customer_cost: F64(policy.lost_customer_cost),
    ticks_per_step: F64(ticks) / F64(steps),
    staying: moments.map(moment => share_who_stay(F64(waited + moment * tick))),
    prospects: per_lookup(lookup => {
      if not assessment.useful.has(lookup) { return none }
      Frozen.of(Prospect(lookup, services.get(lookup), progress.get(lookup), moments))
    }),
    endings: Endings(known, assessment.useful, policy),
  }
}

// The cost of buying these lookups now, if any, and waiting for them and for whichever calls under
// way are worth it. It's to the cent, so that waiting for nothing ties with ending the case.
pub fn Countdown.cost_of_buying(self, bought: [Lookup]) -> F64 {
  put_off = @unasked.filter(lookup => not bought.has(lookup))
  least = subsets_of(@asked)
      .map(awaited => awaited + bought)
      .filter(batch => not batch.is_empty())
      .map(batch => @costs_of_hearing(@known, batch, put_off, starts: 1)[0])
      .min()
    else panic("there's something to wait for")

  least.round_to(2)
}

// The cost of getting these answers side by side, from each of the first `starts` steps. That's the
// fees and the cost of losing the customer, less the payoff from each way of keeping them.
fn Countdown.costs_of_hearing(
  self,
  known: Knowledge,
  batch: [Lookup],
  put_off: [Lookup],
  starts: Int,
) -> Costs {
  deadline = @staying.size - 1

  // If every answer comes in time, the console goes on from the step in which the last one does.
  all_heard = List.filled_by(deadline + 1, steps => @chance_of_hearing(batch, batch, steps))
  in_time = @payoffs_of_hearing_all(known, batch, put_off)

  // If only some do, it ends the case on those at the longest wait.
  cut_short = subsets_of(batch)
    .filter(heard => heard.size < batch.size)
    .map(heard => (heard, @endings.cost_on_hearing(known, heard)))

  List.filled_by(starts, start => {
    steps = deadline - start
    var payoff = 0.0
    for step in 0..steps {
      payoff += (all_heard[step + 1] - all_heard[step]) * in_time[start + step]
    }

    for (heard, cost) in cut_short {
      payoff += @payoff(deadline, @chance_of_hearing(heard, batch, steps), cost)
    }

    fees = batch.sum(lookup => @prospect(lookup).fees[steps])
    fees + @lost_customer_cost - payoff / @staying[start]
  })
}

// What's gained over losing every customer, by this chance that those who are still there at this
// step cost only `cost` from then on.
fn Countdown.payoff(self, step: Int, chance: F64, cost: F64) -> F64 {
  chance * @staying[step] * (@lost_customer_cost - cost)
}

// For each step, the payoff if the last of these answers comes during it. The console then does
// whatever is cheapest, which may be to buy lookups that were put off.
fn Countdown.payoffs_of_hearing_all(
  self,
  known: Knowledge,
  batch: [Lookup],
  put_off: [Lookup],
) -> List<F64> {
  // First, the payoff if it comes just as each step begins.
  var payoffs = List.filled(@staying.size, 0.0)
  for (news, chance) in possible_news(known, batch) {
    for step, cost in @least_costs(news, put_off) { payoffs[step] += @payoff(step, chance, cost) }
  }

  // On average, an answer comes just after the middle of its step, since it comes on a tick.
  way_through = 0.5 + 0.5 / @ticks_per_step
  for step in 0..payoffs.size - 1 {
    payoffs[step] = (1.0 - way_through) * payoffs[step] + way_through * payoffs[step + 1]
  }

  payoffs
}

// The cheaper of ending the case, and of buying any batch of the lookups that are still unasked.
fn Countdown.least_costs(self, known: Knowledge, unasked: [Lookup]) -> Costs {
  var least = List.filled(@staying.size, @endings.cost(known))
  for batch in batches_of(unasked) {
    put_off = unasked.filter(lookup => not batch.has(lookup))
    for step, cost in @costs_of_hearing(known, batch, put_off, starts: least.size) {
      least[step] = min(least[step], cost)
    }
  }

  least
}

// The chance that these lookups of a batch, and no others, answer within so many steps.
fn Countdown.chance_of_hearing(self, heard: [Lookup], batch: [Lookup], steps: Int) -> F64 {
  var chance = 1.0
  for lookup in batch {
    answered = @prospect(lookup).answered[steps]
    chance *= if heard.has(lookup) { answered } else { 1.0 - answered }
  }

  chance
}

fn Countdown.prospect(self, lookup: Lookup) -> Frozen<Prospect> {
  @prospects.get(lookup) else panic("only useful lookups are weighed")
}
