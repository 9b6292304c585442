// Estimates what each course of action will cost when time could run out. Average delays won't
// do then, so this goes by the chance that each answer has come by each moment.
import ./assessment { Assessment }
import ./batches { batches_of, subsets_of }
import ./expectations { cost_of_ending, possible_news, share_who_stay }
import ./knowledge { Knowledge }
import ./lookups { Lookup }
import ./policy { Policy }
import ./prospect { Prospect }
import ./services { tick }
import ./situation { Situation }

// The time that's left is cut into equal steps, which are single ticks in the last three seconds.
const most_steps = 30

// The cost from each step onward, for a customer who is still there. The last is at the longest
// wait.
type Costs = List<F64>

pub type Countdown {
  known: Knowledge,
  policy: Policy,
  ticks_per_step: F64,

  // The share of customers who are still there at each step.
  staying: List<F64>,

  // By lookup. Those that aren't useful are left empty.
  prospects: List<Prospect>,
  asked: List<Lookup>,
  unasked: List<Lookup>,

  // What it costs to end the case, by `place_of` what's known. Many plans share each of these.
  endings: List<F64>,
}

// It's only for a situation that has a longest wait.
pub fn Countdown.new(assessment: Assessment) -> Countdown {
  Situation { known, waited, progress, services, policy } = assessment.situation
  useful = assessment.useful
  seconds = policy.longest_wait else panic("there's a longest wait to count down to")
  ticks = (seconds * 1_000 - waited) / tick
  steps = min(ticks, most_steps)
  moments = List.filled_by(steps + 1, step => step * ticks / steps)
  var endings = List.filled(125, 0.0)
  for heard in subsets_of(useful) {
    for (news, _) in possible_news(known, heard) {
      endings[place_of(news)] = cost_of_ending(news, policy)
    }
  }

  var prospects = List.filled(Lookup.all.size, Prospect { answered: [], fees: [] })
  for it in useful {
    prospects[Int(it)] = Prospect(it, services.get(it), progress.get(it), moments)
  }

  Countdown {
    known,
    policy,
    ticks_per_step: F64(ticks) / F64(steps),
    staying: moments.map(moment => share_who_stay(F64(waited + moment * tick))),
    prospects,
    asked: assessment.asked(),
    unasked: assessment.unasked(),
    endings,
  }
}

// Each lookup has one of four answers, or isn't known.
fn place_of(known: Knowledge) -> Int {
  var place = 0
  for lookup in Lookup.all {
    span = known.spans.get(lookup)
    place = place * 5 + if span.is_known() { span.best } else { 4 }
  }

  place
}

// The cost of buying these lookups now, if any, and waiting for them and for whichever calls under
// way are worth it. It's to the cent, so that waiting for nothing ties with ending the case.
pub fn Countdown.cost_of_buying(self, bought: [Lookup]) -> F64 {
  later = @unasked.filter(lookup => not bought.has(lookup))
  least = subsets_of(@asked)
      .map(awaited => awaited + bought)
      .filter(batch => not batch.is_empty())
      .map(batch => @costs_of_waiting(@known, batch, later, starts: 1)[0])
      .min()
    else panic("there's something to wait for")

  least.round_to(2)
}

// The cost of getting these answers side by side, from each of the first `starts` steps. If they
// all come in time, the console does whatever is cheapest, which may be to buy `later` ones. If
// not, it ends the case at the longest wait on those that did.
fn Countdown.costs_of_waiting(
  self,
  known: Knowledge,
  batch: [Lookup],
  later: [Lookup],
  starts: Int,
) -> Costs {
  (last, lost) = (@staying.size - 1, F64(@policy.lost_customer_cost))

  // What's saved on losing everyone, when the wait ends at each step with all the answers in.
  var saved = List.filled(last + 1, 0.0)
  for (news, chance) in possible_news(known, batch) {
    for step, cost in @least_costs(news, later) {
      saved[step] += chance * @staying[step] * (lost - cost)
    }
  }

  // On average, an answer comes just after the middle of its step, since it comes on a tick.
  late = 0.5 + 0.5 / @ticks_per_step
  saved_in = List.filled_by(last, step => (1.0 - late) * saved[step] + late * saved[step + 1])
  all_heard = List.filled_by(last + 1, steps => @chance_of_hearing(batch, batch, steps))
  cut_short = subsets_of(batch)
    .filter(heard => heard.size < batch.size)
    .map(heard => (heard, @cost_of_ending_on(known, heard)))

  List.filled_by(starts, start => {
    left = last - start
    var savings = 0.0
    for step in 0..left {
      savings += (all_heard[step + 1] - all_heard[step]) * saved_in[start + step]
    }

    for (heard, cost) in cut_short {
      savings += @chance_of_hearing(heard, batch, left) * @staying[last] * (lost - cost)
    }

    batch.sum(lookup => @prospects[Int(lookup)].fees[left]) + lost - savings / @staying[start]
  })
}

fn Countdown.least_costs(self, known: Knowledge, useful: [Lookup]) -> Costs {
  var least = List.filled(@staying.size, @endings[place_of(known)])
  for batch in batches_of(useful) {
    later = useful.filter(lookup => not batch.has(lookup))
    for step, cost in @costs_of_waiting(known, batch, later, starts: least.size) {
      least[step] = min(least[step], cost)
    }
  }

  least
}

// The chance that these lookups of a batch, and no others, answer within so many steps.
fn Countdown.chance_of_hearing(self, heard: [Lookup], batch: [Lookup], steps: Int) -> F64 {
  var chance = 1.0
  for lookup in batch {
    answered = @prospects[Int(lookup)].answered[steps]
    chance *= if heard.has(lookup) { answered } else { 1.0 - answered }
  }

  chance
}

fn Countdown.cost_of_ending_on(self, known: Knowledge, heard: [Lookup]) -> F64 {
  possible_news(known, heard).sum(((news, chance)) => chance * @endings[place_of(news)])
}
