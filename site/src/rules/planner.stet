// Ranks the allowed moves by what each is expected to cost. No estimate has to be right for the
// rules to hold, since it only decides among moves that they allow.
import ./assessment { Assessment }
import ./countdown { Countdown }
import ./expectations { expected_error }
import ./forecast { Forecast }
import ./lookups { Lookup }
import ./moves { Move, allowed_moves, is_allowed }
import ./offer { offer }
import ./relevance { can_affect_outcome }
import ./situation { Situation }

pub data Choice { move: Move, expected_cost: F64 }

// The cheapest comes first, and a move that ends the case wins a tie.
pub fn ranked_choices(assessment: Assessment) -> List<Choice> {
  spec situation = assessment.situation
  claim every choice in result { is_allowed(choice.move, assessment) }
  claim not result.is_empty()

  // Once the time is up, neither asking nor waiting is weighed.
  claim if situation.policy.is_time_up(situation.waited) {
    every choice in result { choice.move is :quote(_) | :refer }
  }

  // A console that always referred would keep the rules too, so no allowed move may be left out.
  claim any choice in result { choice.move == :refer }
  claim if offer(situation.known, situation.policy.tolerance) is some(price) {
    any choice in result { choice.move == :quote(price) }
  }

  claim every lookup: Lookup {
    if can_affect_outcome(assessment.position, lookup) and not situation.is_asked(lookup) {
      any choice in result { choice.move is :ask(lookups) and lookups.has(lookup) }
    }
  }

  outlook = Outlook(assessment)
  moves = allowed_moves(assessment)
  var choices =
    moves.map(move => Choice { move, expected_cost: cost_of(move, assessment.situation, outlook) })
  prove every lookup in assessment.useful {
    situation.is_asked(lookup)
      or any choice in choices { choice.move is :ask(lookups) and lookups.has(lookup) }
  }

  choices.sort_with((a, b) => a.expected_cost < b.expected_cost)

  // Sorting loses none of those moves.
  prove every lookup in assessment.useful {
    situation.is_asked(lookup)
      or any choice in choices { choice.move is :ask(lookups) and lookups.has(lookup) }
  }

  choices
}

fn cost_of(move: Move, situation: Situation, outlook: Outlook) -> F64 {
  match move {
    :ask(lookups) => outlook.cost_of_buying(lookups)
    :wait(_) => outlook.cost_of_buying([])
    :quote(price) => expected_error(situation.known, price)
    :refer => F64(situation.policy.referral_cost)
  }
}

// How the console looks ahead. A longest wait that a case can't reach changes nothing.
type Outlook = unhurried(Forecast) | hurried(Countdown)

fn Outlook.new(assessment: Assessment) -> Outlook {
  if could_run_out_of_time(assessment) { return :hurried(Countdown(assessment)) }
  :unhurried(Forecast(assessment))
}

// Whether a useful answer could miss the longest wait, by a failure or by the slowest calls in
// turn.
fn could_run_out_of_time(assessment: Assessment) -> Bool {
  Situation { waited, progress, services, policy, .. } = assessment.situation
  useful = assessment.useful
  if policy.longest_wait is none or useful.is_empty() { return false }
  slowest = useful.sum(it => services.get(it).slowest_from(progress.get(it) else 0.0))
  useful.any(it => services.get(it).failure_percent > 0)
    or not policy.has_time_for(waited + slowest)
}

// The cost of buying these lookups now, if any, and going on to wait for answers.
fn Outlook.cost_of_buying(self, bought: [Lookup]) -> F64 {
  match self {
    :unhurried(forecast) => forecast.cost_of_buying(bought)
    :hurried(countdown) => countdown.cost_of_buying(bought)
  }
}
