// The moves that the rules allow for one applicant.
import ./assessment { Assessment }
import ./batches { batches_of }
import ./lookups { Dollars, Lookup, PerLookup, has_no_repeats, per_lookup }
import ./offer { offer }
import ./policy { Policy }
import ./relevance { Position, can_affect_outcome }
import ./services { Millis, Services }
import ./situation { Situation }

// Asking buys lookups, and waiting is for those that were bought earlier and still matter.
pub type Move = ask(List<Lookup>) | wait(List<Lookup>) | quote(Dollars) | refer

// Those that end the case come first.
pub fn allowed_moves(assessment: Assessment) -> List<Move> {
  spec situation = assessment.situation
  claim every move in result { is_allowed(move, assessment) }
  claim if assessment.useful.is_empty() {
    every move in result { move is :quote(_) | :refer }
  }

  claim result.has(:refer)
  claim if offer(situation.known, situation.policy.tolerance) is some(price) {
    result.has(:quote(price))
  }

  claim every lookup in assessment.useful {
    if not situation.is_asked(lookup) {
      any move in result { move is :ask(lookups) and lookups.has(lookup) }
    }
  }

  Situation { known, policy, .. } = assessment.situation
  var moves = List<Move>()
  if offer(known, policy.tolerance) is some(price) { moves.push(:quote(price)) }
  moves.push(:refer)
  asked = assessment.asked()
  if not asked.is_empty() { moves.push(:wait(asked)) }
  for batch in batches_to_buy(assessment) { moves.push(:ask(batch)) }
  moves
}

fn batches_to_buy(assessment: Assessment) -> List<List<Lookup>> {
  spec situation = assessment.situation
  claim every batch in result { may_buy(batch, assessment) }
  claim if assessment.useful.is_empty() { result.is_empty() }

  // Buying them all puts nothing off.
  claim every lookup in assessment.useful {
    situation.is_asked(lookup) or any batch in result { batch.has(lookup) }
  }

  unasked = assessment.unasked()
  var batches = List<List<Lookup>>()
  every_batch = batches_of(unasked)
  for seen, batch in every_batch {
    invariant if seen > 0 and seen == every_batch.size {
      batches.last() is some(whole) and every lookup in unasked { whole.has(lookup) }
    }

    prove every lookup in batch {
      assessment.useful.has(lookup) and not situation.is_asked(lookup)
    }

    if batch.all(lookup => still_matters(lookup, batch, assessment)) {
      prove may_buy(batch, assessment)
      batches.push(batch)
    }
  }

  batches
}

// Whether a lookup still matters without those that its batch would put off until too late.
fn still_matters(lookup: Lookup, batch: [Lookup], assessment: Assessment) -> Bool {
  proved require assessment.useful.has(lookup)
  claim result == is_of_use_in(batch, lookup, assessment)
  spec puts_nothing_off = every other in assessment.useful {
    assessment.situation.is_asked(other) or batch.has(other)
  }

  claim if puts_nothing_off { result }

  Assessment { situation, position, useful } = assessment
  answered = situation.waited + situation.services.get(lookup).fastest()
  can_answer = per_lookup(other => {
    is_put_off = useful.has(other) and not situation.is_asked(other) and not batch.has(other)
    soonest = answered + situation.services.get(other).fastest()
    position.can_answer.get(other) and (not is_put_off or situation.policy.has_time_for(soonest))
  })

  can_answer == position.can_answer
    or Position { ..position, can_answer }.relevance(lookup) == :useful
}

// The specs below say what's allowed, independently of the code above.
pub spec fn is_allowed(move: Move, assessment: Assessment) -> Bool {
  Assessment { situation, position, .. } = assessment
  match move {
    :ask(lookups) => may_buy(lookups, assessment)
    :quote(price) => offer(situation.known, situation.policy.tolerance) == price
    :wait(lookups) => not lookups.is_empty() and every lookup in lookups {
      can_affect_outcome(position, lookup) and situation.is_asked(lookup)
    }
    :refer => true
  }
}

spec fn may_buy(batch: [Lookup], assessment: Assessment) -> Bool {
  not batch.is_empty() and has_no_repeats(batch) and every lookup in batch {
    can_affect_outcome(assessment.position, lookup)
      and not assessment.situation.is_asked(lookup)
      and is_of_use_in(batch, lookup, assessment)
  }
}

spec fn is_of_use_in(batch: [Lookup], lookup: Lookup, assessment: Assessment) -> Bool {
  Assessment { situation, position, .. } = assessment
  asked = per_lookup(other => situation.is_asked(other) or batch.has(other))
  is_of_use(lookup, asked, position, situation.services, situation.waited, situation.policy)
}

// Whether buying this lookup is of any use, when only the lookups that are `asked` are under way or
// bought with it. Any other is being put off until its answer is in, and so can't be counted on if
// two quickest calls, one after the other, would end after the longest wait.
pub spec fn is_of_use(
  lookup: Lookup,
  asked: PerLookup<Bool>,
  position: Position,
  services: Services,
  waited: Millis,
  policy: Policy,
) -> Bool {
  answered = waited + services.get(lookup).delay * 60 / 100
  can_answer = per_lookup(other => {
    is_put_off = can_affect_outcome(position, other) and not asked.get(other)
    is_too_late = policy.longest_wait is some(seconds)
      and answered + services.get(other).delay * 60 / 100 > seconds * 1_000
    position.can_answer.get(other) and not (is_put_off and is_too_late)
  })

  can_affect_outcome(Position { ..position, can_answer }, lookup)
}
