// The specs for what a case knows and quotes, for how its record grows, and for each call and
// decision being made on how things stand.
part of case

spec fn is_true_of(known: Knowledge, applicant: Applicant) -> Bool {
  known.value == applicant.form.value and known.allows(applicant.truth)
}

// What's known of a lookup is its answer if a call gave one, and otherwise what the form said.
spec fn span_from(applicant: Applicant, calls: [Call], lookup: Lookup) -> Span {
  answer = applicant.truth.get(lookup)
  if any call in calls { call.lookup == lookup and call.reply == :answered } {
    Span { best: answer, worst: answer }
  } else {
    applicant.form.knowledge().spans.get(lookup)
  }
}

// Nobody is quoted further from their own full price than the tolerance allows.
spec fn Case.is_fairly_priced(self, policy: Policy) -> Bool {
  if @stage is :quoted(price) {
    full_price(@applicant.form.value, @applicant.truth) is some(full)
      and (price - full).abs() * 100 <= full * policy.tolerance
  } else {
    true
  }
}

// The record only grows. Earlier decisions and calls stay as they were, except that a call that was
// under way may have got further.
pub spec fn Case.follows_from(self, earlier: Case) -> Bool {
  @applicant == earlier.applicant
    and @decisions.size >= earlier.decisions.size
    and @calls.size >= earlier.calls.size
    and (every i, decision in earlier.decisions { identical(@decisions[i], decision) })
    and (every i, call in earlier.calls { is_same_call(call, @calls[i]) })
}

spec fn is_same_call(before: Call, after: Call) -> Bool {
  after.lookup == before.lookup
    and after.bought_in == before.bought_in
    and after.started == before.started
    and (before.reply == :pending or identical(after, before))
}

// A call that's under way gets its reply from its service, and from nowhere else.
spec fn is_a_tick_later(before: Call, after: Call, services: Services) -> Bool {
  if before.reply != :pending { return identical(after, before) }
  var request = before.request
  reply = request.advance(services.get(before.lookup))
  identical(after.request, request)
    and after.reply == reply
    and after.lasted == before.lasted + tick
}

// Past the given numbers of old ones, each call and decision is made now, on how things stand. A
// call starts with no reply.
spec fn Case.is_newly_judged(
  self,
  old_calls: Int,
  old_decisions: Int,
  services: Services,
  policy: Policy,
) -> Bool {
  require 0 <= old_calls <= @calls.size, 0 <= old_decisions <= @decisions.size

  earlier = @calls[..old_calls]
  (every call in @calls[old_calls..] {
    call.started == @waited
      and call.reply == :pending
      and @stands_at(call.bought_in, earlier, services, policy)
  })
    and (every decision in @decisions[old_decisions..] {
      decision.at == @waited and @stands_at(decision.position, earlier, services, policy)
    })
}

// Whether a position is how things really stand, and not stale knowledge or settings. `earlier` has
// the calls that were made before it.
spec fn Case.stands_at(
  self,
  position: Position,
  earlier: [Call],
  services: Services,
  policy: Policy,
) -> Bool {
  position.known == @known and position.tolerance == policy.tolerance and every lookup: Lookup {
    progress = progress_of(earlier, lookup)
    is_known = @known.spans.get(lookup).is_known()
    position.can_answer.get(lookup)
      == is_able(services.get(lookup), progress, is_known, @waited, policy)
  }
}

spec fn progress_of(calls: [Call], lookup: Lookup) -> F64? {
  calls.first_where(call => call.lookup == lookup and call.reply == :pending)?.request.progress
}

spec fn is_under_way(calls: [Call], lookup: Lookup) -> Bool {
  any call in calls { call.lookup == lookup and call.reply == :pending }
}

// Restates what an allowed move means, in terms of the case's own calls.
proof fn Case.grounds_for(self, move: Move, assessment: Assessment) {
  require identical(assessment.situation, @situation()), is_allowed(move, assessment)
  claim @stands_at(assessment.position, @calls, @services, @policy)
  claim every lookup: Lookup {
    assessment.situation.is_asked(lookup) == is_under_way(@calls, lookup)
  }

  claim if move is :ask(lookups) | :wait(lookups) {
    not lookups.is_empty()
      and every lookup in lookups { can_affect_outcome(assessment.position, lookup) }
  }

  claim if move is :wait(lookups) { is_under_way(@calls, lookups[0]) }
}
