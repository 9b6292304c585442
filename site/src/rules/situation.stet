// How things stand for one applicant, and which services can still answer for them.
import ./applicants { most_patience }
import ./knowledge { Knowledge }
import ./lookups { Lookup, PerLookup, per_lookup }
import ./policy { Policy }
import ./relevance { Position }
import ./services { Millis, Service, Services }

// All that a decision may depend on. `progress` is that of each call that's under way.
pub data Situation {
  known: Knowledge,
  waited: Millis,
  progress: PerLookup<F64?>,
  services: Services,
  policy: Policy,
}

pub fn Situation.is_asked(self, lookup: Lookup) -> Bool { @progress.get(lookup) is not none }

pub fn Situation.position(self) -> Position {
  claim is_position_in(result, self)

  // However slow it is, a service that's up is never written off in a case's first 27 seconds,
  // unless the longest wait is less than 18 seconds away.
  claim every lookup: Lookup {
    if @waited < 27_000
        and @policy.has_time_for(@waited + 18_000)
        and not @services.get(lookup).is_down {
      result.can_answer.get(lookup)
    }
  }

  can_answer = per_lookup(lookup => @can_answer(lookup))
  Position { known: @known, can_answer, tolerance: @policy.tolerance }
}

fn Situation.can_answer(self, lookup: Lookup) -> Bool {
  // With nothing to ask or wait for, the only moves left are to quote and to refer.
  if @policy.is_time_up(@waited) { return false }
  service = @services.get(lookup)
  if service.is_down { return false }
  if not @is_asked(lookup) and @waited >= most_patience - service.fastest() { return false }

  // An answer that's known can't be late, and writing it off would add an idle line to the record.
  @known.spans.get(lookup).is_known() or @policy.has_time_for(@waited + @least_wait(lookup))
}

// How soon an answer could come, from the call that's under way or else from a new one.
fn Situation.least_wait(self, lookup: Lookup) -> Millis {
  service = @services.get(lookup)
  if @progress.get(lookup) is some(progress) {
    service.fastest_from(progress)
  } else {
    service.fastest()
  }
}

// Whether a position has this situation's knowledge and tolerance, and the services that are able.
pub spec fn is_position_in(position: Position, situation: Situation) -> Bool {
  Situation { known, waited, progress, services, policy } = situation
  position.known == known and position.tolerance == policy.tolerance and every lookup: Lookup {
    is_known = known.spans.get(lookup).is_known()
    position.can_answer.get(lookup)
      == is_able(services.get(lookup), progress.get(lookup), is_known, waited, policy)
  }
}

// A service counts as able to answer if it's up, and either it's working on a call, or its quickest
// call, at 60% of its delay, would end before the most patient customer leaves at 45 seconds. If
// its answer is still missing, that also has to be able to come by the longest wait, from a call
// that's under way too. None can answer once the case has waited that long.
pub spec fn is_able(
  service: Service,
  progress: F64?,
  is_known: Bool,
  waited: Millis,
  policy: Policy,
) -> Bool {
  not service.is_down
    and (progress is not none or waited + service.delay * 60 / 100 < 45_000)
    and if policy.longest_wait is some(seconds) {
      waited < seconds * 1_000
        and (is_known or waited + least_time_left(service, progress) <= seconds * 1_000)
    } else {
      true
    }
}

// What's left of a quickest call at the service's present delay, given how far any call has got.
spec fn least_time_left(service: Service, progress: F64?) -> Int {
  quickest = service.delay * 60 / 100
  some(share) = progress else return quickest
  quickest - (share * F64(service.delay)).round().to_int_clamped(0, quickest)
}
