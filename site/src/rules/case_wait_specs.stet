// The specs for what a longest wait means to a case.
part of case

// Nobody is still waiting once they've waited the longest wait.
pub spec fn Case.keeps_longest_wait(self, policy: Policy) -> Bool {
  if @stage == :open and policy.longest_wait is some(seconds) {
    @waited < seconds * 1_000
  } else {
    true
  }
}

// A decision is marked just when it's made at or past the longest wait, and then it only weighs
// quoting and referring.
spec fn is_timed_by(decision: Decision, policy: Policy) -> Bool {
  decision.is_time_up == (policy.longest_wait is some(seconds) and decision.at >= seconds * 1_000)
    and (not decision.is_time_up
      or every choice in decision.choices { choice.move is :quote(_) | :refer })
}

// By the latest decision, an answer that matters is on its way. With a longest wait, it only
// matters while it can still come by then.
spec fn Case.has_reason_to_wait(self) -> Bool {
  @decisions.last() is some(latest) and any call in @calls {
    call.reply == :pending and can_affect_outcome(latest.position, call.lookup)
  }
}

// No fee goes on a call that couldn't end by the longest wait, even at its quickest.
spec fn could_come_in_time(call: Call, services: Services, policy: Policy) -> Bool {
  some(seconds) = policy.longest_wait else return true
  call.started + services.get(call.lookup).delay * 60 / 100 <= seconds * 1_000
}

// No fee goes on a call that's no use without a lookup that's being put off until too late.
spec fn Case.needs_nothing_too_late(self, call: Call, services: Services, policy: Policy) -> Bool {
  asked = per_lookup(lookup => is_under_way(@calls, lookup))
  is_of_use(call.lookup, asked, call.bought_in, services, call.started, policy)
}
