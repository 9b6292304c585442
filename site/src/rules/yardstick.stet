// What buying every lookup costs for an applicant whose case the console has finished.
import ./books { Tally }
import ./policy { Policy }
import ./services { Services, tick }
import ./shadow { Shadow }

// `policy` is the one that was in force when the console finished. The shadow may still be waiting,
// and then `tally` counts the rest of its wait as if the services will stay as `assumed`.
pub type Yardstick {
  pub readonly shadow: Shadow,
  pub readonly policy: Policy,
  pub readonly assumed: Services,
  pub readonly tally: Tally,
}
  claim @tally.quoted + @tally.referred + @tally.left == 1

pub fn Yardstick.new(shadow: Shadow, services: Services, policy: Policy) -> Yardstick {
  Yardstick { shadow, policy, assumed: services, tally: shadow.final_tally(services, policy) }
}

// Once its shadow has ended, a yardstick never changes.
pub spec fn Yardstick.is_a_tick_after(self, before: Yardstick) -> Bool {
  if not before.shadow.is_open() { return identical(self, before) }
  @policy == before.policy
    and @shadow.applicant == before.shadow.applicant
    and @shadow.waited == before.shadow.waited + tick
}

// Moves the shadow on by one tick, and corrects the tally if the services have changed.
pub fn Yardstick.advance(edit self, services: Services) {
  claim @is_a_tick_after(old self)

  if not @shadow.is_open() { return }
  @shadow.advance(services)
  if services == @assumed { return }
  @assumed = services
  @tally = @shadow.final_tally(services, @policy)
}
