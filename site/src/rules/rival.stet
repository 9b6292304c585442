// A rival policy, which is the same console with other settings, and its case for one applicant.
import ./applicants { Applicant }
import ./case { Case }
import ./lookups { Lookup, PerLookup, per_lookup }
import ./offer { Tolerance }
import ./policy { Policy }
import ./services { Service, Services, tick }

pub data Rival {
  tolerance: Tolerance,
  does_without: PerLookup<Bool> = PerLookup { flood: false, building: false, claims: false },
}

pub const most_rivals = 3
pub type Rivals = List<Rival> where 1 <= it.size <= most_rivals

// Whose case one is. A rival's place among the others gives its letter.
pub type Side = console | rival(place: Int, rival: Rival)

// The services as this rival sees them. Those that it does without are switched off.
pub fn Rival.services(self, real: Services) -> Services {
  claim every lookup: Lookup {
    (seen, service) = (result.get(lookup), real.get(lookup))
    seen == if @does_without.get(lookup) { Service { ..service, is_down: true } } else { service }
  }

  per_lookup(lookup => {
    service = real.get(lookup)
    Service { ..service, is_down: service.is_down or @does_without.get(lookup) }
  })
}

// A rival has the analyst's two costs and longest wait, and its own widest range.
pub fn Rival.policy(self, analysts: Policy) -> Policy {
  Policy { ..analysts, tolerance: @tolerance }
}

// It's a `Case` like any other, so it keeps the three rules.
pub type RivalCase { pub readonly rival: Rival, pub readonly case: Case }
  claim @case.policy.tolerance == @rival.tolerance
  // A rival never pays for a lookup that it does without.
  claim every call in @case.calls { not @rival.does_without.get(call.lookup) }

pub fn RivalCase.new(
  rival: Rival,
  applicant: Applicant,
  services: Services,
  policy: Policy,
) -> RivalCase {
  claim result.rival == rival and result.case.applicant == applicant and result.case.waited == 0
  claim result.has_settings(services, policy) and result.case.keeps_longest_wait(policy)

  RivalCase { rival, case: Case(applicant, rival.services(services), rival.policy(policy)) }
}

// Moves on by one tick, given the real services and the analyst's policy.
pub fn RivalCase.advance(edit self, services: Services, policy: Policy) {
  claim @rival == old @rival and @case.applicant == old @case.applicant
  claim @case.keeps_longest_wait(policy)
  claim if old @case.is_open() {
    @case.waited == old @case.waited + tick and @has_settings(services, policy)
  } else {
    identical(self, old self)
  }

  @case.advance(@rival.services(services), @rival.policy(policy))
}

// A rival lives through the analyst's changes to the services, the two costs and the longest wait.
spec fn RivalCase.has_settings(self, services: Services, policy: Policy) -> Bool {
  @case.services == @rival.services(services)
    and @case.policy.referral_cost == policy.referral_cost
    and @case.policy.lost_customer_cost == policy.lost_customer_cost
    and @case.policy.longest_wait == policy.longest_wait
}

spec fn Rival.is_set_as(self, console: Policy) -> Bool {
  @tolerance == console.tolerance and every lookup: Lookup { not @does_without.get(lookup) }
}

// These two prove that a rival that's set as the console is has just the console's case, from the
// applicant's arrival and then at each tick. Nothing calls them.
pub fn opens_as_console(
  rival: Rival,
  applicant: Applicant,
  services: Services,
  policy: Policy,
) -> ProofOnly<Bool> {
  proved require rival.is_set_as(policy)
  claim result

  (twin, console) =
    (RivalCase(rival, applicant, services, policy), Case(applicant, services, policy))
  proof_only(identical(twin.case, console))
}

pub fn advances_as_console(
  before: RivalCase,
  services: Services,
  policy: Policy,
) -> ProofOnly<Bool> {
  proved require before.rival.is_set_as(policy)
  claim result

  var twin = before, console = before.case
  twin.advance(services, policy)
  console.advance(services, policy)
  proof_only(identical(twin.case, console))
}
