import ./applicants { applicant }
import ./helpers { all_down, by_the_river, flood_service, flood_taking }
import ./services { healthy }

const without_flood = Rival {
  tolerance: 20,
  does_without: PerLookup { flood: true, building: false, claims: false },
}

fn served(rival: Rival, person: Applicant, services: Services, policy: Policy = Policy {}) -> Case {
  var serving = RivalCase(rival, person, services, policy)
  while serving.case.is_open() { serving.advance(services, policy) }
  serving.case
}

test "a rival treats a lookup that it does without as switched off" {
  expect served(Rival { tolerance: 20 }, by_the_river(2), healthy).stage == :quoted(1_680)
  case = served(without_flood, by_the_river(2), healthy)
  expect case.stage == :referred and case.calls.is_empty() and case.waited == 0
}

test "a rival quotes on its own widest range, whatever the analyst's is" {
  // The form alone gives $1,200 to $1,704, which is 42% wide.
  policy = Policy { tolerance: each(0, 50), referral_cost: 150 }
  expect served(Rival { tolerance: 42 }, applicant(1), all_down, policy: policy).stage is :quoted(_)
  expect served(Rival { tolerance: 41 }, applicant(1), all_down, policy: policy).stage == :referred
}

test "a rival lives through an outage in the middle of a case" {
  slow = flood_taking(5_000)
  var serving = RivalCase(Rival { tolerance: 50 }, by_the_river(1), slow, Policy {})
  serving.advance(slow, Policy {})
  expect serving.case.is_open()
  serving.advance(flood_service(Service { delay: 5_000, is_down: true }), Policy {})
  expect serving.case.stage == :referred and serving.case.calls.size == 1
}
