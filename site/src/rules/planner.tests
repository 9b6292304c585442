import ./helpers { knowing }
import ./services { Service, healthy }

fn situation(known: Knowledge, flood: Service = healthy.flood) -> Situation {
  services = healthy.replacing(:flood, flood)
  Situation { known, waited: 0, progress: per_lookup(_ => none), services, policy: Policy {} }
}

fn best(situation: Situation) -> Move { situation.choices()[0].move }

test "a price that's already certain is quoted without a lookup" {
  moves = situation(knowing(100, flood: (0, 1), claims: (0, 1))).choices().map(it => it.move)
  expect moves == [Move.quote(450), Move.refer]
}

test "a quick lookup is worth buying, and the same one isn't when it's slow" {
  known = knowing(500, flood: (0, 1))
  expect best(situation(known)) == :ask([Lookup.flood])
  expect best(situation(known, flood: Service { delay: 15_000 })) == :quote(1237)
}

test "a lookup isn't bought when its fee is more than the mispricing that it would save" {
  // The price is $480 or $499, and the lookup costs $12.
  expect best(situation(knowing(200, building: (0, 1)))) == :quote(487)
}

test "an applicant who may be ineligible is referred when the answer is too slow" {
  known = knowing(500, flood: (1, 3))
  expect best(situation(known, flood: Service { delay: 10_000 })) == :ask([Lookup.flood])
  expect best(situation(known, flood: Service { delay: 20_000 })) == :refer
}

test "failures make a lookup dearer and slower" {
  flaky = Service { delay: 6_000, failure_percent: 50 }
  estimate = situation(knowing(500, flood: (0, 1)), flood: flaky).estimate(:flood)
  expect (estimate.fees, estimate.wait) == (16.0, 12_000.0)
}

test "a call that's under way is waited for, until its service slows too much" {
  progress = PerLookup<F64?> { flood: 0.5, building: none, claims: none }
  known = knowing(500, flood: (0, 1))
  expect best(Situation { ..situation(known), progress }) == :wait([Lookup.flood])
  slowed = situation(known, flood: Service { delay: 30_000 })
  expect best(Situation { ..slowed, progress }) == :quote(1237)
}

test "a service can't answer if it's down, or if everyone would have left by then" {
  known = knowing(500, flood: (0, 1))
  expect not situation(known, flood: Service { delay: 500, is_down: true }).can_answer(:flood)
  slow = situation(known, flood: Service { delay: 30_000 })
  expect Situation { ..slow, waited: 26_900 }.can_answer(:flood)
  expect not Situation { ..slow, waited: 27_000 }.can_answer(:flood)
}

test "with no limit, a call under way can answer however late it is, unless its service is down" {
  progress = PerLookup<F64?> { flood: 0.9, building: none, claims: none }
  slow = situation(knowing(500, flood: (0, 1)), flood: Service { delay: 30_000 })
  late = Situation { ..slow, progress, waited: 44_000 }
  expect late.position().can_answer == PerLookup { flood: true, building: false, claims: true }
  down = healthy.replacing(:flood, Service { delay: 500, is_down: true })
  expect not Situation { ..late, services: down }.can_answer(:flood)
}

test "with a longest wait, a call that's under way only counts while it could end by then" {
  // At its quickest, this call has 3.0 s to go.
  progress = PerLookup<F64?> { flood: 0.3, building: none, claims: none }
  slow = situation(knowing(500, flood: (1, 3)), flood: Service { delay: 10_000 })
  here = Situation { ..slow, progress, policy: Policy { longest_wait: 5 } }
  expect Situation { ..here, waited: 2_000 }.can_answer(:flood)
  expect Situation { ..here, waited: 2_100 }.choices().map(it => it.move) == [Move.refer]
}

test "no move is listed twice" {
  progress = PerLookup<F64?> { flood: 0.5, building: none, claims: none }
  here = Situation { ..situation(knowing(500, flood: (0, 2), claims: (0, 2))), progress }
  expect here.choices().map(it => it.move).count(move => move == :ask([Lookup.claims])) == 1
}

test "a call that's under way is already paid for, and only its retries aren't" {
  progress = PerLookup<F64?> { flood: 0.25, building: none, claims: none }
  flaky =
    situation(knowing(500, flood: (0, 1)), flood: Service { delay: 4_000, failure_percent: 50 })
  estimate = Situation { ..flaky, progress }.estimate(:flood)
  expect (estimate.fees, estimate.wait) == (8.0, 7_000.0)
}
