import ./helpers { flood_crawling, flood_taking, knowing, situation }
import ./policy { Policy }

fn weighed(situation: Situation) -> List<Move> {
  ranked_choices(Assessment(situation)).map(it => it.move)
}

fn best(situation: Situation) -> Move { weighed(situation)[0] }

test "a price that's already certain is quoted without a lookup" {
  moves = weighed(situation(knowing(100, flood: (0, 1), claims: (0, 1))))
  expect moves == [Move.quote(450), Move.refer]
}

test "a quick lookup is worth buying, and the same one isn't when it's slow" {
  known = knowing(500, flood: (0, 1))
  expect best(situation(known)) == :ask([Lookup.flood])
  expect best(situation(known, services: flood_taking(15_000))) == :quote(1237)
}

test "a lookup isn't bought when its fee is more than the mispricing that it would save" {
  // The price is $480 or $499, and the lookup costs $12.
  expect best(situation(knowing(200, building: (0, 1)))) == :quote(487)
}

test "an applicant who may be ineligible is referred when the answer is too slow" {
  known = knowing(500, flood: (1, 3))
  expect best(situation(known, services: flood_taking(10_000))) == :ask([Lookup.flood])
  expect best(situation(known, services: flood_taking(20_000))) == :refer
}

test "a call that's under way is waited for, until its service slows too much" {
  here = situation(knowing(500, flood: (0, 1)), flood_progress: 0.5)
  expect best(here) == :wait([Lookup.flood])
  expect best(Situation { ..here, services: flood_crawling }) == :quote(1237)
}

test "with a longest wait, a call that's under way only counts while it could end by then" {
  // At its quickest, this call has 3.0 s to go.
  slow = situation(knowing(500, flood: (1, 3)), services: flood_taking(10_000), flood_progress: 0.3)
  here = Situation { ..slow, policy: Policy { longest_wait: 5 } }
  expect Situation { ..here, waited: 2_000 }.position().can_answer.flood
  expect weighed(Situation { ..here, waited: 2_100 }) == [Move.refer]
}

test "no move is listed twice" {
  here = situation(knowing(500, flood: (0, 2), claims: (0, 2)), flood_progress: 0.5)
  expect weighed(here).count(move => move == :ask([Lookup.claims])) == 1
}
