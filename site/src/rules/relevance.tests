import ./helpers { knowing }
import ./lookups { per_lookup }

fn position(known: Knowledge, down: Lookup? = none, tolerance: Tolerance = 15) -> Position {
  Position { known, can_answer: per_lookup(lookup => down != lookup), tolerance }
}

test "a lookup is useful if its answer moves the price, and not if that's known" {
  here = position(knowing(500, flood: (0, 1)))
  expect here.relevance(:flood) == :useful
  expect here.relevance(:claims) == :known
}

test "a lookup is useful if it only settles eligibility" {
  expect position(knowing(100, building: (0, 3))).relevance(:building) == :useful
}

test "a lookup is no use if every answer leaves the minimum premium" {
  expect position(knowing(100, flood: (0, 2), claims: (0, 1))).relevance(:flood) == :same_price
}

test "no lookup is any use once the applicant is sure to be ineligible" {
  expect position(knowing(500, flood: (3, 3), claims: (0, 2))).relevance(:claims) == :same_price
}

test "a lookup is no use if a service that's down forces a referral anyway" {
  here = position(knowing(500, flood: (1, 3), building: (0, 2)), down: :flood)
  expect here.relevance(:flood) == :out_of_reach
  expect here.relevance(:building) == :same_outcome
}

test "the tolerance decides whether a quote can do without the service that's down" {
  known = knowing(500, flood: (0, 1), building: (0, 2))
  expect position(known, down: :flood, tolerance: 8).relevance(:building) == :useful
  expect position(known, down: :flood, tolerance: 5).relevance(:building) == :same_outcome
}

test "one answer can rule out the danger that another is missing" {
  here = position(knowing(100, flood: (0, 2), claims: (0, 2)), down: :flood)
  expect here.relevance(:claims) == :useful
}
