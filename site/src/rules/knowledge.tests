import ./helpers { knowing }

test "the range runs from the best possible answers to the worst" {
  known = knowing(500, flood: (0, 1), claims: (1, 2))
  expect known.possible_risks().size == 4
  expect known.price_range() == PriceRange { low: 1320, high: 1656 }
  expect not known.may_be_ineligible()
}

test "an answer narrows the range" {
  known = knowing(500, flood: (0, 1), claims: (1, 2)).learning(:claims, 2)
  expect known.price_range() == PriceRange { low: 1560, high: 1656 }
}

test "answers that are ineligible together don't stretch the range" {
  known = knowing(500, flood: (0, 2), claims: (0, 2))
  expect known.price_range() == PriceRange { low: 1200, high: 1800 }
  expect known.may_be_ineligible()
}

test "a home that's sure to be ineligible has no range" {
  expect knowing(500, building: (3, 3), claims: (0, 2)).price_range() is none
}
