import ./helpers { knowing }

test "with every answer in, the offer is the full price, even with no tolerance" {
  expect offer(knowing(500, flood: (1, 1)), 0) == 1296
}

test "with an answer missing, the offer is the average of the prices, by how common each is" {
  // (8 × 1200 + 5 × 1296) / 13 is 1236.9.
  expect offer(knowing(500, flood: (0, 1)), 15) == 1237
}

test "a range that's exactly as wide as the tolerance is narrow enough" {
  expect offer(knowing(500, flood: (0, 1)), 8) == 1237
  expect offer(knowing(500, flood: (0, 1)), 7) is none
}

test "there's no offer while an answer could be ineligible, even if the price is certain" {
  known = knowing(100, building: (0, 3))
  expect known.price_range() == PriceRange { low: 450, high: 450 }
  expect offer(known, 50) is none
}

test "there's no offer while two answers could be ineligible together" {
  expect offer(knowing(100, flood: (0, 2), claims: (0, 2)), 50) is none
  expect offer(knowing(100, flood: (0, 2), claims: (0, 1)), 50) == 450
}
