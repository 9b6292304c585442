fn risk(flood: Grade, building: Grade, claims: Grade) -> Risk { Risk { flood, building, claims } }

test "a premium is $2.40 a thousand, plus each answer's loading, rounded down" {
  expect full_price(500, risk(0, 0, 0)) == 1200
  expect full_price(500, risk(1, 0, 0)) == 1296
  expect full_price(500, risk(0, 1, 0)) == 1248
  expect full_price(500, risk(0, 0, 1)) == 1320
  expect full_price(500, risk(2, 2, 1)) == 2040
  expect full_price(333, risk(0, 0, 2)) == 1038
}

test "a small home pays the minimum premium until its loadings pass it" {
  expect full_price(150, risk(0, 0, 0)) == 450
  expect full_price(150, risk(1, 1, 1)) == 450
  expect full_price(150, risk(2, 0, 0)) == 504
}

test "the worst answer to any lookup is ineligible, and so is high flood risk with two claims" {
  expect full_price(500, risk(3, 0, 0)) is none
  expect full_price(500, risk(0, 3, 0)) is none
  expect full_price(500, risk(0, 0, 3)) is none
  expect full_price(500, risk(2, 0, 2)) is none
  expect full_price(500, risk(1, 2, 2)) == 1896
}
