import ./helpers { all_taking, knowing, situation }
import ./services { Delay }

// Every lookup takes this long, and none has been asked for.
fn forecast(known: Knowledge, delay: Delay) -> Forecast {
  Forecast(Assessment(situation(known, services: all_taking(delay))))
}

test "nobody leaves in three seconds, and everybody has by 45" {
  expect chance_of_leaving(0.0, 3_000.0) == 0.0
  expect chance_of_leaving(0.0, 24_000.0) == 0.5
  expect chance_of_leaving(24_000.0, 10_500.0) == 0.5
  expect chance_of_leaving(44_000.0, 5_000.0) == 1.0
  expect chance_of_leaving(45_000.0, 100.0) == 1.0
}

test "waiting costs the fee, the customers who leave, and the referrals of those who stay" {
  // Half leave, and a fifth of the rest turn out to be ineligible: 8 + 180 / 2 + 80 / 2 / 5.
  here = forecast(knowing(500, flood: (1, 3)), 24_000)
  expect here.cost_of_buying([:flood]).to_fixed(2) == "106.00"
}

test "asking one at a time saves the second fee when the first answer ends the case" {
  here = forecast(knowing(500, flood: (1, 3), building: (0, 2)), 1_000)
  expect here.cost_of_buying([:flood, :building]).to_fixed(2) == "36.00"  // 8 + 12 + 80 / 5
  expect here.cost_of_buying([:flood]).to_fixed(2) == "33.60"             // 8 + 12 × 4 / 5 + 80 / 5
}

test "failures make a lookup dearer and slower" {
  estimate = Estimate(:flood, Service { delay: 6_000, failure_percent: 50 }, none)
  expect (estimate.fees, estimate.wait) == (16.0, 12_000.0)
}

test "a call that's under way is already paid for, and only its retries aren't" {
  estimate = Estimate(:flood, Service { delay: 4_000, failure_percent: 50 }, 0.25)
  expect (estimate.fees, estimate.wait) == (8.0, 7_000.0)
}

test "only a call that's under way gets nearer while the console waits for another" {
  expect Estimate { fees: 0.0, wait: 3_000.0, is_asked: true }.after(1_000.0).wait == 2_000.0
  expect Estimate { fees: 6.0, wait: 3_000.0, is_asked: false }.after(1_000.0).wait == 3_000.0
}
