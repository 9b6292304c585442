import ./helpers { by_the_river, finished, flood_service }
import ./services { healthy }

test "it buys all three lookups, and prices exactly" {
  expect yardstick(by_the_river(1), healthy, Policy {}) == Tally { quoted: 1, calls: 3, fees: 26 }
  expect yardstick(by_the_river(3), healthy, Policy {}).cost() == 26 + 80
}

test "it loses a customer to a slow service, and refers for free when one is down" {
  slow = flood_service(Service { delay: 30_000 })
  expect yardstick(by_the_river(1, patience: 10_000), slow, Policy {}).cost() == 26 + 180
  down = flood_service(Service { delay: 500, is_down: true })
  expect yardstick(by_the_river(1), down, Policy {}) == Tally { referred: 1, staff_cost: 80 }
}

test "it meets the same failures as the console" {
  id = each(0..20)
  flaky = flood_service(Service { delay: 500, failure_percent: 60 })
  applicant = by_the_river(1, id: id)
  flood_calls = finished(applicant, services: flaky).calls.size
  expect yardstick(applicant, flaky, Policy {}).fees == flood_calls * 8 + 12 + 6
}
