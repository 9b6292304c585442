import ./helpers {
  all_crawling, by_the_river, finished, flood_crawling, flood_down, flood_service, flood_taking,
  switched_off,
}
import ./services { healthy }

const slow_flood = flood_taking(10_000)

fn steady(applicant: Applicant, services: Services) -> Tally {
  Shadow(applicant, services).final_tally(services, Policy {})
}

// The services change from `first` to `then` once the applicant has waited this long.
fn changed(applicant: Applicant, first: Services, wait: Millis, then: Services) -> Tally {
  var shadow = Shadow(applicant, first)
  for _ in 0..wait / tick { shadow.advance(first) }
  shadow.final_tally(then, Policy {})
}

test "it buys all three lookups, and prices exactly" {
  expect steady(by_the_river(1), healthy) == Tally { quoted: 1, calls: 3, fees: 26 }
  expect steady(by_the_river(3), healthy).cost() == 26 + 80
}

test "it loses a customer to a slow service, and refers for free when one is down" {
  expect steady(by_the_river(1, patience: 10_000), flood_crawling).cost() == 26 + 180
  expect steady(by_the_river(1), flood_down) == Tally { referred: 1, staff_cost: 80 }
  expect changed(by_the_river(1), flood_down, 0, healthy) == Tally { referred: 1, staff_cost: 80 }
}

test "it meets the same failures as the console" {
  id = each(0..20)
  flaky = flood_service(Service { delay: 500, failure_percent: 60 })
  applicant = by_the_river(1, id: id)
  flood_calls = finished(applicant, services: flaky).calls.size
  expect steady(applicant, flaky).fees == flood_calls * 8 + 12 + 6
}

test "its call ends on the same tick as the console's, and just as much patience is enough" {
  wait = finished(by_the_river(1), services: slow_flood).waited
  expect steady(by_the_river(1, patience: wait), slow_flood).quoted == 1
  expect steady(by_the_river(1, patience: wait - 1), slow_flood).left == 1
}

test "an outage means a referral until that service has answered, and the fees still count" {
  services = healthy.replacing(:building, Service { delay: 20_000 })
  outage = services.replacing(:flood, switched_off)
  wait = finished(by_the_river(1), services: services).waited
  expect changed(by_the_river(1), services, wait - tick, outage)
    == Tally { referred: 1, calls: 3, fees: 26, staff_cost: 80 }
  expect changed(by_the_river(1), services, wait, outage) == Tally { quoted: 1, calls: 3, fees: 26 }
}

test "as in a case, a customer who leaves just as an outage begins is lost" {
  expect changed(by_the_river(1, patience: 4_000), all_crawling, 3_900, flood_down).referred == 1
  expect changed(by_the_river(1, patience: 4_000), all_crawling, 4_000, flood_down).left == 1
}
