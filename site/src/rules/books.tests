import ./applicants { Applicant, Form }
import ./helpers {
  by_the_river, finish, finished, flood_crawling, flood_down, flood_service, flood_taking,
}
import ./lookups { Grade, Risk }
import ./services { Reply, Service, healthy }

// With the flood service down, this home is quoted $1,237. Its full price is $1,200 or $1,296.
fn guessed(flood: Grade) -> Tally {
  form = Form { value: 500, setting: :suburb, era: :new, history: :renewing }
  applicant = Applicant(1, form, Risk { flood, building: 0, claims: 0 }, 45_000)
  tally_of(finished(applicant, services: flood_down), Policy {})
}

test "each ending is charged, along with the lookups that it took" {
  policy = Policy { referral_cost: 70, lost_customer_cost: 200 }
  expect tally_of(finished(by_the_river(1)), policy) == Tally { quoted: 1, calls: 1, fees: 8 }
  expect tally_of(finished(by_the_river(3)), policy)
    == Tally { referred: 1, calls: 1, fees: 8, staff_cost: 70 }

  slow = flood_taking(10_000)
  expect tally_of(finished(by_the_river(1, patience: 4_000), services: slow), policy)
    == Tally { left: 1, calls: 1, fees: 8, lost_business: 200 }
}

test "a call is paid for even if it fails, or is dropped" {
  var failed = Case(by_the_river(1), healthy, Policy {}), dropped = copy failed
  finish(edit failed, flood_service(Service { delay: 2_000, is_down: true }))
  finish(edit dropped, flood_crawling)
  for (case, reply) in [(failed, Reply.failed), (dropped, Reply.pending)] {
    expect case.calls.map(call => call.reply) == [reply]
    expect tally_of(case, Policy {}) == Tally { referred: 1, calls: 1, fees: 8, staff_cost: 80 }
  }
}

test "an overcharge and an undercharge add up, and don't cancel out" {
  var total = guessed(0)
  total.add(guessed(1))
  expect total == Tally { quoted: 2, overcharged: 37, undercharged: 59 }
  expect total.cost() == 96 and total.average_cost() == 48.0
}

test "every figure is added, and subtracted" {
  one = Tally {
    quoted: 1,
    referred: 2,
    left: 3,
    calls: 4,
    fees: 5,
    overcharged: 6,
    undercharged: 7,
    staff_cost: 8,
    lost_business: 9,
  }

  var total = Tally {}
  total.add(one)
  expect total == one
  total.add(one)
  expect total.applicants() == 12 and total.calls == 8 and total.cost() == 70
  total.subtract(one)
  expect total == one
}

expect Tally {}.average_cost() == 0.0
