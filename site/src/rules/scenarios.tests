import ./applicants { applicant }
import ./books { tally_of }
import ./helpers { finished }
import ./lookups { Dollars }
import ./policy { LongestWait, Policy }

// What the first 600 applicants cost in all, and what their first decisions expected them to.
data Run { cost: Dollars, fees: Dollars, expected: F64 }

fn first_six_hundred(scenario: Scenario, longest_wait: LongestWait?) -> Run {
  policy = Policy { longest_wait }
  var run = Run { cost: 0, fees: 0, expected: 0.0 }
  for id in 1..=600 {
    case = finished(applicant(id), services: scenario.services(), policy: policy)
    tally = tally_of(case, policy)
    run.cost += tally.cost()
    run.fees += tally.fees
    run.expected += case.decisions[0].choices[0].expected_cost
  }

  run
}

// What they cost a console that took no account of being cut short, from 3 s up. The last figure
// holds for any longer wait too.
fn unplanned_cost(scenario: Scenario, seconds: LongestWait) -> Dollars {
  costs: List<Dollars> = match scenario {
    :calm => [18_898, 14_443, 13_106]
    :slow_flood => [
      30_923, 29_140, 28_323, 28_195, 28_195, 28_195, 33_613, 33_370, 32_805, 32_191, 31_585,
      30_729, 30_192, 29_491, 29_069, 28_393, 27_763, 26_881, 26_801,
    ]
    :building_outage => [21_702, 21_612, 21_600]
    :flaky_claims => [
      34_479, 29_952, 28_879, 28_734, 26_834, 26_461, 25_675, 24_964, 24_402, 24_224, 24_038,
      23_924, 23_625, 23_554, 23_144, 22_858, 22_870, 22_912, 22_974, 22_841, 22_687, 22_705,
      22_711, 22_717,
    ]
    :brownout => [
      39_155, 39_155, 39_155, 50_331, 48_583, 46_682, 43_891, 41_019, 36_744, 31_391, 27_559,
    ]
  }

  costs[min(seconds - 3, costs.size - 1)]
}

test "more time never costs $2 more each, nor does planning, and expected costs are within 15%" {
  set_time_limit(10m)
  scenario = each(Scenario.all)
  var cheapest = Int.max_value()
  for seconds in 3..=30 {
    run = first_six_hundred(scenario, seconds)
    cheapest = min(cheapest, run.cost)
    expect run.cost <= min(cheapest, unplanned_cost(scenario, seconds)) + 2 * 600
    expect (run.expected - F64(run.cost)).abs() <= 0.15 * F64(run.cost)
  }
}

test "with everything slow and 6 s, nothing is bought, and they average $65.26" {
  set_time_limit(120s)
  run = first_six_hundred(:brownout, 6)
  expect run.fees == 0 and (F64(run.cost) / 600.0).to_fixed(2) == "65.26"
}

test "with no limit, they cost and are expected to cost what they always did" {
  set_time_limit(120s)
  averages = Scenario.all
    .map(scenario => first_six_hundred(scenario, none))
    .map(run => "{(F64(run.cost) / 600.0).to_fixed(2)} {(run.expected / 600.0).to_fixed(2)}")
  expect averages == ["21.84 21.52", "44.67 44.14", "36.00 35.38", "37.86 38.11", "45.93 42.45"]
}
