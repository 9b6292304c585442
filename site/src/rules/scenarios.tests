// How the console does over the first 600 applicants, in each scenario.
import ./applicants { applicant }
import ./books { tally_of }
import ./case { Case }
import ./helpers { finished }
import ./lookups { Dollars }
import ./policy { LongestWait, Policy }

fn first_six_hundred(scenario: Scenario, longest_wait: LongestWait?) -> List<Case> {
  (services, policy) = (scenario.services(), Policy { longest_wait })
  List.filled_by(600, i => finished(applicant(i + 1), services: services, policy: policy))
}

fn cost(cases: [Case]) -> Dollars { cases.sum(case => tally_of(case, case.policy).cost()) }

// What their first decisions expected them to cost in all.
fn expected_cost(cases: [Case]) -> F64 {
  cases.sum(case => case.decisions[0].choices[0].expected_cost)
}

fn per_case(total: F64) -> Text { (total / 600.0).to_fixed(2) }

// What they cost if every move is chosen by average delays, with no allowance for being cut short.
// These are recorded figures for each longest wait from 3 s up, and the last holds for any longer.
fn cost_by_average_delays(scenario: Scenario, seconds: LongestWait) -> Dollars {
  costs: List<Dollars> = match scenario {
    :calm => [18_898, 14_443, 13_106]
    :slow_flood => [
      30_923, 29_140, 28_323, 28_195, 28_195, 28_195, 33_613, 33_370, 32_805, 32_191, 31_585,
      30_729, 30_192, 29_491, 29_069, 28_393, 27_763, 26_881, 26_801,
    ]
    :building_outage => [21_702, 21_612, 21_600]
    :flaky_claims => [
      34_479, 29_952, 28_879, 28_734, 26_834, 26_461, 25_675, 24_964, 24_402, 24_224, 24_038,
      23_924, 23_625, 23_554, 23_144, 22_858, 22_870, 22_912, 22_974, 22_841, 22_687, 22_705,
      22_711, 22_717,
    ]
    :brownout => [
      39_155, 39_155, 39_155, 50_331, 48_583, 46_682, 43_891, 41_019, 36_744, 31_391, 27_559,
    ]
  }

  costs[min(seconds - 3, costs.size - 1)]
}

test "no longest wait costs $2 more each than a shorter one, and expected costs are within 15%" {
  set_time_limit(10m)
  scenario = each(Scenario.all)
  var cheapest = Int.max_value()
  for seconds in 3..=30 {
    cases = first_six_hundred(scenario, seconds)
    total = cost(cases)
    cheapest = min(cheapest, total)
    expect total <= cheapest + 2 * 600
    expect (expected_cost(cases) - F64(total)).abs() <= 0.15 * F64(total)

    // Nor does planning around it cost $2 more each than going by average delays.
    expect total <= cost_by_average_delays(scenario, seconds) + 2 * 600
  }
}

test "with everything slow and 6 s, nothing is bought, and they average $65.26" {
  set_time_limit(120s)
  cases = first_six_hundred(:brownout, 6)
  expect cases.all(case => case.calls.is_empty()) and per_case(F64(cost(cases))) == "65.26"
}

test "with no limit, each scenario has its own average cost, and first decisions come close to it" {
  set_time_limit(120s)
  averages = Scenario.all
    .map(scenario => first_six_hundred(scenario, none))
    .map(cases => "{per_case(F64(cost(cases)))} {per_case(expected_cost(cases))}")
  expect averages == ["21.84 21.52", "44.67 44.14", "36.00 35.38", "37.86 38.11", "45.93 42.45"]
}

test "with no limit, slow services keep 249 waiting over 10 s, and flaky ones keep one for 26 s" {
  set_time_limit(120s)
  expect first_six_hundred(:brownout, none).count(case => case.waited > 10_000) == 249
  expect first_six_hundred(:flaky_claims, none).map(case => case.waited / 1_000).max() == 26
}

test "a longest wait that no case can reach changes no decision" {
  set_time_limit(120s)

  // The three slowest calls, one after another, take 9.1 s.
  limited = first_six_hundred(:calm, 10)
  expect limited.map(case => case.decisions)
    == first_six_hundred(:calm, none).map(case => case.decisions)
}

test "with a limit, nobody waits longer, and no call is made that would have to come too late" {
  set_time_limit(120s)
  (scenario, seconds) =
    each((Scenario.brownout, 5), (Scenario.brownout, 10), (Scenario.flaky_claims, 4))
  for case in first_six_hundred(scenario, seconds) {
    expect case.waited <= seconds * 1_000
    for call in case.calls {
      expect call.started + scenario.services().get(call.lookup).delay * 6 / 10 <= seconds * 1_000
    }
  }
}
