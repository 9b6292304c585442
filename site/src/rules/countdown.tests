import ./helpers { all_taking, knowing, situation }
import ./policy { LongestWait, Policy }
import ./services { Service, Services }

// Nobody leaves in the first three seconds.
fn countdown(
  known: Knowledge,
  services: Services,
  seconds: LongestWait = 3,
  flood_progress: F64? = none,
) -> Countdown {
  policy = Policy { longest_wait: seconds }
  Countdown(
    Assessment(situation(known, services: services, policy: policy, flood_progress: flood_progress))
  )
}

test "an answer that misses the longest wait is paid for, and leaves a referral" {
  // It comes 41 times in 81, and a fifth are then ineligible: 8 + 80 × (40 + 41 / 5) / 81.
  here = countdown(knowing(500, flood: (1, 3)), all_taking(3_000))
  expect here.cost_of_buying([:flood]) == 55.60
}

test "a lookup that's put off only has the time that's left" {
  known = knowing(500, flood: (1, 3), building: (0, 3))

  // With time for both, the second fee is saved one time in five: 8 + 12 × 4 / 5 + 80 × 13 / 45.
  expect countdown(known, all_taking(1_000)).cost_of_buying([:flood]) == 40.71

  // Each takes at least 1.8 s, so the first is wasted. Together: 20 + 80 − 80 × (41 / 81)² × 32
  // / 45.
  slow = countdown(known, all_taking(3_000))
  expect slow.cost_of_buying([:flood]) == 88.0
  expect slow.cost_of_buying([:flood, :building]) == 85.42
}

test "when the time runs out, the answers that did come may allow a quote" {
  // Flood is sure to come, and building has one chance in 81. Without building, a quote is $22.62
  // off on average.
  known = knowing(500, flood: (0, 1), building: (0, 1))
  services = all_taking(500).replacing(:building, Service { delay: 5_000 })
  expect countdown(known, services).cost_of_buying([:flood, :building])
    == (20.0 + 22.615 * 80.0 / 81.0).round_to(2)
}

test "waiting for an answer that will be no use costs just what a referral does" {
  known = knowing(500, flood: (1, 3), building: (0, 3))
  expect countdown(known, all_taking(4_000), flood_progress: 0.1).cost_of_buying([]) == 80.0
}

test "customers who leave before the answer, or before the longest wait, are counted" {
  // The call takes 12 s to 28 s, and comes by 20 s 41 times in 81, after 15.9 s on average. So
  // 12.9 in 42 of those leave first, and 17 in 42 of the rest.
  here = countdown(knowing(500, flood: (1, 3)), all_taking(20_000), seconds: 20)
  answered = (12.9 * 180.0 + 29.1 * 16.0) / 42.0
  missed = (17.0 * 180.0 + 25.0 * 80.0) / 42.0
  expect (here.cost_of_buying([:flood]) - (8.0 + (41.0 * answered + 40.0 * missed) / 81.0)).abs()
    < 0.1
}
