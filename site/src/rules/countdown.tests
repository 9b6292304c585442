import ./helpers { knowing }
import ./services { Service }

// Three seconds are left, in which nobody leaves.
fn countdown(known: Knowledge, service: Service, flood_progress: F64? = none) -> Countdown {
  wanted = Lookup.all.filter(lookup => not known.spans.get(lookup).is_known())
  progress = PerLookup<F64?> { flood: flood_progress, building: none, claims: none }
  Countdown(known, wanted, progress, 0, 3_000, per_lookup(_ => service), Policy { longest_wait: 3 })
}

test "an answer that misses the longest wait is paid for, and leaves a referral" {
  // It comes 41 times in 81, and a fifth are then ineligible: 8 + 80 × (40 + 41 / 5) / 81.
  here = countdown(knowing(500, flood: (1, 3)), Service { delay: 3_000 })
  expect here.cost_of_buying([:flood]) == 55.60
}

test "a lookup that's put off only has the time that's left" {
  known = knowing(500, flood: (1, 3), building: (0, 3))

  // With time for both, the second fee is saved one time in five: 8 + 12 × 4 / 5 + 80 × 13 / 45.
  expect countdown(known, Service { delay: 1_000 }).cost_of_buying([:flood]) == 40.71

  // Each takes at least 1.8 s, so the first is wasted. Together: 20 + 80 − 80 × (41 / 81)² × 32
  // / 45.
  slow = countdown(known, Service { delay: 3_000 })
  expect slow.cost_of_buying([:flood]) == 88.0
  expect slow.cost_of_buying([:flood, :building]) == 85.42
}

test "when the time runs out, the answers that did come may allow a quote" {
  // Flood is sure to come, and building has one chance in 81. Without building, a quote is $22.62
  // off on average.
  known = knowing(500, flood: (0, 1), building: (0, 1))
  services = per_lookup(_ => Service { delay: 500 }).replacing(:building, Service { delay: 5_000 })
  wanted: List<Lookup> = [:flood, :building]
  here = Countdown(known, wanted, per_lookup(_ => none), 0, 3_000, services, Policy {})
  expect here.cost_of_buying(wanted) == (20.0 + 22.615 * 80.0 / 81.0).round_to(2)
}

test "waiting for an answer that will be no use costs just what a referral does" {
  known = knowing(500, flood: (1, 3), building: (0, 3))
  expect countdown(known, Service { delay: 4_000 }, flood_progress: 0.1).cost_of_buying([]) == 80.0
}

test "customers who leave before the answer, or before the longest wait, are counted" {
  // The call takes 12 s to 28 s, and comes by 20 s 41 times in 81, after 15.9 s on average. So
  // 12.9 in 42 of those leave first, and 17 in 42 of the rest.
  services = per_lookup(_ => Service { delay: 20_000 })
  known = knowing(500, flood: (1, 3))
  here = Countdown(known, [:flood], per_lookup(_ => none), 0, 20_000, services, Policy {})
  answered = (12.9 * 180.0 + 29.1 * 16.0) / 42.0
  missed = (17.0 * 180.0 + 25.0 * 80.0) / 42.0
  expect (here.cost_of_buying([:flood]) - (8.0 + (41.0 * answered + 40.0 * missed) / 81.0)).abs()
    < 0.1
}
