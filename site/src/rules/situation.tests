import ./helpers { flood_crawling, flood_down, knowing, situation }

const flood_in_doubt = knowing(500, flood: (0, 1))

test "a service can't answer if it's down, or if everyone would have left by then" {
  expect not situation(flood_in_doubt, services: flood_down).can_answer(:flood)
  slow = situation(flood_in_doubt, services: flood_crawling)
  expect Situation { ..slow, waited: 26_900 }.can_answer(:flood)
  expect not Situation { ..slow, waited: 27_000 }.can_answer(:flood)
}

test "with no limit, a call under way can answer however late it is, unless its service is down" {
  slow = situation(flood_in_doubt, services: flood_crawling, flood_progress: 0.9)
  late = Situation { ..slow, waited: 44_000 }
  expect late.position().can_answer == PerLookup { flood: true, building: false, claims: true }
  expect not Situation { ..late, services: flood_down }.can_answer(:flood)
}
