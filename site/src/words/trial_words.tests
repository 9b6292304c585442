import ../rules/lookups { PerLookup }

test "a rival's settings name each lookup that it does without" {
  (flood, building, claims, words) = each(
    (false, false, false, ""),
    (false, true, false, ", without building details"),
    (true, false, true, ", without flood risk or past claims"),
    (true, true, true, ", without any lookup"),
  )
  rival = Rival { tolerance: 5, does_without: PerLookup { flood, building, claims } }
  expect rival_settings(rival) == "Widest range 5%{words}"
}

test "the console's settings say if its figures come from another range" {
  expect console_settings(20, [20]) == "Widest range 20%"
  expect console_settings(50, [20]) == "Widest range 50% now, 20% in this trial"
  expect console_settings(20, [20, 50, 5]) == "Widest range 20% now, 5% to 50% in this trial"
}
