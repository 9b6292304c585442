import ./lookups { per_lookup }

fn sample(at: Millis, cost: Int = 0, yardstick: Int = 0) -> Sample {
  Sample {
    at,
    recent: Tally { quoted: 1, fees: cost },
    yardstick_tally: Tally { quoted: 1, fees: yardstick },
  }
}

fn with_flood(health: Health) -> PerLookup<Health> {
  per_lookup(_ => Health.healthy).replacing(:flood, health)
}

test "the trend keeps five minutes" {
  var trend = Trend {}
  trend.note(0, with_flood(:down))
  trend.note(50_000, with_flood(:healthy))
  for i in 1..=200 { trend.add(sample(i * 2_000)) }
  expect trend.start() == 100_000 and trend.samples[0].at == 100_000 and trend.turns.size == 1
  expect trend.spells(:flood, 400_000) == [Spell { health: :healthy, from: 100_000, to: 400_000 }]
}

test "after five minutes, the chart scrolls" {
  trend = Trend { samples: [sample(400_000)] }
  expect [100_000, 250_000, 400_000].map(time => trend.percent_across(time)) == [0.0, 50.0, 100.0]
}

test "the ceiling clears both lines" {
  expect Trend {}.ceiling() == 60
  expect Trend { samples: [sample(2_000, cost: 81), sample(4_000)] }.ceiling() == 100
  expect Trend { samples: [sample(2_000, cost: 10, yardstick: 120)] }.ceiling() == 120
}

test "spells meet end to end, and belong to one service" {
  var trend = Trend {}
  for i, health in [Health.healthy, :down, :down, :healthy] {
    trend.note(i * 2_000, with_flood(health))
  }

  expect trend.spells(:flood, 8_000) == [
    Spell { health: :healthy, from: 0, to: 2_000 },
    Spell { health: :down, from: 2_000, to: 6_000 },
    Spell { health: :healthy, from: 6_000, to: 8_000 },
  ]
  expect trend.spells(:claims, 8_000).size == 1
}
