import ./lookups { per_lookup }

fn sample(at: Millis, cost: Int = 0, yardstick: Int = 0, flood: Health = :healthy) -> Sample {
  Sample {
    at,
    recent: Tally { quoted: 1, fees: cost },
    yardstick: Tally { quoted: 1, fees: yardstick },
    health: per_lookup(_ => Health.healthy).replacing(:flood, flood),
  }
}

test "the trend keeps five minutes" {
  var trend = Trend {}
  for i in 1..=200 { trend.add(sample(i * 2_000)) }
  expect trend.start() == 100_000 and trend.samples[0].at == 100_000
  expect trend.spells(:flood) == [Spell { health: :healthy, from: 100_000, to: 400_000 }]
}

test "the ceiling clears both lines" {
  expect Trend {}.ceiling() == 60
  expect Trend { samples: [sample(2_000, cost: 81), sample(4_000)] }.ceiling() == 100
  expect Trend { samples: [sample(2_000, cost: 10, yardstick: 120)] }.ceiling() == 120
}

test "spells meet end to end, and belong to one service" {
  trend = Trend {
    samples: [
      sample(2_000),
      sample(4_000, flood: :down),
      sample(6_000, flood: :down),
      sample(8_000),
    ],
  }

  expect trend.spells(:flood) == [
    Spell { health: :healthy, from: 0, to: 2_000 },
    Spell { health: :down, from: 2_000, to: 6_000 },
    Spell { health: :healthy, from: 6_000, to: 8_000 },
  ]
  expect trend.spells(:claims).size == 1
}
