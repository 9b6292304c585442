test "a score adds up its applicants, and keeps the worst quote in either direction" {
  var score = Score()
  score.add(Mark { tally: Tally { quoted: 1, fees: 8, overcharged: 30 }, console_cost: 26 })
  score.add(Mark { tally: Tally { quoted: 1, undercharged: 45 }, console_cost: 45 })
  score.add(Mark { tally: Tally { referred: 1, staff_cost: 80 }, console_cost: 206 })
  expect score.totals.cost() == 163 and score.totals.applicants() == 3
  expect score.largest_mispricing == 45
  expect score.differences == Differences { count: 3, sum: 12 - 126, squares: 144 + 126 * 126 }
}
