fn of(all: [Dollars]) -> Differences {
  var differences = Differences {}
  for difference in all { differences.add(difference) }
  differences
}

test "there's no margin and no verdict until 30 are counted" {
  expect of([]).verdict() == :too_early and of([]).average() == 0.0
  expect of(List.filled(29, -5)).verdict() == :too_early
    and of(List.filled(29, -5)).margin() is none
  expect of(List.filled(30, -5)).verdict() == :cheaper and of(List.filled(30, -5)).margin() == 0.0
}

test "no difference at all, or one lucky customer, is no clear difference" {
  expect of(List.filled(30, 0)).verdict() == :unclear
  lucky = of(List.filled(29, 0) + [-600])
  expect (lucky.average(), lucky.margin(), lucky.verdict()) == (-20.0, 40.0, :unclear)
}

test "an average that's exactly on the margin isn't clear, and one just past it is" {
  // The variance is (1,404 − 72² / 36) / 35 = 36, so the margin is 2 × 6 / 6.
  (sign, verdict) = each((1, Verdict.dearer), (-1, Verdict.cheaper))
  on_margin = Differences { count: 36, sum: sign * 72, squares: 1_404 }
  expect on_margin.average().abs() == 2.0 and on_margin.margin() == 2.0
  expect on_margin.verdict() == :unclear
  expect Differences { ..on_margin, squares: 1_403 }.verdict() == verdict
}

test "the figures match the textbook's sums" (drawn: [i8; 40], shift: i8, more: u8) {
  all = drawn[..30 + Int(more) % 11].map(it => Int(it) * 4 + Int(shift))
  count = F64(all.size)
  average = F64(all.sum()) / count
  deviation = (all.sum(it => (F64(it) - average) * (F64(it) - average)) / (count - 1.0)).sqrt()
  margin = 2.0 * deviation / count.sqrt()

  differences = of(all)
  expect differences.average() == average
  expect differences.margin() is some(found) and (found - margin).abs() < 1e-9
  if (average.abs() - margin).abs() > 1e-9 {
    expect (differences.verdict() == :cheaper) == (average < -margin)
    expect (differences.verdict() == :dearer) == (average > margin)
  }
}

test "a billion applicants don't overflow the verdict" {
  // Half of them cost $600 more, and the rest cost the same.
  many = Differences { count: 1_000_000_000, sum: 300_000_000_000, squares: 180_000_000_000_000 }
  expect many.verdict() == :dearer and many.margin()?.to_fixed(3) == "0.019"
}
