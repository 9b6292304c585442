// How one row of a trial differs from the console, applicant by applicant, and whether that could
// be luck. Three running figures are enough, however many are counted.
import ./lookups { Dollars }

pub const least_for_verdict = 30

pub table Verdict | label: Str {
  too_early       | "Too early to say"
  cheaper         | "Cheaper"
  dearer          | "Dearer"
  unclear         | "No clear difference"
}

pub data Differences { count: Int = 0, sum: Dollars = 0, squares: Int = 0 }

pub fn Differences.add(edit self, difference: Dollars) {
  @count += 1
  @sum += difference
  @squares += difference * difference
}

// It's zero while there are none.
pub fn Differences.average(self) -> F64 {
  if @count == 0 { 0.0 } else { F64(@sum) / F64(@count) }
}

// Twice the sample standard deviation, over the square root of the count.
pub fn Differences.margin(self) -> F64? {
  claim (result is none) == (@count < 30)

  if @count < least_for_verdict { return none }
  variance = F64(@spread()) / (F64(@count) * F64(@count - 1))
  2.0 * (variance / F64(@count)).sqrt()
}

// The sample variance, times count × (count − 1), which makes it a whole number.
fn Differences.spread(self) -> i128 { i128(@count) * @squares - i128(@sum) * @sum }

pub fn Differences.verdict(self) -> Verdict {
  claim (result == :too_early) == (@count < 30)

  // A row is never called cheaper unless it cost less, or dearer unless it cost more.
  claim if result == :cheaper { @sum < 0 }
  claim if result == :dearer { @sum > 0 }

  if @count < least_for_verdict { return :too_early }

  // This is average² > margin², multiplied out, so that no rounding can tip a close call.
  is_clear = i128(@sum) * @sum * (@count - 1) > 4 * @spread()
  if is_clear and @sum < 0 { return :cheaper }
  if is_clear and @sum > 0 { :dearer } else { :unclear }
}
