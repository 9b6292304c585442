// When a price is certain enough to quote, and what that price is.
import ./knowledge { Knowledge, PriceRange }
import ./lookups { Dollars, Risk, frequency }
import ./rating { full_price, is_eligible }

// How far the top of a range may be above its bottom for a quote to be allowed, in percent.
pub type Tolerance = Int where 0 <= it <= 50

pub fn is_narrow(range: PriceRange, tolerance: Tolerance) -> Bool {
  (range.high - range.low) * 100 <= range.low * tolerance
}

// How likely these answers are, relative to any others.
pub fn likelihood(risk: Risk) -> Int {
  claim 1 <= result <= 512

  frequency(risk.flood) * frequency(risk.building) * frequency(risk.claims)
}

// The price that may be quoted on this knowledge, or none if no quote is allowed.
pub fn offer(known: Knowledge, tolerance: Tolerance) -> Dollars? {
  claim never panics
  claim terminates

  // No missing answer could make the applicant ineligible.
  claim if result is not none {
    every risk: Risk {
      if known.allows(risk) { is_eligible(risk) }
    }
  }

  // Whatever the missing answers are, nobody is charged much more or less than they should be.
  claim every risk: Risk {
    if result is some(price)
        and known.allows(risk)
        and full_price(known.value, risk) is some(full) {
      (price - full).abs() * 100 <= full * tolerance
    }
  }

  // Nothing else holds a quote back.
  claim (result is not none)
    == (not known.may_be_ineligible()
      and known.price_range() is some(range)
      and is_narrow(range, tolerance))

  if known.may_be_ineligible() { return none }
  range = try known.price_range()
  if not is_narrow(range, tolerance) { return none }
  range.low + average_surcharge(known, range)
}

// How far above the bottom of the range the full price is on average, to the nearest dollar.
// Quoting the average makes the overcharges and the undercharges cancel out over many customers.
fn average_surcharge(known: Knowledge, range: PriceRange) -> Dollars {
  proved require known.price_range() == range
  claim 0 <= result <= range.high - range.low

  var total = 0, weight = 0
  for seen, risk in known.possible_risks() {
    invariant 0 <= weight <= 512 * seen and 0 <= total <= (range.high - range.low) * weight

    price = full_price(known.value, risk) else continue
    total += (price - range.low) * likelihood(risk)
    weight += likelihood(risk)
  }

  (total + weight / 2) / weight
}
