// What the console knows about one home, and the prices that this leaves possible.
import ./lookups { Dollars, Grade, Lookup, PerLookup, Risk }
import ./rating { HomeValue, full_price, is_eligible }

// The answers that one lookup could still give.
pub data Span { best: Grade, worst: Grade } where best <= worst

pub fn Span.has(self, grade: Grade) -> Bool { @best <= grade <= @worst }

pub fn Span.is_known(self) -> Bool { @best == @worst }

pub data Knowledge { value: HomeValue, spans: PerLookup<Span> }

// Whether these three answers are still possible.
pub fn Knowledge.allows(self, risk: Risk) -> Bool {
  @spans.flood.has(risk.flood)
    and @spans.building.has(risk.building)
    and @spans.claims.has(risk.claims)
}

pub fn Knowledge.learning(self, lookup: Lookup, answer: Grade) -> Knowledge {
  Knowledge { ..self, spans: @spans.replacing(lookup, Span { best: answer, worst: answer }) }
}

fn all_risks() -> List<Risk> {
  var risks = List<Risk>()
  for flood in 0..=3 {
    for building in 0..=3 {
      for claims in 0..=3 { risks.push(Risk { flood, building, claims }) }
    }
  }

  risks
}

const every_risk = all_risks()

// There are only 64 sets of answers, so the console tries each one, and takes nothing for granted
// about the rate card.
pub fn Knowledge.possible_risks(self) -> List<Risk> {
  claim every risk: Risk { result.has(risk) == @allows(risk) }
  claim result.size <= 64

  every_risk.filter(risk => @allows(risk))
}

pub data PriceRange { low: Dollars, high: Dollars }

pub fn PriceRange.has(self, price: Dollars) -> Bool { @low <= price <= @high }

// The range that the page shows. It's none when no possible answer is eligible.
pub fn Knowledge.price_range(self) -> PriceRange? {
  // The price that full information would give is in the range, whatever the answers are.
  claim every risk: Risk {
    if @allows(risk) and full_price(@value, risk) is some(price) {
      result is some(range) and range.has(price)
    }
  }

  // The range is no wider than it has to be, since some answers give each of its ends.
  claim if result is some(range) {
    (any risk: Risk { @allows(risk) and full_price(@value, risk) == range.low })
      and (any risk: Risk { @allows(risk) and full_price(@value, risk) == range.high })
  }

  prices = @possible_risks().filter_map(risk => full_price(@value, risk))
  PriceRange { low: try prices.min(), high: try prices.max() }
}

pub fn Knowledge.may_be_ineligible(self) -> Bool {
  claim result == (any risk: Risk { @allows(risk) and not is_eligible(risk) })

  @possible_risks().any(risk => not is_eligible(risk))
}
