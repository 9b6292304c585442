import ./knowledge { Knowledge, Span }
import ./lookups { Grade, PerLookup }
import ./rating { HomeValue }

// Each pair is the best and the worst answer that a lookup could give.
pub fn knowing(
  value: HomeValue,
  flood: (Grade, Grade) = (0, 0),
  building: (Grade, Grade) = (0, 0),
  claims: (Grade, Grade) = (0, 0),
) -> Knowledge {
  spans = PerLookup { flood: span(flood), building: span(building), claims: span(claims) }
  Knowledge { value, spans }
}

fn span(ends: (Grade, Grade)) -> Span { Span { best: ends.0, worst: ends.1 } }
