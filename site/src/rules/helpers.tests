import ./applicants { Applicant, Form, Patience }
import ./case { Case }
import ./knowledge { Knowledge, Span }
import ./lookups { Grade, PerLookup, Risk }
import ./policy { Policy }
import ./rating { HomeValue }
import ./services { Millis, Service, Services, healthy }

// Each pair is the best and the worst answer that a lookup could give.
pub fn knowing(
  value: HomeValue,
  flood: (Grade, Grade) = (0, 0),
  building: (Grade, Grade) = (0, 0),
  claims: (Grade, Grade) = (0, 0),
) -> Knowledge {
  spans = PerLookup { flood: span(flood), building: span(building), claims: span(claims) }
  Knowledge { value, spans }
}

fn span(ends: (Grade, Grade)) -> Span { Span { best: ends.0, worst: ends.1 } }

// An applicant with a new $500,000 home by the river, so that only the flood risk is in doubt.
pub fn by_the_river(flood: Grade, patience: Patience = 45_000, id: Int = 1) -> Applicant {
  form = Form { value: 500, setting: :riverside, era: :new, history: :renewing }
  Applicant(id, form, Risk { flood, building: 0, claims: 0 }, patience)
}

pub fn flood_service(service: Service) -> Services { healthy.replacing(:flood, service) }

pub fn finish(edit case: Case, services: Services) {
  while case.is_open() { case.advance(services, Policy {}) }
}

pub fn finished(applicant: Applicant, services: Services = healthy) -> Case {
  var case = Case(applicant, services, Policy {})
  finish(edit case, services)
  case
}
