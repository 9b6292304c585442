// Homes, applicants and services that several tests use.
import ./applicants { Applicant, Form, Patience }
import ./case { Case, Decision }
import ./knowledge { Knowledge, Span }
import ./lookups { Grade, Lookup, PerLookup, Risk, per_lookup }
import ./policy { Policy }
import ./rating { HomeValue }
import ./services { Delay, Service, Services, healthy }
import ./situation { Situation }

// Each pair is the best and the worst answer that a lookup could give.
pub fn knowing(
  value: HomeValue,
  flood: (Grade, Grade) = (0, 0),
  building: (Grade, Grade) = (0, 0),
  claims: (Grade, Grade) = (0, 0),
) -> Knowledge {
  spans = PerLookup { flood: span(flood), building: span(building), claims: span(claims) }
  Knowledge { value, spans }
}

fn span(ends: (Grade, Grade)) -> Span { Span { best: ends.0, worst: ends.1 } }

// The start of a case. No call is under way, unless the one for flood has made some progress.
pub fn situation(
  known: Knowledge,
  services: Services = healthy,
  policy: Policy = Policy {},
  flood_progress: F64? = none,
) -> Situation {
  progress = PerLookup<F64?> { flood: flood_progress, building: none, claims: none }
  Situation { known, waited: 0, progress, services, policy }
}

// An applicant with a new $500,000 home by the river, so that only the flood risk is in doubt.
pub fn by_the_river(flood: Grade, patience: Patience = 45_000, id: Int = 1) -> Applicant {
  form = Form { value: 500, setting: :riverside, era: :new, history: :renewing }
  Applicant(id, form, Risk { flood, building: 0, claims: 0 }, patience)
}

pub fn flood_service(service: Service) -> Services { healthy.replacing(:flood, service) }

pub fn flood_taking(delay: Delay) -> Services { flood_service(Service { delay }) }

pub fn all_taking(delay: Delay) -> Services { per_lookup(_ => Service { delay }) }

pub const switched_off = Service { delay: 500, is_down: true }
pub const flood_down = flood_service(switched_off)
pub const all_down = per_lookup(_ => switched_off)

// These are as slow as a service can be.
pub const flood_crawling = flood_taking(30_000)
pub const all_crawling = all_taking(30_000)

pub fn finish(edit case: Case, services: Services, policy: Policy = Policy {}) {
  while case.is_open() { case.advance(services, policy) }
}

pub fn finished(
  applicant: Applicant,
  services: Services = healthy,
  policy: Policy = Policy {},
) -> Case {
  var case = Case(applicant, services, policy)
  finish(edit case, services, policy: policy)
  case
}

// The lookups that a decision weighed buying. A pointless one would seldom be the cheapest move, so
// tests look at all of these.
pub fn considered(decision: Decision) -> List<Lookup> {
  Lookup.all.filter(
    lookup => decision.choices.any(choice => choice.move is :ask(lookups) and lookups.has(lookup))
  )
}
