import ./applicants { Applicant, Form, Patience }
import ./books { Tally }
import ./case { Case }
import ./knowledge { Knowledge, Span }
import ./lookups { Grade, Lookup, PerLookup, Risk, per_lookup }
import ./policy { LongestWait, Policy }
import ./rating { HomeValue, is_eligible }
import ./scenarios { Scenario }
import ./services { Delay, FailurePercent, Millis, Request, Service, Services, healthy, luck_of }
import ./situation { Situation }

// Each pair is the best and the worst answer that a lookup could give.
pub fn knowing(
  value: HomeValue,
  flood: (Grade, Grade) = (0, 0),
  building: (Grade, Grade) = (0, 0),
  claims: (Grade, Grade) = (0, 0),
) -> Knowledge {
  spans = PerLookup { flood: span(flood), building: span(building), claims: span(claims) }
  Knowledge { value, spans }
}

fn span(ends: (Grade, Grade)) -> Span { Span { best: ends.0, worst: ends.1 } }

// The start of a case. No call is under way, unless the one for flood has made some progress.
pub fn situation(
  known: Knowledge,
  services: Services = healthy,
  policy: Policy = Policy {},
  flood_progress: F64? = none,
) -> Situation {
  progress = PerLookup<F64?> { flood: flood_progress, building: none, claims: none }
  Situation { known, waited: 0, progress, services, policy }
}

// An applicant with a new $500,000 home by the river, so that only the flood risk is in doubt.
pub fn by_the_river(flood: Grade, patience: Patience = 45_000, id: Int = 1) -> Applicant {
  form = Form { value: 500, setting: :riverside, era: :new, history: :renewing }
  Applicant(id, form, Risk { flood, building: 0, claims: 0 }, patience)
}

pub fn flood_service(service: Service) -> Services { healthy.replacing(:flood, service) }

pub fn flood_taking(delay: Delay) -> Services { flood_service(Service { delay }) }

pub fn all_taking(delay: Delay) -> Services { per_lookup(_ => Service { delay }) }

pub const flood_down = flood_service(Service { delay: 500, is_down: true })

pub fn finish(edit case: Case, services: Services, policy: Policy = Policy {}) {
  while case.is_open() { case.advance(services, policy) }
}

pub fn finished(
  applicant: Applicant,
  services: Services = healthy,
  policy: Policy = Policy {},
) -> Case {
  var case = Case(applicant, services, policy)
  finish(edit case, services, policy: policy)
  case
}

// The plain model below works out "buying every lookup" from scratch, one lookup at a time, from
// the settings at each tick so far. The latest settings are taken to stay.
pub data Settings { services: Services, policy: Policy }

pub fn settings_at(history: [Settings], time: Millis) -> Settings {
  history[min(time / 100, history.size) - 1]
}

// When one lookup would be bought, and when it would answer or go off, if nothing else mattered.
data Chase { bought: List<Millis>, answered: Millis = 99_000, went_off: Millis = 99_000 }

fn chase(person: Applicant, lookup: Lookup, arrived: Millis, history: [Settings]) -> Chase {
  var bought: List<Millis> = [0], request = Request(luck_of(person.id, lookup, 0))
  for wait in 100..=45_000 by 100 {
    service = settings_at(history, arrived + wait).services.get(lookup)
    if service.is_down { return Chase { bought, went_off: wait } }
    reply = request.advance(service)
    if reply == :answered { return Chase { bought, answered: wait } }
    if reply == :failed {
      request = Request(luck_of(person.id, lookup, bought.size))
      bought.push(wait)
    }
  }

  Chase { bought }
}

// This also gives the wait by which it has ended.
pub fn plain_yardstick(case: Case, history: [Settings]) -> (Tally, Millis) {
  (person, arrived) = (case.applicant, case.applicant.id * 2_000 - 1_900)
  policy = settings_at(history, arrived + case.waited).policy
  referred = Tally { referred: 1, staff_cost: policy.referral_cost }
  if Lookup.all.any(it => settings_at(history, arrived).services.get(it).is_down) {
    return (referred, 0)
  }

  chases = Lookup.all.map(lookup => chase(person, lookup, arrived, history))
  answered = chases.map(it => it.answered).max() else panic("there are three")
  went_off = chases.map(it => it.went_off).min() else panic("there are three")
  end = min(min(answered, went_off), person.patience + 1)
  var tally = if end > person.patience {
    Tally { left: 1, lost_business: policy.lost_customer_cost }
  } else if end == answered and is_eligible(person.truth) {
    Tally { quoted: 1 }
  } else {
    referred
  }

  for i, it in chases {
    calls = it.bought.count(wait => wait < end)
    tally.add(Tally { calls, fees: calls * [8, 12, 6][i] })
  }

  (tally, end)
}

pub type Change =
  | switch(Lookup)
  | delay(Lookup, Delay)
  | failures(Lookup, FailurePercent)
  | scenario(Scenario)
  | policy(Policy)
  | longest_wait(LongestWait?)

pub fn Settings.apply(edit self, change: Change) {
  now = @services
  match change {
    :switch(it) =>
      @services = now.replacing(it, Service { ..now.get(it), is_down: not now.get(it).is_down })
    :delay(it, delay) => @services = now.replacing(it, Service { ..now.get(it), delay })
    :failures(it, failure_percent) =>
      @services = now.replacing(it, Service { ..now.get(it), failure_percent })
    :scenario(scenario) => @services = scenario.services()
    :policy(policy) => @policy = policy
    :longest_wait(seconds) => @policy.longest_wait = seconds
  }
}
