// Checks cases against a plain model. It works from the rate card and the replies alone, so it
// shares nothing with the code's ranges, offers or relevance.
import ./applicants { Applicant, Era, Form, History, Setting, applicant }
import ./batches { batches_of }
import ./case { Call, Case }
import ./changes { Settings, arrival, settings_at }
import ./helpers { considered, finish, finished, switched_off }
import ./lookups { Dollars, Lookup, PerLookup, Risk, grades, per_lookup }
import ./moves { Move }
import ./policy { LongestWait, Policy }
import ./rating { full_price }
import ./scenarios { Scenario }
import ./services { FailurePercent, Millis, Service, Services, healthy }

data Home { risk: Risk, price: Dollars? }

// The homes that fit the form, and the answers that had come by this time.
fn homes_left(case: Case, at: Millis) -> List<Home> {
  heard = case.calls
    .filter(call => call.reply == :answered and call.started + call.lasted <= at)
    .map(call => call.lookup)
  (form, truth) = (case.applicant.form, case.applicant.truth)
  grades
    .flat_map(flood => grades.flat_map(building => grades.map(claims => Risk {
      flood,
      building,
      claims,
    })))
    .filter(
      risk => form.knowledge().allows(risk) and heard.all(it => risk.get(it) == truth.get(it))
    )
    .map(risk => Home { risk, price: full_price(form.value, risk) })
}

// How common a home is, relative to the others.
fn share(home: Home) -> Int {
  parts = Lookup.all.map(it => [8, 5, 3, 2][home.risk.get(it)])
  parts[0] * parts[1] * parts[2]
}

// The quote for someone whose home is one of these, or none for a referral.
fn plain_quote(homes: [Home], policy: Policy) -> Dollars? {
  var prices = List<Dollars>(), total = 0, weight = 0
  for home in homes {
    price = try home.price
    prices.push(price)
    total += price * share(home)
    weight += share(home)
  }

  if (try prices.max()) * 100 > (try prices.min()) * (100 + policy.tolerance) { return none }
  (total + weight / 2) / weight
}

fn under_way(case: Case, lookup: Lookup, at: Millis) -> read Call? {
  case.calls.first_where(
    call => call.lookup == lookup
      and call.started < at
      and (call.reply == :pending or call.started + call.lasted > at)
  )
}

// With no limit, it's later than anyone stays.
fn deadline(policy: Policy) -> Millis { (policy.longest_wait else 99) * 1_000 }

// A case's history of settings begins on the tick that it opens, as the first applicant's does.
fn settings_after(history: [Settings], wait: Millis) -> Settings {
  settings_at(history, arrival(1) + wait)
}

// When a lookup could answer at the soonest, from the call that was under way or from a new one.
fn soonest(case: Case, lookup: Lookup, at: Millis, history: [Settings]) -> Millis {
  delay = settings_after(history, at).services.get(lookup).delay
  var left = F64(delay * 6 / 10)
  if under_way(case, lookup, at) is some(call) {
    for time in call.started + 100..=at by 100 {
      left -= 100.0 * F64(delay) / F64(settings_after(history, time).services.get(lookup).delay)
    }
  }

  at + (left.round().to_int() else panic("it's finite"))
}

fn able_to_answer(case: Case, at: Millis, history: [Settings]) -> List<Lookup> {
  Settings { services, policy } = settings_after(history, at)
  if at >= deadline(policy) { return [] }
  Lookup.all.filter(lookup => {
    due = soonest(case, lookup, at, history)
    not services.get(lookup).is_down
      and due <= deadline(policy)
      and (due < 45_000 or under_way(case, lookup, at) is not none)
  })
}

// The lookups whose answers could still matter and come in time, whether or not they're under way.
fn worth_having(case: Case, at: Millis, history: [Settings]) -> List<Lookup> {
  mattering(
    homes_left(case, at),
    able_to_answer(case, at, history),
    settings_after(history, at).policy,
  )
}

// Of the only lookups that will answer, those that could change how the case ends.
fn mattering(homes: [Home], able: [Lookup], policy: Policy) -> List<Lookup> {
  // How each home's case would end, once every service that's able to has answered.
  endings = homes.map(
    home => plain_quote(
      homes.filter(other => able.all(it => other.risk.get(it) == home.risk.get(it))),
      policy,
    )
  )
  var worthwhile = List<Lookup>()
  for lookup in able {
    var matters = false
    for i, a in homes {
      for j, b in homes {
        differ_only_here = a.risk.replacing(lookup, 0) == b.risk.replacing(lookup, 0)
        if differ_only_here and a.price != b.price and endings[i] != endings[j] { matters = true }
      }
    }

    if matters { worthwhile.push(lookup) }
  }

  worthwhile
}

// The lookups that rule 2 allowed at this time.
fn worth_buying(case: Case, at: Millis, history: [Settings]) -> List<Lookup> {
  worth_having(case, at, history).filter(lookup => under_way(case, lookup, at) is none)
}

// Whether each of these lookups still matters, once any that would have to follow it and would then
// be too late are left out.
fn are_of_use(batch: [Lookup], case: Case, at: Millis, history: [Settings]) -> Bool {
  policy = settings_after(history, at).policy
  batch.all(lookup => {
    delayed_by = soonest(case, lookup, at, history) - at
    able = able_to_answer(case, at, history).filter(
      other => batch.has(other)
        or under_way(case, other, at) is not none
        or soonest(case, other, at, history) + delayed_by <= deadline(policy)
    )
    mattering(homes_left(case, at), able, policy).has(lookup)
  })
}

test "the rules hold as services and settings change" (
  id: u16,
  first: Settings,
  then: Settings,
  ticks: u8,
) {
  var case = Case(applicant(id), first.services, first.policy)
  for _ in 0..ticks % 40 { case.advance(first.services, first.policy) }
  history = List.filled(1 + case.waited / 100, first) + [then]
  while case.is_open() { case.advance(then.services, then.policy) }

  for decision in case.decisions {
    expect considered(decision) == worth_buying(case, decision.at, history)
    expect decision.is_time_up
      == (decision.at >= deadline(settings_after(history, decision.at).policy))
  }

  for call in case.calls {
    expect worth_buying(case, call.started, history).has(call.lookup)
  }

  // At each look that didn't end the case, some answer that mattered could still come in time.
  for look in 0..case.waited by 500 { expect not worth_having(case, look, history).is_empty() }

  homes = homes_left(case, case.waited)
  eligible = homes.filter_map(home => home.price)
  expect case.known.price_range()?.low == eligible.min()
  expect case.known.price_range()?.high == eligible.max()
  if case.stage is :quoted(price) {
    expect eligible.size == homes.size
    expect plain_quote(homes, settings_after(history, case.waited).policy) == price
  }
}

// Services that are up, with quickest calls that take from a tenth of the longest wait to all of
// it.
fn close_to(
  seconds: LongestWait,
  tenths: PerLookup<u8>,
  failures: PerLookup<FailurePercent>,
) -> Services {
  per_lookup(lookup => Service {
    delay: min(seconds * 1_000 * (1 + Int(tenths.get(lookup)) % 10) / 6, 30_000),
    failure_percent: failures.get(lookup),
  })
}

test "lookups are weighed together just when none needs another that they'd put off too long" (
  id: u16,
  seconds: LongestWait,
  tenths: PerLookup<u8>,
  failures: PerLookup<FailurePercent>,
  costs: Policy,
) {
  (services, policy) =
    (close_to(seconds, tenths, failures), Policy { ..costs, longest_wait: seconds })
  history = [Settings { services, policy }]
  case = finished(applicant(id), services: services, policy: policy)
  for decision in case.decisions {
    for batch in batches_of(worth_buying(case, decision.at, history)) {
      is_weighed = decision.choices.any(choice => choice.move == :ask(batch))
      expect is_weighed == are_of_use(batch, case, decision.at, history)
    }
  }
}

test "while the settings stay as they are, no fee goes on a call that's dropped before any news" (
  id: u16,
  seconds: LongestWait,
  tenths: PerLookup<u8>,
  failures: PerLookup<FailurePercent>,
  costs: Policy,
) {
  (services, policy) =
    (close_to(seconds, tenths, failures), Policy { ..costs, longest_wait: seconds })
  case = finished(applicant(id), services: services, policy: policy)
  for call in case.calls {
    has_heard_since =
      case.calls.any(it => it.reply != :pending and it.started + it.lasted > call.started)
    expect has_heard_since
      or case.stage == :left
      or case.waited >= call.started + services.get(call.lookup).delay * 6 / 10
  }
}

test "whatever the form, nothing is bought when an outage forces a referral anyway" {
  set_time_limit(120s)
  (setting, era, history) = (each(Setting.all), each(Era.all), each(History.all))
  form = Form { value: 500, setting, era, history }
  truth = per_lookup(lookup => form.knowledge().spans.get(lookup).best)
  for down in Lookup.all {
    services = healthy.replacing(down, switched_off)
    case = Case(Applicant(1, form, truth, 45_000), services, Policy {})
    steady = [Settings { services, policy: Policy {} }]
    expect considered(case.decisions[0]) == worth_buying(case, 0, steady)

    // Only the service that's down could rule out its own worst answer.
    if form.knowledge().spans.get(down).worst == 3 {
      expect case.stage == :referred and case.calls.is_empty()
    }
  }
}

test "once time is up, a case ends at that tick, by the cheaper of a quote and a referral" (
  id: u16,
  opening: Scenario,
  policy: Policy,
  seconds: LongestWait,
  ticks: u8,
) {
  (services, unlimited) = (opening.services(), Policy { ..policy, longest_wait: none })
  var case = Case(applicant(id), services, unlimited)

  // With notice, a case often ends early, so the limit is also set just as it's reached.
  for _ in 0..each(Int(ticks), seconds * 10 - 1) { case.advance(services, unlimited) }
  if not case.is_open() { return }
  due = max(seconds * 1_000, case.waited + 100)
  finish(edit case, services, policy: Policy { ..policy, longest_wait: seconds })
  expect case.waited <= due
  if case.waited < due or case.stage == :left { return }

  homes = homes_left(case, due)
  weighed = case.latest_decision().choices.map(choice => choice.move)
  price = plain_quote(homes, policy) else {
    expect case.stage == :referred and weighed == [Move.refer]
    return
  }

  errors = homes.sum(home => ((home.price else panic("it's eligible")) - price).abs() * share(home))
  if errors <= policy.referral_cost * homes.sum(share) {
    expect case.stage == :quoted(price) and weighed == [Move.quote(price), Move.refer]
  } else {
    expect case.stage == :referred and weighed == [Move.refer, Move.quote(price)]
  }
}
