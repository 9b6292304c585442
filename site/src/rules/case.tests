import ./applicants { Era, Form, History, Setting, applicant }
import ./batches { batches_of }
import ./helpers {
  by_the_river, finish, finished, flood_crawling, flood_down, flood_service, flood_taking,
  switched_off,
}
import ./lookups { PerLookup, grades }
import ./moves { Move }
import ./policy { LongestWait }
import ./scenarios { Scenario }
import ./services { FailurePercent, Service, healthy }

// Applicant 1's first call for the flood risk takes 4.0 s.
const answers_at_four = flood_taking(4_800)

fn moves(case: Case) -> List<Move> { case.decisions.map(decision => decision.choices[0].move) }

test "the one lookup that matters is bought, and its answer is quoted" {
  case = finished(by_the_river(2))
  expect moves(case) == [Move.ask([Lookup.flood]), Move.quote(1680)]
  expect case.stage == :quoted(1680)
  expect case.calls.map(call => (call.reply, call.lasted)) == [(Reply.answered, case.waited)]
}

test "an applicant who turns out to be ineligible is referred" {
  case = finished(by_the_river(3))
  expect case.stage == :referred and case.known.price_range() is none
}

test "with the deciding service down, the applicant is referred and nothing is bought" {
  case = finished(by_the_river(1), services: flood_down)
  expect case.stage == :referred and case.waited == 0 and case.calls.is_empty()
}

test "a service that goes down fails the call that's under way" {
  var case = Case(by_the_river(1), healthy, Policy {})
  finish(edit case, flood_service(Service { delay: 2_000, is_down: true }))
  expect case.stage == :referred and case.waited == 100
  expect case.calls.map(call => call.reply) == [Reply.failed]
}

test "the console stops waiting for a service that slows to a crawl" {
  var case = Case(by_the_river(1), healthy, Policy {})
  finish(edit case, flood_crawling)
  expect case.stage == :referred and case.waited == 500
  expect case.calls.map(call => call.reply) == [Reply.pending]
}

test "a failed call is bought again" {
  flaky = flood_service(Service { delay: 500, failure_percent: 70 })
  cases = List.filled_by(20, id => finished(by_the_river(1, id: id), services: flaky))
  expect cases.any(case => case.calls.size > 2)
  for case in cases {
    expect case.stage == :quoted(1296)
    expect case.calls.count(call => call.reply == :failed) == case.calls.size - 1
  }
}

test "a customer leaves when their patience runs out" {
  slow = flood_taking(10_000)
  case = finished(by_the_river(1, patience: 4_000), services: slow)
  expect case.stage == :left and case.waited == 4_100
}

test "at the longest wait, the call that's under way is dropped, and the case ends" {
  var case = Case(by_the_river(1), answers_at_four, Policy {})
  finish(edit case, answers_at_four, policy: Policy { longest_wait: 3 })
  expect case.stage == :referred and case.waited == 3_000
  expect case.calls.map(call => call.reply) == [Reply.pending]
}

test "an answer that comes on the last tick counts" {
  case = finished(by_the_river(1), services: answers_at_four, policy: Policy { longest_wait: 4 })
  expect case.stage == :quoted(1_296) and case.waited == 4_000
  expect case.decisions.map(decision => decision.is_time_up) == [false, true]
}

test "a customer whose patience runs out on the last tick is lost, and a tick later they aren't" {
  (patience, stage) = each((3_900, Stage.left), (4_000, Stage.quoted(1_296)))
  person = by_the_river(1, patience: patience)
  case = finished(person, services: answers_at_four, policy: Policy { longest_wait: 4 })
  expect case.stage == stage and case.waited == 4_000
}

test "a case that's already past a new longest wait ends at the next tick, between reviews too" {
  var case = Case(by_the_river(1), answers_at_four, Policy {})
  for _ in 0..32 { case.advance(answers_at_four, Policy {}) }
  case.advance(answers_at_four, Policy { longest_wait: 3 })
  expect case.stage == :referred and case.waited == 3_300
}

test "a longest wait that's lifted in time ends nothing" {
  var case = Case(by_the_river(1), answers_at_four, Policy {})
  for _ in 0..29 { case.advance(answers_at_four, Policy { longest_wait: 3 }) }
  finish(edit case, answers_at_four)
  expect case.stage == :quoted(1_296) and not case.decisions.any(it => it.is_time_up)
}

test "a lookup is only weighed if its quickest call would end by the longest wait" {
  policy = Policy { longest_wait: 3 }
  just_in_time = finished(by_the_river(1), services: flood_taking(5_000), policy: policy)
  expect considered(just_in_time.decisions[0]) == [Lookup.flood]
  too_slow = finished(by_the_river(1), services: flood_taking(5_500), policy: policy)
  expect considered(too_slow.decisions[0]).is_empty()
  expect too_slow.calls.is_empty() and too_slow.waited == 0 and too_slow.stage == :referred
}

test "a failed call isn't bought again when there's no time left for it" {
  flaky = flood_service(Service { delay: 3_000, failure_percent: 50 })
  cases = List.filled_by(
    20,
    id => finished(by_the_river(1, id: id), services: flaky, policy: Policy { longest_wait: 3 }),
  )
  expect cases.any(case => case.calls[0].reply == :failed and case.waited < 3_000)

  // No call can fail before 1.8 s, and no other can answer in the 1.2 s that's left.
  expect cases.all(case => case.calls.size == 1)
}

test "nothing is bought when a service that's too slow for the longest wait forces a referral" {
  form = Form { value: 500, setting: :riverside, era: :modern, history: :switching }
  person = Applicant(1, form, Risk { flood: 1, building: 0, claims: 0 }, 45_000)
  slow = flood_taking(9_000)
  expect considered(Case(person, slow, Policy { longest_wait: 6 }).decisions[0]) == Lookup.all
  case = Case(person, slow, Policy { longest_wait: 5 })
  expect considered(case.decisions[0]).is_empty()
  expect case.stage == :referred and case.calls.is_empty()
}

test "applicants with the same form are treated alike until an answer differs or one leaves" (
  id: u16,
  other: u8,
  services: Services,
  policy: Policy,
) {
  one = applicant(id)
  risks = one.form.knowledge().possible_risks()
  twin = Applicant(id, one.form, risks[Int(other) % risks.size], 48_000 - one.patience)
  var a = Case(one, services, policy), b = Case(twin, services, policy)
  loop {
    expect (a.known, a.stage) == (b.known, b.stage)
    expect a.calls == b.calls and a.decisions == b.decisions
    if not a.is_open() { return }
    a.advance(services, policy)
    b.advance(services, policy)
    heard = a.calls.filter(call => call.reply == :answered).map(call => call.lookup)
    if heard.any(lookup => one.truth.get(lookup) != twin.truth.get(lookup)) { return }
    if a.waited > min(one.patience, twin.patience) { return }
  }
}

// The plain model below works from the rate card and the replies alone, so it shares nothing with
// the code's ranges, offers or relevance.
data Home { risk: Risk, price: Dollars? }

// The homes that fit the form, and the answers that had come by this time.
fn homes_left(case: Case, at: Millis) -> List<Home> {
  heard = case.calls
    .filter(call => call.reply == :answered and call.started + call.lasted <= at)
    .map(call => call.lookup)
  (form, truth) = (case.applicant.form, case.applicant.truth)
  grades
    .flat_map(flood => grades.flat_map(building => grades.map(claims => Risk {
      flood,
      building,
      claims,
    })))
    .filter(
      risk => form.knowledge().allows(risk) and heard.all(it => risk.get(it) == truth.get(it))
    )
    .map(risk => Home { risk, price: full_price(form.value, risk) })
}

// How common a home is, relative to the others.
fn share(home: Home) -> Int {
  parts = Lookup.all.map(it => [8, 5, 3, 2][home.risk.get(it)])
  parts[0] * parts[1] * parts[2]
}

// The quote for someone whose home is one of these, or none for a referral.
fn plain_quote(homes: [Home], policy: Policy) -> Dollars? {
  var prices = List<Dollars>(), total = 0, weight = 0
  for home in homes {
    price = try home.price
    prices.push(price)
    total += price * share(home)
    weight += share(home)
  }

  if (try prices.max()) * 100 > (try prices.min()) * (100 + policy.tolerance) { return none }
  (total + weight / 2) / weight
}

fn under_way(case: Case, lookup: Lookup, at: Millis) -> read Call? {
  case.calls.first_where(
    call => call.lookup == lookup
      and call.started < at
      and (call.reply == :pending or call.started + call.lasted > at)
  )
}

// With no limit, it's later than anyone stays.
fn deadline(policy: Policy) -> Millis { (policy.longest_wait else 99) * 1_000 }

// The settings were `first` until the case had waited for `changed`.
data Timeline { first: (Services, Policy), then: (Services, Policy), changed: Millis }

fn Timeline.at(self, time: Millis) -> (Services, Policy) {
  if time <= @changed { @first } else { @then }
}

// When a lookup could answer at the soonest, from the call that was under way or from a new one.
fn soonest(case: Case, lookup: Lookup, at: Millis, timeline: Timeline) -> Millis {
  delay = timeline.at(at).0.get(lookup).delay
  var left = F64(delay * 6 / 10)
  if under_way(case, lookup, at) is some(call) {
    for time in call.started + 100..=at by 100 {
      left -= 100.0 * F64(delay) / F64(timeline.at(time).0.get(lookup).delay)
    }
  }

  at + (left.round().to_int() else panic("it's finite"))
}

fn able_to_answer(case: Case, at: Millis, timeline: Timeline) -> List<Lookup> {
  (services, policy) = timeline.at(at)
  if at >= deadline(policy) { return [] }
  Lookup.all.filter(lookup => {
    due = soonest(case, lookup, at, timeline)
    not services.get(lookup).is_down
      and due <= deadline(policy)
      and (due < 45_000 or under_way(case, lookup, at) is not none)
  })
}

// The lookups whose answers could still matter and come in time, whether or not they're under way.
fn worth_having(case: Case, at: Millis, timeline: Timeline) -> List<Lookup> {
  mattering(homes_left(case, at), able_to_answer(case, at, timeline), timeline.at(at).1)
}

// Of the only lookups that will answer, those that could change how the case ends.
fn mattering(homes: [Home], able: [Lookup], policy: Policy) -> List<Lookup> {
  // How each home's case would end, once every service that's able to has answered.
  endings = homes.map(
    home => plain_quote(
      homes.filter(other => able.all(it => other.risk.get(it) == home.risk.get(it))),
      policy,
    )
  )
  var worthwhile = List<Lookup>()
  for lookup in able {
    var matters = false
    for i, a in homes {
      for j, b in homes {
        differ_only_here = a.risk.replacing(lookup, 0) == b.risk.replacing(lookup, 0)
        if differ_only_here and a.price != b.price and endings[i] != endings[j] { matters = true }
      }
    }

    if matters { worthwhile.push(lookup) }
  }

  worthwhile
}

// The lookups that rule 2 allowed at this time.
fn worth_buying(case: Case, at: Millis, timeline: Timeline) -> List<Lookup> {
  worth_having(case, at, timeline).filter(lookup => under_way(case, lookup, at) is none)
}

// A pointless lookup would seldom be the cheapest move, so this looks at all that were weighed.
fn considered(decision: Decision) -> List<Lookup> {
  Lookup.all.filter(
    lookup => decision.choices.any(choice => choice.move is :ask(lookups) and lookups.has(lookup))
  )
}

test "the rules hold as services and settings change" (
  id: u16,
  first: (Services, Policy),
  then: (Services, Policy),
  ticks: u8,
) {
  var case = Case(applicant(id), first.0, first.1)
  for _ in 0..ticks % 40 { case.advance(first.0, first.1) }
  timeline = Timeline { first, then, changed: case.waited }
  while case.is_open() { case.advance(then.0, then.1) }

  for decision in case.decisions {
    expect considered(decision) == worth_buying(case, decision.at, timeline)
    expect decision.is_time_up == (decision.at >= deadline(timeline.at(decision.at).1))
  }

  for call in case.calls {
    expect worth_buying(case, call.started, timeline).has(call.lookup)
  }

  // At each look that didn't end the case, some answer that mattered could still come in time.
  for look in 0..case.waited by 500 { expect not worth_having(case, look, timeline).is_empty() }

  homes = homes_left(case, case.waited)
  eligible = homes.filter_map(home => home.price)
  expect case.known.price_range()?.low == eligible.min()
  expect case.known.price_range()?.high == eligible.max()
  if case.stage is :quoted(price) {
    expect eligible.size == homes.size
    expect plain_quote(homes, timeline.at(case.waited).1) == price
  }
}

// Whether each of these lookups still matters, once any that would have to follow it and would then
// be too late are left out.
fn are_of_use(batch: [Lookup], case: Case, at: Millis, timeline: Timeline) -> Bool {
  policy = timeline.at(at).1
  batch.all(lookup => {
    delayed_by = soonest(case, lookup, at, timeline) - at
    able = able_to_answer(case, at, timeline).filter(
      other => batch.has(other)
        or under_way(case, other, at) is not none
        or soonest(case, other, at, timeline) + delayed_by <= deadline(policy)
    )
    mattering(homes_left(case, at), able, policy).has(lookup)
  })
}

// Services that are up, with quickest calls that take from a tenth of the longest wait to all of
// it.
fn close_to(
  seconds: LongestWait,
  tenths: PerLookup<u8>,
  failures: PerLookup<FailurePercent>,
) -> Services {
  per_lookup(lookup => Service {
    delay: min(seconds * 1_000 * (1 + Int(tenths.get(lookup)) % 10) / 6, 30_000),
    failure_percent: failures.get(lookup),
  })
}

test "lookups are weighed together just when none needs another that they'd put off too long" (
  id: u16,
  seconds: LongestWait,
  tenths: PerLookup<u8>,
  failures: PerLookup<FailurePercent>,
  costs: Policy,
) {
  (services, policy) =
    (close_to(seconds, tenths, failures), Policy { ..costs, longest_wait: seconds })
  timeline = Timeline { first: (services, policy), then: (services, policy), changed: 0 }
  case = finished(applicant(id), services: services, policy: policy)
  for decision in case.decisions {
    for batch in batches_of(worth_buying(case, decision.at, timeline)) {
      is_weighed = decision.choices.any(choice => choice.move == :ask(batch))
      expect is_weighed == are_of_use(batch, case, decision.at, timeline)
    }
  }
}

test "whatever the form, nothing is bought when an outage forces a referral anyway" {
  set_time_limit(120s)
  (setting, era, history) = (each(Setting.all), each(Era.all), each(History.all))
  form = Form { value: 500, setting, era, history }
  truth = per_lookup(lookup => form.knowledge().spans.get(lookup).best)
  for down in Lookup.all {
    services = healthy.replacing(down, switched_off)
    case = Case(Applicant(1, form, truth, 45_000), services, Policy {})
    steady = Timeline { first: (services, Policy {}), then: (services, Policy {}), changed: 0 }
    expect considered(case.decisions[0]) == worth_buying(case, 0, steady)

    // Only the service that's down could rule out its own worst answer.
    if form.knowledge().spans.get(down).worst == 3 {
      expect case.stage == :referred and case.calls.is_empty()
    }
  }
}

test "once time is up, a case ends at that tick, by the cheaper of a quote and a referral" (
  id: u16,
  opening: Scenario,
  policy: Policy,
  seconds: LongestWait,
  ticks: u8,
) {
  (services, unlimited) = (opening.services(), Policy { ..policy, longest_wait: none })
  var case = Case(applicant(id), services, unlimited)

  // With notice, a case often ends early, so the limit is also set just as it's reached.
  for _ in 0..each(Int(ticks), seconds * 10 - 1) { case.advance(services, unlimited) }
  if not case.is_open() { return }
  due = max(seconds * 1_000, case.waited + 100)
  finish(edit case, services, policy: Policy { ..policy, longest_wait: seconds })
  expect case.waited <= due
  if case.waited < due or case.stage == :left { return }

  homes = homes_left(case, due)
  weighed = case.latest_decision().choices.map(choice => choice.move)
  price = plain_quote(homes, policy) else {
    expect case.stage == :referred and weighed == [Move.refer]
    return
  }

  errors = homes.sum(home => ((home.price else panic("it's eligible")) - price).abs() * share(home))
  if errors <= policy.referral_cost * homes.sum(share) {
    expect case.stage == :quoted(price) and weighed == [Move.quote(price), Move.refer]
  } else {
    expect case.stage == :referred and weighed == [Move.refer, Move.quote(price)]
  }
}

fn first_six_hundred(scenario: Scenario, policy: Policy = Policy {}) -> List<Case> {
  List.filled_by(
    600,
    i => finished(applicant(i + 1), services: scenario.services(), policy: policy),
  )
}

test "with no limit, people wait as long as they did before there could be one" {
  set_time_limit(120s)
  expect first_six_hundred(:brownout).count(case => case.waited > 10_000) == 249
  expect first_six_hundred(:flaky_claims).map(case => case.waited / 1_000).max() == 26
}

test "a longest wait that no case can reach changes no decision" {
  set_time_limit(120s)

  // The three slowest calls, one after another, take 9.1 s.
  limited = first_six_hundred(:calm, policy: Policy { longest_wait: 10 })
  expect limited.map(case => case.decisions) == first_six_hundred(:calm).map(case => case.decisions)
}

test "with a limit, nobody waits longer, and no call is made that would have to come too late" {
  set_time_limit(120s)
  (scenario, seconds) =
    each((Scenario.brownout, 5), (Scenario.brownout, 10), (Scenario.flaky_claims, 4))
  for case in first_six_hundred(scenario, policy: Policy { longest_wait: seconds }) {
    expect case.waited <= seconds * 1_000
    for call in case.calls {
      expect call.started + scenario.services().get(call.lookup).delay * 6 / 10 <= seconds * 1_000
    }
  }
}

test "flood isn't bought while building details, which it's no use without, is put off too long" {
  services = healthy.replacing(:building, Service { delay: 10_000 })
  seconds = each(6, 7)

  // Marco Singh's home may be unsafe, and no building call ends in under 6 s.
  case = finished(applicant(14), services: services, policy: Policy { longest_wait: seconds })
  bought = case.calls.map(call => call.lookup)
  expect bought.is_empty() or bought.has(:building)
}

test "while the settings stay as they are, no fee goes on a call that's dropped before any news" (
  id: u16,
  seconds: LongestWait,
  tenths: PerLookup<u8>,
  failures: PerLookup<FailurePercent>,
  costs: Policy,
) {
  (services, policy) =
    (close_to(seconds, tenths, failures), Policy { ..costs, longest_wait: seconds })
  case = finished(applicant(id), services: services, policy: policy)
  for call in case.calls {
    has_heard_since =
      case.calls.any(it => it.reply != :pending and it.started + it.lasted > call.started)
    expect has_heard_since
      or case.stage == :left
      or case.waited >= call.started + services.get(call.lookup).delay * 6 / 10
  }
}
