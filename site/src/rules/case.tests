import ./applicants { applicant }
import ./helpers { by_the_river, finish, finished, flood_service }
import ./lookups { grades }
import ./planner { Move }
import ./services { Service, healthy }

fn moves(case: Case) -> List<Move> { case.decisions.map(decision => decision.choices[0].move) }

test "the one lookup that matters is bought, and its answer is quoted" {
  case = finished(by_the_river(2))
  expect moves(case) == [Move.ask([Lookup.flood]), Move.quote(1680)]
  expect case.stage == :quoted(1680)
  expect case.calls.map(call => (call.reply, call.lasted)) == [(Reply.answered, case.waited)]
}

test "an applicant who turns out to be ineligible is referred" {
  case = finished(by_the_river(3))
  expect case.stage == :referred and case.known.price_range() is none
}

test "with the deciding service down, the applicant is referred and nothing is bought" {
  case = finished(by_the_river(1), services: flood_service(Service { delay: 500, is_down: true }))
  expect case.stage == :referred and case.waited == 0 and case.calls.is_empty()
}

test "a service that goes down fails the call that's under way" {
  var case = Case(by_the_river(1), healthy, Policy {})
  finish(edit case, flood_service(Service { delay: 2_000, is_down: true }))
  expect case.stage == :referred and case.waited == 100
  expect case.calls.map(call => call.reply) == [Reply.failed]
}

test "the console stops waiting for a service that slows to a crawl" {
  var case = Case(by_the_river(1), healthy, Policy {})
  finish(edit case, flood_service(Service { delay: 30_000 }))
  expect case.stage == :referred and case.waited == 500
  expect case.calls.map(call => call.reply) == [Reply.pending]
}

test "a failed call is bought again" {
  flaky = flood_service(Service { delay: 500, failure_percent: 70 })
  cases = List.filled_by(20, id => finished(by_the_river(1, id: id), services: flaky))
  expect cases.any(case => case.calls.size > 2)
  for case in cases {
    expect case.stage == :quoted(1296)
    expect case.calls.count(call => call.reply == :failed) == case.calls.size - 1
  }
}

test "a customer leaves when their patience runs out" {
  slow = flood_service(Service { delay: 10_000 })
  case = finished(by_the_river(1, patience: 4_000), services: slow)
  expect case.stage == :left and case.waited == 4_100
}

test "applicants with the same form are treated alike until an answer differs or one leaves" (
  id: u16,
  other: u8,
  services: Services,
  policy: Policy,
) {
  one = applicant(id)
  risks = one.form.knowledge().possible_risks()
  twin = Applicant(id, one.form, risks[Int(other) % risks.size], 48_000 - one.patience)
  var a = Case(one, services, policy), b = Case(twin, services, policy)
  loop {
    expect (a.known, a.stage) == (b.known, b.stage)
    expect a.calls == b.calls and a.decisions == b.decisions
    if not a.is_open() { return }
    a.advance(services, policy)
    b.advance(services, policy)
    heard = a.calls.filter(call => call.reply == :answered).map(call => call.lookup)
    if heard.any(lookup => one.truth.get(lookup) != twin.truth.get(lookup)) { return }
    if a.waited > min(one.patience, twin.patience) { return }
  }
}

// This works from the rate card and the replies alone, so it shares nothing with the code's ranges.
fn prices_left(case: Case, at: Millis) -> List<(Risk, Dollars?)> {
  heard = case.calls
    .filter(call => call.reply == :answered and call.started + call.lasted <= at)
    .map(call => call.lookup)
  (form, truth) = (case.applicant.form, case.applicant.truth)
  grades
    .flat_map(flood => grades.flat_map(building => grades.map(claims => Risk {
      flood,
      building,
      claims,
    })))
    .filter(
      risk => form.knowledge().allows(risk) and heard.all(it => risk.get(it) == truth.get(it))
    )
    .map(risk => (risk, full_price(form.value, risk)))
}

test "the rules hold as services and settings change" (
  id: u16,
  first: Services,
  then: Services,
  policy: Policy,
  ticks: u8,
) {
  var case = Case(applicant(id), first, policy)
  for _ in 0..ticks % 40 { case.advance(first, policy) }
  while case.is_open() { case.advance(then, policy) }

  for call in case.calls {
    left = prices_left(case, call.started)
    expect left.any(
      ((a, a_price)) => left.any(
        ((b, b_price)) => a_price != b_price
          and a.replacing(call.lookup, 0) == b.replacing(call.lookup, 0)
      )
    )
  }

  prices = prices_left(case, case.waited).map(it => it.1)
  eligible = prices.filter_map(price => price)
  expect case.known.price_range()?.low == eligible.min()
  expect case.known.price_range()?.high == eligible.max()
  if case.stage is :quoted(_) { expect eligible.size == prices.size }
}
