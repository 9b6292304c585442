import ./applicants { Form, applicant }
import ./helpers {
  by_the_river, considered, finish, finished, flood_crawling, flood_down, flood_service,
  flood_taking,
}
import ./services { Service, healthy }

// Applicant 1's first call for the flood risk takes 4.0 s.
const answers_at_four = flood_taking(4_800)

fn moves(case: Case) -> List<Move> { case.decisions.map(decision => decision.choices[0].move) }

test "the one lookup that matters is bought, and its answer is quoted" {
  case = finished(by_the_river(2))
  expect moves(case) == [Move.ask([Lookup.flood]), Move.quote(1680)]
  expect case.stage == :quoted(1680)
  expect case.calls.map(call => (call.reply, call.lasted)) == [(Reply.answered, case.waited)]
}

test "an applicant who turns out to be ineligible is referred" {
  case = finished(by_the_river(3))
  expect case.stage == :referred and case.known.price_range() is none
}

test "with the deciding service down, the applicant is referred and nothing is bought" {
  case = finished(by_the_river(1), services: flood_down)
  expect case.stage == :referred and case.waited == 0 and case.calls.is_empty()
}

test "a service that goes down fails the call that's under way" {
  var case = Case(by_the_river(1), healthy, Policy {})
  finish(edit case, flood_service(Service { delay: 2_000, is_down: true }))
  expect case.stage == :referred and case.waited == 100
  expect case.calls.map(call => call.reply) == [Reply.failed]
}

test "the console stops waiting for a service that slows to a crawl" {
  var case = Case(by_the_river(1), healthy, Policy {})
  finish(edit case, flood_crawling)
  expect case.stage == :referred and case.waited == 500
  expect case.calls.map(call => call.reply) == [Reply.pending]
}

test "a failed call is bought again" {
  flaky = flood_service(Service { delay: 500, failure_percent: 70 })
  cases = List.filled_by(20, id => finished(by_the_river(1, id: id), services: flaky))
  expect cases.any(case => case.calls.size > 2)
  for case in cases {
    expect case.stage == :quoted(1296)
    expect case.calls.count(call => call.reply == :failed) == case.calls.size - 1
  }
}

test "a customer leaves when their patience runs out" {
  slow = flood_taking(10_000)
  case = finished(by_the_river(1, patience: 4_000), services: slow)
  expect case.stage == :left and case.waited == 4_100
}

test "at the longest wait, the call that's under way is dropped, and the case ends" {
  var case = Case(by_the_river(1), answers_at_four, Policy {})
  finish(edit case, answers_at_four, policy: Policy { longest_wait: 3 })
  expect case.stage == :referred and case.waited == 3_000
  expect case.calls.map(call => call.reply) == [Reply.pending]
}

test "an answer that comes on the last tick counts" {
  case = finished(by_the_river(1), services: answers_at_four, policy: Policy { longest_wait: 4 })
  expect case.stage == :quoted(1_296) and case.waited == 4_000
  expect case.decisions.map(decision => decision.is_time_up) == [false, true]
}

test "a customer whose patience runs out on the last tick is lost, and a tick later they aren't" {
  (patience, stage) = each((3_900, Stage.left), (4_000, Stage.quoted(1_296)))
  person = by_the_river(1, patience: patience)
  case = finished(person, services: answers_at_four, policy: Policy { longest_wait: 4 })
  expect case.stage == stage and case.waited == 4_000
}

test "a case that's already past a new longest wait ends at the next tick, between reviews too" {
  var case = Case(by_the_river(1), answers_at_four, Policy {})
  for _ in 0..32 { case.advance(answers_at_four, Policy {}) }
  case.advance(answers_at_four, Policy { longest_wait: 3 })
  expect case.stage == :referred and case.waited == 3_300
}

test "a longest wait that's lifted in time ends nothing" {
  var case = Case(by_the_river(1), answers_at_four, Policy {})
  for _ in 0..29 { case.advance(answers_at_four, Policy { longest_wait: 3 }) }
  finish(edit case, answers_at_four)
  expect case.stage == :quoted(1_296) and not case.decisions.any(it => it.is_time_up)
}

test "a lookup is only weighed if its quickest call would end by the longest wait" {
  policy = Policy { longest_wait: 3 }
  just_in_time = finished(by_the_river(1), services: flood_taking(5_000), policy: policy)
  expect considered(just_in_time.decisions[0]) == [Lookup.flood]
  too_slow = finished(by_the_river(1), services: flood_taking(5_500), policy: policy)
  expect considered(too_slow.decisions[0]).is_empty()
  expect too_slow.calls.is_empty() and too_slow.waited == 0 and too_slow.stage == :referred
}

test "a failed call isn't bought again when there's no time left for it" {
  flaky = flood_service(Service { delay: 3_000, failure_percent: 50 })
  cases = List.filled_by(
    20,
    id => finished(by_the_river(1, id: id), services: flaky, policy: Policy { longest_wait: 3 }),
  )
  expect cases.any(case => case.calls[0].reply == :failed and case.waited < 3_000)

  // No call can fail before 1.8 s, and no other can answer in the 1.2 s that's left.
  expect cases.all(case => case.calls.size == 1)
}

test "nothing is bought when a service that's too slow for the longest wait forces a referral" {
  form = Form { value: 500, setting: :riverside, era: :modern, history: :switching }
  person = Applicant(1, form, Risk { flood: 1, building: 0, claims: 0 }, 45_000)
  slow = flood_taking(9_000)
  expect considered(Case(person, slow, Policy { longest_wait: 6 }).decisions[0]) == Lookup.all
  case = Case(person, slow, Policy { longest_wait: 5 })
  expect considered(case.decisions[0]).is_empty()
  expect case.stage == :referred and case.calls.is_empty()
}

test "flood isn't bought while building details, which it's no use without, is put off too long" {
  services = healthy.replacing(:building, Service { delay: 10_000 })
  seconds = each(6, 7)

  // Marco Singh's home may be unsafe, and no building call ends in under 6 s.
  case = finished(applicant(14), services: services, policy: Policy { longest_wait: seconds })
  bought = case.calls.map(call => call.lookup)
  expect bought.is_empty() or bought.has(:building)
}

test "applicants with the same form are treated alike until an answer differs or one leaves" (
  id: u16,
  other: u8,
  services: Services,
  policy: Policy,
) {
  one = applicant(id)
  risks = one.form.knowledge().possible_risks()
  twin = Applicant(id, one.form, risks[Int(other) % risks.size], 48_000 - one.patience)
  var a = Case(one, services, policy), b = Case(twin, services, policy)
  loop {
    expect (a.known, a.stage) == (b.known, b.stage)
    expect a.calls == b.calls and a.decisions == b.decisions
    if not a.is_open() { return }
    a.advance(services, policy)
    b.advance(services, policy)
    heard = a.calls.filter(call => call.reply == :answered).map(call => call.lookup)
    if heard.any(lookup => one.truth.get(lookup) != twin.truth.get(lookup)) { return }
    if a.waited > min(one.patience, twin.patience) { return }
  }
}
