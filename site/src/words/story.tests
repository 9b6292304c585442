import ../rules/applicants { Applicant, applicant }
import ../rules/helpers { all_taking, by_the_river, finished, flood_down, flood_taking }
import ../rules/lookups { Grade, PerLookup, Risk, per_lookup }
import ../rules/policy { Policy }
import ../rules/rival { RivalCase }
import ../rules/services { Delay, Service, Services, healthy }

fn told(case: Case) -> Text { "{headline(case).title}, {headline(case).detail}" }

fn living(form: Form, flood: Grade = 0) -> Applicant {
  Applicant(1, form, Risk { flood, building: 0, claims: 0 }, 45_000)
}

const suburban = Form { value: 500, setting: :suburb, era: :new, history: :renewing }

test "an open case is asking, and then waiting" {
  var case = Case(by_the_river(1), healthy, Policy {})
  expect told(case) == "Asking, for flood"
  for _ in 0..10 { case.advance(healthy, Policy {}) }
  expect told(case) == "Waiting 1.0 s, for flood"
  expect lookup_news(case, :flood).text == "Asked 1.0 s ago"
  expect lookup_news(case, :flood).progress.to_fixed(2) == "0.50"
}

test "a quote says how far off it was, and which way" {
  expect told(finished(by_the_river(2))) == "Quoted $1,680, exactly right"
  expect told(finished(living(suburban), services: flood_down)) == "Quoted $1,237, $37 too high"
  expect told(finished(living(suburban, flood: 1), services: flood_down))
    == "Quoted $1,237, $59 too low"
}

test "a referral gives its reason" {
  expect told(finished(by_the_river(3))) == "Referred, ineligible"
  expect told(finished(by_the_river(1), services: flood_down)) == "Referred, may be ineligible"
  in_a_valley = living(Form { ..suburban, setting: :valley })
  expect told(finished(in_a_valley, services: flood_down)) == "Referred, price too uncertain"
}

test "a referral is called cheaper just when a quote was weighed, and was expected to cost more" (
  id: u16,
  services: Services,
  policy: Policy,
) {
  var case = Case(applicant(id), services, policy)
  while case.is_open() { case.advance(services, policy) }
  choices = case.latest_decision().choices
  beat_a_quote = case.stage == :referred
    and choices.any(it => it.move is :quote(_) and it.expected_cost > choices[0].expected_cost)
  expect (told(case) == "Referred, cheaper than quoting") == beat_a_quote
}

test "a customer who leaves takes the call with them" {
  slow = flood_taking(10_000)
  case = finished(by_the_river(1, patience: 4_000), services: slow)
  expect told(case) == "Left, after 4.1 s"
  expect lookup_news(case, :flood).text == "Paid for, and dropped after 4.0 s"
}

test "a lookup that isn't bought says why" {
  expect lookup_news(finished(by_the_river(1)), :claims).text == "Known from the form"
  expect lookup_news(finished(living(Form { ..suburban, value: 100 })), :flood).text
    == "Not bought: no answer would change the price"

  slow = flood_taking(15_000)
  expect lookup_news(finished(living(suburban), services: slow), :flood).text
    == "Not bought: not worth the fee and the wait"

  stuck =
    finished(living(Form { ..suburban, setting: :valley, era: :modern }), services: flood_down)
  expect lookup_news(stuck, :flood).text == "Not bought: the service is down"
  expect lookup_news(stuck, :building).text == "Not bought: no use without another answer"
}

test "a rival only says that it does without a lookup in place of blaming the service" {
  rival = Rival {
    tolerance: 20,
    does_without: PerLookup { flood: false, building: true, claims: true },
  }

  person = living(Form { ..suburban, setting: :valley, era: :modern })
  case = RivalCase(rival, person, flood_down, Policy {}).case
  expect Lookup.all.map(lookup => lookup_news(case, lookup, rival: rival).text) == [
    "Not bought: the service is down",
    "Not bought: this rival does without it",
    "Known from the form",
  ]
}

test "the console only says that it's waiting for calls that still matter" {
  // This home pays the minimum premium, so two claims only matter if the flood risk is high.
  form = Form { value: 100, setting: :riverside, era: :victorian, history: :switching }
  slow = all_taking(9_000)
  policy = Policy { referral_cost: 150, lost_customer_cost: 300 }
  var case = Case(living(form, flood: 1), slow, policy)
  expect told(case) == "Asking, for all three"

  for _ in 0..10 {
    case.advance(slow.replacing(:flood, Service { delay: 500 }), policy)
  }

  expect case.pending_call(:claims) is not none
  expect told(case) == "Waiting 1.0 s, for building"
}

test "the reason for not buying a lookup keeps up with its service, while others are awaited" {
  slow = all_taking(9_000)
  outage = slow.replacing(:building, Service { delay: 9_000, is_down: true })
  var case = Case(applicant(9), slow, Policy {})
  expect lookup_news(case, :building).text == "Held back for now"

  for _ in 0..5 { case.advance(outage, Policy {}) }
  expect case.is_open()
  expect lookup_news(case, :building).text == "Not bought: the service is down"

  for _ in 0..5 { case.advance(slow, Policy {}) }
  expect case.is_open()
  expect lookup_news(case, :building).text == "Held back for now"
}

// Whether the reason for not buying each lookup is true of these services.
fn blames_rightly(case: Case, services: Services) -> Bool {
  Lookup.all.filter(lookup => case.calls.all(call => call.lookup != lookup)).all(lookup => {
    (service, text) = (services.get(lookup), lookup_news(case, lookup).text)
    soonest = case.waited + service.delay * 6 / 10
    is_too_slow =
      soonest >= 45_000 or (case.policy.longest_wait is some(limit) and soonest > limit * 1_000)
    match text {
      // These two hold whatever the service is doing.
      "Known from the form" | "Not bought: no answer would change the price" => true
      "Not bought: the service is down" => service.is_down
      "Not bought: the service can't answer in time" => not service.is_down and is_too_slow
      else => not service.is_down and not is_too_slow
    }
  })
}

test "the reason for not buying a lookup is true at every tick, up to the one that ends the case" (
  id: u16,
  delays: PerLookup<Delay>,
  is_down_first: Bool,
  policy: Policy,
  ticks_before_end: u8,
) {
  switched = each(Lookup.all)
  up = per_lookup(lookup => Service { delay: delays.get(lookup) })
  down = up.replacing(switched, Service { ..up.get(switched), is_down: true })
  (first, then) = if is_down_first { (down, up) } else { (up, down) }
  var case = Case(applicant(id), first, policy), undisturbed = copy case
  while undisturbed.is_open() { undisturbed.advance(first, policy) }

  expect blames_rightly(case, first)
  while case.is_open() {
    is_switched = case.waited >= undisturbed.waited - 100 * (1 + Int(ticks_before_end) % 10)
    services = if is_switched { then } else { first }
    case.advance(services, policy)
    expect blames_rightly(case, services)
  }
}

test "a customer who leaves just after a switch keeps the reason that held as they left" {
  slow = all_taking(9_000)
  outage = slow.replacing(:building, Service { delay: 9_000, is_down: true })
  (first, then, reason) = each(
    (slow, outage, "Not bought: the service is down"),
    (outage, slow, "Held back until the customer left"),
  )
  var case = Case(Applicant(9, applicant(9).form, applicant(9).truth, 3_100), first, Policy {})
  for _ in 0..31 { case.advance(first, Policy {}) }
  case.advance(then, Policy {})
  expect case.stage == :left and lookup_news(case, :building).text == reason
  case.advance(first, Policy {})
  expect lookup_news(case, :building).text == reason
}

test "a service that's up but too slow is told apart from one that's down" {
  form = Form { value: 500, setting: :riverside, era: :modern, history: :renewing }
  slow = flood_taking(25_000).replacing(:building, Service { delay: 30_000 })
  policy = Policy { referral_cost: 150, lost_customer_cost: 150 }
  var case =
    Case(Applicant(3, form, Risk { flood: 1, building: 0, claims: 0 }, 45_000), slow, policy)
  for _ in 0..270 { case.advance(slow, policy) }
  expect lookup_news(case, :building).text == "Not bought: the service can't answer in time"

  case.advance(slow.replacing(:building, Service { delay: 30_000, is_down: true }), policy)
  expect lookup_news(case, :building).text == "Not bought: the service is down"
  case.advance(slow, policy)
  expect lookup_news(case, :building).text == "Not bought: the service can't answer in time"
}
