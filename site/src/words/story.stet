// Puts a case into words.
import ./figures { lookup_list, money, seconds }
import ../rules/applicants { Form }
import ../rules/case { Case }
import ../rules/knowledge { Knowledge }
import ../rules/lookups { Dollars, Lookup, Risk, answer_name }
import ../rules/offer { is_narrow, offer }
import ../rules/rating { is_eligible }
import ../rules/rival { Rival }

pub fn home_text(form: Form) -> Text { "{form.era.label} {form.setting.label}" }

// What has to be said beside a range, if the full answer might be no price at all.
pub fn range_caveat(known: Knowledge) -> Text? {
  if known.may_be_ineligible() and known.price_range() is not none { "or ineligible" } else { none }
}

// What a screen reader says in place of a range's hatching.
pub fn eligibility_warning(known: Knowledge) -> Str? {
  spec could_pass = any risk: Risk { known.allows(risk) and is_eligible(risk) }
  spec could_fail = any risk: Risk { known.allows(risk) and not is_eligible(risk) }
  claim (result is none) == not could_fail
  claim (result == "May be ineligible") == (could_fail and could_pass)
  claim (result == "Ineligible") == (could_fail and not could_pass)

  if known.price_range() is none { return "Ineligible" }
  if known.may_be_ineligible() { "May be ineligible" } else { none }
}

pub table Status | label: Str {
  asking         | "Asking"
  waiting        | "Waiting"
  quoted         | "Quoted"
  referred       | "Referred"
  left           | "Left"
}

pub data Headline { status: Status, title: Text, detail: Text }

// Asking takes no time, so it's shown for this long, or nobody would see it.
const asking_shown_for = 800

pub fn headline(case: Case) -> Headline {
  match case.stage {
    :open => open_headline(case)
    :quoted(price) => Headline {
      status: :quoted,
      title: "Quoted {money(price)}",
      detail: accuracy(case, price),
    }
    :referred => Headline { status: :referred, title: "Referred", detail: referral_reason(case) }
    :left => Headline { status: :left, title: "Left", detail: "after {seconds(case.waited)}" }
  }
}

fn open_headline(case: Case) -> Headline {
  latest = case.latest_decision()
  if latest.choices[0].move is :ask(lookups) and case.waited < latest.at + asking_shown_for {
    return Headline { status: :asking, title: "Asking", detail: "for {lookup_list(lookups)}" }
  }

  // Another answer may have made a call pointless since it was bought.
  awaited = Lookup.all.filter(
    lookup => case.pending_call(lookup) is not none and latest.position.relevance(lookup) == :useful
  )
  Headline {
    status: :waiting,
    title: "Waiting {seconds(case.waited)}",
    detail: "for {lookup_list(awaited)}",
  }
}

fn accuracy(case: Case, price: Dollars) -> Text {
  full = case.full_price() else panic("only eligible applicants are quoted")
  if price > full { return "{money(price - full)} too high" }
  if price < full { "{money(full - price)} too low" } else { "exactly right" }
}

fn referral_reason(case: Case) -> Str {
  spec known = case.known
  claim (result == "ineligible") == (known.price_range() is none)
  claim (result == "may be ineligible")
    == (known.price_range() is not none and known.may_be_ineligible())
  claim (result == "cheaper than quoting") == (offer(known, case.policy.tolerance) is not none)
  claim if result == "price too uncertain" {
    known.price_range() is some(range) and not is_narrow(range, case.policy.tolerance)
  }

  if case.known.price_range() is none { return "ineligible" }
  if case.known.may_be_ineligible() { return "may be ineligible" }
  if offer(case.known, case.policy.tolerance) is none {
    "price too uncertain"
  } else {
    "cheaper than quoting"
  }
}

pub type LookupState = given | asking | answered | failed | abandoned | skipped | unavailable

// `progress` goes from 0 to 1 in the service's average delay.
pub data LookupNews { state: LookupState, text: Text, progress: F64 = 0.0 }

// `rival` is whose case it is, unless it's the console's.
pub fn lookup_news(case: Case, lookup: Lookup, rival: Rival? = none) -> LookupNews {
  call =
    case.calls.last_where(it => it.lookup == lookup) else return unbought_news(case, lookup, rival)
  progress = min(call.request.progress, 1.0)
  lasted = seconds(call.lasted)
  match call.reply {
    :answered => LookupNews {
      state: :answered,
      text: "Answered “{known_answer(case, lookup)}” in {lasted}",
    }
    :failed => LookupNews { state: :failed, text: "Failed after {lasted}" }
    :pending if case.is_open() => LookupNews {
      state: :asking,
      text: "Asked {lasted} ago",
      progress,
    }
    :pending => LookupNews {
      state: :abandoned,
      text: "Paid for, and dropped after {lasted}",
      progress,
    }
  }
}

fn unbought_news(case: Case, lookup: Lookup, rival: Rival?) -> LookupNews {
  (state, text): (LookupState, Str) = match case.position().relevance(lookup) {
    :known => (:given, "Known from the form")
    :same_price => (:skipped, "Not bought: no answer would change the price")
    :same_outcome => (:skipped, "Not bought: no use without another answer")
    :out_of_reach if rival is some(own) and own.does_without.get(lookup) =>
      (:unavailable, "Not bought: this rival does without it")
    :out_of_reach if case.services.get(lookup).is_down =>
      (:unavailable, "Not bought: the service is down")
    :out_of_reach => (:unavailable, "Not bought: the service can't answer in time")
    :useful if case.is_open() => (:skipped, "Held back for now")
    :useful if case.stage == :left => (:skipped, "Held back until the customer left")
    :useful => (:skipped, "Not bought: not worth the fee and the wait")
  }

  LookupNews { state, text }
}

fn known_answer(case: Case, lookup: Lookup) -> Str {
  answer_name(lookup, case.known.spans.get(lookup).best)
}
