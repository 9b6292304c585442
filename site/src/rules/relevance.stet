// Whether a lookup can affect what happens to an applicant.
import ./knowledge { Knowledge }
import ./lookups { Dollars, Grade, Lookup, PerLookup, Risk, grades, worst_grade }
import ./offer { Tolerance, offer }
import ./rating { full_price, is_eligible }

// All that decides whether a lookup can matter.
pub data Position { known: Knowledge, can_answer: PerLookup<Bool>, tolerance: Tolerance }

// Every case but the last is a reason not to buy. With `same_outcome`, the answer would change the
// full price, but another that's out of reach leaves the console doing the same thing anyway.
pub type Relevance = known | same_price | out_of_reach | same_outcome | useful

// How the case would end if `risk` were the truth, and every service that can answer did. That's a
// quote at some price, or none for a referral.
pub fn Position.outcome_for(self, risk: Risk) -> Dollars? {
  claim never panics
  claim terminates

  var known = @known
  if @can_answer.flood { known = known.learning(:flood, risk.flood) }
  if @can_answer.building { known = known.learning(:building, risk.building) }
  if @can_answer.claims { known = known.learning(:claims, risk.claims) }
  offer(known, @tolerance)
}

// A lookup can affect the outcome if its service can answer, and two of its possible answers, with
// the other answers the same, differ both in the full price and in how the case would end.
pub spec fn can_affect_outcome(position: Position, lookup: Lookup) -> Bool {
  known = position.known
  position.can_answer.get(lookup) and any risk: Risk {
    any answer: Grade {
      other = risk.replacing(lookup, answer)
      known.allows(risk)
        and known.allows(other)
        and full_price(known.value, risk) != full_price(known.value, other)
        and position.outcome_for(risk) != position.outcome_for(other)
    }
  }
}

// While a service that can't answer might have had the worst news, a referral is certain, and no
// other lookup is worth a fee.
pub proof fn forced_referral_needs_no_lookup(position: Position, missing: Lookup, lookup: Lookup) {
  require not position.can_answer.get(missing), position.known.spans.get(missing).has(worst_grade)
  claim not can_affect_outcome(position, lookup)

  prove every risk: Risk {
    if position.known.allows(risk) { position.outcome_for(risk) is none }
  } by {
    prove not is_eligible(risk.replacing(missing, worst_grade))
  }
}

pub fn Position.relevance(self, lookup: Lookup) -> Relevance {
  claim (result == :useful) == can_affect_outcome(self, lookup)

  if @known.spans.get(lookup).is_known() { return :known }
  if not has_pair(@known, lookup, (risk, other) => @are_priced_apart(risk, other)) {
    return :same_price
  }

  if not @can_answer.get(lookup) { return :out_of_reach }
  ends_apart = has_pair(
    @known,
    lookup,
    (risk, other) => @are_priced_apart(risk, other) and @outcome_for(risk) != @outcome_for(other),
  )
  if ends_apart { :useful } else { :same_outcome }
}

fn Position.are_priced_apart(self, risk: Risk, other: Risk) -> Bool {
  full_price(@known.value, risk) != full_price(@known.value, other)
}

// Whether some two possible risks, which only this lookup tells apart, pass the test.
fn has_pair(known: Knowledge, lookup: Lookup, passes: fn(Risk, Risk) -> Bool) -> Bool {
  known.possible_risks().any(risk => grades.any(answer => {
    other = risk.replacing(lookup, answer)
    known.allows(other) and passes(risk, other)
  }))
}
