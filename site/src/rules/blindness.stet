// Proves that the console can't act on a missing answer, or on a customer's patience. Two
// applicants who differ only in those are treated just the same, until a call returns different
// answers or one of them leaves. Nothing calls these functions.
part of case

// The id decides how lucky each call is, so it has to be the same too.
spec fn differ_only_in_secrets(a: Applicant, b: Applicant) -> Bool {
  a.id == b.id and a.form == b.form
}

spec fn are_treated_alike(a: Case, b: Case) -> Bool {
  differ_only_in_secrets(a.applicant, b.applicant)
    and a.known == b.known
    and a.waited == b.waited
    and a.stage == b.stage
    and identical(a.calls, b.calls)
    and identical(a.decisions, b.decisions)
}

pub fn opens_blind(
  a: Applicant,
  b: Applicant,
  services: Services,
  policy: Policy,
) -> ProofOnly<Bool> {
  proved require differ_only_in_secrets(a, b)
  claim result

  (first, second) = (Case(a, services, policy), Case(b, services, policy))
  proof_only(are_treated_alike(first, second))
}

pub fn advances_blind(a: Case, b: Case, services: Services, policy: Policy) -> ProofOnly<Bool> {
  proved require are_treated_alike(a, b)
  claim result

  var first = a, second = b
  first.advance(services, policy)
  second.advance(services, policy)
  if first.stage == :left or second.stage == :left { return proof_only(true) }
  (one, other) = (a.applicant.truth, b.applicant.truth)
  if first.calls.any(
    call => call.reply == :answered and one.get(call.lookup) != other.get(call.lookup)
  ) {
    return proof_only(true)
  }

  // Both hear the same replies, and so are in the same situation when they decide.
  if a.is_open() {
    var heard_a = Case { ..a, waited: a.waited + tick, services, policy }
    var heard_b = Case { ..b, waited: b.waited + tick, services, policy }
    (news_a, news_b) = (heard_a.hear_replies(services), heard_b.hear_replies(services))
    prove every i in 0..a.calls.size { identical(heard_a.calls[i], heard_b.calls[i]) }
    prove identical(heard_a.calls, heard_b.calls)
    prove news_a == news_b
    prove every i in 0..a.calls.size { identical(heard_a.calls[i], first.calls[i]) }
    prove every lookup: Lookup {
      heard_a.known.spans.get(lookup) == heard_b.known.spans.get(lookup)
    }

    prove heard_a.known == heard_b.known
    prove identical(heard_a.situation(), heard_b.situation())
  }

  prove first.known == second.known
  prove first.stage == second.stage
  prove identical(first.decisions, second.decisions)
  prove identical(first.calls, second.calls)
  proof_only(are_treated_alike(first, second))
}
