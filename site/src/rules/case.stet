// One applicant's way through the console. The three rules are claims on `Case`, so they hold for
// every case that the page can show. Its parts have the specs that the claims use, and more proofs.
import ./applicants { Applicant }
import ./assessment { Assessment }
import ./knowledge { Knowledge, Span }
import ./lookups { Dollars, Lookup, Risk, per_lookup }
import ./moves { Move, is_allowed, is_of_use }
import ./planner { Choice, ranked_choices }
import ./policy { Policy }
import ./rating { full_price, is_eligible }
import ./relevance { Position, can_affect_outcome }
import ./services { Millis, Reply, Request, Services, luck_of, tick }
import ./situation { Situation, is_able }

part case_specs, case_wait_specs, blindness

// Between answers, the console looks again this often, in case the services have changed.
const review_interval: Millis = 500

// A lookup that was bought. Its fee is spent even if it fails, or the case ends first.
pub data Call {
  lookup: Lookup,
  bought_in: Position,
  started: Millis,
  request: Request,
  reply: Reply = :pending,
  lasted: Millis = 0,
}

// `choices` has the move that was made first, and then those that it beat. `is_time_up` goes by the
// longest wait that was set then, which may have been changed since.
pub data Decision { at: Millis, position: Position, choices: List<Choice>, is_time_up: Bool }

pub type Stage = open | quoted(Dollars) | referred | left

pub type Case {
  pub readonly applicant: Applicant,
  pub readonly known: Knowledge,
  pub readonly waited: Millis = 0,
  pub readonly stage: Stage = :open,
  pub readonly calls: List<Call> = [],
  pub readonly decisions: List<Decision> = [],

  // The settings at its latest tick. A finished case keeps those that it finished under.
  pub readonly services: Services,
  pub readonly policy: Policy,
}
  // The truth is never ruled out, now or at any earlier decision.
  claim is_true_of(@known, @applicant)
  claim every decision in @decisions { is_true_of(decision.position.known, @applicant) }
  // No lookup is bought when it can't affect the outcome.
  claim every call in @calls { can_affect_outcome(call.bought_in, call.lookup) }
  // No quote is issued while a missing answer could make the applicant ineligible.
  claim every risk: Risk {
    if @stage is :quoted(_) and @known.allows(risk) { is_eligible(risk) }
  }
  // The console knows what the form said and what its paid calls have answered, and nothing else.
  claim every lookup: Lookup {
    @known.spans.get(lookup) == span_from(@applicant, @calls, lookup)
  }
  // A lookup is only bought again after it has failed, and not while it's under way or answered.
  claim every later in 0..@calls.size {
    every earlier in 0..later {
      if @calls[earlier].lookup == @calls[later].lookup { @calls[earlier].reply == :failed }
    }
  }
  // A customer is lost exactly when the wait outlasts their patience.
  claim (@stage == :left) == (@waited > @applicant.patience)
  claim every pub method { @follows_from(old self) }

pub fn Case.new(applicant: Applicant, services: Services, policy: Policy) -> Case {
  claim result.applicant == applicant and result.waited == 0
  claim result.services == services and result.policy == policy
  claim result.is_newly_judged(0, 0, services, policy)
  claim result.is_fairly_priced(policy)
  claim result.keeps_longest_wait(policy)
  claim if result.is_open() { result.has_reason_to_wait() }
  claim every call in result.calls { could_come_in_time(call, services, policy) }
  claim every call in result.calls { result.needs_nothing_too_late(call, services, policy) }
  claim every decision in result.decisions { is_timed_by(decision, policy) }

  // An id would give away the applicant's answers, and how each of their calls is going to go.
  claim never uses applicants.applicant
  claim never uses luck_of except [buy]

  var case = Case { applicant, known: applicant.form.knowledge(), services, policy }
  case.decide(has_news: true)
  case
}

pub fn Case.is_open(self) -> Bool { @stage == :open }

pub fn Case.latest_decision(self) -> read Decision {
  @decisions.last() else panic("a case opens with a decision")
}

// How things stand now, or stood when the case finished, which may be since its latest decision.
pub fn Case.position(self) -> Position {
  claim @stands_at(result, @calls, @services, @policy)

  @situation().position()
}

// What full information would have given. The page reveals it, but no decision may use it.
pub fn Case.full_price(self) -> Dollars? {
  claim if result is some(price) { @known.price_range() is some(range) and range.has(price) }
  claim every decision in @decisions {
    if result is some(price) {
      decision.position.known.price_range() is some(range) and range.has(price)
    }
  }

  // Nobody who is ineligible is ever quoted, or shown as sure to be eligible.
  claim if result is none { @stage is not :quoted(_) and @known.may_be_ineligible() }

  full_price(@applicant.form.value, @applicant.truth)
}

// Moves the case on by one tick.
pub fn Case.advance(edit self, services: Services, policy: Policy) {
  claim if not old @is_open() { identical(self, old self) }
  claim if old @is_open() { @waited == old @waited + tick }
  claim if old @is_open() { @services == services and @policy == policy }

  // Each reply is the service's own, and none is heard once the customer has gone.
  claim every i, call in old @calls {
    if old @is_open() and @stage != :left {
      is_a_tick_later(call, @calls[i], services)
    } else {
      identical(@calls[i], call)
    }
  }

  // Nothing is learned from a service while it's down.
  claim every lookup: Lookup {
    if services.get(lookup).is_down { @known.spans.get(lookup) == old @known.spans.get(lookup) }
  }

  // The page says what an open case is waiting for by its latest decision. Twice a second, that's
  // brought up to date with the services and the tolerance, even if the console only goes on
  // waiting.
  claim if @is_open() and @waited % 500 == 0 {
    @decisions.last() is some(latest)
      and @stands_at(latest.position, @calls[..old @calls.size], services, policy)
  }

  // So nobody is kept waiting past that look for answers that don't matter or can't come in time.
  claim if @is_open() and @waited % 500 == 0 { @has_reason_to_wait() }

  claim @is_newly_judged(old @calls.size, old @decisions.size, services, policy)
  claim if old @is_open() { @is_fairly_priced(policy) }
  claim @keeps_longest_wait(policy)
  claim every call in @calls[old @calls.size..] { could_come_in_time(call, services, policy) }
  claim every call in @calls[old @calls.size..] { @needs_nothing_too_late(call, services, policy) }
  claim every decision in @decisions[old @decisions.size..] { is_timed_by(decision, policy) }
  claim never uses applicants.applicant
  claim never uses luck_of except [buy]

  if not @is_open() { return }
  @services = services
  @policy = policy
  @waited += tick
  if @waited > @applicant.patience {
    @stage = :left
    return
  }

  has_news = @hear_replies(services)
  if has_news or @waited % review_interval == 0 or policy.is_time_up(@waited) { @decide(has_news) }
}

// Returns whether any call ended.
fn Case.hear_replies(edit self, services: Services) -> Bool {
  proved require @is_open()
  claim @is_open() and @waited == old @waited and @follows_from(old self)
  claim @services == old @services and @policy == old @policy
  claim @calls.size == old @calls.size and @decisions.size == old @decisions.size
  claim every i, call in old @calls { is_a_tick_later(call, @calls[i], services) }
  claim result == any i in 0..@calls.size { @calls[i].reply != (old @calls)[i].reply }

  var has_news = false
  for edit call in @calls {
    if call.reply != :pending { continue }
    call.lasted += tick
    call.reply = call.request.advance(services.get(call.lookup))
    if call.reply != :pending { has_news = true }
    if call.reply == :answered {
      @known = @known.learning(call.lookup, @applicant.truth.get(call.lookup))
    }
  }

  has_news
}

fn Case.situation(self) -> Situation {
  progress = per_lookup(lookup => @pending_call(lookup)?.request.progress)
  Situation { known: @known, waited: @waited, progress, services: @services, policy: @policy }
}

pub fn Case.pending_call(self, lookup: Lookup) -> read Call? {
  @calls.first_where(call => call.lookup == lookup and call.reply == :pending)
}

// Makes the cheapest move that's allowed, and records it.
fn Case.decide(edit self, has_news: Bool) {
  proved require @is_open()
  claim @is_newly_judged(old @calls.size, old @decisions.size, @services, @policy)
  claim every call in @calls[old @calls.size..] { could_come_in_time(call, @services, @policy) }
  claim every call in @calls[old @calls.size..] {
    @needs_nothing_too_late(call, @services, @policy)
  }

  claim if @is_open() { @has_reason_to_wait() }

  assessment = Assessment(@situation())
  (position, choices) = (assessment.position, ranked_choices(assessment))
  move = choices[0].move
  proof @grounds_for(move, assessment)

  match move {
    :ask(lookups) => buy(edit @calls, lookups, position, @waited, @applicant.id)
    :wait(_) => {
      // Waiting some more isn't worth a line in the record, unless the grounds for it have changed.
      if not has_news and @decisions.last()?.position == position { return }
    }
    :quote(price) => @stage = :quoted(price)
    :refer => @stage = :referred
  }

  @decisions.push(Decision {
    at: @waited,
    position,
    choices,
    is_time_up: @policy.is_time_up(@waited),
  })
}

// Adds a call for each of these lookups.
fn buy(edit calls: List<Call>, lookups: [Lookup], position: Position, now: Millis, id: Int) {
  spec first = old calls.size
  claim calls.size == first + lookups.size and identical(calls[..first], old calls)
  claim every i, lookup in lookups {
    call = calls[first + i]
    call.lookup == lookup
      and call.bought_in == position
      and call.started == now
      and call.reply == :pending
  }

  claim every lookup: Lookup {
    is_under_way(calls, lookup) == (is_under_way(old calls, lookup) or lookups.has(lookup))
  }

  bought = lookups.map(lookup => {
    attempt = calls.count(call => call.lookup == lookup)
    Call {
      lookup,
      bought_in: position,
      started: now,
      request: Request(luck_of(id, lookup, attempt)),
    }
  })

  calls.append(bought)
}
