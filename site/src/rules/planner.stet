// Lists the moves that the rules allow for one applicant, and ranks them by expected cost.
import ./applicants { most_patience }
import ./batches { batches_of }
import ./countdown { Countdown }
import ./expectations { expected_error }
import ./forecast { Estimate, Forecast }
import ./knowledge { Knowledge }
import ./lookups { Dollars, Lookup, PerLookup, has_no_repeats, per_lookup }
import ./offer { offer }
import ./policy { Policy }
import ./relevance { Position, can_affect_outcome }
import ./services { Millis, Service, Services }

// All that a decision may depend on. `progress` is that of each call that's under way.
pub data Situation {
  known: Knowledge,
  waited: Millis,
  progress: PerLookup<F64?>,
  services: Services,
  policy: Policy,
}

// Asking buys lookups, and waiting is for those that were bought earlier and still matter.
pub type Move = ask(List<Lookup>) | wait(List<Lookup>) | quote(Dollars) | refer

pub data Choice { move: Move, expected_cost: F64 }

// A service counts as able to answer if it's up, and either it's working on a call, or its quickest
// call, at 60% of its delay, would end before the most patient customer leaves at 45 seconds. If
// its answer is still missing, that also has to be able to come by the longest wait, from a call
// that's under way too. None can answer once the case has waited that long.
pub spec fn is_able(
  service: Service,
  progress: F64?,
  is_known: Bool,
  waited: Millis,
  policy: Policy,
) -> Bool {
  not service.is_down
    and (progress is not none or waited + service.delay * 60 / 100 < 45_000)
    and if policy.longest_wait is some(seconds) {
      waited < seconds * 1_000
        and (is_known or waited + least_time_left(service, progress) <= seconds * 1_000)
    } else {
      true
    }
}

// What's left of a quickest call at the service's present delay, given how far any call has got.
spec fn least_time_left(service: Service, progress: F64?) -> Int {
  quickest = service.delay * 60 / 100
  some(share) = progress else return quickest
  quickest - (share * F64(service.delay)).round().to_int_clamped(0, quickest)
}

pub fn Situation.position(self) -> Position {
  claim result.known == @known and result.tolerance == @policy.tolerance
  claim every lookup: Lookup {
    is_known = @known.spans.get(lookup).is_known()
    result.can_answer.get(lookup)
      == is_able(@services.get(lookup), @progress.get(lookup), is_known, @waited, @policy)
  }

  // However slow it is, a service that's up is never written off in a case's first 27 seconds,
  // unless the longest wait is less than 18 seconds away.
  claim every lookup: Lookup {
    if @waited < 27_000
        and @policy.has_time_for(@waited + 18_000)
        and not @services.get(lookup).is_down {
      result.can_answer.get(lookup)
    }
  }

  can_answer = per_lookup(lookup => @can_answer(lookup))
  Position { known: @known, can_answer, tolerance: @policy.tolerance }
}

fn Situation.can_answer(self, lookup: Lookup) -> Bool {
  // With nothing to ask or wait for, the only moves left are to quote and to refer.
  if @policy.is_time_up(@waited) { return false }
  service = @services.get(lookup)
  if service.is_down { return false }
  if not @is_asked(lookup) and @waited >= most_patience - service.fastest() { return false }

  // An answer that's known can't be late, and writing it off would add an idle line to the record.
  @known.spans.get(lookup).is_known() or @policy.has_time_for(@waited + @least_wait(lookup))
}

// How soon an answer could come, from the call that's under way or else from a new one.
fn Situation.least_wait(self, lookup: Lookup) -> Millis {
  service = @services.get(lookup)
  if @progress.get(lookup) is some(progress) {
    service.fastest_from(progress)
  } else {
    service.fastest()
  }
}

// Whether buying this lookup is of any use, when only the lookups that are `asked` are under way or
// bought with it. Any other is being put off until its answer is in, and so can't be counted on if
// two quickest calls, one after the other, would end after the longest wait.
pub spec fn is_of_use(
  lookup: Lookup,
  asked: PerLookup<Bool>,
  position: Position,
  services: Services,
  waited: Millis,
  policy: Policy,
) -> Bool {
  answered = waited + services.get(lookup).delay * 60 / 100
  can_answer = per_lookup(other => {
    is_put_off = can_affect_outcome(position, other) and not asked.get(other)
    is_too_late = policy.longest_wait is some(seconds)
      and answered + services.get(other).delay * 60 / 100 > seconds * 1_000
    position.can_answer.get(other) and not (is_put_off and is_too_late)
  })

  can_affect_outcome(Position { ..position, can_answer }, lookup)
}

// Whether the rules allow this move.
pub spec fn Situation.allows(self, move: Move) -> Bool {
  match move {
    :ask(lookups) => @may_buy(lookups)
    :quote(price) => offer(@known, @policy.tolerance) == price
    :wait(lookups) => not lookups.is_empty() and every lookup in lookups {
      can_affect_outcome(@position(), lookup) and @is_asked(lookup)
    }
    :refer => true
  }
}

spec fn Situation.may_buy(self, batch: [Lookup]) -> Bool {
  asked = per_lookup(lookup => @is_asked(lookup) or batch.has(lookup))
  not batch.is_empty() and has_no_repeats(batch) and every lookup in batch {
    can_affect_outcome(@position(), lookup)
      and not @is_asked(lookup)
      and is_of_use(lookup, asked, @position(), @services, @waited, @policy)
  }
}

// The cheapest comes first, and a move that ends the case wins a tie.
pub fn Situation.choices(self) -> List<Choice> {
  claim every choice in result { @allows(choice.move) }
  claim not result.is_empty()

  // Once the time is up, neither asking nor waiting is weighed.
  claim if @policy.is_time_up(@waited) {
    every choice in result { choice.move is :quote(_) | :refer }
  }

  // A console that always referred would keep the rules too, so no allowed move may be left out.
  claim any choice in result { choice.move == :refer }
  claim if offer(@known, @policy.tolerance) is some(price) {
    any choice in result { choice.move == :quote(price) }
  }

  claim every lookup: Lookup {
    if can_affect_outcome(@position(), lookup) and not @is_asked(lookup) {
      any choice in result { choice.move is :ask(lookups) and lookups.has(lookup) }
    }
  }

  position = @position()
  useful = Lookup.all.filter(lookup => position.relevance(lookup) == :useful)

  // This ties the lookups that are weighed to rule 2.
  prove every lookup: Lookup { useful.has(lookup) == can_affect_outcome(position, lookup) }
  outlook = @outlook(useful)
  moves = @moves(useful)
  var choices = moves.map(move => Choice { move, expected_cost: @cost_of(move, outlook) })
  prove every lookup in useful {
    @is_asked(lookup)
      or any choice in choices { choice.move is :ask(lookups) and lookups.has(lookup) }
  }

  choices.sort_with((a, b) => a.expected_cost < b.expected_cost)

  // Sorting loses none of those moves.
  prove every lookup in useful {
    @is_asked(lookup)
      or any choice in choices { choice.move is :ask(lookups) and lookups.has(lookup) }
  }

  choices
}

fn Situation.moves(self, useful: [Lookup]) -> List<Move> {
  proved require every lookup: Lookup {
    useful.has(lookup) == can_affect_outcome(@position(), lookup)
  }

  proved require has_no_repeats(useful)
  claim every move in result { @allows(move) }
  claim if useful.is_empty() {
    every move in result { move is :quote(_) | :refer }
  }

  claim result.has(:refer)
  claim if offer(@known, @policy.tolerance) is some(price) { result.has(:quote(price)) }
  claim every lookup in useful {
    if not @is_asked(lookup) {
      any move in result { move is :ask(lookups) and lookups.has(lookup) }
    }
  }

  var moves = List<Move>()
  if offer(@known, @policy.tolerance) is some(price) { moves.push(:quote(price)) }
  moves.push(:refer)
  awaited = useful.filter(lookup => @is_asked(lookup))
  if not awaited.is_empty() { moves.push(:wait(awaited)) }
  batches = @batches_to_buy(useful)
  spec first_ask = moves.size
  for batch in batches { moves.push(:ask(batch)) }
  prove every i, batch in batches {
    moves[first_ask + i] is :ask(lookups) and identical(lookups, batch)
  }

  moves
}

fn Situation.batches_to_buy(self, useful: [Lookup]) -> List<List<Lookup>> {
  proved require every it: Lookup { useful.has(it) == can_affect_outcome(@position(), it) }
  proved require has_no_repeats(useful)
  claim every batch in result { @may_buy(batch) }
  claim if useful.is_empty() { result.is_empty() }

  // Buying them all puts nothing off.
  claim every lookup in useful {
    @is_asked(lookup) or any batch in result { batch.has(lookup) }
  }

  unasked = useful.filter(lookup => not @is_asked(lookup))
  var batches = List<List<Lookup>>()
  every_batch = batches_of(unasked)
  for seen, batch in every_batch {
    invariant if seen > 0 and seen == every_batch.size {
      batches.last() is some(whole) and every lookup in unasked { whole.has(lookup) }
    }

    prove every lookup in batch { useful.has(lookup) and not @is_asked(lookup) }
    if batch.all(lookup => @has_use_for(lookup, batch, useful)) {
      prove @may_buy(batch)
      batches.push(batch)
    }
  }

  batches
}

// Whether a lookup still matters without those that its batch would put off until too late.
fn Situation.has_use_for(self, lookup: Lookup, batch: [Lookup], useful: [Lookup]) -> Bool {
  proved require every it: Lookup { useful.has(it) == can_affect_outcome(@position(), it) }
  proved require useful.has(lookup)
  spec asked = per_lookup(other => @is_asked(other) or batch.has(other))
  claim result == is_of_use(lookup, asked, @position(), @services, @waited, @policy)
  claim if every other in useful { @is_asked(other) or batch.has(other) } { result }

  position = @position()
  answered = @waited + @services.get(lookup).fastest()
  can_answer = per_lookup(other => {
    is_put_off = useful.has(other) and not @is_asked(other) and not batch.has(other)
    position.can_answer.get(other)
      and (not is_put_off or @policy.has_time_for(answered + @services.get(other).fastest()))
  })

  can_answer == position.can_answer
    or Position { ..position, can_answer }.relevance(lookup) == :useful
}

fn Situation.is_asked(self, lookup: Lookup) -> Bool { @progress.get(lookup) is not none }

// How the console looks ahead. A longest wait that a case can't reach changes nothing.
type Outlook = unhurried(Forecast) | hurried(Countdown)

fn Situation.outlook(self, wanted: [Lookup]) -> Outlook {
  if @policy.longest_wait is some(seconds) and @could_run_out_of_time(wanted) {
    time_left = seconds * 1_000 - @waited
    return :hurried(Countdown(@known, wanted, @progress, @waited, time_left, @services, @policy))
  }

  estimates = per_lookup(lookup => @estimate(lookup))
  :unhurried(Forecast { known: @known, waited: F64(@waited), wanted, estimates, policy: @policy })
}

// Whether these answers could miss the longest wait, by a failure or by the slowest calls in turn.
fn Situation.could_run_out_of_time(self, wanted: [Lookup]) -> Bool {
  if wanted.is_empty() { return false }
  slowest = wanted.sum(it => @services.get(it).slowest_from(@progress.get(it) else 0.0))
  wanted.any(it => @services.get(it).failure_percent > 0)
    or not @policy.has_time_for(@waited + slowest)
}

fn Situation.cost_of(self, move: Move, outlook: Outlook) -> F64 {
  match (move, outlook) {
    (:quote(price), _) => expected_error(@known, price)
    (:refer, _) => F64(@policy.referral_cost)
    (:ask(lookups), :hurried(countdown)) => countdown.cost_of_buying(lookups)
    (:wait(_), :hurried(countdown)) => countdown.cost_of_buying([])
    (:ask(lookups), :unhurried(forecast)) => forecast.cost_of_waiting(lookups)

    // Waiting commits to nothing, since the console decides again at the first answer.
    (:wait(lookups), :unhurried(forecast)) => batches_of(lookups)
        .map(batch => forecast.cost_of_waiting(batch))
        .min()
      else panic("there's something to wait for")
  }
}

// A call that's overdue is still expected to take this share of its service's delay.
const least_share_left = 0.15

// The estimate allows for asking again after each failure.
fn Situation.estimate(self, lookup: Lookup) -> Estimate {
  service = @services.get(lookup)
  (fee, delay, calls) = (F64(lookup.fee), F64(service.delay), service.expected_calls())
  progress = @progress.get(lookup)
    else return Estimate { fees: fee * calls, wait: delay * calls, is_asked: false }

  retries = calls - 1.0
  wait = delay * (max(1.0 - progress, least_share_left) + retries)
  Estimate { fees: fee * retries, wait, is_asked: true }
}
