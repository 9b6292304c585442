// A trial of rival policies on the console's own applicants. It's only ever given the simulation to
// read, so it can't change what the console decides, or anything in its books.
import ./books { Entry, dollars, quote_error, tally_of }
import ./case { Case }
import ./contrasts { Contrast, Contrasts }
import ./entrant { Entrant }
import ./offer { Tolerance }
import ./policy { Policy }
import ./rival { Rival, RivalCase }
import ./score { Mark, Score }
import ./services { Services }
import ./shadow { Shadow }
import ./simulation { Simulation }

// One rival's row.
pub data Standing { score: Score, contrasts: Contrasts }

pub type Trial {
  pub readonly rivals: List<Rival>,

  // The number of the first applicant to be entered.
  pub readonly first: Int,
  pub readonly is_entering: Bool = true,

  // Those who are entered, and still to be counted.
  pub readonly waiting: List<Entrant> = [],

  // The rows. There's a standing for each rival.
  pub readonly console: Score = Score(),
  pub readonly standings: List<Standing>,
  pub readonly yardstick_score: Score = Score(),

  // Each widest range that the console has had while it was serving an entrant.
  pub readonly console_tolerances: Set<Tolerance> = Set(),

  // Everyone who has been counted. Only claims can read this, so it takes no memory.
  history: ProofOnly<List<Entrant>> = proof_only([]),
}
  // Applicants are counted in order of arrival, each once, and only when every row has finished.
  claim every i, entrant in @history { entrant.id() == @first + i and entrant.is_finished() }
  claim every i, entrant in @waiting {
    entrant.id() == @first + @history.size + i and entrant.is_served_by(@rivals)
  }
  // Every row has one mark for each of those applicants, and no other.
  claim @console.marks.size == @history.size and @yardstick_score.marks.size == @history.size
  claim every i, entrant in @history { is_mark_of(@console.marks[i], entrant.console, entrant) }
  claim every i, entrant in @history { is_shadow_mark(@yardstick_score.marks[i], entrant) }
  claim @standings.size == @rivals.size
  claim every place, standing in @standings { standing.covers(@history, place) }

// In every row, the costs are those that were in force when the console finished.
spec fn is_mark_of(mark: Mark, case: Case, entrant: Entrant) -> Bool {
  mark.tally.is_total_of([Entry { case, policy: entrant.console.policy }])
    and has_console_cost(mark, entrant.console)
}

spec fn is_shadow_mark(mark: Mark, entrant: Entrant) -> Bool {
  entrant.shadow.is_priced_as(mark.tally, entrant.console.policy)
    and has_console_cost(mark, entrant.console)
}

spec fn has_console_cost(mark: Mark, console: Case) -> Bool {
  mark.console_cost
    == console.calls.sum(call => call.lookup.fee) + match console.stage {
      :referred => console.policy.referral_cost
      :left => console.policy.lost_customer_cost
      else => quote_error(console).abs()
    }
}

spec fn Standing.covers(self, history: [Entrant], place: Int) -> Bool {
  @score.marks.size == history.size
    and @contrasts.all.size == history.size
    and every i, entrant in history {
      (mark, contrast) = (@score.marks[i], @contrasts.all[i])
      0 <= place < entrant.rivals.size
        and identical(contrast.console, entrant.console)
        and identical(contrast.rival, entrant.rivals[place])
        and is_mark_of(mark, contrast.rival.case, entrant)
        and contrast.console_cost == mark.console_cost
        and contrast.rival_cost == dollars(mark.tally)
    }
}

// What's been counted for an applicant never changes. Each row's marks follow from this.
spec fn Trial.keeps_counts_of(self, earlier: Trial) -> Bool {
  @first == earlier.first
    and @rivals == earlier.rivals
    and @history.size >= earlier.history.size
    and every i, entrant in earlier.history { identical(@history[i], entrant) }
}

// It's for everyone who arrives after the simulation's latest tick.
pub fn Trial.new(rivals: [Rival], simulation: Simulation) -> Trial {
  claim result.first == simulation.arrivals + 1 and result.entered() == 0
  claim result.is_entering and result.rivals == rivals

  standings = rivals.map(_ => Standing { score: Score(), contrasts: Contrasts() })
  Trial { rivals, first: simulation.arrivals + 1, standings }
}

pub fn Trial.counted(self) -> Int {
  claim result == @history.size

  @console.differences.count
}

spec fn Trial.entered(self) -> Int { @history.size + @waiting.size }

// The number of the next applicant to be entered.
fn Trial.next(self) -> Int { @first + @counted() + @waiting.size }

pub fn Trial.stop(edit self) {
  claim identical(self, Trial { ..old self, is_entering: false })

  @is_entering = false
}

// Call this after each tick of the simulation, with the settings that it was given.
pub fn Trial.follow(edit self, simulation: Simulation, services: Services, policy: Policy) {
  claim @keeps_counts_of(old self) and @is_entering == old @is_entering

  // A newcomer is entered unless the trial has been stopped, and nobody is ever dropped.
  spec is_due = (old @is_entering) and simulation.arrivals >= old @first + (old self).entered()
  claim @entered() == (old self).entered() + if is_due { 1 } else { 0 }

  // Nobody who could be counted is left waiting.
  claim if @waiting.first() is some(entrant) { not entrant.is_finished() }

  // No rival's case that has waited the longest wait is still open.
  claim every entrant in @waiting { entrant.rivals_keep_longest_wait(policy) }

  // The rivals and "buying every lookup" live through the analyst's settings.
  claim before RivalCase.new(_, _, its_services, its_policy) {
    its_services == services and its_policy == policy
  }

  claim before RivalCase.advance(_, its_services, its_policy) {
    its_services == services and its_policy == policy
  }

  claim before Shadow.new(_, its_services) { its_services == services }
  claim before Shadow.advance(_, its_services) { its_services == services }

  is_arriving = @is_entering and simulation.arrivals >= @next()
  if is_arriving or @waiting.any(it => it.console.is_open()) {
    @console_tolerances.add(policy.tolerance)
  }

  for edit entrant in @waiting { entrant.advance(simulation, services, policy) }
  if is_arriving {
    @waiting.push(Entrant(@next(), @rivals, simulation, services, policy))
  }

  while @waiting.first() is some(entrant) and entrant.is_finished() { @count_first() }
}

fn Trial.count_first(edit self) {
  proved require @waiting.size > 0 and @waiting[0].is_finished()
  claim @keeps_counts_of(old self) and @is_entering == old @is_entering
  claim @history.size == old @history.size + 1 and @waiting.size == old @waiting.size - 1
  claim every i, entrant in @waiting { identical(entrant, (old @waiting)[i + 1]) }

  entrant = @waiting.remove(0)
  costs = entrant.console.policy
  console_tally = tally_of(entrant.console, costs)
  console_cost = console_tally.cost()
  @console.add(Mark { tally: console_tally, console_cost })
  @yardstick_score.add(Mark { tally: entrant.shadow.tally(costs), console_cost })
  for place, rival in entrant.rivals {
    tally = tally_of(rival.case, costs)
    edit standing = @standings[place]
    standing.score.add(Mark { tally, console_cost })
    standing.contrasts.add(Contrast {
      console: copy entrant.console,
      console_cost,
      rival,
      rival_cost: tally.cost(),
    })
  }

  @history = proof_only(@history + [entrant])
}
