// The figures for one row of a trial.
import ./books { Tally, dollars }
import ./differences { Differences }
import ./lookups { Dollars }

// What one applicant cost in this row, and what they cost the console.
pub data Mark { tally: Tally, console_cost: Dollars }

pub type Score {
  pub readonly totals: Tally = Tally {},
  pub readonly largest_mispricing: Dollars = 0,
  pub readonly differences: Differences = Differences {},

  // Only claims can read this, so it takes no memory.
  pub readonly marks: ProofOnly<List<Mark>> = proof_only([]),
}
  // Each figure comes from these marks, each once, and from nothing else.
  claim is_sum_of(@totals, @marks)
  claim @differences.count == @marks.size
  claim @differences.sum == @marks.sum(difference)
  claim @differences.squares == @marks.sum(it => difference(it) * difference(it))
  claim every mark in @marks { mispricing(mark) <= @largest_mispricing }
  claim @largest_mispricing == 0 or any mark in @marks { mispricing(mark) == @largest_mispricing }

spec fn is_sum_of(totals: Tally, marks: [Mark]) -> Bool {
  totals.quoted == marks.sum(it => it.tally.quoted)
    and totals.referred == marks.sum(it => it.tally.referred)
    and totals.left == marks.sum(it => it.tally.left)
    and totals.fees == marks.sum(it => it.tally.fees)
    and totals.overcharged == marks.sum(it => it.tally.overcharged)
    and totals.undercharged == marks.sum(it => it.tally.undercharged)
    and totals.staff_cost == marks.sum(it => it.tally.staff_cost)
    and totals.lost_business == marks.sum(it => it.tally.lost_business)
}

spec fn difference(mark: Mark) -> Int { dollars(mark.tally) - mark.console_cost }

spec fn mispricing(mark: Mark) -> Int { mark.tally.overcharged + mark.tally.undercharged }

pub fn Score.new() -> Score { Score {} }

pub fn Score.add(edit self, mark: Mark) {
  claim identical(@marks, old @marks + [mark])

  @marks = proof_only(@marks + [mark])
  @totals.add(mark.tally)
  @largest_mispricing = max(@largest_mispricing, mark.tally.spent_on(:mispricing))
  @differences.add(mark.tally.cost() - mark.console_cost)
}
