// What finished cases cost, and their totals.
import ./case { Case }
import ./lookups { Dollars }
import ./policy { Policy }
import ./rating { full_price }

pub table Expense | title: Str {
  lookups         | "Lookups"
  mispricing      | "Mispricing"
  referrals       | "Referrals"
  lost            | "Lost customers"
}

// The two kinds of mispricing are kept apart, so that one can't cancel the other out.
pub data Tally {
  quoted: Int = 0,
  referred: Int = 0,
  left: Int = 0,
  calls: Int = 0,
  fees: Dollars = 0,
  overcharged: Dollars = 0,
  undercharged: Dollars = 0,
  staff_cost: Dollars = 0,
  lost_business: Dollars = 0,
}

pub fn Tally.applicants(self) -> Int { @quoted + @referred + @left }

pub fn Tally.spent_on(self, expense: Expense) -> Dollars {
  claim if expense == :lookups { result == @fees }
  claim if expense == :mispricing { result == @overcharged + @undercharged }
  claim if expense == :referrals { result == @staff_cost }
  claim if expense == :lost { result == @lost_business }

  match expense {
    :lookups => @fees
    :mispricing => @overcharged + @undercharged
    :referrals => @staff_cost
    :lost => @lost_business
  }
}

pub fn Tally.cost(self) -> Dollars {
  claim result == @fees + @overcharged + @undercharged + @staff_cost + @lost_business

  Expense.all.sum(expense => @spent_on(expense))
}

// A tally's cost, for claims.
pub spec fn dollars(tally: Tally) -> Int {
  tally.fees + tally.overcharged + tally.undercharged + tally.staff_cost + tally.lost_business
}

// Shares an amount among the tally's applicants. It's zero while there are none.
pub fn Tally.per_applicant(self, amount: Dollars) -> F64 {
  if @applicants() == 0 { 0.0 } else { F64(amount) / F64(@applicants()) }
}

pub fn Tally.average_cost(self) -> F64 { @per_applicant(@cost()) }

pub fn Tally.add(edit self, other: Tally) {
  @quoted += other.quoted
  @referred += other.referred
  @left += other.left
  @calls += other.calls
  @fees += other.fees
  @overcharged += other.overcharged
  @undercharged += other.undercharged
  @staff_cost += other.staff_cost
  @lost_business += other.lost_business
}

pub fn Tally.subtract(edit self, other: Tally) {
  @quoted -= other.quoted
  @referred -= other.referred
  @left -= other.left
  @calls -= other.calls
  @fees -= other.fees
  @overcharged -= other.overcharged
  @undercharged -= other.undercharged
  @staff_cost -= other.staff_cost
  @lost_business -= other.lost_business
}

pub fn referral(policy: Policy) -> Tally { Tally { referred: 1, staff_cost: policy.referral_cost } }

pub fn lost_customer(policy: Policy) -> Tally {
  Tally { left: 1, lost_business: policy.lost_customer_cost }
}

// A case, and the policy that was in force when it finished.
pub data Entry { case: Case, policy: Policy }

// Whether this tally is just what these cases cost. Every call's fee counts, whatever its reply.
pub spec fn Tally.is_total_of(self, entries: [Entry]) -> Bool {
  @quoted == entries.count(it => it.case.stage is :quoted(_))
    and @referred == entries.count(it => it.case.stage == :referred)
    and @left == entries.count(it => it.case.stage == :left)
    and @calls == entries.sum(it => it.case.calls.size)
    and @fees == entries.sum(it => it.case.calls.sum(call => call.lookup.fee))
    and @overcharged == entries.sum(it => max(quote_error(it.case), 0))
    and @undercharged == entries.sum(it => max(-quote_error(it.case), 0))
    and @staff_cost
      == entries.sum(it => if it.case.stage == :referred { it.policy.referral_cost } else { 0 })
    and @lost_business
      == entries.sum(it => if it.case.stage == :left { it.policy.lost_customer_cost } else { 0 })
}

// How far a quote is above its applicant's own full price.
pub spec fn quote_error(case: Case) -> Dollars {
  :quoted(price) = case.stage else return 0
  full = full_price(case.applicant.form.value, case.applicant.truth) else return 0
  price - full
}

pub fn tally_of(case: Case, policy: Policy) -> Tally {
  claim result.is_total_of([Entry { case, policy }])

  ending = match case.stage {
    :open => Tally {}
    :referred => referral(policy)
    :left => lost_customer(policy)
    :quoted(price) => {
      full = case.full_price() else panic("only eligible applicants are quoted")
      Tally { quoted: 1, overcharged: max(price - full, 0), undercharged: max(full - price, 0) }
    }
  }

  Tally { ..ending, calls: case.calls.size, fees: case.calls.sum(call => call.lookup.fee) }
}
