// What finished cases cost, and their totals.
import ./case { Case }
import ./lookups { Dollars }
import ./policy { Policy }

pub table Expense | title: Str {
  lookups         | "Lookups"
  mispricing      | "Mispricing"
  referrals       | "Referrals"
  lost            | "Lost customers"
}

// The two kinds of mispricing are kept apart, so that one can't cancel the other out.
pub data Tally {
  quoted: Int = 0,
  referred: Int = 0,
  left: Int = 0,
  calls: Int = 0,
  fees: Dollars = 0,
  overcharged: Dollars = 0,
  undercharged: Dollars = 0,
  staff_cost: Dollars = 0,
  lost_business: Dollars = 0,
}

pub fn Tally.applicants(self) -> Int { @quoted + @referred + @left }

pub fn Tally.spent_on(self, expense: Expense) -> Dollars {
  match expense {
    :lookups => @fees
    :mispricing => @overcharged + @undercharged
    :referrals => @staff_cost
    :lost => @lost_business
  }
}

pub fn Tally.cost(self) -> Dollars { Expense.all.sum(expense => @spent_on(expense)) }

// Shares an amount among the tally's applicants. It's zero while there are none.
pub fn Tally.per_applicant(self, amount: Dollars) -> F64 {
  if @applicants() == 0 { 0.0 } else { F64(amount) / F64(@applicants()) }
}

pub fn Tally.average_cost(self) -> F64 { @per_applicant(@cost()) }

pub fn Tally.add(edit self, other: Tally) {
  @quoted += other.quoted
  @referred += other.referred
  @left += other.left
  @calls += other.calls
  @fees += other.fees
  @overcharged += other.overcharged
  @undercharged += other.undercharged
  @staff_cost += other.staff_cost
  @lost_business += other.lost_business
}

pub fn referral(policy: Policy) -> Tally { Tally { referred: 1, staff_cost: policy.referral_cost } }

pub fn lost_customer(policy: Policy) -> Tally {
  Tally { left: 1, lost_business: policy.lost_customer_cost }
}

pub fn tally_of(case: Case, policy: Policy) -> Tally {
  ending = match case.stage {
    :open => Tally {}
    :referred => referral(policy)
    :left => lost_customer(policy)
    :quoted(price) => {
      full = case.full_price() else panic("only eligible applicants are quoted")
      Tally { quoted: 1, overcharged: max(price - full, 0), undercharged: max(full - price, 0) }
    }
  }

  Tally { ..ending, calls: case.calls.size, fees: case.calls.sum(call => call.lookup.fee) }
}
