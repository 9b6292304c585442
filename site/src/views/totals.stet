// What the finished cases have cost so far.
import ../rules/books { Expense, Tally }
import ../session
import ../words/figures { money, money_with_cents }

pub view Totals() {
  live totals = session.simulation.journal.totals

  <dl class="totals" aria-label="Totals for finished cases">
    <div class="overall">
      <dt>"Cost per applicant"</dt>
      <dd class="figure">{money_with_cents(@totals.average_cost())}</dd>
      <dd class="detail">{comparison(@totals, session.simulation.journal.yardstick_totals)}</dd>
    </div>
    for expense in Expense.all {
      <div>
        <dt><span class="swatch expense-{expense.name}"></span>{expense.title}</dt>
        <dd class="figure">{money(@totals.spent_on(expense))}</dd>
        <dd class="detail">{detail(@totals, expense)}</dd>
      </div>
    }
  </dl>
}

fn comparison(totals: Tally, yardstick: Tally) -> Text {
  if totals.applicants() == 0 { return "No case has finished yet" }
  "against {money_with_cents(yardstick.average_cost())} for buying every lookup"
}

fn detail(totals: Tally, expense: Expense) -> Text {
  applicants = totals.applicants().with_noun("applicant", "applicants")
  match expense {
    :lookups => "{totals.calls.with_commas()} bought for {applicants}"
    :mispricing => "{money(totals.overcharged)} too high, {money(totals.undercharged)} too low"
    :referrals => "{totals.referred.with_commas()} of {applicants}"
    :lost => "{totals.left.with_commas()} of {applicants}"
  }
}
