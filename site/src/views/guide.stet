// The rules that always hold, and a longer account of the model behind the page.
import fields
import icons { Icon }
import extra/data_table { column }
import widgets/dialog
import ../rules/applicants { least_patience, most_patience }
import ../rules/differences { least_for_verdict }
import ../rules/lookups { Grade, Lookup, answer_name, worst_grade }
import ../rules/rating { cents_per_thousand, loading, minimum_premium }
import ../words/figures { money, money_with_cents }

const rules: List<Text> = [
  "The full price is always inside the range.",
  "No lookup is bought if it can't affect the outcome.",
  "No quote goes out while a missing answer could mean ineligible.",
]

pub view RulesPanel() {
  <section class="panel" aria-label="Rules">
    <header><h2>"Whatever you break"</h2></header>
    <ul class="rules">
      for rule in rules { <li><Icon name={icons.shield_check}/>{rule}</li> }
    </ul>
  </section>
}

// `children` lists the keyboard shortcuts.
pub view Guide(children: view(), on.close) {
  <dialog.Dialog class="guide" aria-label="How it works" on.close={on.close()}>
    <header>
      <h2>"How it works"</h2>
      <button class="icon ghost" aria-label="Close" on.click={on.close()}>
        <Icon name={icons.x}/>
      </button>
    </header>
    <Pricing/>
    <Deciding/>
    <LongestWait/>
    <Totals/>
    <BuyingEveryLookup/>
    <Trials/>
    <h3>"Keys"</h3>
    children()
    <p>"While the chart has the focus, the left and right arrow keys read earlier moments."</p>
  </dialog.Dialog>
}

view Pricing() {
  <h3>"The price"</h3>
  <p>
    "A year's cover costs {money_with_cents(F64(cents_per_thousand) / 100.0)} for each $1,000 of "
    "rebuilding cost, plus a loading for each of three answers, and never less than "
    "{money(minimum_premium)}."
  </p>
  <RateCard/>
  <p>"High flood risk together with two claims is ineligible too."</p>
  <p>
    "The application form is free, and rules some answers out: a home on a hill doesn't flood. The "
    "console prices every set of answers that's left, and that gives the range."
  </p>
}

view Deciding() {
  <h3>"Ask, wait, quote or refer"</h3>
  <p>
    "The console can see each service's delay and failure rate. It also knows that customers leave "
    "after {least_patience / 1_000} to {most_patience / 1_000} seconds, but not when any one will. "
    "After each reply, and twice a second in between, it estimates what every allowed move would "
    "cost in fees, mispricing, referrals and lost customers, and makes the cheapest."
  </p>
}

view LongestWait() {
  <h3>"The longest wait"</h3>
  <p>
    "Set a longest wait, from 3 to 30 seconds, to promise everyone an answer by then. When a case "
    "has waited that long, its time's up: the console quotes or refers on what it knows, whichever "
    "it expects to cost less. A quote still has to be allowed. Calls that are under way are "
    "dropped, and paid for. An answer that comes at that very moment counts, and a customer whose "
    "patience runs out then is lost."
  </p>
  <p>
    "A change applies to open cases too, so one that has already waited longer ends as soon as the "
    "clock runs. Finished cases stay as they are. The far end of the slider is “No limit”."
  </p>
  <p>
    "A lookup isn't bought if even its quickest call would come too late, or if it's no use "
    "without another that it would put off until too late. A call that's under way only counts "
    "while it could still end in time, given how far it has got and its service's present delay. "
    "Once no answer that matters can come in time, the console quotes or refers at its next look."
  </p>
  <p>
    "The console plans around the longest wait. Its expected costs allow for answers, retries and "
    "later lookups that may miss it, so it seldom pays for a call that has only a slim chance. A "
    "case may therefore end well before its time is up, or at once."
  </p>
}

view Totals() {
  <h3>"The totals"</h3>
  <p>
    "A case is counted when it finishes, at the costs in force then. Every call is paid for, even "
    "if it fails. Mispricing is the gap between a quote and the full price, in either direction."
  </p>
  <p>
    "Nobody is held back. An applicant arrives every two seconds, however many cases are open. "
    "Anyone who leaves is a lost customer, eligible or not."
  </p>
  <p>
    "The strips under the chart show each service's health. Every spell of trouble is there, from "
    "the moment that it began. A brief one is drawn wider than it lasted, so that you can see it."
  </p>
}

view BuyingEveryLookup() {
  <h3>"Buying every lookup"</h3>
  <p>
    "This is what the same applicants would have cost if all three lookups were bought for each. "
    "Those calls last and fail just as the console's would, through every change that you make, "
    "and one that fails is bought again. The console neither pays for them nor learns from them. "
    "Your longest wait doesn't apply: it still waits for all three."
  </p>
  <p>
    "Someone who arrives while any service is off is referred at once, with no fees. If a service "
    "goes off before it has answered, they're referred then, and the fees still count. Otherwise "
    "they leave when the wait outlasts their patience. With all three answers in, they're quoted "
    "the full price, or referred if they're ineligible."
  </p>
  <p>
    "The figure covers the console's finished cases, at the costs in force when the console "
    "finished each. Where the console finishes first, the rest of the wait is counted as if the "
    "services will stay as they are, and corrected as the clock runs if they don't. Points that "
    "are already on the chart stay as they were."
  </p>
}

view Trials() {
  <h3>"Trials"</h3>
  <p>
    "A trial tries up to three rivals on the console's own applicants. A rival is the same console, "
    "and keeps the same three rules, with its own widest range. It treats any lookup that it does "
    "without as switched off, which shows whether that lookup earns its fee."
  </p>
  <p>
    "Each rival serves each applicant from their arrival, with the same patience and the same luck "
    "on each call. It lives through your changes to the services, the two costs and the longest "
    "wait, but your own widest range moves only the console. No answers are shared, and a trial "
    "changes nothing in the totals, the board, the chart or the finished cases."
  </p>
  <p>
    "“Start trial” enters everyone who arrives from then on. “Stop trial” enters nobody else, and "
    "those already in still finish. “Clear trial” and “Start over” drop the trial and keep the "
    "rivals, which can then be edited again."
  </p>
  <p>
    "Applicants are counted in order of arrival, once every row has really finished with them. So "
    "every row covers the same people, and nothing is projected or corrected. In every row, a "
    "referral or a lost customer is priced at the costs in force when the console finished."
  </p>
  <p>
    "A row's difference is its average cost per applicant, less the console's. With fewer than "
    "{least_for_verdict} counted, it's too early to say what that means. From then on it has a "
    "margin for luck: twice the sample standard deviation of the applicants' differences, divided "
    "by the square root of their number. A row is cheaper or dearer only if its difference is "
    "further from zero than the margin."
  </p>
  <p>
    "To see why, pick a rival under “Biggest differences”. That lists the five applicants whose "
    "cost differs most from the console's, and either ending opens in “Up close”."
  </p>
}

data Rate { title: Text, fee: Text, best: Text, second: Text, third: Text, worst: Text }
Rate is fields.Fields

fn effect(lookup: Lookup, grade: Grade) -> Text {
  change = if grade == worst_grade { "ineligible" } else { "+{loading(lookup, grade)}%" }
  "{answer_name(lookup, grade)}: {change}"
}

fn rate_for(lookup: Lookup) -> Rate {
  Rate {
    title: lookup.title,
    fee: money(lookup.fee),
    best: effect(lookup, 0),
    second: effect(lookup, 1),
    third: effect(lookup, 2),
    worst: effect(lookup, 3),
  }
}

const rate_columns: List<(Text, Text)> = [
  ("title", "Lookup"), ("fee", "Fee"), ("best", "Best answer"), ("second", "Second"),
  ("third", "Third"), ("worst", "Worst answer"),
]

view RateCard() {
  live columns = rate_columns.map(((field, label)) => column(field, label, sortable: false))
  live table = data_table.table(Lookup.all.map(rate_for), rate => rate.title, @columns)

  <data_table.Table table={@table} label="Rate card"/>
}
