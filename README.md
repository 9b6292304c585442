# Quoting With Missing Answers

A home insurance quote depends on three paid lookups: flood risk, building details and past claims.
Customers leave if those take too long. This page is a console that keeps each applicant's range of
possible prices, and chooses to ask, wait, quote or refer to staff. You slow and break the services,
and see what that costs, and which policy copes best. All the prices, fees and people are made up.

Whatever you do, the console keeps three rules, and all three are proved.

1. **The price that full information would give is always within the range,** both now and at each
   earlier decision. An ineligible applicant has no such price, and always counts as possibly
   ineligible.
2. **No lookup is bought when it can't affect the outcome.** Its answer has to be able to change the
   full price or eligibility. It also has to be able to change how the case ends, supposing that
   every service that [can answer](#when-a-service-can-answer) did so.
3. **No quote is issued while a missing answer could make the applicant ineligible.**

## Start it

The page runs in the browser with no server. It's written in Stet, whose pages are experimental.

    stet run --watch    # serves it at http://127.0.0.1:8080, with Node 22.15 or later
    stet prove          # proves the claims
    stet test           # runs the tests, some of them in Chromium

It opens two minutes into a calm run. Nothing is saved between visits.

## An example

1. Click "Pause", and then "Start over", which is the circling arrow in the top bar.
2. Click "Step one second", which is beside "Resume". Amir Haddad arrives with a range of
   $1,200 – $1,704, and the console buys all three lookups.
3. Under "Data services", switch off Building details, and step three more seconds.

Amir's range narrows to $1,200 – $1,248, and he reads "Quoted $1,218" and "$18 too high". "Up close"
shows why: the console expected that quote to cost $22.62 in mispricing, against $80.00 for a
referral. Two cases have now finished, and "Cost per applicant" is $27.50, against $93.00 for buying
every lookup.

## Use it

- **Make trouble** with a scenario, or set each service's delay and failure rate, or switch it off.
  A change takes effect at the clock's next tick. A tick is 0.1 s.
- **Watch the applicants.** Each bar is the range of prices that are still possible. The diamond is
  the price that full information would give, which you can see and the console can't.
- **Pick one** to see their range narrow over time, and the moves that the console weighed.
- **Change the policy:** how wide a range may be quoted on, what a referral or a lost customer
  costs, and the longest wait. Start over keeps your settings and sends the same applicants again,
  so that two policies can be compared.
- **Read the cost** in the totals, the chart and "Finished cases". Point at the chart, or focus it
  and use the arrow keys, to read an earlier moment.
- **Run a trial** to compare policies side by side, or to see whether a lookup earns its fee.
- **Open "How it works"** for the rate card, the keys and a short account of the rules below.

## What is proved, and what is only tested

Besides the three rules, the proofs cover what the console may know and do, the longest wait, the
totals and a trial's counting. In [the page's rules](#the-pages-rules), each item that is proved
begins with **Proved.** It holds for every applicant, and for any changes to the services and the
policy along the way.

The proofs have limits.

- They take the rate card, the fees, the eligibility rule and what each form rules out as given, and
  they take a service's reply as it comes.
- They're about calls that return, except that working out an offer is proved to return. An
  overflow, or a `panic` in the code, is caught at run time, and tests look for those.
- Apart from two choices of words, they end at `Simulation` and `Trial`, which are proved to hand on
  the settings that they're given.

Take everything else as only tested. These are the main things.

- **The model.** The rate card and the eligibility rule are checked against sums done by hand. Tests
  also check how long calls take and how often they fail, that neither depends on who a call is for,
  and that applicants are served on time.
- **Choosing well.** No proof says that the console picks a good move from the allowed ones, that
  a referral did beat the quote, or that it goes on to wait for what it bought and to buy what it
  put off. Tests run the first 600 applicants in each scenario, with each longest wait. Their
  average cost has to be at most $2 above that with any shorter wait, and at most $2 above that of
  going by average delays alone. Their first decisions have to expect it within 15%. With no limit,
  the averages are checked to the cent.
- **Buying every lookup.** What it costs for each applicant, and when that's corrected, are checked
  against a plain model through twenty changes, in the total and on the chart.
- **Running a trial.** Every row is checked at every tick against a plain model, through twelve
  changes. Tests also check the averages, margins and verdicts, that the console's row matches the
  books, and that a rival that's set as the console is ends with the same figures.
- **The page.** Page tests check that it passes on your settings at every tick, and read back its
  figures, drawings and words, including the moves that were weighed and the reasons for not buying
  a lookup. They check that it reads the same with and without a trial, and that each figure in
  "Finished cases" has a label, and room for it, on a phone. The strips are checked against the
  services' health at every tick.

A generated test also checks the three rules, and every lookup that was weighed, against a plain
model, while the services and the policy change in the middle of a case.

## The page's rules

### Applicants and the board

- **Proved.** The first applicant arrives at 0.1 s, and another exactly every two seconds, however
  many cases are open. Each has an open case on the board or is in the totals, exactly once.
- **Proved.** A form never rules out its applicant's true answers.
- The console trusts forms: a home on a hill can't flood. So about 64% of applicants count as
  eligible from the form alone.
- **Proved.** A customer is lost exactly when the wait outlasts their patience, whatever else would
  have happened on that tick. That goes for buying every lookup too.
- The board keeps eight lines, and adds more while all are busy. A newcomer takes the line that
  finished longest ago. While there are more than eight, a finished case's line goes after five
  seconds, which leaves time to read how it ended.

### What the console knows

- **Proved.** It knows what the form said and what its paid calls returned, and nothing else. It
  learns nothing from a service that's down.
- **Proved.** A range is no wider than it has to be, since some possible answers give each end.
- **Proved.** No decision depends on a missing answer or on the customer's patience. Two applicants
  who differ only in those are treated just the same, until a call returns different answers or one
  of them leaves.
- It also knows each service's present delay and failure rate, how common each answer is, and that
  patience is spread evenly from 3 to 45 seconds.

### When a service can answer

**Proved.** A service counts as able to answer unless one of these holds. Its quickest call takes
60% of its present delay.

- It's down.
- The case has reached the longest wait.
- It has no call under way, and its quickest call wouldn't end before the case is 45 seconds old.
- Its answer is still missing, and its quickest call would end after the longest wait, allowing for
  how far any call under way has got.

This is the console's judgment, and not a promise. Most calls take longer than the quickest, so one
may still come too late, or fail, and a service may speed up after it's been written off.

### Asking, waiting, quoting and referring

- **Proved.** The moves that are weighed always include a referral, any quote that's allowed, and
  asking for each lookup that can affect the outcome and isn't under way, alone or with others.
- **Proved.** A purchase is judged on the settings in force when it's made. By rule 2, nothing is
  bought from a service that can't answer, or when such a service forces a referral anyway.
- **Proved.** Nor is a lookup bought if it's no use without another that's being put off until too
  late. That's when their two quickest calls, one after the other, would end after the longest wait.
- **Proved.** A lookup is bought again only after it has failed. Calls and decisions stay on record.
- **Proved.** The console looks at an open case twice a second, and brings its latest decision up to
  date with which services can answer and how wide a range may be. The case only stays open past a
  look if a call is under way that can affect the outcome.
- **Proved.** A quote is allowed whenever eligibility is sure and the range is narrow enough, and is
  within the policy's percentage of the applicant's own full price.
- A quote on a range is the average of the possible prices, weighted by how likely each is.
- Someone who is sure to be ineligible is referred, for staff to decline.
- The console makes the allowed move with the lowest expected cost, looking ahead over every order
  in which it could ask. It has two ways to estimate those costs.
  - While a case can't reach a longest wait, it goes by each service's average delay. That's when
    there's no limit, or when none of the lookups that matter can fail and their slowest calls, one
    after another, would end in time. These estimates run about a tenth too low under "Everything
    slow", since the last of several calls takes longer than the average one.
  - Otherwise it goes by the chance that each answer has come by each moment, and allows for
    answers, retries and later lookups that may miss the longest wait. So a case may end well before
    that, or at once. It supposes that it waits for all that it asks for together, and asks again
    after each failure while there's time. It may really stop sooner, so these estimates run a
    little high when calls fail.

### The longest wait

- "Longest wait" promises customers an answer within a whole number of seconds, from 3 to 30. The
  far end of its slider is "No limit", which is how the page opens and what Reset goes back to. With
  no limit, the setting changes no decision and no figure.
- **Proved.** After any tick, no case that has waited the longest wait is still open, on the board
  or for any rival. For the board, that also holds by the clock, from when each applicant was due.
  So a change applies to open cases from the next tick, and finished cases stay as they are.
- **Proved.** A decision is marked as out of time exactly when it's made at or past the longest
  wait, and it then weighs neither asking nor waiting.
- When the time is up, the console makes the cheaper of a referral and any quote that's allowed. An
  answer that comes on that very tick counts, and calls that are still under way are dropped. The
  decision is headed "Time's up", even if an answer has just come, and a referral keeps its usual
  reasons.

### The reasons that are shown

- **Proved.** A referral's reason is "price too uncertain" only if the range was too wide to quote
  on, and "cheaper than quoting" just if a quote was allowed.
- **Proved.** The words for a screen reader, in place of a bar's hatching, are "May be ineligible",
  or "Ineligible" once that's sure.
- A range that may be ineligible says so wherever it's shown.
- A lookup that wasn't bought gives a reason, such as that its service is down, or is up but "can't
  answer in time". One that a rival does without reads "Not bought: this rival does without it".
- **Proved.** A case keeps the settings of its latest tick, so a finished one's reasons go by those
  that it finished under.

### The totals and the chart

- **Proved.** A case enters the totals when it finishes, and stays there. Anyone who has been in for
  over 45 seconds has finished. The records behind "Finished cases" are the latest 200, each with
  its own costs.
- **Proved.** The totals add up the fee of every call, even one that failed or was dropped, each
  quote's distance from that applicant's own full price, and what a referral or a lost customer cost
  when the case finished.
- Anyone who leaves is a lost customer, eligible or not. Otherwise it would pay to stall risky
  applicants until they gave up.
- The strips under the chart show every spell of trouble that lasted a tick or more, from when it
  began, and at least three pixels wide. Brief spells of different kinds that are close together
  share the strip's height: slow at the top, then down, then flaky.

### Buying every lookup

The console is compared with the obvious policy, which lives through the same trouble for each
applicant, and has no longest wait. It buys nothing that the console pays for or learns from.

- If any service is off when they arrive, it refers them at once, with no fees.
- Otherwise it buys all three lookups, and buys one again after each failure. Its calls last and
  fail just as the console's would, through every change to a service.
- If a service whose answer it still lacks goes off, it refers them then, and the fees already paid
  count. An outage after that service has answered changes nothing.
- With all three answers in, it quotes the full price, or refers someone who is ineligible.
- A referral or a lost customer is priced at the costs in force when the console finished that case.
- Where the console finishes first, the rest of the wait is counted as if the services will stay as
  they are, and corrected as the clock runs if they change. Points already on the chart stay as they
  were.
- **Proved.** Its total has one cost for each of the console's finished cases, as last corrected,
  and nothing else. No later change alters the cost of anyone who has been in for over 45 seconds.

### Trials

A trial tries rival policies on the same customers as the console. It's only given the simulation to
read, so the compiler sees to it that it changes nothing that the console decides, and nothing that
the totals, the board, the chart or "Finished cases" are drawn from.

- There are one to three rivals, A, B and C, which can only be edited while there's no trial. The
  page opens with no trial, and rivals at 10% and 50%. A new rival begins at 20%, and does without
  nothing. When one is removed, those after it move up a letter.
- **Proved.** A rival is the same console, and keeps the three rules, with its own widest range from
  0 to 50%. It treats any lookups that it does without as switched off, and never buys them. It has
  the same applicant as the console, and your services, two costs and longest wait.
- A rival serves each applicant from their arrival, with the same patience, and the same luck on
  each call. Nobody shares answers.
- **Proved.** A rival that's set as the console is opens the same case, and each tick changes both
  alike.
- **Proved.** A trial enters everyone who arrives after it starts, and nobody once it's stopped.
- After "Stop trial", those already in still finish and are counted. A stopped trial can't be
  resumed, and has to be cleared before another starts. "Clear trial" and Start over drop the trial
  and keep the rivals.
- **Proved.** The rows are the console, each rival, and buying every lookup. Applicants are counted
  in order of arrival, as soon as every row has really finished with them and with everyone before
  them. So all rows cover the same applicants, each once, and what's been counted never changes.
- **Proved.** Each row's totals, largest mispricing and sums of differences come from its own
  endings, with nothing projected, at the costs in force when the console finished each applicant.
- There's no limit on how many are counted.
- The console's row gives its widest range now, and also the lowest and highest that it had in the
  trial, if they differ from that.
- Every other row has its average difference from the console per applicant. Once there's a verdict,
  there's also a margin: twice the sample standard deviation of the differences, over the square
  root of their number. A row is "Cheaper" or "Dearer" if its average is further from zero than
  that, before rounding, and otherwise there's "No clear difference".
- **Proved.** It's "Too early to say" just while fewer than 30 are counted. A row is never "Cheaper"
  unless it cost less, or "Dearer" unless it cost more.
- **Proved.** A rival's "Biggest differences" are the five counted applicants whose cost differs
  most from the console's, either way, largest first, with ties to the lower number. Anyone who cost
  the same is left out.
- That list begins on rival A. Either ending opens in "Up close", which says whose it is, however
  old the case. If it has a rival's case when the trial is cleared, it goes back to following new
  arrivals.

## The code

| In `site/src` | |
|-|-|
| `rules/` | Plain types and functions, with their claims, and no vars or views |
| `words/` | Plain functions that put cases and decisions into words |
| `session.stet` | The page's state and its clock |
| `views/` | A file for each part of the screen, with its styles and page tests |
| `app.tests`, `longest_wait.tests` | Page tests that span several views |

In `rules/`, start with `case.stet`, which has the three rules. A decision goes from `situation`
(who can answer) through `assessment` (which lookups matter) and `moves` (what's allowed) to
`planner`, which ranks the moves by a `forecast` or a `countdown`. `simulation` runs the cases and
books them in a `journal`, and `trial` follows it. Spec functions and the tests' plain models repeat
the code that they check on purpose, so don't merge them with it.

The page uses Stet's look, icons, data table, dialog, tabs, tooltips and shortcuts. It leaves out
panes, because the columns rearrange themselves for narrow screens. Tabs only pick a rival, because
elsewhere a change and its effect need to be in view together. It has no toasts, since every change
shows where it's made. The two charts are SVG, as this copy of Stet has no part for charts.
