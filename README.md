# Quoting With Missing Answers

A home insurance quote depends on three paid lookups: flood risk, building details and past claims.
Customers leave if those take too long. This page is a console that keeps each applicant's range of
possible prices, and chooses to ask, wait, quote or refer to staff, while you slow and break the
services. It runs in the browser with no server. It's written in Stet, whose pages are experimental.

    stet run --watch    # serves it at http://127.0.0.1:8080, with Node 22.15 or later
    stet prove          # proves the claims
    stet test           # runs the tests, some of them in Chromium

## Who is counted

- **Forms are trusted.** One is never wrong: a home on a hill can't flood. So about 64% of
  applicants count as eligible from the form alone.
- **Anyone who leaves is a lost customer,** eligible or not. Otherwise it would pay to stall risky
  applicants until they gave up.
- **Nobody is held back.** The first applicant arrives at 0.1 s, and another exactly every two
  seconds, however many cases are open. Every open case is on the board, which keeps its eight
  lines, adds more while all are busy, and goes back to eight once the trouble has passed.

## The longest wait

"Longest wait", in the Policy panel, promises customers an answer within a whole number of seconds,
from 3 to 30. The far end of its slider is "No limit", which is how the page opens and what Reset
goes back to. Start over keeps the setting.

- **Time's up.** When a case has waited that long, the console quotes or refers on what it knows,
  whichever it expects to cost less. A quote still has to be allowed. Calls that are under way are
  dropped, and paid for. An answer that comes on that very tick counts, and a customer whose
  patience runs out on it is lost.
- **A change** applies from the next tick, to open cases too, so one that has already waited longer
  ends then. Finished cases stay as they are.
- **In "How it decided",** a decision that's made at or past the longest wait is headed "Time's up",
  even if an answer has just come. It weighs neither asking nor waiting, and a referral keeps its
  usual reasons.
- **Nothing is bought that would come too late,** since it couldn't affect the outcome. If a
  service's quickest call, at 60% of its delay, would end after the longest wait, it "can't answer
  in time". Nor is a lookup bought if it's no use without another that's being put off until too
  late, which is when the two quickest calls, one after the other, would end after the longest wait.
  A purchase is judged on the settings in force when it's made.
- **Nobody waits for what can't come.** A call that's under way only counts while it could still end
  by the longest wait, at its quickest, given how far it has got and its service's present delay.
  Once no answer that matters can come in time, the console quotes or refers at its next look,
  within half a second.
- **The console plans around it.** Expected costs allow for answers, retries and later lookups that
  may miss the longest wait. So a case may end well before it, or at once.
- **Rivals** live through your longest wait. Buying every lookup has no limit.

After any tick, no case that has waited the longest wait is still open, whether it's the console's
or a rival's. With no limit, the setting changes no decision and no figure.

## Buying every lookup

The console is compared with the obvious policy, which lives through the same trouble for each
applicant. It buys nothing that the console pays for or learns from.

- If any service is off when they arrive, it refers them at once, with no fees.
- Otherwise it buys all three lookups, and buys one again after each failure. Its calls last and
  fail just as the console's would, through every change to a service.
- If a service whose answer it still lacks goes off, it refers them then, and the fees already paid
  count. An outage after that service has answered changes nothing.
- The customer leaves when the wait outlasts their patience. With all three answers in, it quotes
  the full price, or refers someone who is ineligible.

The figure covers exactly the console's finished cases, with referrals and lost customers at the
costs in force when the console finished each. Where the console finishes first, the rest of the
wait is counted as if the services will stay as they are, and corrected as the clock runs if they
change. Points already on the chart stay as they were. Once an applicant has been in for over 45
seconds, no later change alters what buying every lookup cost for them.

## Trials

A trial tries rival policies on the same customers as the console. It changes nothing that the
console decides, and nothing in the totals, the board, the chart or "Finished cases".

- **Rivals.** There are one to three, A, B and C. Each is the same console, and keeps its three
  rules, with its own widest range from 0 to 50%. It may do without any of the lookups, and treats
  those services as switched off. The page opens with no trial, and rivals at 10% and 50%. They can
  only be edited while there's no trial.
- **Running it.** "Start trial" enters everyone who arrives from then on. "Stop trial" enters nobody
  else, and those already in still finish and are counted. "Clear trial" and Start over drop the
  trial and keep the rivals.
- **The same trouble.** A rival serves each applicant from their arrival, with the same patience and
  the same luck on each call. It lives through your changes to the services, the two costs and the
  longest wait, but not to your own widest range. Nobody shares answers. So a rival that's set as
  the console is has exactly the console's figures.
- **Counting.** The rows are the console, each rival, and buying every lookup. Applicants are
  counted in order of arrival, once every row has really finished with them and with everyone before
  them. So all rows cover the same applicants, each once, nothing is projected, and what's been
  counted never changes. In every row, a referral or a lost customer is priced at the costs in force
  when the console finished that applicant. There's no limit on how many are counted.
- **Verdicts.** Every row but the console's has its average difference from the console per
  applicant. With fewer than 30 counted it's "Too early to say". From 30 on there's a margin: twice
  the sample standard deviation of the differences, over the square root of their number. A row is
  "Cheaper" or "Dearer" if its average is further from zero than that, before rounding, and
  otherwise there's "No clear difference".
- **Seeing why.** Picking a rival lists the five counted applicants whose cost differs most from the
  console's, either way, largest first, with ties to the lower number. Anyone who cost the same is
  left out. Either ending opens in "Up close", which says whose it is, however old the case. In
  place of "the service is down", a lookup that a rival does without reads "Not bought: this rival
  does without it".

## Using it

- **Make trouble** with a scenario, or set each service's delay and failure rate, or switch it off.
- **Watch the applicants.** Each bar is the range of prices that are still possible. The diamond is
  the price that full information would give, which you can see and the console can't. A screen
  reader says "May be ineligible" for a bar's hatching, or "Ineligible" once that's sure.
- **Pick one** to see their range narrow over time, and the moves that the console weighed.
- **See why.** A lookup that wasn't bought gives a reason, such as that its service is down, or is
  up but can't answer in time. A referral says "price too uncertain" only if the range was too wide
  to quote on, and "cheaper than quoting" if a quote was allowed. A finished case keeps the reasons
  that held when it finished.
- **Change the policy:** how wide a range may be quoted on, what a referral or a lost customer
  costs, and the longest wait. Start over sends the same applicants again, so that two policies can
  be compared.
- **Run a trial** to compare policies side by side, or to see whether a lookup earns its fee.
- **Read the cost** in the totals, the chart and the list of finished cases. Point at the chart, or
  focus it and use the arrow keys, to read an earlier moment.
- **See the trouble** in the strips under the chart. They show every spell that lasted a tick or
  more, from when it began, and at least three pixels wide. Brief spells of different kinds that are
  close together share the strip's height: slow at the top, then down, then flaky.

"How it works" has the rate card, the longest wait, how the totals are counted, how trials work, and
the keys.

## The rules, and what's proved

What's proved holds for every applicant, and for any changes to the services and the policy along
the way. A tick is one step of the clock, 0.1 s. The claims are in `site/src/rules`, and the main
ones are on the type `Case`.

1. **The price that full information would give is always within the range,** both now and at each
   earlier decision. The range is no wider than it has to be: some possible answers give each end.
   An ineligible applicant has no such price, and always counts as possibly ineligible.
2. **No lookup is bought when it can't affect the outcome.** When a lookup is bought, its answer
   could change the full price or eligibility. It could also change how the case ends, supposing
   that every service that's able to answer then did so. With a longest wait, that still holds
   without any lookup that's being put off until too late. So nothing is bought from a service
   that's down, or when an outage or the longest wait forces a referral anyway. That the console
   then goes on to wait for what it bought, and to buy what it put off, is only tested.
3. **No quote is issued while a missing answer could make the applicant ineligible.**

It's also proved that a quote is within the policy's percentage of the applicant's own full price,
and that a quote is allowed whenever eligibility is sure and the range is narrow enough.

**What the console knows and does** is proved too:

- A range narrows only when a paid call answers. The console knows what the form said and what its
  calls returned, and nothing else. It learns nothing from a service that's down.
- No decision depends on a missing answer or on the customer's patience. Two applicants who differ
  only in those are treated just the same, until a call returns different answers or one of them
  leaves (`blindness.stet`). A customer is lost exactly when the wait outlasts their patience.
- Calls and decisions stay on record. A lookup is bought again only after it has failed, and never
  while it's under way or once it has answered.
- Twice a second, an open case's latest decision is brought up to date with which services can
  answer and how wide a range may be. A case also keeps the settings of its latest tick, so a
  finished one keeps those that it finished under.
- No service counts as able to answer while it's down, or once a case reaches the longest wait. Any
  other counts if it has a call under way, or if its quickest call, at 60% of its delay, would end
  before the case is 45 seconds old. For an answer that's still missing, the quickest call also has
  to end by the longest wait, less however far a call that's under way has got.
- The moves that are weighed always include a referral, any quote that's allowed, and asking for
  each lookup that can affect the outcome and isn't under way, alone or with others.
- No form rules out its applicant's true answers, and working out an offer always returns.

**So is the longest wait:**

- After any tick, no case that has waited the longest wait is still open, on the board or for any
  rival in a trial. For the board, that also holds by the clock, from when each applicant was due.
- No lookup is bought if even its quickest call would end after the longest wait that's set then.
  Most calls take longer than that, so one may still come too late, and be paid for.
- A case only stays open past one of its looks, twice a second, if a call is under way that can
  affect the outcome, and so could still end by the longest wait.
- A decision is marked as out of time exactly when it's made at or past the longest wait, and so
  never with no limit. Such a decision weighs neither asking nor waiting.

That the cheaper of a quote and a referral is then chosen, and the heading "Time's up", are only
tested. So is that every decision and figure with no limit is what it was before there could be one.
So are the plans. Over the first 600 applicants, in each scenario and with each longest wait, a test
checks that the average cost is at most $2 above that with any shorter wait, and above that of a
console that didn't plan, and that first decisions expect within 15% of it.

**So are the totals,** as claims on `Journal` and `Simulation`:

- Everyone who is due has arrived, and either has an open case on the board or is in the totals,
  exactly once. A case enters the totals when it finishes, with all of its calls, and stays there
  after it has left "Finished cases".
- The totals are the sums over those cases of every call's fee, of each quote's distance from that
  applicant's own full price, and of what a referral or a lost customer cost when the case finished.
- The total for buying every lookup has one cost for each of those cases, as last corrected, and
  nothing else. What that cost is, and when it's corrected, are only tested.
- Anyone who has been in for over 45 seconds is in the totals, and no later change alters what
  buying every lookup cost for them.
- The records behind "Finished cases" are the latest 200, each with its own costs.

**So is a trial's counting,** as claims on `Trial` and its parts:

- Every row covers the same applicants, each once, in order of arrival, and only once every row has
  finished with them. Nobody who could be counted is left waiting, a stopped trial enters nobody,
  and what's been counted for an applicant never changes.
- Each row's totals, largest mispricing and sums of differences come from its own endings for those
  applicants, at the costs in force when the console finished each. A rival's list is the five that
  differ most, in order, without anyone who cost the same.
- What's proved of the three rules holds for a rival too. It has the same applicant as the console,
  the services, costs and longest wait that the trial is given, and its own widest range. It never
  buys a lookup that it does without.
- A rival that's set as the console is opens the same case, and each tick changes both alike. That
  the two are moved on in step, and so end with the same figures, is only tested.
- It's "Too early to say" just while fewer than 30 are counted. A row is never "Cheaper" unless it
  cost less, or "Dearer" unless it cost more. The averages, the margin, and whether a difference
  clears it are only tested.

A trial is only given the simulation to read, so the compiler sees to it that the trial changes
nothing there. That the page runs it at every tick with your settings, that its console row matches
the books, and that the rest of the page reads the same with and without one, are only tested. A
generated test checks every row at every tick against a plain model, through twelve changes.

**So are two choices of words,** in `words/story.stet`: which reason a referral is given, and when a
screen reader is to say "Ineligible" or "May be ineligible". That a referral did beat the quote, and
the reasons for not buying a lookup, are only tested.

The proofs have limits:

- They take the rate card, the fees, the eligibility rule and what each form rules out as given. The
  rate card and the eligibility rule are tested against sums done by hand.
- They take a service's reply as it comes. How long a call takes and how often it fails are only
  tested, as is that neither depends on who the call is for.
- "Able to answer" is the console's judgment, and not a promise. A call may still fail, be too slow
  or be dropped, and a service may speed up after it's been written off.
- Apart from an offer, they're about calls that return. An overflow, or a `panic` in the code, is
  caught at run time, and tests look for those.
- They end at `Simulation` and `Trial`, which are proved to hand on the settings that they're given.
  That the page passes them yours, and shows their figures and each "or ineligible", is tested.

**Only tested:** that the console picks a good move from among the allowed ones, and that the record
shows the moves that it weighed and the one that it made. So too that a quote is the weighted
average, that applicants are served on time, the averages and the chart, what buying every lookup
costs for each applicant, and all that the page draws and says. Page tests read back the figures and
the drawings, and check that each figure in "Finished cases" has a label, and room for it, on a
phone. A generated test checks the three rules, and every lookup that was weighed, against a plain
model, while the services and the policy change in the middle of a case. Another checks buying every
lookup, in the total and on the chart, against a plain model through twenty such changes, and a
third checks the strips against the services' health at every tick.

## Choices where the brief was silent

- The console makes the allowed move with the lowest expected cost, looking ahead over every order
  in which it could ask. It knows each service's current delay and failure rate, how common each
  answer is, and that patience is spread evenly from 3 to 45 seconds.
- With no limit, expected costs are estimates from each service's average delay. They run about a
  tenth too low under "Everything slow", since the last of several calls takes longer than the
  average one. The same estimates serve while a case can't reach the longest wait, because none of
  the lookups that matter can fail and their slowest calls, one after another, would end in time.
- Otherwise they go by the chance that each answer has come by each moment. They suppose that the
  console waits for all that it asks for together, and asks again after each failure while there's
  time. It may really stop sooner, so they run a little high when calls fail.
- A quote on a range is the average of the possible prices, weighted by how likely each is.
- Someone who is sure to be ineligible is referred, for staff to decline.
- Every call is paid for, even if it fails or is dropped. A case enters the totals when it finishes.
- A newcomer takes the line that finished longest ago. While there are more than eight, a finished
  case's line goes after five seconds, which leaves time to read how it ended.
- A change to a service takes effect at the clock's next tick, 0.1 s later. A customer whose
  patience runs out on that tick is lost, both by the console and by "buying every lookup".
- A new rival begins at 20%, and does without nothing. When one is removed, those after it move up a
  letter. A stopped trial can't be resumed, and has to be cleared before another starts.
- The console's row gives its widest range now, and also the lowest and highest that it had in the
  trial, if they differ from that.
- "Biggest differences" begins on rival A. If "Up close" has a rival's case when the trial is
  cleared, it goes back to following new arrivals.
- The page opens two minutes into a calm run. Nothing is saved between visits.
- All the prices, fees and people are made up.

## The code

| In `site/src` | |
|-|-|
| `rules/` | The rate card, ranges, planner, cases and their shadows, books, trials and proofs, with no vars or views |
| `words/` | Plain functions that put cases and decisions into words |
| `session.stet` | The page's state and its clock |
| `views/` | A file for each part of the screen, with its styles and page tests |

The page uses Stet's look, icons, data table, dialog, tabs, tooltips and shortcuts. It leaves out
panes, because the columns rearrange themselves for narrow screens. Tabs only pick a rival, because
elsewhere a change and its effect need to be in view together. It has no toasts, since every change
shows where it's made. The two charts are SVG, as this copy of Stet has no part for charts.
