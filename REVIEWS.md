# Reviews

All that the two reviews of 2027-01-09 found, or left for the owner to decide, has since been fixed.

## 2027-01-09, of c21c398

Each input below begins with Pause, the settings given and Start over. Other settings are at their
defaults. I saw each on the built page, in Chromium, unless it says otherwise.

### Bug: with a longest wait, lookups are bought that can't affect the outcome

**Input.** "All healthy", with the delay of Building details at 10.0 s and Longest wait at 6 s. Step
to 0:34, changing nothing, and pick no. 14, Marco Singh.

**Right answer.** No fee that can't change how he ends: "No lookup is bought when it can't affect
the outcome" (SPEC.md, and "Whatever you break" on the page). His Victorian home may be unsafe, so
he can't be quoted without Building details. Unless that's bought too, he's sure to be referred, and
should cost $80.

**What it did.** At 0.0 s it bought flood alone, for $8. At 0.5 s, under "No news, so a second
look", it referred him and dropped the call, and he cost $88. No flood call answers in under 1.2 s.
Building details reads "Not bought: the service can't answer in time".

- He's referred with that one fee for all 24 sets of answers that his form allows, with each of 40
  draws of luck. The same goes for a longest wait of 7 s.
- No. 17, Priya Tran, has flood and claims bought and dropped after 0.5 s, and costs $94. In all, 8
  of the first 600 end before anything that was bought for them could answer, for $70 of fees.
- It also happens under "All healthy" with Past claims at 10.0 s and a 6 s limit (nos. 14 and 17),
  and "Slow flood data" with Building details at 5.0 s and a 3 s limit (no. 42). I saw those two by
  running the rules, and not on the page. I didn't see it with no limit, or with a scenario's own
  settings for the services.

### For the owner to decide

README.md names these gaps. Each makes a longest wait look dearer than it has to be.

1. **A call that can no longer end in time still counts, and more is bought because of it.** That
   breaks the same rule of SPEC.md. "Slow flood data", with Past claims failing 30%. At 0:09, set
   5 s. No. 5, Dara Patel, can't have a flood answer before 8.4 s, and without one her range is too
   wide whatever the others say. Still, 2.0 s into her case, claims is bought again for $6. She's
   referred at 5.0 s.
2. **The console waits for such calls, and loses customers by it.** "Everything slow". At 0:07, set
   5 s. No. 4, Chen Ito, has three calls under way, and none can answer before 5.4 s. The console
   waits, and he leaves at 4.5 s and costs $206. Referring him at 0:07 would have cost $106.
3. **Allowing more time can cost more,** since the console doesn't plan around the limit. Under
   "Everything slow", the first 600 average $65.26 at 5 s and $83.89 at 6 s, and every limit from 6
   to 10 s is dearer than 5 s. Under "Slow flood data" it's $46.99 at 8 s and $56.02 at 9 s, and
   every limit from 9 to 18 s is dearer than 8 s. These averages come from running the rules.

### What else I tried, and found nothing wrong

- **The rules, run by themselves.** Each scenario with each longest wait, for 600 applicants, and
  1,500 random settings for 60. Then 30,000 cases whose settings changed as they ran: at every tick
  the full price was in range, nobody who might be ineligible was quoted, no case outlasted the
  limit, and nothing panicked.
- **The page.** The figures in the ticket's cases. The sliders and shortcuts by real mouse and keys,
  Reset, the chart's pointer, and sorting and searching "Finished cases". A trial of three rivals
  over 277 applicants at 16×, in which the rival that was set as the console matched it. Clearing a
  trial with a rival's case up close, removing a rival, and a second trial at 360 px.
- **Not tried:** a screen reader, other browsers, and runs of hours.

## 2027-01-09, a second review, of 132dee7

**I found no new bug.** The code hasn't changed since the review above, so its bug and its three
questions still stand. Inputs begin as they do there, and I saw each on the built page, in Chromium.
Counts and averages over many draws come from running the rules.

### For the owner to decide

1. **A scenario's own settings come very close to the bug above.** "Flaky claims", with Longest wait
   at 3 s. Step to 0:30, and pick no. 14, Marco Singh. The console buys flood alone, for $8,
   expecting $73.90 against $80.00 for a referral. At 1.5 s, with no news, it drops the call and
   refers him, since Building details can no longer answer in time. That fee could affect the
   outcome, so the rule holds, but he's quoted in only 11 of 40,000 draws of luck. Try this input
   on any fix for the bug.
2. **The chart can call a service "Healthy" through an outage that cost money.** "All healthy". At
   0:10, switch Building details off, step one second, switch it on, and step to 1:00. The outage
   gets no. 4, Chen Ito, referred, and he costs $106. But that service's strip under "Cost over
   time" is one unbroken "Healthy". Nothing says that the strips may miss trouble that lasts under
   two seconds.

### What I tried, and found nothing wrong

- **Rule 2 with no limit, by the ending itself.** For about 116,000 lookups that were bought, under
  6,000 random steady settings, I changed just that lookup's answer and ran the case again. For each
  one, some answers and luck gave a different ending.
- **Rule 2 in the five scenarios,** each with 648 policies, with and without a limit, for 150
  applicants. No call was dropped, with no news, well before it could have answered.
- **Whether the console's moves are good ones,** with no limit. Over 760 settings, for 600
  applicants each, it never averaged $2 more than buying every lookup, buying none, or doing without
  any one. Its estimates ran 11% too low under "Everything slow", as README.md says, and about 3%
  or less in the other scenarios, at the default costs.
- **A long run.** Two simulated hours, mostly at 16×, with a trial of three rivals over 3,487
  applicants. It kept up at least 12×, even in severe trouble, and its heap leveled off at 8 MB.
- **8,000 random steps on the page,** over the services, policy, trial and picking of cases. After
  each, every diamond was drawn inside its bar and its bands, no quote had hatching, the totals and
  each quoted row of "Finished cases" added up, and no panel went blank.
- **"Finished cases":** its filter and its last page across Start over, and typing shortcut keys in
  its search and its page size. Also twelve widths from 320 to 1,400 px, and dark mode.
- **Not tried:** a screen reader, a real touch screen, and other browsers.
