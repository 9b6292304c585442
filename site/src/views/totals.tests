import test_tabs { BrowserTab, css }
import ../helpers { open_after_trouble, open_at_start, run_for, step }

with test_tabs

test "nothing is counted until a case finishes" {
  tab = open_at_start()
  step(tab, 1)
  expect tab.texts(css(".totals .figure")) == ["$0.00", "$0", "$0", "$0", "$0"]
  expect tab.is_visible("No case has finished yet")
}

test "the totals add up the finished cases" {
  tab = open_after_trouble()
  expect tab.texts(css(".totals dt"))
    == ["Cost per applicant", "Lookups", "Mispricing", "Referrals", "Lost customers"]

  // The console spent $521 on the eight. Buying everything costs $26 each for Bea and Amir, $206
  // for Chen, $80 for Grace, who arrived during the outage, and $106 for the four that it cut off.
  expect tab.texts(css(".totals .figure")) == ["$65.13", "$156", "$25", "$160", "$180"]
  expect tab.texts(css(".totals .detail")) == [
    "against $95.25 for buying every lookup",
    "18 bought for 8 applicants",
    "$25 too high, $0 too low",
    "2 of 8 applicants",
    "1 of 8 applicants",
  ]
}

test "a new price for a referral doesn't rewrite the ones that are booked" {
  tab = open_after_trouble()
  tab.type("Cost of a referral", "150")
  expect tab.texts(css(".totals .figure"))[3] == "$160"
}

test "starting over clears the totals, and keeps the settings" {
  tab = open_after_trouble()
  tab.click("Start over")
  expect tab.texts(css(".totals .figure")) == ["$0.00", "$0", "$0", "$0", "$0"]
  expect tab.texts(css(".health")) == ["Slow", "Down", "Slow"]
}

test "with no limit, two minutes of slow services cost $43.42 per applicant" {
  set_time_limit(120s)
  tab = open_at_start()
  tab.click("Everything slow")
  run_for(tab, 120)
  expect tab.texts(css(".totals .figure"))[0] == "$43.42"
}

test "a longest wait that nobody comes near changes no total" {
  set_time_limit(120s)
  tab = open_at_start()
  tab.type("Longest wait", each("30", "31"))
  run_for(tab, 120)
  expect tab.texts(css(".totals .figure"))[..2] == ["$21.17", "$994"]
}

fn against(tab: BrowserTab) -> Text { tab.texts(css(".overall .detail"))[0] }

fn finished(tab: BrowserTab) -> List<Text> { tab.texts(css(".ledger tbody tr > :first-child")) }

test "buying every lookup still owes the fees that it paid before an outage" {
  tab = open_at_start()
  step(tab, 2)
  tab.click("Building details online")
  step(tab, 1)
  expect finished(tab) == ["1"] and against(tab) == "against $106.00 for buying every lookup"
}

test "buying every lookup doesn't mind an outage once that service has answered" {
  tab = open_at_start()
  step(tab, 2)
  tab.click("Past claims online")
  step(tab, 1)

  // No. 1 costs $26. No. 2 arrives during the outage, and costs $80.
  expect finished(tab) == ["2", "1"] and against(tab) == "against $53.00 for buying every lookup"
}

test "buying every lookup refers whoever arrives during an outage, however soon it ends" {
  tab = open_at_start()
  tab.click("Building outage")
  step(tab, 1)
  tab.click("All healthy")
  step(tab, 3)
  expect finished(tab) == ["1"] and against(tab) == "against $80.00 for buying every lookup"
}

test "buying every lookup is corrected for someone the console has finished with" {
  set_time_limit(120s)
  tab = open_at_start()
  tab.click("Everything slow")
  step(tab, 19)
  expect finished(tab).size == 5 and finished(tab).has("6")
  expect against(tab) == "against $62.00 for buying every lookup"

  // It's still waiting for no. 6's past claims. Nothing happens to her until the clock runs.
  tab.click("Past claims online")
  expect against(tab) == "against $62.00 for buying every lookup"
  step(tab, 1)

  // Nos. 1, 2, 3 and 5 cost $26, no. 4 costs $206, and the rest cost $106.
  expect finished(tab) == ["10", "9", "7", "6", "5", "4", "3", "2", "1"]
  expect against(tab) == "against $81.56 for buying every lookup"
}
