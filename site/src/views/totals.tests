import test_tabs { css }
import ../helpers { open_after_trouble, open_at_start, step }

with test_tabs

test "nothing is counted until a case finishes" {
  tab = open_at_start()
  step(tab, 1)
  expect tab.texts(css(".totals .figure")) == ["$0.00", "$0", "$0", "$0", "$0"]
  expect tab.is_visible("No case has finished yet")
}

test "the totals add up the finished cases" {
  tab = open_after_trouble()
  expect tab.texts(css(".totals dt"))
    == ["Cost per applicant", "Lookups", "Mispricing", "Referrals", "Lost customers"]

  // The console spent $521 on the eight. Buying everything costs $26 for each of the three who
  // finished before the outage, $180 for losing Chen, and $80 for each of the other five.
  expect tab.texts(css(".totals .figure")) == ["$65.13", "$156", "$25", "$160", "$180"]
  expect tab.texts(css(".totals .detail")) == [
    "against $82.25 for buying every lookup",
    "18 bought for 8 applicants",
    "$25 too high, $0 too low",
    "2 of 8 applicants",
    "1 of 8 applicants",
  ]
}

test "a new price for a referral doesn't rewrite the ones that are booked" {
  tab = open_after_trouble()
  tab.type("Cost of a referral", "150")
  expect tab.texts(css(".totals .figure"))[3] == "$160"
}

test "starting over clears the totals, and keeps the settings" {
  tab = open_after_trouble()
  tab.click("Start over")
  expect tab.texts(css(".totals .figure")) == ["$0.00", "$0", "$0", "$0", "$0"]
  expect tab.texts(css(".health")) == ["Slow", "Down", "Slow"]
}
