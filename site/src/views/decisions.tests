import test_tabs { css }
import ../helpers { open_after_trouble, open_at_start, percent, pick, step }

with test_tabs

test "each decision has its cause, and the move that won" {
  tab = open_after_trouble()
  pick(tab, "Carlos Baptiste")
  expect tab.texts(css(".prompt")) == [
    "0.0 s The form arrives",
    "10.0 s Building details failed",
    "10.4 s Flood risk answered",
    "12.2 s Past claims answered",
  ]
  expect tab.texts(css(".chosen .move"))
    == ["Ask for all three", "Wait for flood and claims", "Wait for claims", "Quote $1,391"]

  // Quoting is $19 too high 8 times in 13, and $31 too low the other 5.
  last = ".decisions li:last-child"
  expect tab.texts(css("{last} .move")) == ["Quote $1,391", "Refer to staff"]
  expect tab.texts(css("{last} .cost")) == ["$23.62", "$80.00"]

  // The failure at 10.0 s narrows nothing, so the first two decisions both rule a quote out.
  too_wide = "No quote: the range is 22% wide, and the limit is 20%"
  expect tab.texts(css(".barred")) == [too_wide, too_wide]
}

test "a lost customer ends the list" {
  tab = open_at_start()
  tab.click("Everything slow")
  step(tab, 11)
  pick(tab, "Chen Ito")
  expect tab.texts(css(".prompt")) == ["0.0 s The form arrives", "4.5 s The customer left"]
}

test "an option's bar is as long as its cost" {
  set_time_limit(120s)
  tab = open_at_start()
  step(tab, 1)

  // Nobody leaves in three seconds, so asking costs Amir's $26 of fees, against $80 to refer him.
  expect tab.texts(css(".option .cost")) == ["$26.00", "$80.00"]
  expect percent(tab, ".option.chosen", "--share") == 33.0
  expect percent(tab, ".option:not(.chosen)", "--share") == 100.0
}
