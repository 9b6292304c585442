import test_tabs { css }
import ../helpers { open_after_trouble, open_at_start, percent, pick, step }

with test_tabs

test "each decision has its cause, and the move that won" {
  tab = open_after_trouble()
  pick(tab, "Dara Patel")
  expect tab.texts(css(".prompt")) == [
    "0.0 s The form arrives",
    "6.0 s Building details failed",
    "7.6 s Flood risk answered",
    "9.7 s Past claims answered",
  ]
  expect tab.texts(css(".chosen .move"))
    == ["Ask for all three", "Wait for flood and claims", "Wait for claims", "Quote $738"]

  // The failure narrows nothing from $600 to $1,020, and the flood risk leaves $648 to $828.
  expect tab.texts(css(".barred"))
    == [70, 70, 28].map(width => "No quote: the range is {width}% wide, and the limit is 20%")

  pick(tab, "Carlos Baptiste")
  expect tab.texts(css(".prompt")).last() == "10.0 s Flood risk answered. Building details failed"

  // Quoting is $19 too high 8 times in 13, and $31 too low the other 5.
  last = ".decisions li:last-child"
  expect tab.texts(css("{last} .move")) == ["Quote $1,391", "Refer to staff"]
  expect tab.texts(css("{last} .cost")) == ["$23.62", "$80.00"]
}

test "a lost customer ends the list" {
  tab = open_at_start()
  tab.click("Everything slow")
  step(tab, 11)
  pick(tab, "Chen Ito")
  expect tab.texts(css(".prompt")) == ["0.0 s The form arrives", "4.5 s The customer left"]
}

test "an option's bar is as long as its cost" {
  set_time_limit(120s)
  tab = open_at_start()
  step(tab, 1)

  // Nobody leaves in three seconds, so asking costs Amir's $26 of fees, against $80 to refer him.
  expect tab.texts(css(".option .cost")) == ["$26.00", "$80.00"]
  expect percent(tab, ".option.chosen", "--share") == 33.0
  expect percent(tab, ".option:not(.chosen)", "--share") == 100.0
}
