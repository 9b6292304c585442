// What a longest wait does to cases and their costs, as the whole page shows it.
import test_tabs { BrowserTab, css }
import ./helpers { open_at_start, pick, run_for, step }

with test_tabs

// Opens a finished case up close, and gives how it ended, its range, its wait and its cost.
fn ending(tab: BrowserTab, name: Str) -> Text {
  row = tab.texts(css(".ledger tbody button")).find(name) else panic("the case is listed")
  tab.click(css(".ledger button", text: name))
  cells = tab.texts(css(".ledger tbody tr:nth-child({row + 1}) > *"))
  (tab.texts(css(".facts > :last-child dd")) + [cells[3], cells[5], cells[8]]).join(" | ")
}

test "a longest wait only changes an expected cost if the slowest calls in turn would pass it" {
  // Chen's take 9.1 s. Without that risk, it's $26 of fees, and an $80 referral one time in nine.
  (seconds, expected) = each(("31", "$34.89"), ("10", "$34.89"), ("9", "$36.20"))
  tab = open_at_start()
  tab.type("Longest wait", seconds)
  step(tab, 11)
  pick(tab, "Chen Ito")
  expect tab.texts(css(".chosen :is(.move, .cost)"))[..2] == ["Ask for all three", expected]
  expect tab.texts(css(".chosen .move")).last() == "Quote $930"
  expect tab.texts(css(".decisions time")).last() == "4.2 s"
}

test "asking, waiting and asking again after a failure each allow for the time that's left" {
  tab = open_at_start()
  tab.click("Flaky claims")
  tab.type("Longest wait", "8")
  step(tab, 11)
  pick(tab, "Bea Okafor")
  expect tab.texts(css(".decisions time")) == ["0.0 s", "2.0 s", "2.1 s", "5.9 s"]
  expect tab.texts(css(".chosen .move"))
    == ["Ask for building and claims", "Wait for claims", "Ask for claims", "Quote $549"]
  expect tab.texts(css(".chosen .cost")) == ["$58.16", "$40.27", "$60.33", "$0.00"]
  expect tab.texts(css(".prompt"))[2] == "2.1 s Past claims failed"
}

test "a longest wait changes the console's totals, and buying every lookup still waits for all" {
  set_time_limit(120s)
  tab = open_at_start()
  tab.click("Everything slow")
  tab.type("Longest wait", "12")
  run_for(tab, 120)
  expect tab.texts(css(".totals .figure")) == ["$49.11", "$634", "$367", "$800", "$900"]
  details = tab.texts(css(".totals .detail"))
  expect details[0] == "against $61.64 for buying every lookup"
  expect details[1].ends_with("for 55 applicants")
}

test "a lookup that was held back is no use once the call before it can't end in time" {
  set_time_limit(120s)
  tab = open_at_start()
  tab.click("Slow flood data")
  run_for(tab, 257)
  tab.type("Longest wait", "8")
  step(tab, 1)
  shown = ending(tab, "Marco Dunne")
  expect shown.starts_with("Referred | price too uncertain") and shown.ends_with("1.0 s | $88")
  expect tab.texts(css(".answers small"))[..2]
    == ["Paid for, and dropped after 1.0 s", "Not bought: no use without another answer"]
}
