// What a longest wait does to cases and their costs, as the whole page shows it.
import test_tabs { BrowserTab, css }
import ./helpers { open_at_start, pick, run_for, step }

with test_tabs

// The page under "Everything slow", a second after the longest wait was set at this time.
fn open_with_limit(at: Int, seconds: Int, referral_cost: Int = 80) -> BrowserTab {
  tab = open_at_start()
  tab.click("Everything slow")
  run_for(tab, at)
  tab.type("Longest wait", "{seconds}")
  tab.type("Cost of a referral", "{referral_cost}")
  step(tab, 1)
  tab
}

// Opens a finished case up close, and gives how it ended, its range, its wait and its cost.
fn ending(tab: BrowserTab, name: Str) -> Text {
  row = tab.texts(css(".ledger tbody button")).find(name) else panic("the case is listed")
  tab.click(css(".ledger button", text: name))
  cells = tab.texts(css(".ledger tbody tr:nth-child({row + 1}) > *"))
  (tab.texts(css(".facts > :last-child dd")) + [cells[3], cells[5], cells[8]]).join(" | ")
}

const last_moves = css(".decisions li:last-child :is(.move, .cost)")

test "when time is up and the range is too wide, it's a referral, and every call is paid for" {
  tab = open_with_limit(7, 7)
  expect ending(tab, "Amir Haddad")
    == "Referred | price too uncertain | $1,200 – $1,704 | 7.0 s | $106"
  expect tab.texts(css(".answers small")) == List.filled(3, "Paid for, and dropped after 7.0 s")
  expect tab.texts(css(".prompt")) == ["0.0 s The form arrives", "7.0 s Time's up"]
  expect tab.texts(last_moves) == ["Refer to staff", "$80.00"]
}

test "when time is up it only weighs a quote and a referral, and lifting the limit changes nothing" {
  tab = open_with_limit(8, 8)
  expect ending(tab, "Amir Haddad")
    == "Quoted $1,218 | $18 too high | $1,200 – $1,248 | 8.0 s | $44"
  expect tab.texts(css(".answers small"))[1] == "Paid for, and dropped after 8.0 s"
  expect tab.texts(css(".prompt")).last() == "8.0 s Time's up"
  expect tab.texts(last_moves) == ["Quote $1,218", "$22.62", "Refer to staff", "$80.00"]

  before = (ending(tab, "Amir Haddad"), tab.texts(css("#inspector")))
  tab.type("Longest wait", "31")
  step(tab, 3)
  expect (ending(tab, "Amir Haddad"), tab.texts(css("#inspector"))) == before
}

test "an answer on the last tick counts, and the decision is still headed Time's up" {
  tab = open_with_limit(14, 10)
  expect ending(tab, "Carlos Baptiste")
    == "Quoted $1,391 | $19 too high | $1,372 – $1,422 | 10.0 s | $45"
  expect tab.texts(css(".answers small"))[0] == "Answered “Minimal” in 10.0 s"
  expect tab.texts(css(".prompt")).last() == "10.0 s Time's up"
}

test "a case that's already past the longest wait ends at once, and keeps its earlier headings" {
  (referral_cost, expected) = each(
    (80, "Quoted $1,430 | $58 too high | $1,372 – $1,522 | 9.0 s | $84"),
    (40, "Referred | cheaper than quoting | $1,372 – $1,522 | 9.0 s | $66"),
  )
  tab = open_with_limit(13, 7, referral_cost: referral_cost)
  expect ending(tab, "Carlos Baptiste") == expected
  expect tab.texts(css(".prompt"))
    == ["0.0 s The form arrives", "8.0 s Past claims answered", "9.0 s Time's up"]
}

test "a customer whose patience runs out as time is up is lost" {
  set_time_limit(120s)
  tab = open_with_limit(98, 12)
  shown = ending(tab, "Uma Ito")
  expect shown.starts_with("Left | after 12.0 s") and shown.ends_with("12.0 s | $206")
  expect tab.texts(css(".prompt")).last() == "12.0 s The customer left"
  expect not tab.has_text(css(".decisions"), "Time's up")
}

test "services that are too slow for the longest wait aren't asked, and the case says why" {
  tab = open_with_limit(0, 5)
  expect ending(tab, "Amir Haddad")
    == "Referred | price too uncertain | $1,200 – $1,704 | 0.0 s | $80"
  expect tab.texts(css(".answers small"))
    == List.filled(3, "Not bought: the service can't answer in time")
  expect tab.texts(css(".prompt")) == ["0.0 s The form arrives"]
}

test "nothing more is bought on account of a call that can't end in time" {
  tab = open_at_start()
  tab.click("Slow flood data")
  tab.type("Past claims failures", "30")
  run_for(tab, 9)
  tab.type("Longest wait", "5")
  step(tab, 5)

  // Her flood call can't end before 8.4 s. The fees are $26, so claims is bought just once.
  expect ending(tab, "Dara Patel")
    == "Referred | price too uncertain | $600 – $1,020 | 1.0 s | $106"
}

test "nobody is kept waiting for calls that can't end by a new longest wait" {
  tab = open_with_limit(7, 5)
  step(tab, 4)
  expect ending(tab, "Chen Ito")
    == "Referred | may be ineligible | $816 – $1,126 or ineligible | 1.0 s | $106"
  expect tab.texts(css(".prompt")).last() == "1.0 s No news, so a second look"
  expect ending(tab, "Carlos Baptiste")
    == "Referred | price too uncertain | $1,248 – $1,522 | 3.0 s | $106"
  expect tab.texts(css(".prompt")).last() == "3.0 s No news, so a second look"
}

test "nobody is kept waiting for a call whose service has slowed too much for the longest wait" {
  tab = open_at_start()
  tab.type("Longest wait", "6")
  run_for(tab, 7)
  tab.type("Building details delay", "20000")
  step(tab, 5)
  expect ending(tab, "Chen Ito")
    == "Referred | may be ineligible | $897 – $1,126 or ineligible | 1.0 s | $106"
}

test "nothing is bought for someone who needs an answer that has almost no chance to come in time" {
  tab = open_at_start()
  tab.type("Building details delay", "10000")
  tab.type("Longest wait", "6")
  run_for(tab, 34)
  for name in ["Marco Singh", "Priya Tran"] {
    shown = ending(tab, name)
    expect shown.starts_with("Referred | may be ineligible") and shown.ends_with("0.0 s | $80")
  }
}

test "flood isn't bought on the slim chance that there's time for the others after it" {
  tab = open_at_start()
  tab.click("Flaky claims")
  tab.type("Longest wait", "3")
  run_for(tab, 30)
  shown = ending(tab, "Marco Singh")
  expect shown.starts_with("Referred | may be ineligible") and shown.ends_with("0.0 s | $80")
}

test "asking is shown as dearer than a referral when the calls would seldom come in time" {
  tab = open_with_limit(0, 6)
  expect ending(tab, "Amir Haddad")
    == "Referred | price too uncertain | $1,200 – $1,704 | 0.0 s | $80"
  shown = tab.texts(last_moves)
  expect shown[..2] == ["Refer to staff", "$80.00"] and shown[2].starts_with("Ask for")
  expect (shown[3][1..].to_float() else panic("it's a price")) > 80.0
}

test "a longest wait only changes an expected cost if the slowest calls in turn would pass it" {
  // Chen's take 9.1 s. Without that risk, it's $26 of fees, and an $80 referral one time in nine.
  (seconds, expected) = each(("31", "$34.89"), ("10", "$34.89"), ("9", "$36.20"))
  tab = open_at_start()
  tab.type("Longest wait", seconds)
  step(tab, 11)
  pick(tab, "Chen Ito")
  expect tab.texts(css(".chosen :is(.move, .cost)"))[..2] == ["Ask for all three", expected]
  expect tab.texts(css(".chosen .move")).last() == "Quote $930"
  expect tab.texts(css(".decisions time")).last() == "4.2 s"
}

test "asking, waiting and asking again after a failure each allow for the time that's left" {
  tab = open_at_start()
  tab.click("Flaky claims")
  tab.type("Longest wait", "8")
  step(tab, 11)
  pick(tab, "Bea Okafor")
  expect tab.texts(css(".decisions time")) == ["0.0 s", "2.0 s", "2.1 s", "5.9 s"]
  expect tab.texts(css(".chosen .move"))
    == ["Ask for building and claims", "Wait for claims", "Ask for claims", "Quote $549"]
  expect tab.texts(css(".chosen .cost")) == ["$58.16", "$40.27", "$60.33", "$0.00"]
  expect tab.texts(css(".prompt"))[2] == "2.1 s Past claims failed"
}

test "a longest wait changes the console's totals, and buying every lookup still waits for all" {
  set_time_limit(120s)
  tab = open_at_start()
  tab.click("Everything slow")
  tab.type("Longest wait", "12")
  run_for(tab, 120)
  expect tab.texts(css(".totals .figure")) == ["$49.11", "$634", "$367", "$800", "$900"]
  details = tab.texts(css(".totals .detail"))
  expect details[0] == "against $61.64 for buying every lookup"
  expect details[1].ends_with("for 55 applicants")
}

test "a lookup that was held back is no use once the call before it can't end in time" {
  set_time_limit(120s)
  tab = open_at_start()
  tab.click("Slow flood data")
  run_for(tab, 257)
  tab.type("Longest wait", "8")
  step(tab, 1)
  shown = ending(tab, "Marco Dunne")
  expect shown.starts_with("Referred | price too uncertain") and shown.ends_with("1.0 s | $88")
  expect tab.texts(css(".answers small"))[..2]
    == ["Paid for, and dropped after 1.0 s", "Not bought: no use without another answer"]
}
