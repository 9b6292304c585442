import test_tabs { BrowserTab, css, open_tab }
import ../helpers { counting, open_at_start, open_trial, run_for, step }

with test_tabs

fn rivals(tab: BrowserTab) -> List<Text> { tab.texts(css(".rival :is(h3, .amount)")) }

fn enabled(tab: BrowserTab) -> List<Text> { tab.texts(css(".running button:not(:disabled)")) }

test "the page opens with no trial, and two rivals that do without nothing" {
  tab = open_tab("/")
  expect rivals(tab) == ["Rival A", "10%", "Rival B", "50%"]
  expect tab.count(css(".rival input[type=checkbox]")) == 6
  expect tab.count(css(".rival input:checked")) == 0
  expect enabled(tab) == ["Start trial"] and counting(tab).is_empty()
}

test "rivals are locked during a trial, and kept when it's dropped" {
  drop = each("Clear trial", "Start over")
  tab = open_trial([20, 50], without: ["Rival B without past claims"])
  step(tab, 2)
  expect tab.count(css(".rivals :is(input, button):not(:disabled)")) == 0
  tab.click("Stop trial")
  expect tab.count(css(".rivals :is(input, button):not(:disabled)")) == 0

  tab.click(drop)
  step(tab, 2)
  expect enabled(tab) == ["Start trial"] and counting(tab).is_empty()
  expect rivals(tab) == ["Rival A", "20%", "Rival B", "50%"]
  expect tab.is_checked("Rival B without past claims")
  expect tab.count(css(".rivals :is(input, button):not(:disabled)")) == 11
}

test "there can be three rivals but not four, and one but not none" {
  tab = open_at_start()
  tab.click("Add a rival")
  expect rivals(tab) == ["Rival A", "10%", "Rival B", "50%", "Rival C", "20%"]
  expect tab.is_focused("Rival C widest range") and not tab.is_visible("Add a rival")

  tab.click("Remove rival A")
  expect rivals(tab) == ["Rival A", "50%", "Rival B", "20%"] and tab.is_visible("Add a rival")
  tab.click("Remove rival B")
  expect rivals(tab) == ["Rival A", "50%"] and tab.is_disabled("Remove rival A")
}

test "the panel says who is counted, and a stopped trial finishes those who are in" {
  tab = open_trial([20], without: ["Rival A without building details"])
  expect counting(tab) == ["Nobody has been entered."]
  expect enabled(tab) == ["Stop trial", "Clear trial"] and tab.is_focused(css("#trial-state"))
  step(tab, 1)
  expect counting(tab) == ["Nobody is counted yet, and 1 is still to be."]

  step(tab, 7)
  tab.click("Stop trial")
  expect tab.texts(css("#trial-state")) == ["The trial is stopped. Nobody else is entered."]
  expect enabled(tab) == ["Clear trial"]
  tab.type("Cost of a referral", "150")
  step(tab, 7)
  expect counting(tab) == ["Nos. 1 and 2 are counted, and 2 are still to be."]
  step(tab, 10)
  expect counting(tab) == ["Nos. 1 to 4 are counted, and none are still to be."]
}

test "random use during a trial doesn't break the page" {
  set_time_limit(120s)
  tab = open_trial([5, 50, 20], without: ["Rival C without building details"])
  run_for(tab, 24)
  tab.run_random_steps(60)
}
