import test_tabs { BrowserTab, css, open_tab }
import ../helpers { open_at_start, step }

with test_tabs

const chosen_scenario = css("[aria-label=Scenarios] [aria-pressed=true]")

test "a scenario sets every service, and stops being chosen once one is changed" {
  tab = open_tab("/")
  expect tab.texts(chosen_scenario) == ["All healthy"]
  tab.click("Building outage")
  tab.click("Flaky claims")
  expect tab.texts(chosen_scenario) == ["Flaky claims"]
  expect tab.texts(css(".health")) == ["Healthy", "Healthy", "Flaky"]
  expect tab.texts(css(".service .amount")) == ["2.0 s", "0%", "3.0 s", "0%", "3.0 s", "60%"]

  tab.type("Flood risk delay", "30000")
  tab.type("Building details failures", "90")
  expect tab.count(chosen_scenario) == 0
  expect tab.texts(css(".health")) == ["Slow", "Flaky", "Flaky"]
  expect tab.texts(css(".service .amount")) == ["30.0 s", "0%", "3.0 s", "90%", "3.0 s", "60%"]
}

test "a service that's switched off keeps its settings for when it's back" {
  tab = open_tab("/")
  tab.type("Past claims delay", "8000")
  tab.click("Past claims online")
  expect tab.texts(css(".health"))[2] == "Down" and tab.is_disabled("Past claims delay")
  tab.click("Past claims online")
  expect tab.texts(css(".health"))[2] == "Slow" and tab.value("Past claims delay") == "8000"
}

test "breaking a service fails the call that's under way, and the quote does without it" {
  tab = open_at_start()
  step(tab, 1)
  tab.click("Building details online")
  step(tab, 3)

  // Amir's price is $1,200 or $1,248, which are 8 to 5.
  expect tab.texts(css(".prices"))[0] == "$1,200 – $1,248"
  expect tab.texts(css(".verdict > *"))[..2] == ["Quoted $1,218", "$18 too high"]
  expect tab.count(css("li:first-child .line .is-failed")) == 1
}

test "with no tolerance, the same outage means a referral" {
  tab = open_at_start()
  tab.click("Building outage")
  tab.type("Widest range to quote on", "0")
  step(tab, 1)
  expect tab.texts(css(".verdict > *")) == ["Referred", "price too uncertain"]
}

test "the policy can be changed to its limits, and reset" {
  tab = open_tab("/")
  expect tab.is_disabled("Reset")
  tab.type("Widest range to quote on", "50")
  tab.type("Cost of a referral", "10")
  tab.type("Cost of a lost customer", "600")
  tab.type("Longest wait", "3")
  expect tab.texts(css(".policy .amount")) == ["50%", "$10", "$600", "3 s"]
  tab.click("Reset")
  expect tab.texts(css(".policy .amount")) == ["20%", "$80", "$180", "No limit"]
}

fn longest_wait(tab: BrowserTab) -> Text { tab.texts(css(".policy .amount"))[3] }

test "the longest wait opens with no limit, outlasts Start over, and is cleared by Reset" {
  tab = open_tab("/")
  expect longest_wait(tab) == "No limit" and tab.value("Longest wait") == "31"
  tab.type("Longest wait", "8")
  tab.click("Start over")
  expect longest_wait(tab) == "8 s" and tab.value("Longest wait") == "8"
  tab.click("Reset")
  expect longest_wait(tab) == "No limit" and tab.value("Longest wait") == "31"
}

test "the longest wait goes from 3 to 30 seconds, and one notch further is no limit" {
  tab = open_tab("/")
  expect (tab.attribute("Longest wait", "min"), tab.attribute("Longest wait", "max")) == ("3", "31")
  tab.type("Longest wait", "30")
  expect tab.attribute("Longest wait", "aria-valuetext") == "30 s"
  tab.type("Longest wait", "31")
  expect tab.attribute("Longest wait", "aria-valuetext") == "No limit" and tab.is_disabled("Reset")
}
