import test_tabs { css, open_tab, role }
import ./helpers { open_at_start, time_shown }

with test_tabs

test "the guide gives the rate card, and closes by its button or by Escape" {
  tab = open_tab("/")
  tab.click("How it works")
  expect tab.texts(css("dialog tbody tr:first-child > *"))
    == ["Flood risk", "$8", "Minimal: +0%", "Low: +8%", "High: +40%", "Severe: ineligible"]
  tab.click("Close")
  expect tab.count(role(:dialog)) == 0
  tab.press("?")
  expect tab.count(role(:dialog)) == 1
  tab.press("escape")
  expect tab.count(role(:dialog)) == 0
}

test "keys step, pause and pick a scenario" {
  tab = open_at_start()
  tab.press("s")
  tab.press("3")
  tab.press("p")
  expect time_shown(tab) == "0:01" and tab.is_visible("Pause")
  expect tab.texts(css(".health")) == ["Healthy", "Down", "Healthy"]
}

test "typing a search doesn't set off the shortcuts" {
  tab = open_at_start()
  tab.type(css("input[type=search]"), "sp3")
  expect time_shown(tab) == "0:00" and tab.is_visible("Resume")
  expect tab.texts(css(".health")) == ["Healthy", "Healthy", "Healthy"]
}

test "random use doesn't break the page" {
  set_time_limit(120s)
  open_tab("/").run_random_steps(60)
}

test "the page fits a phone, a tablet and a laptop" {
  set_time_limit(120s)
  tab = open_tab("/")
  tab.click("Pause")
  for width in [360, 768, 1280] {
    tab.resize(width, 800)
    expect not tab.overflows_horizontally(css("html"))
    expect not tab.overflows_horizontally(css("#inspector"))
    expect not tab.overflows_horizontally(css("li:first-child .line"))
  }

  // On the laptop, the ledger's last column isn't cut off.
  (ledger, cost) =
    (tab.bounding_box(css(".ledger")), tab.bounding_box(css(".ledger th:last-child")))
  expect cost.x + cost.width <= ledger.x + ledger.width
}

test "on a phone, picking an applicant brings the inspector into view" {
  set_time_limit(120s)
  tab = open_tab("/")
  tab.click("Pause")
  tab.resize(390, 800)
  tab.click(css("li:first-child .line"))
  expect 0.0 <= tab.bounding_box(css(".person")).y < 200.0
}
