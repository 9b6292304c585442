import test_tabs { css, open_tab, wait }
import ../helpers { open_after_trouble, open_at_start, pick, run_for, step }

with test_tabs

const name = css(".person h3")

test "the inspector shows what's known about whoever is picked" {
  tab = open_after_trouble()
  pick(tab, "Carlos Baptiste")
  expect tab.texts(css(".line[aria-pressed=true] .who strong")) == ["Carlos Baptiste"]
  expect tab.texts(css(".person > *"))
    == ["Carlos Baptiste", "1990s home in a suburb, $520,000 to rebuild, no-claims certificate"]
  expect tab.texts(css(".facts dd"))
    == ["$1,372 – $1,422", "$1,372", "Quoted $1,391", "$19 too high"]
  expect tab.texts(css(".grades b")) == ["Minimal", "Sound", "Worn", "One"]
  expect tab.texts(css(".grades .certain")) == ["Minimal", "One"]
  expect tab.texts(css(".answers small"))
    == ["Answered “Minimal” in 10.0 s", "Failed after 10.0 s", "Answered “One” in 8.0 s"]
}

test "a range says when the applicant may be ineligible" {
  tab = open_after_trouble()
  pick(tab, "Femi Jensen")
  expect tab.texts(css(".facts dd"))
    == ["$816 – $1,387", "or ineligible", "$1,142", "Referred", "may be ineligible"]
}

test "it follows a case to its end, and leaves time to read that before moving on" {
  tab = open_at_start()
  expect tab.is_visible("Pick an applicant to see how the console decided.")
  step(tab, 3)  // Amir is quoted at 3.0 s.
  expect tab.texts(name) == ["Amir Haddad"] and tab.texts(css(".facts dd")).has("Quoted $1,200")
  step(tab, 4)
  expect tab.texts(name) == ["Amir Haddad"]
  step(tab, 1)
  expect tab.texts(name) != ["Amir Haddad"]
}

test "someone who is picked stays, even after their line and their record have gone" {
  set_time_limit(120s)
  tab = open_at_start()
  step(tab, 3)
  pick(tab, "Bea Okafor")
  expect not tab.is_checked("Follow new arrivals")
  run_for(tab, 448)
  expect tab.texts(name) == ["Bea Okafor"] and tab.texts(css(".facts dd")).has("Quoted $549")

  tab.click("Follow new arrivals")
  expect tab.texts(name) != ["Bea Okafor"]
}

test "starting over lets go of a case from the old run" {
  tab = open_tab("/")
  tab.click(css("li:first-child .line"))
  tab.click("Start over")
  wait(1s)
  expect tab.texts(name) == ["Amir Haddad"]
}

test "a lookup that's skipped in an outage says so, even once the service is back" {
  tab = open_at_start()
  tab.click("Building outage")
  step(tab, 3)
  pick(tab, "Amir Haddad")
  expect tab.texts(css(".answers small"))[1] == "Not bought: the service is down"

  tab.click("Building details online")
  step(tab, 1)
  expect tab.texts(css(".answers small"))[1] == "Not bought: the service is down"
  expect tab.attribute(css("li:first-child .line .is-unavailable"), "aria-label")
    == "Building details. Not bought: the service is down"
}
