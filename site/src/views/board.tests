import test_tabs { css }
import ../helpers { open_at_start, step }

with test_tabs

test "every line is free before anyone arrives" {
  tab = open_at_start()
  expect tab.count(css(".vacant")) == 8 and tab.count(css(".line")) == 0
}

test "an applicant's range narrows as answers come, and ends in a quote" {
  tab = open_at_start()
  step(tab, 1)
  expect tab.texts(css(".who > *")) == ["Amir Haddad", "1990s home in a suburb"]
  expect tab.texts(css(".prices")) == ["$1,200 – $1,704"]  // The top adds 8, 4 and 30 percent.
  expect tab.texts(css(".verdict > *")) == ["Waiting 0.9 s", "for all three"]
  expect tab.count(css(".vacant")) == 7

  step(tab, 4)
  expect tab.texts(css(".prices"))[0] == "$1,200"
  expect tab.texts(css(".verdict > *"))[..2] == ["Quoted $1,200", "exactly right"]
  expect tab.count(css("li:first-child .line .is-answered")) == 3
}

test "the bar and the full price are drawn where they belong" {
  tab = open_at_start()
  step(tab, 5)

  // Carlos's range is $1,248 to $1,522, and his full price is $1,372.
  expect tab.attribute(css("li:nth-child(3) .track .possible"), "style") == "left: 0%; right: 0%;"
  expect (tab.attribute(css("li:nth-child(3) .track .truth"), "style") else "").starts_with(
    "left: 45.2"
  )

  // Amir's has closed on the bottom of his track.
  expect tab.attribute(css("li:first-child .track .possible"), "style") == "left: 0%; right: 100%;"
}

test "only an applicant who may be ineligible is marked so" {
  tab = open_at_start()
  step(tab, 7)
  expect tab.count(css(".line .hatched")) == 1
  expect tab.count(css("li:nth-child(4) .line .hatched")) == 1
}
