import test_tabs { css, open_tab }
import ../helpers {
  open_after_trouble, open_at_start, open_in_severe_trouble, percent, pick, run_for, step,
}
import ../rules/applicants { applicant }

with test_tabs

test "every line is free before anyone arrives" {
  tab = open_at_start()
  expect tab.count(css(".vacant")) == 8 and tab.count(css(".line")) == 0
}

test "an applicant's range narrows as answers come, and ends in a quote" {
  tab = open_at_start()
  step(tab, 1)
  expect tab.texts(css(".who > *")) == ["Amir Haddad", "1990s home in a suburb"]
  expect tab.texts(css(".prices")) == ["$1,200 – $1,704"]  // The top adds 8, 4 and 30 percent.
  expect tab.texts(css(".verdict > *")) == ["Waiting 0.9 s", "for all three"]
  expect tab.count(css(".vacant")) == 7

  step(tab, 4)
  expect tab.texts(css(".prices"))[0] == "$1,200"
  expect tab.texts(css(".verdict > *"))[..2] == ["Quoted $1,200", "exactly right"]
  expect tab.count(css("li:first-child .line .is-answered")) == 3
}

test "the bar and the full price are drawn where they belong" {
  tab = open_at_start()
  step(tab, 5)

  // Carlos's range is $1,248 to $1,522, and his full price is $1,372.
  expect tab.attribute(css("li:nth-child(3) .track .possible"), "style") == "left: 0%; right: 0%;"
  expect (tab.attribute(css("li:nth-child(3) .track .truth"), "style") else "").starts_with(
    "left: 45.2"
  )

  // Amir's has closed on the bottom of his track.
  expect tab.attribute(css("li:first-child .track .possible"), "style") == "left: 0%; right: 100%;"
}

test "only an applicant who may be ineligible is marked so" {
  tab = open_at_start()
  step(tab, 7)
  expect tab.count(css(".line .hatched")) == 1
  expect tab.count(css("li:nth-child(4) .line .hatched")) == 1
}

test "a newcomer takes the line that finished longest ago, and a range can narrow from both ends" {
  set_time_limit(120s)
  tab = open_after_trouble()
  expect tab.texts(css(".who strong"))[..4]
    == ["Imani Kowalski", "Hugo Dunne", "Carlos Baptiste", "Chen Ito"]

  // Carlos is left with $1,372 to $1,422, on a track from $1,248 to $1,522.
  expect percent(tab, "li:nth-child(3) .track .possible", "left") == 45.0
  expect percent(tab, "li:nth-child(3) .track .possible", "right") == 36.0
}

test "an ineligible applicant's diamond is in the hatching, and nobody else's is" {
  tab = open_tab("/")
  tab.click("Pause")
  pick(tab, "Imani Moreau")  // Her building is unsafe.
  expect tab.texts(css(".line[aria-pressed=true] .prices")) == ["No price"]
  expect tab.count(css(".line[aria-pressed=true] .hatched .truth")) == 1
  expect tab.count(css(".cap .truth")) == 1 and tab.count(css(".track .truth")) == 7
}

test "in severe trouble, everyone who is due is on the board or in the totals" {
  set_time_limit(120s)
  tab = open_in_severe_trouble()
  step(tab, 60)
  expect tab.texts(css(".line.open .who strong")).sorted()
    == [18, 21, 23, 25, 26, 27, 28, 29, 30].map(id => applicant(id).name).sorted()
  expect tab.texts(css(".totals .figure"))[1] == "$384"
  expect tab.texts(css(".totals .detail"))[3..] == ["2 of 21 applicants", "13 of 21 applicants"]
}

test "a long board fits a phone, and goes back to eight lines once the trouble has passed" {
  set_time_limit(120s)
  tab = open_in_severe_trouble()
  tab.resize(360, 800)
  step(tab, 60)
  lines = tab.count(css(".board ol > li"))
  expect lines > 8 and tab.count(css(".vacant")) == 0
  expect not tab.overflows_horizontally(css("html"))
  for line in 1..=lines {
    expect not tab.overflows_horizontally(css("li:nth-child({line}) .line"))
  }

  tab.click("All healthy")
  step(tab, 10)
  expect tab.count(css(".board ol > li")) == 8
}

test "a referral only blames the price if no quote was allowed" {
  set_time_limit(120s)
  tab = open_at_start()
  tab.type("Cost of a referral", "10")
  step(tab, 1)
  expect tab.texts(css(".prices, .verdict > *"))
    == ["$1,200 – $1,704", "Referred", "price too uncertain"]

  step(tab, 28)
  pick(tab, "Nadia Fischer")
  expect tab.texts(css(".line[aria-pressed=true] :is(.prices, .verdict > *)"))
    == ["$912 – $1,076", "Referred", "cheaper than quoting"]

  // She keeps that reason under a policy that wouldn't have allowed a quote.
  tab.type("Widest range to quote on", "0")
  step(tab, 1)
  expect tab.texts(css(".facts dd")).last() == "cheaper than quoting"
  expect tab.texts(css(".decisions time")) == ["0.0 s"]
}

test "someone who is sure to be ineligible is read out as such" {
  set_time_limit(120s)
  tab = open_at_start()
  tab.click("Building outage")
  run_for(tab, 144)
  pick(tab, "Amir Kowalski")
  expect tab.texts(css(".line[aria-pressed=true] :is(.prices, .sr-only)"))
    == ["No price", "Ineligible"]
}

test "each line is read out by what the console knows, and not by the truth" {
  tab = open_at_start()
  tab.click("Building outage")
  step(tab, 35)

  // Her building is unsafe, and the console never found out.
  pick(tab, "Rosa Garcia")
  expect tab.texts(css(".line[aria-pressed=true] .sr-only")) == ["May be ineligible"]
  expect tab.count(css(".line .sr-only")) == tab.count(css(".line .hatched")) < 8
}
