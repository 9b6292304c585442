import test_tabs { css, open_tab, wait }
import ../helpers { open_after_trouble, open_at_start, step }

with test_tabs

const names = css(".ledger tbody button")

test "the ledger lists each finished case, newest arrival first" {
  tab = open_after_trouble()
  expect tab.texts(names) == [
    "Grace Quinn", "Femi Jensen", "Elena Costa", "Dara Patel", "Chen Ito", "Carlos Baptiste",
    "Bea Okafor", "Amir Haddad",
  ]
  expect tab.texts(css(".ledger tbody strong"))
    == ["$80", "$106", "$8", "$32", "$206", "$45", "$18", "$26"]
  expect tab.texts(css(".ledger tbody tr:nth-child(6) > *")) == [
    "3", "Carlos Baptiste", "Quoted $1,391", "$1,372 – $1,422", "$1,372", "10.0 s", "$26", "$19",
    "$45",
  ]
}

test "an ineligible applicant's final range doesn't pass for a sure one" {
  set_time_limit(120s)
  tab = open_at_start()
  tab.click("Building outage")
  step(tab, 35)

  // Her building is unsafe, and the console never found out.
  expect tab.texts(css(".ledger tbody tr:first-child > *"))[1..5]
    == ["Rosa Garcia", "Referred", "$1,248 – $1,722 or ineligible", "Ineligible"]
}

test "costs sort as numbers, and a name opens its case" {
  tab = open_after_trouble()
  tab.click(css(".ledger th button", text: "Total cost"))
  expect tab.texts(css(".ledger tbody strong"))
    == ["$8", "$18", "$26", "$32", "$45", "$80", "$106", "$206"]

  // Bea's line has been given to someone else by now.
  tab.click(css(".ledger button", text: "Bea Okafor"))
  expect tab.texts(css(".person h3")) == ["Bea Okafor"]
}

test "a search narrows the list" {
  tab = open_after_trouble()
  tab.type(css(".ledger input[type=search]"), "okafor")
  wait(1s)
  expect tab.texts(names) == ["Bea Okafor"]
}

test "starting over from a later page leaves the ledger usable" {
  tab = open_tab("/")
  tab.click("Next page")
  tab.click("Start over")
  expect tab.count(names) == 0
  wait(3s)
  expect tab.texts(names) == ["Amir Haddad"]
}

test "the outcome filter keeps only the cases that ended that way" {
  tab = open_after_trouble()
  tab.click("Filter by Outcome")
  tab.click("Referred")
  expect tab.texts(names) == ["Grace Quinn", "Femi Jensen"]
}

test "on a phone or a small tablet, each figure in an entry has its label beside it" {
  set_time_limit(120s)
  tab = open_after_trouble()
  for width in [390, 768] {
    tab.resize(width, 800)
    entry = ".ledger tbody tr:nth-child(6)"
    expect tab.texts(css("{entry} > :first-child")) == ["No. 3"]

    var lines = List<Text>()
    for column in 2..=9 {
      cell = "{entry} > :nth-child({column})"
      label = tab.attribute(css(cell), "data-label") else ""
      lines.push("{label}: {tab.texts(css(cell))[0]}")

      // A test can't see the label itself, which is drawn in the room before the figure.
      (whole, figure) = (tab.bounding_box(css(cell)), tab.bounding_box(css("{cell} > *")))
      expect figure.x - whole.x >= 80.0
      expect figure.x + figure.width <= whole.x + whole.width
    }

    expect lines == [
      "Applicant: Carlos Baptiste", "Outcome: Quoted $1,391", "Final range: $1,372 – $1,422",
      "Full price: $1,372", "Waited: 10.0 s", "Lookups: $26", "Mispricing: $19", "Total cost: $45",
    ]
  }
}
