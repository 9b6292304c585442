import test_tabs { css, open_tab }
import ./helpers { open_at_start, pick, step, time_shown }
import ./rules/lookups { Lookup }
import ./rules/policy { Policy }
import ./rules/services { Service, healthy }
import ./rules/simulation { Simulation }
import ./words/figures { range_text }

with test_tabs

test "the example in README.md works as shown" {
  tab = open_at_start()
  step(tab, 1)
  expect tab.texts(css(".who strong, .prices, .verdict small"))
    == ["Amir Haddad", "$1,200 – $1,704", "for all three"]

  tab.click("Building details online")
  step(tab, 3)
  expect tab.texts(css(".prices, .verdict > *"))[..3]
    == ["$1,200 – $1,248", "Quoted $1,218", "$18 too high"]
  expect tab.texts(css(".decisions li:last-child :is(.move, .cost)"))
    == ["Quote $1,218", "$22.62", "Refer to staff", "$80.00"]
  expect tab.texts(css(".overall dd")) == ["$27.50", "against $93.00 for buying every lookup"]
  expect tab.count(css(".ledger tbody button")) == 2
}

test "keys step, pause and pick a scenario" {
  tab = open_at_start()
  tab.press("s")
  tab.press("3")
  tab.press("p")
  expect time_shown(tab) == "0:01" and tab.is_visible("Pause")
  expect tab.texts(css(".health")) == ["Healthy", "Down", "Healthy"]
}

test "typing a search doesn't set off the shortcuts" {
  tab = open_at_start()
  tab.type(css("input[type=search]"), "sp3")
  expect time_shown(tab) == "0:00" and tab.is_visible("Resume")
  expect tab.texts(css(".health")) == ["Healthy", "Healthy", "Healthy"]
}

test "wherever a range is shown, it's the case's own, and says if they may be ineligible" {
  set_time_limit(120s)

  // At each of these times, the outage has left someone on the board who may be ineligible.
  (down, seconds) = each((Lookup.flood, 36), (Lookup.building, 16), (Lookup.claims, 36))
  tab = open_at_start()
  tab.click("{down.title} online")
  step(tab, seconds)
  var same_run = Simulation()
  outage = healthy.replacing(down, Service { ..healthy.get(down), is_down: true })
  same_run.run(seconds * 1_000, outage, Policy {})
  expect same_run.lines.any(line => not line.case.is_open() and line.case.known.may_be_ineligible())

  for line in same_run.lines {
    (name, known) = (line.case.applicant.name, line.case.known)
    pick(tab, name)
    var shown =
      tab.texts(css(".line[aria-pressed=true] .range")) + tab.texts(css(".facts > :first-child"))
    if not line.case.is_open() {
      row = tab.texts(css(".ledger tbody button")).find(name) else panic("the case is listed")
      shown.push(tab.texts(css(".ledger tbody tr > :nth-child(4)"))[row])
    }

    for text in shown {
      expect text.contains(range_text(known.price_range()))
      if known.price_range() is not none {
        expect text.contains("ineligible") == known.may_be_ineligible()
      }
    }
  }
}

test "the keyboard can reach every tip that isn't given elsewhere" {
  tab = open_tab("/")

  // The inspector repeats a line's tips, and the services' panel names the chart's icons.
  expect tab.count(css("[data-tip]:not(button, [tabindex='0'], .line *, .chart .service)")) == 0
}

test "random use doesn't break the page" {
  set_time_limit(120s)
  open_tab("/").run_random_steps(60)
}

test "the page fits a phone, a tablet and a laptop" {
  set_time_limit(120s)
  tab = open_tab("/")
  tab.click("Pause")
  for width in [360, 768, 1280] {
    tab.resize(width, 800)
    expect not tab.overflows_horizontally(css("html"))
    expect not tab.overflows_horizontally(css("#inspector"))
    expect not tab.overflows_horizontally(css("li:first-child .line"))
  }

  // On the laptop, the ledger's last column isn't cut off.
  (ledger, cost) =
    (tab.bounding_box(css(".ledger")), tab.bounding_box(css(".ledger th:last-child")))
  expect cost.x + cost.width <= ledger.x + ledger.width
}

test "on a phone, picking an applicant brings the inspector into view" {
  set_time_limit(120s)
  tab = open_tab("/")
  tab.click("Pause")
  tab.resize(390, 800)
  tab.click(css("li:first-child .line"))
  expect 0.0 <= tab.bounding_box(css(".person")).y < 200.0
}
