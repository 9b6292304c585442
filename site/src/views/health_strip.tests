import test_tabs { BrowserTab, css, wait }
import ../helpers { exact_percent, open_after_trouble, open_at_start, percent, run_for, step }
import ../rules/books { Tally }
import ../rules/trend { Sample }

with test_tabs

fn strip(lookup: Lookup) -> Text { "[aria-label='{lookup.title} over time']" }

// The spells on each service's strip, from left to right.
fn strips(tab: BrowserTab) -> List<Text> {
  Lookup.all.map(lookup => tab.texts(css("{strip(lookup)} .spell")).join(" "))
}

// The times at which a spell's ends are drawn, to the tick, from the start of the chart.
fn drawn_times(tab: BrowserTab, selector: Str) -> (F64, F64) {
  left = exact_percent(tab, selector, "left") else panic("a spell has a left end")
  right = exact_percent(tab, selector, "right") else panic("a spell has a right end")
  ((left * 3.0).round_to(1), ((100.0 - right) * 3.0).round_to(1))
}

// The page at 1:00, after building details was off for one second from this time.
fn open_after_outage(from: Int) -> BrowserTab {
  tab = open_at_start()
  run_for(tab, from)
  tab.click("Building details online")
  step(tab, 1)
  tab.click("Building details online")
  run_for(tab, 59 - from)
  tab
}

test "each service's strip shows its own troubles" {
  set_time_limit(120s)
  tab = open_after_trouble()
  expect tab.texts(css("[aria-label='Flood risk over time'] .spell")) == ["Slow"]
  expect tab.texts(css("[aria-label='Building details over time'] .spell")) == ["Slow", "Down"]

  // The outage runs from 0:14 to 0:20, out of five minutes.
  expect percent(tab, ".spell.is-down", "left") == 5.0
  expect percent(tab, ".spell.is-down", "right") == 93.0
}

test "an outage of one second is on its own strip, at the time that it happened" {
  set_time_limit(120s)
  from = each(10, 11)
  tab = open_after_outage(from)
  expect strips(tab) == ["Healthy", "Healthy Down Healthy", "Healthy"]
  expect drawn_times(tab, ".spell.is-down") == (F64(from), F64(from + 1))
  if from == 10 { expect tab.texts(css(".totals .figure"))[0] == "$26.07" }
}

test "a strip reads as its service does, and has nothing for a change that lasted no tick" {
  tab = open_at_start()
  tab.type("Flood risk delay", "4500")
  tab.type("Building details delay", "5000")
  tab.type("Past claims delay", "5000")
  tab.type("Past claims failures", "5")
  step(tab, 4)
  expect tab.texts(css(".health")) == ["Healthy", "Slow", "Flaky"]
  expect strips(tab) == ["Healthy", "Slow", "Flaky"]

  for _ in 0..2 { tab.click("Past claims online") }
  step(tab, 2)
  expect strips(tab) == ["Healthy", "Slow", "Flaky"]
  tab.click("Start over")
  expect strips(tab) == ["", "", ""]
}

test "an outage scrolls off its strip with the chart" {
  set_time_limit(120s)
  tab = open_at_start()
  tab.click("Building outage")
  run_for(tab, 120)
  tab.click("All healthy")
  run_for(tab, 240)
  expect tab.texts(css(".times span")) == ["1:00", "2:00", "3:00", "4:00", "5:00", "6:00"]
  expect strips(tab) == ["Healthy", "Down Healthy", "Healthy"]
  expect drawn_times(tab, ".spell.is-down") == (0.0, 60.0)
  run_for(tab, 60)
  expect strips(tab) == ["Healthy", "Healthy", "Healthy"]
}

test "a tick of trouble is wide enough to see, even on a phone and beside other kinds" {
  set_time_limit(120s)
  tab = open_at_start()
  step(tab, 2)
  tab.click("Resume")
  wait(50ms)
  for (control, value) in [("delay", "9000"), ("failures", "30")] {
    tab.type("Flood risk {control}", value)
    wait(100ms)
  }

  tab.click("Flood risk online")
  wait(100ms)
  tab.click("All healthy")
  step(tab, 5)
  expect drawn_times(tab, ".spell.is-down") == (2.2, 2.3)

  // Each has a lane of its own, from top to bottom.
  for width in [360, 1280] {
    tab.resize(width, 800)
    boxes = ["slow", "down", "flaky"].map(kind => tab.bounding_box(css(".spell.is-{kind}")))
    expect boxes.all(box => box.width >= 3.0 and box.height >= 3.0)
    for i in 1..3 { expect boxes[i].y >= boxes[i - 1].y + boxes[i - 1].height }
  }
}

test "brief trouble only gives up the strip's full height to brief trouble of another kind" {
  outage = Spell { health: :down, from: 10_000, to: 10_100 }
  expect is_crowded(outage, [outage, Spell { health: :slow, from: 10_100, to: 11_000 }])
  expect not is_crowded(outage, [outage, Spell { health: :slow, from: 10_100, to: 60_000 }])
  expect not is_crowded(outage, [outage, Spell { health: :healthy, from: 10_100, to: 11_000 }])
  expect not is_crowded(outage, [outage, Spell { health: :down, from: 11_000, to: 12_000 }])
}

test "trouble since the latest sample waits at the strip's right edge" {
  trend = Trend { samples: [Sample { at: 400_000, recent: Tally {}, yardstick_tally: Tally {} }] }
  expect [250_000, 401_000].map(time => x_on_strip(trend, time)) == [50.0, 100.0]
}
