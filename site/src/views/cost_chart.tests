import test_tabs { BrowserTab, css, wait }
import ../helpers { exact_percent, open_after_trouble, open_at_start, percent, run_for, step }
import ../rules/books { Tally }

with test_tabs

fn corners(outline: Text?) -> List<Text> { (outline else "").words().list().map(it => "{it}") }

test "the chart is empty at the start" {
  tab = open_at_start()
  step(tab, 2)
  expect tab.attribute(css("polyline"), "points") == ""
  expect tab.texts(css(".dollars span")) == ["$60", "$30", "$0"]
  expect tab.texts(css(".times span")) == ["0:00", "1:00", "2:00", "3:00", "4:00", "5:00"]
}

test "the readout shares each expense among the finished cases" {
  tab = open_after_trouble()
  expect tab.texts(css(".caption")) == ["Per applicant, over the latest 20 cases at 0:20"]

  // These are $156, $25, $160, $180 and $762, each divided by 8.
  expect tab.texts(css(".readout b")) == ["$19.50", "$3.13", "$20.00", "$22.50", "$95.25"]
}

test "the layers are stacked in order, and the yardstick is drawn to the same scale" {
  tab = open_after_trouble()

  // The peak is at 0:12, when buying everything had cost $258 for three cases.
  expect tab.texts(css(".dollars span")) == ["$100", "$50", "$0"]

  // At 0:20, which is 6.7% across, the layers' tops are at $19.50, $22.63, $42.63 and $65.13.
  edges = ["6.7,100.0", "6.7,80.5", "6.7,77.4", "6.7,57.4", "6.7,34.9"]
  for i, expense in Expense.all {
    outline = corners(tab.attribute(css("polygon.expense-{expense.name}"), "points"))
    expect outline.filter(it => it.starts_with("6.7,")) == [edges[i + 1], edges[i]]
  }

  expect corners(tab.attribute(css("polyline"), "points")).last() == "6.7,4.8"
}

test "each service's strip shows its own troubles" {
  set_time_limit(120s)
  tab = open_after_trouble()
  expect tab.texts(css("[aria-label='Flood risk over time'] .spell")) == ["Slow"]
  expect tab.texts(css("[aria-label='Building details over time'] .spell")) == ["Slow", "Down"]

  // The outage runs from 0:14 to 0:20, out of five minutes.
  expect percent(tab, ".spell.is-down", "left") == 5.0
  expect percent(tab, ".spell.is-down", "right") == 93.0
}

fn strip(lookup: Lookup) -> Text { "[aria-label='{lookup.title} over time']" }

// The spells on each service's strip, from left to right.
fn strips(tab: BrowserTab) -> List<Text> {
  Lookup.all.map(lookup => tab.texts(css("{strip(lookup)} .spell")).join(" "))
}

// The times at which a spell's ends are drawn, to the tick, from the start of the chart.
fn drawn_times(tab: BrowserTab, selector: Str) -> (F64, F64) {
  left = exact_percent(tab, selector, "left") else panic("a spell has a left end")
  right = exact_percent(tab, selector, "right") else panic("a spell has a right end")
  ((left * 3.0).round_to(1), ((100.0 - right) * 3.0).round_to(1))
}

// The page at 1:00, after building details was off for one second from this time.
fn open_after_outage(from: Int) -> BrowserTab {
  tab = open_at_start()
  run_for(tab, from)
  tab.click("Building details online")
  step(tab, 1)
  tab.click("Building details online")
  run_for(tab, 59 - from)
  tab
}

test "an outage of one second is on its own strip, at the time that it happened" {
  set_time_limit(120s)
  from = each(10, 11)
  tab = open_after_outage(from)
  expect strips(tab) == ["Healthy", "Healthy Down Healthy", "Healthy"]
  expect drawn_times(tab, ".spell.is-down") == (F64(from), F64(from + 1))
  if from == 10 { expect tab.texts(css(".totals .figure"))[0] == "$26.07" }
}

test "a strip reads as its service does, and has nothing for a change that lasted no tick" {
  tab = open_at_start()
  tab.type("Flood risk delay", "4500")
  tab.type("Building details delay", "5000")
  tab.type("Past claims delay", "5000")
  tab.type("Past claims failures", "5")
  step(tab, 4)
  expect tab.texts(css(".health")) == ["Healthy", "Slow", "Flaky"]
  expect strips(tab) == ["Healthy", "Slow", "Flaky"]

  for _ in 0..2 { tab.click("Past claims online") }
  step(tab, 2)
  expect strips(tab) == ["Healthy", "Slow", "Flaky"]
  tab.click("Start over")
  expect strips(tab) == ["", "", ""]
}

test "an outage scrolls off its strip with the chart" {
  set_time_limit(120s)
  tab = open_at_start()
  tab.click("Building outage")
  run_for(tab, 120)
  tab.click("All healthy")
  run_for(tab, 240)
  expect tab.texts(css(".times span")) == ["1:00", "2:00", "3:00", "4:00", "5:00", "6:00"]
  expect strips(tab) == ["Healthy", "Down Healthy", "Healthy"]
  expect drawn_times(tab, ".spell.is-down") == (0.0, 60.0)
  run_for(tab, 60)
  expect strips(tab) == ["Healthy", "Healthy", "Healthy"]
}

test "a tick of trouble is wide enough to see, even on a phone and beside other kinds" {
  set_time_limit(120s)
  tab = open_at_start()
  step(tab, 2)
  tab.click("Resume")
  wait(50ms)
  for (control, value) in [("delay", "9000"), ("failures", "30")] {
    tab.type("Flood risk {control}", value)
    wait(100ms)
  }

  tab.click("Flood risk online")
  wait(100ms)
  tab.click("All healthy")
  step(tab, 5)
  expect drawn_times(tab, ".spell.is-down") == (2.2, 2.3)

  // Each has a lane of its own, from top to bottom.
  for width in [360, 1280] {
    tab.resize(width, 800)
    boxes = ["slow", "down", "flaky"].map(kind => tab.bounding_box(css(".spell.is-{kind}")))
    expect boxes.all(box => box.width >= 3.0 and box.height >= 3.0)
    for i in 1..3 { expect boxes[i].y >= boxes[i - 1].y + boxes[i - 1].height }
  }
}

test "brief trouble only gives up the strip's full height to brief trouble of another kind" {
  outage = Spell { health: :down, from: 10_000, to: 10_100 }
  expect is_crowded(outage, [outage, Spell { health: :slow, from: 10_100, to: 11_000 }])
  expect not is_crowded(outage, [outage, Spell { health: :slow, from: 10_100, to: 60_000 }])
  expect not is_crowded(outage, [outage, Spell { health: :healthy, from: 10_100, to: 11_000 }])
  expect not is_crowded(outage, [outage, Spell { health: :down, from: 11_000, to: 12_000 }])
}

test "pointing at the chart reads an earlier moment, until the pointer leaves" {
  set_time_limit(120s)
  tab = open_after_trouble()
  width = tab.bounding_box(css(".plot")).width
  tab.point_at(css(".plot"), width * 12.0 / 300.0, 20.0)
  expect tab.texts(css(".caption")) == ["Per applicant, over the latest 20 cases at 0:12"]
  expect tab.texts(css(".readout b")) == ["$23.33", "$0.00", "$0.00", "$60.00", "$86.00"]
  tab.hover("Resume")
  expect tab.texts(css(".caption")) == ["Per applicant, over the latest 20 cases at 0:20"]
}

test "the arrow keys read an earlier moment too, until the focus leaves" {
  tab = open_after_trouble()
  tab.focus(css(".plot"))
  for _ in 0..4 { tab.press("left") }
  expect tab.texts(css(".caption")) == ["Per applicant, over the latest 20 cases at 0:12"]
  expect tab.texts(css(".readout b")) == ["$23.33", "$0.00", "$0.00", "$60.00", "$86.00"]
  tab.focus("Resume")
  expect tab.texts(css(".caption")) == ["Per applicant, over the latest 20 cases at 0:20"]
}

test "the keys reach every moment that the pointer does, and stop at each end" {
  set_time_limit(120s)
  tab = open_after_trouble()
  (width, reading) = (tab.bounding_box(css(".plot")).width, css(".caption, .readout b"))
  var pointed = List<List<Text>>()
  for second in 2..=20 by 2 {
    tab.point_at(css(".plot"), width * F64(second) / 300.0, 20.0)
    pointed.push(tab.texts(reading))
  }

  tab.hover("Resume")
  tab.focus(css(".plot"))
  for (key, moments) in [("left", pointed.reversed()), ("right", pointed)] {
    for moment in moments {
      expect tab.texts(reading) == moment
      tab.press(key)
    }
  }

  expect tab.texts(reading) == pointed.last()
}

test "after five minutes, the chart scrolls" {
  trend = Trend { samples: [Sample { at: 400_000, recent: Tally {}, yardstick_tally: Tally {} }] }
  expect [100_000, 250_000, 400_000].map(time => x_of(trend, time)) == [0.0, 50.0, 100.0]

  // Trouble since the latest sample is still on its strip.
  expect [250_000, 401_000].map(time => x_on_strip(trend, time)) == [50.0, 100.0]
}
