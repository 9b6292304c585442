import test_tabs { BrowserTab, css, open_tab }
import ../helpers { counting, open_at_start, open_trial, run_for, step, time_shown }

with test_tabs

fn row(tab: BrowserTab, number: Int) -> Text {
  tab.texts(css(".trial-rows tbody tr:nth-child({number}) > *")).join(" | ")
}

fn cells(tab: BrowserTab, number: Int) -> List<Text> {
  tab.texts(css(".trial-rows tbody tr > :nth-child({number})"))
}

test "each row has its settings and figures, and all but the console's have a verdict" {
  set_time_limit(120s)
  tab = open_trial([5, 50, 20], without: ["Rival C without building details"])
  run_for(tab, 120)
  expect time_shown(tab) == "2:00"
  expect counting(tab) == ["Nos. 1 to 55 are counted, and 5 are still to be."]
  expect tab.texts(css(".trial-rows thead th")) == [
    "Policy", "Per applicant", "Lookups", "Mispricing", "Referrals", "Lost customers",
    "Largest mispricing", "Difference", "Verdict",
  ]
  expect row(tab, 1)
    == "Console Widest range 20% | $43.42 | $846 | $122 | 2 for $160 | 7 for $1,260 | $53 |  | "
  expect row(tab, 2)
    == "Rival A Widest range 5% | $42.65 | $874 | $52 | 2 for $160 | "
      + "7 for $1,260 | $18 | −$0.76 ± $1.04 | No clear difference"
  expect row(tab, 3)
    == "Rival B Widest range 50% | $40.53 | $826 | $163 | 2 for $160 | "
      + "6 for $1,080 | $53 | −$2.89 ± $6.05 | No clear difference"
  expect row(tab, 4)
    == "Rival C Widest range 20%, without building details | $43.89 | $346 | "
      + "$408 | 14 for $1,120 | 3 for $540 | $72 | +$0.47 ± $11.67 | No clear difference"
  expect row(tab, 5)
    == "Buying every lookup Waits for all three | $61.64 | $1,430 | $0 | "
      + "2 for $160 | 10 for $1,800 | $0 | +$18.22 ± $12.26 | Dearer"
}

test "there are no figures until someone is counted, or once the trial is dropped" {
  tab = open_trial([20, 50])
  while counting(tab)[0].starts_with("Nobody") {
    expect tab.count(css(".trial table")) == 0
    step(tab, 1)
  }

  expect cells(tab, 2).size == 4
  tab.click(each("Clear trial", "Start over"))
  expect tab.count(css(".trial table")) == 0
}

test "a trial that starts part of the way in counts only those who come after" {
  set_time_limit(120s)
  tab = open_tab("/")
  tab.click("Pause")
  tab.click("Everything slow")
  tab.click("Start trial")
  run_for(tab, 30)
  expect time_shown(tab) == "2:30"
  expect counting(tab) == ["Nos. 61 to 71 are counted, and 4 are still to be."]
  expect cells(tab, 2) == ["$63.36", "$63.91", "$63.55", "$66.00"]
  expect cells(tab, 8) == ["", "+$0.55", "+$0.18", "+$2.64"]
  expect cells(tab, 9)[1..] == List.filled(3, "Too early to say")
  expect tab.texts(css(".totals .figure"))[0] == "$27.96"
}

test "a rival's referral counts at the cost in force when the console finished" {
  set_time_limit(120s)
  tab = open_trial([20], without: ["Rival A without building details"])
  step(tab, 8)
  tab.click("Stop trial")
  tab.type("Cost of a referral", "150")
  run_for(tab, 52)
  expect counting(tab) == ["Nos. 1 to 4 are counted, and none are still to be."]
  expect cells(tab, 2) == ["$69.00", "$56.50", "$71.00"] and cells(tab, 5)[1] == "1 for $150"
}

test "rivals live through changes to the services and the costs" {
  set_time_limit(120s)
  without = ["flood risk", "building details", "past claims"].map(it => "Rival B without {it}")
  tab = open_trial([20, 20], without: without)
  run_for(tab, 14)
  tab.click("Building outage")
  run_for(tab, 16)
  tab.click("Flaky claims")
  run_for(tab, 20)
  tab.type("Cost of a referral", "40")
  tab.type("Cost of a lost customer", "400")
  run_for(tab, 70)
  expect counting(tab)[0].starts_with("Nos. 1 to 56 are counted")
  expect cells(tab, 2) == ["$36.73", "$36.73", "$46.09", "$82.93"] and cells(tab, 3)[2] == "$0"
  expect cells(tab, 5)[..3].map(it => Text(it.cut(' ').0)) == ["25", "25", "43"]
  expect cells(tab, 6)[..2].map(it => Text(it.cut(' ').0)) == ["1", "1"]
  expect cells(tab, 8)[1..3] == ["$0.00 ± $0.00", "+$9.36 ± $8.83"]
  expect cells(tab, 9)[1..3] == ["No clear difference", "Dearer"]
  expect tab.has_text(css(".why"), "Nobody differs")
}

test "rivals live through my longest wait, and buying every lookup doesn't" {
  tab = open_trial([0, 50])
  step(tab, 1)
  tab.click("Stop trial")
  step(tab, 7)
  tab.type("Longest wait", "8")
  step(tab, 2)
  expect counting(tab) == ["No. 1 is counted, and none are still to be."]
  expect cells(tab, 2) == ["$44.00", "$106.00", "$44.00", "$26.00"]
}

test "rivals plan around the longest wait, and give up on calls that can't end by it" {
  // Set before no. 1 arrives, nothing is bought. Set a second later, the fees are already spent.
  (at, seconds, cost) = each((0, "6", "$80.00"), (1, "5", "$106.00"))
  tab = open_trial([0, 10])
  step(tab, at)
  tab.type("Longest wait", seconds)
  step(tab, 2 - at)
  tab.click("Stop trial")

  // By now it's over in every row, so lifting the limit is too late to help.
  tab.type("Longest wait", "31")
  run_for(tab, 16)
  expect cells(tab, 2) == [cost, cost, cost, "$26.00"]
}

test "under a longest wait, a rival that moved up a letter and a new one each get their own row" {
  set_time_limit(120s)
  tab = open_at_start()
  tab.click("Flaky claims")
  tab.type("Longest wait", "8")
  for label in ["Remove rival A", "Add a rival", "Rival B without past claims", "Start trial"] {
    tab.click(label)
  }

  run_for(tab, 120)
  expect counting(tab)[0].starts_with("Nos. 1 to 56 are counted")
  expect cells(tab, 1)[1..3]
    == ["Rival A Widest range 50%", "Rival B Widest range 20%, without past claims"]
  expect cells(tab, 2) == ["$40.45", "$35.11", "$51.39", "$63.18"]
  expect cells(tab, 9)[1..] == ["No clear difference", "Dearer", "Dearer"]
}

test "my own widest range moves only the console, whose row says so" {
  set_time_limit(120s)
  tab = open_trial([20, 50])
  run_for(tab, 30)
  tab.type("Widest range to quote on", "50")
  run_for(tab, 90)
  expect cells(tab, 2)[..3] == ["$40.53", "$43.42", "$40.53"]
  expect cells(tab, 1)[..3] == [
    "Console Widest range 50% now, 20% to 50% in this trial",
    "Rival A Widest range 20%",
    "Rival B Widest range 50%",
  ]
  expect tab.texts(css(".contrasts tbody tr > :first-child"))
    == ["No. 20, Tomas Abbott", "No. 50, Chen Kowalski"]
}

// All that's drawn outside the trial's own panel, at three moments in a troubled run.
fn rest_of_page(tab: BrowserTab) -> List<Text> {
  var seen = List<Text>()
  for scenario in ["Everything slow", "Building outage", "Flaky claims"] {
    tab.click(scenario)
    run_for(tab, 16)
    seen.append(tab.texts(css(".totals, .live, .close-up, .ledger")))
  }

  seen
}

test "a trial changes nothing in the totals, the board, the chart or the finished cases" {
  set_time_limit(120s)
  tab = open_trial([0, 50, 20], without: ["Rival C without flood risk"])
  with_trial = rest_of_page(tab)
  expect cells(tab, 2).size == 5 and with_trial.size == 12
  tab.click("Start over")
  expect rest_of_page(tab) == with_trial
}

test "the rows fit a tablet and a laptop, and on a phone each figure has its label" {
  set_time_limit(120s)
  tab = open_trial([5, 50, 20], without: ["Rival C without building details"])
  run_for(tab, 80)
  for width in [360, 769, 900, 1220, 1280] {
    tab.resize(width, 800)
    expect not tab.overflows_horizontally(css("html"))
    expect not tab.overflows_horizontally(css(".trial-rows"))
  }

  tab.resize(360, 800)
  var labels = List<Text>()
  for column in 2..=9 {
    cell = ".trial-rows tbody tr:nth-child(4) > :nth-child({column})"
    labels.push(tab.attribute(css(cell), "data-label") else "")
    (whole, figure) = (tab.bounding_box(css(cell)), tab.bounding_box(css("{cell} > *")))
    expect figure.x - whole.x >= 80.0 and figure.x + figure.width <= whole.x + whole.width
  }

  expect labels == [
    "Per applicant", "Lookups", "Mispricing", "Referrals", "Lost customers", "Largest mispricing",
    "Difference", "Verdict",
  ]
}
