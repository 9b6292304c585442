import test_tabs { BrowserTab, css, role }
import ../helpers { counting, open_trial, pick, run_for, step, time_shown }

with test_tabs

const without_building: List<Text> = ["Rival C without building details"]

fn entries(tab: BrowserTab, rival: Str) -> List<Text> {
  tab.click(role(:tab, "Rival {rival}"))
  tab.texts(css(".contrasts tbody tr > *")).chunks(3).map(cells => cells.join(" | "))
}

fn numbers(tab: BrowserTab, rival: Str) -> List<Text> {
  entries(tab, rival).map(entry => Text(entry.cut(',').0))
}

fn up_close(tab: BrowserTab) -> List<Text> {
  tab.texts(css(".whose strong, .person h3, .facts > :last-child > *"))
}

test "a rival lists only those who differ, with both endings and both costs" {
  set_time_limit(120s)
  tab = open_trial([20, 50])
  run_for(tab, 120)
  expect entries(tab, "B") == [
    "No. 20, Tomas Abbott | Left, costing $194 | Quoted $676, costing $28",
    "No. 50, Chen Kowalski | Quoted $518, costing $25 | Quoted $467, costing $32",
  ]
  expect tab.texts(css(".contrasts thead th")) == ["Applicant", "Console", "Rival B"]
  expect tab.count(css(".why .same")) == 0

  expect entries(tab, "A").is_empty()
  expect tab.texts(css(".why .same"))
    == ["Nobody differs. Everyone counted cost rival A the same as the console."]
}

test "after twenty minutes, either ending of an early applicant still opens up close" {
  set_time_limit(300s)
  tab = open_trial([5, 50, 20], without: without_building)
  run_for(tab, 1_200)
  expect time_shown(tab) == "20:00"
  expect counting(tab)[0].starts_with("Nos. 1 to 595 are counted")
  expect tab.texts(css(".trial-rows tbody tr > :nth-child(9)"))[1..4]
    == ["Dearer", "Cheaper", "Dearer"]
  expect numbers(tab, "C") == ["No. 578", "No. 44", "No. 91", "No. 505", "No. 4"]

  tab.click("Referred. Rival C's case for Chen Ito, up close")
  expect up_close(tab) == ["Rival C's case", "Chen Ito", "Rival C", "Referred", "may be ineligible"]
  expect tab.texts(css(".whose small")) == ["Widest range 20%, without building details"]
  expect tab.texts(css(".decisions time")) == ["0.0 s"]
  expect tab.texts(css(".answers small"))[1] == "Not bought: this rival does without it"

  tab.click("Left. The console's case for Chen Ito, up close")
  step(tab, 6)
  expect up_close(tab) == ["The console's case", "Chen Ito", "Console", "Left", "after 4.5 s"]
  expect tab.texts(css(".contrasts [aria-pressed=true]")) == ["Left"]
}

test "a rival's case isn't taken for the console's, and goes with the trial" {
  set_time_limit(120s)
  tab = open_trial([20], without: ["Rival A without past claims"])
  tab.click("All healthy")
  step(tab, 5)
  ending = "Referred. Rival A's case for Amir Haddad, up close"
  tab.click(ending)
  expect tab.count(css(".line[aria-pressed=true]")) == 0

  // He's still on the board.
  pick(tab, "Amir Haddad")
  expect up_close(tab) == ["Amir Haddad", "Console", "Quoted $1,200", "exactly right"]

  tab.click(ending)
  tab.click(each("Clear trial", "Start over", "Follow new arrivals"))
  step(tab, 1)
  expect tab.count(css(".whose")) == 0 and up_close(tab)[1] == "Console"
  expect tab.is_checked("Follow new arrivals")
}

test "a new trial with fewer rivals doesn't pick one that has gone" {
  set_time_limit(120s)
  tab = open_trial([5, 50, 20])
  run_for(tab, 16)
  tab.click(role(:tab, "Rival C"))
  tab.click("Start over")
  tab.click("Remove rival C")
  tab.click("Start trial")
  run_for(tab, 16)
  expect tab.texts(css(".why [aria-selected=true]")) == ["Rival A"]
}

test "on a phone, the list fits, and picking an ending brings its case into view" {
  set_time_limit(120s)
  tab = open_trial([5, 50, 20], without: without_building)
  run_for(tab, 24)
  tab.resize(360, 800)
  tab.click(role(:tab, "Rival C"))
  expect not tab.overflows_horizontally(css("html"))
  expect not tab.overflows_horizontally(css(".contrasts"))
  tab.click("Referred. Rival C's case for Chen Ito, up close")
  expect 0.0 <= tab.bounding_box(css(".whose")).y < 200.0
}
