import test_tabs { BrowserTab, css, open_tab, role }

with test_tabs

fn open_guide() -> BrowserTab {
  tab = open_tab("/")
  tab.click("How it works")
  tab
}

fn paragraphs() -> Text { open_guide().texts(css("dialog p")).join(" ") }

test "the guide opens by its button or its key, and closes by its button or by Escape" {
  tab = open_guide()
  expect tab.count(role(:dialog)) == 1
  tab.click("Close")
  expect tab.count(role(:dialog)) == 0
  tab.press("?")
  expect tab.count(role(:dialog)) == 1
  tab.press("escape")
  expect tab.count(role(:dialog)) == 0
}

test "the guide has its sections in order" {
  expect open_guide().texts(css("dialog h3")) == [
    "The price", "Ask, wait, quote or refer", "The longest wait", "The totals",
    "Buying every lookup", "Trials", "Keys",
  ]
}

test "the rate card has each lookup's fee, and what each answer adds" {
  expect open_guide().texts(css("dialog tbody tr > *")).chunks(6).map(row => row.join(" | ")) == [
    "Flood risk | $8 | Minimal: +0% | Low: +8% | High: +40% | Severe: ineligible",
    "Building details | $12 | Sound: +0% | Worn: +4% | Poor: +20% | Unsafe: ineligible",
    "Past claims | $6 | None: +0% | One: +10% | Two: +30% | Three+: ineligible",
  ]
}

test "the guide says who is counted, and what the console is compared with" {
  guide = paragraphs()
  expect guide.contains("Nobody is held back")
  expect guide.contains("goes off before it has answered, they're referred then, and the fees")
}

test "the guide explains trials" {
  guide = paragraphs()
  expect guide.contains("With fewer than 30 counted") and guide.contains("nothing is projected")
}

test "the guide explains the longest wait" {
  guide = paragraphs()
  expect guide.contains("its time's up") and guide.contains("the two costs and the longest wait")
  expect guide.contains("plans around the longest wait")
  expect guide.contains("put off until too late")
}
