import test_tabs { BrowserTab, css, open_tab }

with test_tabs

fn open_guide() -> BrowserTab {
  tab = open_tab("/")
  tab.click("How it works")
  tab
}

test "the guide has its sections in order" {
  expect open_guide().texts(css("dialog h3")) == [
    "The price", "Ask, wait, quote or refer", "The longest wait", "The totals",
    "Buying every lookup", "Trials", "Keys",
  ]
}

test "the rate card has each lookup's fee, and what each answer adds" {
  expect open_guide().texts(css("dialog tbody tr > *")).chunks(6).map(row => row.join(" | ")) == [
    "Flood risk | $8 | Minimal: +0% | Low: +8% | High: +40% | Severe: ineligible",
    "Building details | $12 | Sound: +0% | Worn: +4% | Poor: +20% | Unsafe: ineligible",
    "Past claims | $6 | None: +0% | One: +10% | Two: +30% | Three+: ineligible",
  ]
}
