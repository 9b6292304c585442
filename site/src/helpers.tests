import test_tabs { BrowserTab, css, open_tab, wait }
import ./rules/lookups { Lookup }

// The page, paused at 0:00 before anyone has arrived. These are the first to come.
//   1 Amir Haddad    $500,000  flood 0–1  building 0–1  claims 0–2  truth 0, 0, 0
//   2 Bea Okafor     $220,000  flood 0    building 0–2  claims 0–2  truth 0, 1, 0
//   3 Carlos Baptiste $520,000 flood 0–1  building 0–1  claims 0–1  truth 0, 0, 1
//   4 Chen Ito       $340,000  flood 0–1  building 0–3  claims 0–1  truth 0, 1, 1
pub fn open_at_start() -> BrowserTab {
  tab = open_tab("/")
  tab.click("Pause")
  tab.click("Start over")
  tab
}

pub fn step(tab: BrowserTab, seconds: Int) {
  for _ in 0..seconds { tab.click("Step one second") }
}

// Runs at 16× for as long as that won't overshoot, and steps the rest of the way.
pub fn run_for(tab: BrowserTab, seconds: Int) {
  tab.click("16×")
  tab.click("Resume")
  wait(500ms * (seconds / 8) + 50ms)
  tab.click("Pause")
  step(tab, seconds % 8)
}

pub fn time_shown(tab: BrowserTab) -> Text { tab.texts(css("[role=timer]"))[0] }

// The page at 0:20. Every service was slow from the start, and building details went down at 0:14.
// Two cases are open, and these eight have finished, in this order.
//   2 Bea Okafor       fees $18  quoted $549
//   1 Amir Haddad      fees $26  quoted $1,200
//   4 Chen Ito         fees $26  left
//   3 Carlos Baptiste  fees $26  quoted $1,391, for a full price of $1,372
//   7 Femi Jensen      fees $26  referred
//   8 Grace Quinn      no fees   referred
//   5 Dara Patel       fees $26  quoted $738, for a full price of $732
//   6 Elena Costa      fees $8   quoted $1,776
pub fn open_after_trouble() -> BrowserTab {
  tab = open_at_start()
  tab.click("Everything slow")
  step(tab, 14)
  tab.click("Building details online")
  step(tab, 6)
  tab
}

// The page at 0:00, with settings that keep more than eight cases open at once.
pub fn open_in_severe_trouble() -> BrowserTab {
  tab = open_at_start()
  for lookup in Lookup.all { tab.type("{lookup.title} delay", "30000") }
  tab.type("Widest range to quote on", "0")
  tab.type("Cost of a referral", "150")
  tab.type("Cost of a lost customer", "150")
  tab
}

pub fn pick(tab: BrowserTab, name: Str) { tab.click(css(".who strong", text: name)) }

// Reads a numeric attribute of a drawing, to the nearest whole unit.
pub fn measure(tab: BrowserTab, selector: Str, name: Str) -> F64? {
  (try tab.attribute(css(selector), name)).to_float()?.round()
}

// Reads a percentage from an element's style.
pub fn exact_percent(tab: BrowserTab, selector: Str, property: Str) -> F64? {
  style = try tab.attribute(css(selector), "style")
  rest = try style.cut_text("{property}:").1
  rest.cut('%').0.trim().to_float()
}

// The same, to the nearest whole one.
pub fn percent(tab: BrowserTab, selector: Str, property: Str) -> F64? {
  exact_percent(tab, selector, property)?.round()
}

// The page at 0:00 under "Everything slow", with a trial of rivals that have these widest ranges.
// Each of `without` is the label of a box to tick.
pub fn open_trial(ranges: [Int], without: List<Text> = []) -> BrowserTab {
  tab = open_at_start()
  tab.click("Everything slow")
  if ranges.size == 1 { tab.click("Remove rival B") }
  if ranges.size == 3 { tab.click("Add a rival") }
  for i, range in ranges {
    tab.type("Rival {["A", "B", "C"][i]} widest range", "{range}")
  }

  for label in without { tab.click(label) }
  tab.click("Start trial")
  tab
}

// The line that says who is counted. There's none unless there's a trial.
pub fn counting(tab: BrowserTab) -> List<Text> { tab.texts(css(".trial .progress")) }
