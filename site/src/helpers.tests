import test_tabs { BrowserTab, css, open_tab }

// The page, paused at 0:00 before anyone has arrived. These are the first to come.
//   1 Amir Haddad    $500,000  flood 0–1  building 0–1  claims 0–2  truth 0, 0, 0
//   2 Bea Okafor     $220,000  flood 0    building 0–2  claims 0–2  truth 0, 1, 0
//   3 Carlos Baptiste $520,000 flood 0–1  building 0–1  claims 0–1  truth 0, 0, 1
//   4 Chen Ito       $340,000  flood 0–1  building 0–3  claims 0–1  truth 0, 1, 1
pub fn open_at_start() -> BrowserTab {
  tab = open_tab("/")
  tab.click("Pause")
  tab.click("Start over")
  tab
}

pub fn step(tab: BrowserTab, seconds: Int) {
  for _ in 0..seconds { tab.click("Step one second") }
}

pub fn time_shown(tab: BrowserTab) -> Text { tab.texts(css("[role=timer]"))[0] }
