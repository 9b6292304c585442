import test_tabs { css, open_tab, wait }
import ../helpers { time_shown, open_at_start }

with test_tabs

test "the page opens two minutes in, and runs until it's paused" {
  tab = open_tab("/")
  expect time_shown(tab) == "2:00"
  wait(3_500ms)
  tab.click("Pause")
  wait(10s)
  expect time_shown(tab) == "2:03"
  tab.click("Resume")
  wait(2s)
  expect time_shown(tab) == "2:05"
}

test "each speed runs as fast as it says" {
  (speed, reached) = each(("½×", "0:01"), ("1×", "0:02"), ("4×", "0:08"), ("16×", "0:32"))
  tab = open_at_start()
  tab.click(speed)
  tab.click("Resume")
  wait(2_050ms)
  expect time_shown(tab) == reached
  expect tab.texts(css("[aria-label=Speed] [aria-pressed=true]")) == [speed]
}

test "a step pauses the run" {
  tab = open_tab("/")
  tab.click("Step one second")
  wait(5s)
  expect time_shown(tab) == "2:01" and tab.is_visible("Resume")
}
