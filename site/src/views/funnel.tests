import test_tabs { css }
import ../helpers { measure, open_after_trouble, open_at_start, pick, step }

with test_tabs

// Carlos's case lasted 10 s, so 284 units stand for 12 s. His prices start from $1,248 to
// $1,522, and 80 units stand for that.
test "the bands, the calls and the quote are drawn to scale" {
  tab = open_after_trouble()
  pick(tab, "Carlos Baptiste")
  expect tab.texts(css(".funnel .price")) == ["$1,522", "$1,248"]
  expect tab.count(css(".band")) == 3 and tab.count(css(".doubt")) == 0

  expect measure(tab, "rect.band:first-of-type", "height") == 86.0

  last_band = ".band + .band + .band"  // $1,372 to $1,422
  expect measure(tab, last_band, "x") == 299.0
  expect measure(tab, last_band, "y") == 54.0 and measure(tab, last_band, "height") == 21.0
  expect measure(tab, ".full-price", "y1") == 72.0
  expect measure(tab, ".quote", "cx") == 299.0 and measure(tab, ".quote", "cy") == 66.0
  expect measure(tab, ".call.is-failed", "width") == 237.0  // Building details, after 10 s
  expect measure(tab, ".call.is-failed", "y") == 136.0
}

test "a chance of being ineligible is drawn for as long as it lasts" {
  tab = open_after_trouble()
  pick(tab, "Grace Quinn")
  expect measure(tab, ".doubt", "width") == 284.0
  expect tab.count(css(".quote")) == 0 and tab.count(css(".call")) == 0
}

// Bea's claims lookup fails at 1.1 s and 3.0 s, and is answered at 4.8 s. The axis shows 5.76 s.
test "each retry starts where the call before it failed" {
  tab = open_at_start()
  tab.type("Past claims failures", "70")
  step(tab, 7)
  pick(tab, "Bea Okafor")
  expect measure(tab, ".call.is-failed + .call.is-failed", "x") == 116.0
  expect measure(tab, ".call.is-failed + .call.is-answered", "x") == 210.0
}
