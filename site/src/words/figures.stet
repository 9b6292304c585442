// How the page writes money, time and lists.
import ../rules/knowledge { PriceRange }
import ../rules/lookups { Dollars, Lookup }
import ../rules/services { Millis }

pub fn money(amount: Dollars) -> Text { "${amount.with_commas()}" }

pub fn money_with_cents(amount: F64) -> Text { "${amount.to_fixed(2)}" }

// An amount that rounds to nothing has no sign.
pub fn signed_money(amount: F64) -> Text {
  size = money_with_cents(amount.abs())
  if size == "$0.00" { return size }
  if amount < 0.0 { "−{size}" } else { "+{size}" }
}

pub fn seconds(time: Millis) -> Text { "{time / 1_000}.{time % 1_000 / 100} s" }

pub fn clock(time: Millis) -> Text { "{time / 60_000}:{(time / 1_000 % 60).zero_pad(2)}" }

pub fn range_text(range: PriceRange?) -> Text {
  some(PriceRange { low, high }) = range else return "No price"
  if low == high { money(low) } else { "{money(low)} – {money(high)}" }
}

pub fn lookup_list(lookups: [Lookup]) -> Text {
  match lookups {
    [only] => only.word
    [first, second] => "{first.word} and {second.word}"
    else => "all three"
  }
}

expect money(12_345) == "$12,345" and money_with_cents(7.5) == "$7.50"
expect [-0.764, -0.004, 0.0, 18.218].map(signed_money) == ["−$0.76", "$0.00", "$0.00", "+$18.22"]
expect seconds(12_300) == "12.3 s" and seconds(0) == "0.0 s"
expect clock(65_900) == "1:05"
expect range_text(PriceRange { low: 450, high: 1_200 }) == "$450 – $1,200"
expect range_text(PriceRange { low: 450, high: 450 }) == "$450"
expect lookup_list([:flood, :claims]) == "flood and claims"
