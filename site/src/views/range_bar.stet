// The prices that are still possible, drawn on a track that spans those the form alone allowed.
import ../rules/case { Case }
import ../rules/knowledge { PriceRange }
import ../rules/lookups { Dollars }
import ../words/figures { range_text }
import ../words/story { eligibility_warning }

// Where a price is on a track, from 0 to 100. A track that has just one price has it in the middle.
pub fn percent_along(track: PriceRange, price: Dollars) -> F64 {
  if track.low == track.high { return 50.0 }
  F64((price - track.low) * 100) / F64(track.high - track.low)
}

pub fn opening_range(case: Case) -> PriceRange {
  case.applicant.form.knowledge().price_range() else panic("every form allows an eligible home")
}

pub view RangeBar(case: Case) {
  live track = opening_range(case)
  live range = case.known.price_range()

  <span class="range">
    <span class="prices">{range_text(@range)}</span>
    <span class="track">
      if @range is some(range) {
        <span
          class="possible"
          style.left="{percent_along(@track, range.low)}%"
          style.right="{100.0 - percent_along(@track, range.high)}%"
        ></span>
      }
      if case.full_price() is some(price) {
        <span class="truth" style.left="{percent_along(@track, price)}%"></span>
      }
    </span>
    <span class="cap" class.hatched={case.known.may_be_ineligible()}>
      if eligibility_warning(case.known) is some(warning) { <span class="sr-only">{warning}</span> }
      if case.full_price() is none { <span class="truth" style.left="50%"></span> }
    </span>
  </span>
}
