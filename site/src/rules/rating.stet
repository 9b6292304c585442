// The insurer's rate card, which says what full information would give.
import ./lookups { Dollars, Grade, Lookup, Risk, worst_grade }

// What it would cost to rebuild a home, in thousands of dollars.
pub type HomeValue = Int where 50 <= it <= 2_000

pub const minimum_premium: Dollars = 450
pub const cents_per_thousand = 240

// What an answer adds to the premium, in percent. The worst grade is never priced.
pub table loading(lookup: Lookup, grade: Grade) -> Int {
  :flood    | 1 => 8
  :flood    | 2 => 40
  :building | 1 => 4
  :building | 2 => 20
  :claims   | 1 => 10
  :claims   | 2 => 30
  _         | _ => 0
}

pub fn is_eligible(risk: Risk) -> Bool {
  has_worst_grade = Lookup.all.any(lookup => risk.get(lookup) == worst_grade)

  // Neither of these is too much by itself, so one answer can decide whether another matters.
  floods_and_claims = risk.flood >= 2 and risk.claims >= 2
  not has_worst_grade and not floods_and_claims
}

// The yearly premium, or none if the home is ineligible.
pub fn full_price(value: HomeValue, risk: Risk) -> Dollars? {
  claim (result is none) == not is_eligible(risk)
  claim if result is some(price) { minimum_premium <= price <= 10_000 }

  if not is_eligible(risk) { return none }
  percent = 100
    + loading(:flood, risk.flood)
    + loading(:building, risk.building)
    + loading(:claims, risk.claims)
  max(minimum_premium, value * cents_per_thousand * percent / 10_000)
}
