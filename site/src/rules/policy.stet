// The analyst's settings, which tell the console what each bad ending is worth.
import ./offer { Tolerance }

// A referral never costs more than a lost customer, or it would pay to stall until people left.
pub type ReferralCost = Int where 10 <= it <= 150
pub type LostCustomerCost = Int where 150 <= it <= 600

pub data Policy {
  tolerance: Tolerance = 20,
  referral_cost: ReferralCost = 80,
  lost_customer_cost: LostCustomerCost = 180,
}
