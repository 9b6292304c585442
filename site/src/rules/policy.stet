// The analyst's settings, which tell the console what each bad ending is worth, and when to stop.
import ./offer { Tolerance }
import ./services { Millis }

// A referral never costs more than a lost customer, or it would pay to stall until people left.
pub type ReferralCost = Int where 10 <= it <= 150
pub type LostCustomerCost = Int where 150 <= it <= 600

// In whole seconds.
pub type LongestWait = Int where 3 <= it <= 30

pub data Policy {
  tolerance: Tolerance = 20,
  referral_cost: ReferralCost = 80,
  lost_customer_cost: LostCustomerCost = 180,
  longest_wait: LongestWait? = none,
}

// Whether a case that has waited this long has to end now.
pub fn Policy.is_time_up(self, waited: Millis) -> Bool {
  @longest_wait is some(seconds) and waited >= seconds * 1_000
}

// Whether an answer that came after this wait would count. One on the very last tick does.
pub fn Policy.has_time_for(self, wait: Millis) -> Bool {
  if @longest_wait is some(seconds) { wait <= seconds * 1_000 } else { true }
}
