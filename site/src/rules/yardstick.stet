// What an applicant would have cost under the obvious policy, which is to buy all three lookups and
// wait for them. It's only arithmetic for comparison, and buys nothing.
import ./applicants { Applicant }
import ./books { Tally, lost_customer, referral }
import ./lookups { Lookup }
import ./policy { Policy }
import ./rating { is_eligible }
import ./services { Millis, Service, Services, luck_of }

data Pursuit { lookup: Lookup, calls: Int, wait: Millis }

// It has the same luck with each call as the console does. If a service is down, it refers at once.
pub fn yardstick(applicant: Applicant, services: Services, policy: Policy) -> Tally {
  if Lookup.all.any(lookup => services.get(lookup).is_down) { return referral(policy) }

  pursuits = Lookup.all.map(lookup => pursue(applicant, lookup, services.get(lookup)))
  ending = if pursuits.any(it => it.wait > applicant.patience) {
    lost_customer(policy)
  } else if is_eligible(applicant.truth) {
    Tally { quoted: 1 }
  } else {
    referral(policy)
  }

  calls = pursuits.sum(it => it.calls)
  Tally { ..ending, calls, fees: pursuits.sum(it => it.calls * it.lookup.fee) }
}

// Asks again after each failure, until there's an answer or the customer has gone.
fn pursue(applicant: Applicant, lookup: Lookup, service: Service) -> Pursuit {
  var pursuit = Pursuit { lookup, calls: 0, wait: 0 }
  loop {
    luck = luck_of(applicant.id, lookup, pursuit.calls)
    pursuit.calls += 1
    pursuit.wait += service.delay * luck.percent_of_delay / 100
    if luck.roll >= service.failure_percent or pursuit.wait > applicant.patience { return pursuit }
  }
}
