// One applicant's way through the obvious policy, which is to buy all three lookups and wait for
// them. It lives through the same trouble as their case, and has the same luck with each call. It's
// only for comparison: the console neither pays for these calls nor learns from them.
import ./applicants { Applicant }
import ./books { Tally, lost_customer, referral }
import ./lookups { Lookup }
import ./policy { Policy }
import ./rating { is_eligible }
import ./services { Millis, Request, Service, Services, luck_of, tick }

// The calls for one lookup so far. `request` is the latest.
data Pursuit { lookup: Lookup, calls: Int, request: Request, is_answered: Bool = false }

fn Pursuit.new(id: Int, lookup: Lookup, failures: Int) -> Pursuit {
  Pursuit { lookup, calls: failures + 1, request: Request(luck_of(id, lookup, failures)) }
}

fn Pursuit.advance(edit self, id: Int, service: Service) {
  if @is_answered { return }
  match @request.advance(service) {
    :pending => {}
    :answered => @is_answered = true
    :failed => self = Pursuit(id, @lookup, @calls)
  }
}

type Stage = open | quoted | referred | left

pub type Shadow {
  pub readonly applicant: Applicant,
  pub readonly waited: Millis = 0,
  stage: Stage,
  pursuits: List<Pursuit>,
}
  // The customer is lost exactly when the wait outlasts their patience.
  claim (@stage == :left) == (@waited > @applicant.patience)

pub fn Shadow.new(applicant: Applicant, services: Services) -> Shadow {
  if Lookup.all.any(lookup => services.get(lookup).is_down) {
    return Shadow { applicant, stage: :referred, pursuits: [] }
  }

  pursuits = Lookup.all.map(lookup => Pursuit(applicant.id, lookup, 0))
  Shadow { applicant, stage: :open, pursuits }
}

pub fn Shadow.is_open(self) -> Bool { @stage == :open }

// Moves on by one tick. As in a case, nothing is heard once the customer has gone.
pub fn Shadow.advance(edit self, services: Services) {
  claim @applicant == old @applicant
  claim if old @is_open() { @waited == old @waited + tick } else { identical(self, old self) }

  if not @is_open() { return }
  @waited += tick
  if @waited > @applicant.patience {
    @stage = :left
  } else if @pursuits.any(it => not it.is_answered and services.get(it.lookup).is_down) {
    @stage = :referred
  } else {
    for edit pursuit in @pursuits { pursuit.advance(@applicant.id, services.get(pursuit.lookup)) }
    if @pursuits.all(it => it.is_answered) {
      @stage = if is_eligible(@applicant.truth) { :quoted } else { :referred }
    }
  }
}

// What it will have cost in the end, if the services stay as they are.
pub fn Shadow.final_tally(self, services: Services, policy: Policy) -> Tally {
  claim result.quoted + result.referred + result.left == 1

  var ended = copy self
  while ended.is_open() { ended.advance(services) }
  ended.tally(policy)
}

// What it really cost, once it has ended.
pub fn Shadow.tally(self, policy: Policy) -> Tally {
  claim @is_priced_as(result, policy)

  ending = match @stage {
    :quoted => Tally { quoted: 1 }
    :referred => referral(policy)
    :left => lost_customer(policy)
    :open => panic("it has ended")
  }

  calls = @pursuits.sum(it => it.calls)
  Tally { ..ending, calls, fees: @pursuits.sum(it => it.calls * it.lookup.fee) }
}

// Whether this tally has the shadow's own ending and fees, at this policy's costs.
pub spec fn Shadow.is_priced_as(self, tally: Tally, policy: Policy) -> Bool {
  (tally.quoted, tally.referred, tally.left, tally.staff_cost, tally.lost_business)
      == match @stage {
        :open => (0, 0, 0, 0, 0)
        :quoted => (1, 0, 0, 0, 0)
        :referred => (0, 1, 0, policy.referral_cost, 0)
        :left => (0, 0, 1, 0, policy.lost_customer_cost)
      }
    and tally.fees == @pursuits.sum(it => it.calls * it.lookup.fee)
    and (tally.overcharged, tally.undercharged) == (0, 0)
}
