// The outside services, and how one call to them goes.
import random
import ./lookups { Lookup, PerLookup }

// The simulation's time, which moves a tick at a time.
pub type Millis = Int
pub const tick: Millis = 100

pub type Delay = Int where 500 <= it <= 30_000
pub type FailurePercent = Int where 0 <= it <= 90

// `delay` is how long a call takes on average. The console can read all of this, as it would from a
// status page, but not how any one call will go.
pub data Service { delay: Delay, failure_percent: FailurePercent = 0, is_down: Bool = false }

pub type Services = PerLookup<Service>

pub const healthy = Services {
  flood: Service { delay: 2_000 },
  building: Service { delay: 3_000 },
  claims: Service { delay: 1_500 },
}

pub table Health | label: Str {
  healthy        | "Healthy"
  slow           | "Slow"
  flaky          | "Flaky"
  down           | "Down"
}

pub fn Service.health(self) -> Health {
  if @is_down { return :down }
  if @failure_percent > 0 { return :flaky }
  if @delay >= 5_000 { :slow } else { :healthy }
}

// A call takes between these percentages of its service's delay.
const fastest_percent = 60
const slowest_percent = 140

pub fn Service.fastest(self) -> Millis { @delay * fastest_percent / 100 }

// What's left of the quickest call, and of the slowest, once it has got this far.
pub fn Service.fastest_from(self, progress: F64) -> Millis { @left_of(@fastest(), progress) }

pub fn Service.slowest_from(self, progress: F64) -> Millis {
  @left_of(@delay * slowest_percent / 100, progress)
}

// Nothing is left of a call that's due already.
fn Service.left_of(self, length: Millis, progress: F64) -> Millis {
  length - (progress * F64(@delay)).round().to_int_clamped(0, length)
}

// The chance that a call that has got this far is still under way after a further wait.
pub fn Service.chance_of_outlasting(self, progress: F64, wait: Millis) -> F64 {
  lengths_beyond(progress + F64(wait) / F64(@delay)) / lengths_beyond(progress)
}

// Of the whole percentages that a call may take, how many it hasn't yet reached.
fn lengths_beyond(progress: F64) -> F64 {
  reached = (progress * 100.0).round().clamp(F64(fastest_percent - 1), F64(slowest_percent))
  F64(slowest_percent) - reached
}

// How many calls it takes to get an answer, on average.
pub fn Service.expected_calls(self) -> F64 { 100.0 / F64(100 - @failure_percent) }

// How one call is fated to go. It fails if `roll` is under the service's failure rate.
pub data Luck { percent_of_delay: Int, roll: Int }

// Luck depends only on who is asking for what, so that runs with different settings are comparable.
pub fn luck_of(applicant_id: Int, lookup: Lookup, attempt: Int) -> Luck {
  // Stream 0 is the one that the applicant is drawn from.
  var rng = random.stream(applicant_id, 1 + attempt * Lookup.all.size + Int(lookup))
  Luck { percent_of_delay: rng.between(fastest_percent, slowest_percent), roll: rng.below(100) }
}

pub type Reply = pending | answered | failed

// A call's progress is counted in average delays, so that it slows down when its service does.
pub type Request { luck: Luck, pub readonly progress: F64 = 0.0 }

pub fn Request.new(luck: Luck) -> Request { Request { luck } }

pub fn Request.advance(edit self, service: Service) -> Reply {
  if service.is_down { return :failed }
  @progress += F64(tick) / F64(service.delay)
  if (@progress * 100.0).round() < F64(@luck.percent_of_delay) { return :pending }
  if @luck.roll < service.failure_percent { :failed } else { :answered }
}
