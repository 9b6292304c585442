// The analyst's settings over time, for the generated tests and their plain models.
import ./lookups { Lookup }
import ./policy { LongestWait, Policy }
import ./scenarios { Scenario }
import ./services { Delay, FailurePercent, Millis, Service, Services }

pub data Settings { services: Services, policy: Policy }

// A history has the settings at each tick, from the first at 0.1 s. The latest are taken to stay.
pub fn settings_at(history: [Settings], time: Millis) -> Settings {
  history[min(time / 100, history.size) - 1]
}

// When the applicant with this number arrives.
pub fn arrival(id: Int) -> Millis { id * 2_000 - 1_900 }

pub type Change =
  | switch(Lookup)
  | delay(Lookup, Delay)
  | failures(Lookup, FailurePercent)
  | scenario(Scenario)
  | policy(Policy)
  | longest_wait(LongestWait?)

pub fn Settings.apply(edit self, change: Change) {
  now = @services
  match change {
    :switch(it) =>
      @services = now.replacing(it, Service { ..now.get(it), is_down: not now.get(it).is_down })
    :delay(it, delay) => @services = now.replacing(it, Service { ..now.get(it), delay })
    :failures(it, failure_percent) =>
      @services = now.replacing(it, Service { ..now.get(it), failure_percent })
    :scenario(scenario) => @services = scenario.services()
    :policy(policy) => @policy = policy
    :longest_wait(seconds) => @policy.longest_wait = seconds
  }
}

// How many ticks to run after a change, from 1 to 80. Generated numbers lean toward zero, which
// would put most changes a tick apart. So 37, which shares no factor with 80, scatters them, and 30
// makes zero itself about three seconds.
pub fn ticks_after_change(drawn: u8) -> Int { 1 + (Int(drawn) * 37 + 30) % 80 }
