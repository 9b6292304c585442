// The analyst's controls over the services and the console's policy.
import ./lookup_mark { LookupIcon }
import ../rules/lookups { Lookup }
import ../rules/policy { LongestWait, Policy }
import ../rules/scenarios { Scenario }
import ../rules/services { Service }
import ../session
import ../words/figures { money, seconds }

pub view ServicesPanel() {
  <section class="panel" aria-label="Data services">
    <header><h2>"Data services"</h2></header>
    <div class="scenarios" role="group" aria-label="Scenarios">
      for scenario in Scenario.all {
        <button
          class="small"
          aria-pressed={scenario.services() == session.services}
          on.click={session.set_services(scenario.services())}
        >
          {scenario.title}
        </button>
      }
    </div>
    for lookup in Lookup.all {
      <ServiceControls
        lookup={lookup}
        service={session.services.get(lookup)}
        on.change={session.set_services(session.services.replacing(lookup, value))}
      />
    }
  </section>
}

view ServiceControls(lookup: Lookup, service: Service, on.change: Service) {
  <div class="service">
    <header>
      <LookupIcon lookup={lookup}/>
      <h3>{lookup.title} <small>" {money(lookup.fee)}"</small></h3>
      <span class="health health-{service.health().name}">{service.health().label}</span>
      <input
        type="checkbox"
        role="switch"
        aria-label="{lookup.title} online"
        checked={not service.is_down}
        on.change={on.change(Service { ..service, is_down: not checked })}
      />
    </header>
    <Slider
      label="Delay"
      name="{lookup.title} delay"
      amount={service.delay}
      shown={seconds(service.delay)}
      min="500"
      max="30000"
      step="500"
      disabled={service.is_down}
      on.slide={on.change(Service { ..service, delay: value })}
    />
    <Slider
      label="Failures"
      name="{lookup.title} failures"
      amount={service.failure_percent}
      shown="{service.failure_percent}%"
      min="0"
      max="90"
      step="5"
      disabled={service.is_down}
      on.slide={on.change(Service { ..service, failure_percent: value })}
    />
  </div>
}

// The slider for the longest wait has one more notch, past the most seconds that can be set.
const no_limit_notch = 31

pub view PolicyPanel() {
  live policy = session.policy

  <section class="panel policy" aria-label="Policy">
    <header>
      <h2>"Policy"</h2>
      <button class="link" disabled={@policy == Policy {}} on.click={session.set_policy(Policy {})}>
        "Reset"
      </button>
    </header>
    <Slider
      label="Widest range to quote on"
      amount={@policy.tolerance}
      shown="{@policy.tolerance}%"
      min="0"
      max="50"
      on.slide={session.set_policy(Policy { ..@policy, tolerance: value })}
    />
    <Slider
      label="Cost of a referral"
      amount={@policy.referral_cost}
      shown={money(@policy.referral_cost)}
      min="10"
      max="150"
      step="5"
      on.slide={session.set_policy(Policy { ..@policy, referral_cost: value })}
    />
    <Slider
      label="Cost of a lost customer"
      amount={@policy.lost_customer_cost}
      shown={money(@policy.lost_customer_cost)}
      min="150"
      max="600"
      step="10"
      on.slide={session.set_policy(Policy { ..@policy, lost_customer_cost: value })}
    />
    <Slider
      label="Longest wait"
      amount={@policy.longest_wait else no_limit_notch}
      shown={if @policy.longest_wait is some(limit) { "{limit} s" } else { "No limit" }}
      min="3"
      max={no_limit_notch}
      on.slide={session.set_policy(Policy { ..@policy, longest_wait: LongestWait.of(value) })}
    />
  </section>
}

// `name` is for a screen reader, where the label alone wouldn't tell two sliders apart.
pub view Slider(label: Str, amount: Int, shown: Str, on.slide: Int, name: Str? = none, ...input) {
  <label class="slider">
    <span class="name">{label}</span>
    <input
      type="range"
      aria-label={name else label}
      aria-valuetext={shown}
      value={amount}
      on.input={on.slide(value)}
      ...
    />
    <span class="amount">{shown}</span>
  </label>
}
