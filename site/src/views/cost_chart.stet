// Cost per applicant over the last five minutes, above the services' health at the time.
import ./health_strip { HealthStrip }
import ../rules/books { Expense }
import ../rules/lookups { Lookup }
import ../rules/services { Millis }
import ../rules/trend { Sample, Trend, cases_per_sample, sample_interval, time_kept }
import ../session
import ../words/figures { clock, money, money_with_cents }

// The plot is 100 units each way, and is stretched to fit, so positions are also percentages.
fn line_through(trend: Trend, cost_of: fn(Sample) -> F64) -> List<(F64, F64)> {
  ceiling = F64(trend.ceiling())
  trend.samples
    .filter(sample => sample.recent.applicants() > 0)
    .map(sample => (trend.percent_across(sample.at), 100.0 - cost_of(sample) * 100.0 / ceiling))
}

// The line along the top of the first `layers` expenses, when they're stacked.
fn stack_line(trend: Trend, layers: Int) -> List<(F64, F64)> {
  line_through(
    trend,
    sample => sample.recent.per_applicant(
      Expense.all[..layers].sum(it => sample.recent.spent_on(it))
    ),
  )
}

fn layer_outline(trend: Trend, expense: Expense) -> Text {
  points(stack_line(trend, Int(expense) + 1) + stack_line(trend, Int(expense)).reversed())
}

fn points(line: [(F64, F64)]) -> Text {
  line.map(((x, y)) => "{x.to_fixed(1)},{y.to_fixed(1)}").join(" ")
}

pub view CostChart() {
  // How far across the plot the pointer is, from 0 to 1. The arrow keys move it too.
  var pointer: F64? = none

  live trend = session.simulation.trend
  live shown = match @pointer {
    some(share) =>
      @trend.nearest(@trend.start() + (share * F64(time_kept)).to_int_clamped(0, time_kept))
    none => @trend.samples.last()
  }

  fn move_pointer(time: Millis) {
    sample = @shown else return
    @pointer = @trend.percent_across(sample.at + time) / 100.0
  }

  <section class="panel" aria-label="Cost over time">
    <header>
      <h2>"Cost over time"</h2>
      <small class="caption">
        "Per applicant, over the latest {cases_per_sample} cases"
        if @shown is some(sample) { " at {clock(sample.at)}" }
      </small>
    </header>
    <div class="chart">
      <div class="dollars">
        for halves in reverse 0..=2 { <span>{money(@trend.ceiling() * halves / 2)}</span> }
      </div>
      <div
        class="plot"
        role="group"
        aria-label="Chart. The left and right arrow keys read other moments"
        tabindex="0"
        on.pointermove={@pointer = event.x / event.width}
        on.pointerleave={@pointer = none}
        on.keydown.left.prevent={move_pointer(-sample_interval)}
        on.keydown.right.prevent={move_pointer(sample_interval)}
        on.blur={@pointer = none}
      >
        <Plot trend={@trend}/>
        if @pointer is not none and @shown is some(sample) {
          <span class="cursor" style.left="{@trend.percent_across(sample.at)}%"></span>
        }
      </div>
      for lookup in Lookup.all {
        <HealthStrip trend={@trend} lookup={lookup} now={session.simulation.now}/>
      }
      <div class="times">
        for minute in 0..=time_kept / 60_000 {
          <span>{clock(@trend.start() + minute * 60_000)}</span>
        }
      </div>
    </div>
    <Readout sample={@shown}/>
  </section>
}

view Plot(trend: Trend) {
  <svg
    viewBox="0 0 100 100"
    preserveAspectRatio="none"
    role="img"
    aria-label="The four expenses, stacked, and the cost of buying every lookup"
  >
    <path class="grid" d="M 0 0 H 100 M 0 50 H 100 M 0 100 H 100"/>
    for expense in Expense.all {
      <polygon class="expense-{expense.name}" points={layer_outline(trend, expense)}/>
    }
    <polyline
      points={points(line_through(trend, sample => sample.yardstick_tally.average_cost()))}
    />
  </svg>
}

view Readout(sample: Sample?) {
  <ul class="legend readout">
    for expense in Expense.all {
      <li>
        <span class="swatch expense-{expense.name}"></span>
        {expense.title}
        <Amount cost={sample.map(it => it.recent.per_applicant(it.recent.spent_on(expense)))}/>
      </li>
    }
    <li>
      <span class="dashes"></span>
      "Buying every lookup"
      <Amount cost={sample.map(it => it.yardstick_tally.average_cost())}/>
    </li>
  </ul>
}

view Amount(cost: F64?) { <b>{money_with_cents(cost else 0.0)}</b> }
