// One case over time: its range of prices above, and its calls below.
import ./range_bar { opening_range, percent_along }
import ../rules/case { Case }
import ../rules/knowledge { Knowledge }
import ../rules/lookups { Dollars, Lookup }
import ../rules/services { Millis }
import ../words/figures { money, seconds }

const left = 62.0
const right = 346.0
const prices_top = 28.0
const prices_bottom = 108.0
const calls_top = 122.0
const call_spacing = 14.0

// A stretch of time in which the console learned nothing new.
data Stretch { from: F64, to: F64, known: Knowledge }

// The axis runs on past the case's end, so that its last range has room to show.
fn duration_shown(case: Case) -> Millis { max(4_000, case.waited * 6 / 5) }

fn x_of(case: Case, time: Millis) -> F64 {
  left + (right - left) * F64(time) / F64(duration_shown(case))
}

fn y_of(case: Case, price: Dollars) -> F64 {
  prices_bottom - (prices_bottom - prices_top) * percent_along(opening_range(case), price) / 100.0
}

fn stretches(case: Case) -> List<Stretch> {
  end = if case.is_open() { x_of(case, case.waited) } else { right }
  List.filled_by(case.decisions.size, i => Stretch {
    from: x_of(case, case.decisions[i].at),
    to: if case.decisions.get(i + 1) is some(next) { x_of(case, next.at) } else { end },
    known: case.decisions[i].position.known,
  })
}

pub view Funnel(case: Case) {
  <svg
    class="funnel"
    viewBox="0 0 350 180"
    role="img"
    aria-label="The range of prices over time, and the calls that narrowed it"
  >
    <pattern
      id="hatch"
      width="4.5"
      height="4.5"
      patternUnits="userSpaceOnUse"
      patternTransform="rotate(45)"
    >
      <rect class="stripe" width="2" height="4.5"/>
    </pattern>
    <PriceAxis case={case}/>
    for i, stretch in stretches(case) key i { <Band case={case} stretch={stretch}/> }
    <FullPrice case={case}/>
    <Calls case={case}/>
    <Now case={case}/>
  </svg>
}

view PriceAxis(case: Case) {
  track = opening_range(case)

  <text class="label" x={left - 6.0} y="9">"Ineligible"</text>
  <line class="grid" x1={left} x2={right} y1="9" y2="9"/>
  for price in Set.of([track.high, track.low]) {
    <text class="label price" x={left - 6.0} y={y_of(case, price)}>{money(price)}</text>
    <line class="grid" x1={left} x2={right} y1={y_of(case, price)} y2={y_of(case, price)}/>
  }
}

// A band is a little taller than its range, so that a single price still shows.
view Band(case: Case, stretch: Stretch) {
  width = stretch.to - stretch.from

  if stretch.known.price_range() is some(range) {
    (top, bottom) = (y_of(case, range.high) - 3.0, y_of(case, range.low) + 3.0)
    <rect class="band" x={stretch.from} y={top} width={width} height={bottom - top}/>
  }
  if stretch.known.may_be_ineligible() {
    <rect class="doubt" x={stretch.from} y="3" width={width} height="12"/>
  }
}

view FullPrice(case: Case) {
  y = case.full_price().map(price => y_of(case, price)) else 9.0

  <line class="full-price" x1={left} x2={right} y1={y} y2={y}/>
  <path class="diamond" d="M {right - 9.0} {y} l 4.5 -4.5 l 4.5 4.5 l -4.5 4.5 z"/>
}

fn call_y(lookup: Lookup) -> F64 { calls_top + call_spacing * F64(Int(lookup)) }

view Calls(case: Case) {
  for lookup in Lookup.all {
    <text class="label" x={left - 6.0} y={call_y(lookup) + 4.0}>{lookup.word}</text>
    <line class="grid" x1={left} x2={right} y1={call_y(lookup) + 4.0} y2={call_y(lookup) + 4.0}/>
  }
  for i, call in case.calls key i {
    x = x_of(case, call.started)
    <rect
      class="call is-{call.reply.name}"
      x={x}
      y={call_y(call.lookup)}
      width={x_of(case, call.started + call.lasted) - x}
      height="8"
      rx="4"
    />
  }
}

view Now(case: Case) {
  x = x_of(case, case.waited)

  <line class="now" x1={x} x2={x} y1="0" y2="164"/>
  <text class="elapsed" x={x} y="173">{seconds(case.waited)}</text>
  if case.stage is :quoted(price) {
    <circle class="quote" cx={x} cy={y_of(case, price)} r="5"/>
  }
}
