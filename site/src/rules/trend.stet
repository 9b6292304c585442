// The recent history of costs and of the services' health, for the chart.
import ./books { Tally }
import ./lookups { Lookup, PerLookup }
import ./services { Health, Millis }

pub const sample_interval: Millis = 2_000
pub const time_kept: Millis = 300_000

// A sample's tallies cover this many of the latest cases, which smooths out single unlucky ones.
pub const cases_per_sample = 20

pub data Sample { at: Millis, recent: Tally, yardstick_tally: Tally }

// The services' health from this time until the next turn. Trouble can come and go between samples.
pub data Turn { at: Millis, health: PerLookup<Health> }

pub data Trend { samples: List<Sample> = [], turns: List<Turn> = [] }

pub fn Trend.add(edit self, take sample: Sample) {
  oldest = sample.at - time_kept
  @samples.push(sample)
  @samples.retain(kept => kept.at >= oldest)
  while @turns.get(1) is some(next) and next.at <= oldest { _ = @turns.remove(0) }
}

// Notes the health of the services in the tick that began at this time.
pub fn Trend.note(edit self, at: Millis, health: PerLookup<Health>) {
  if @turns.last()?.health != health { @turns.push(Turn { at, health }) }
}

// When the chart begins. It fills from the left, and then scrolls.
pub fn Trend.start(self) -> Millis { max(0, (@samples.last()?.at else 0) - time_kept) }

pub fn Trend.percent_across(self, time: Millis) -> F64 {
  F64((time - @start()) * 100) / F64(time_kept)
}

// The top of the chart, which is a multiple of $20 so that its middle is a round number too.
pub fn Trend.ceiling(self) -> Int {
  highest =
    @samples.map(it => max(it.recent.average_cost(), it.yardstick_tally.average_cost())).max()
  max(60, ((highest else 0.0) / 20.0).ceil().to_int_clamped(0, 1_000) * 20)
}

pub fn Trend.nearest(self, time: Millis) -> Sample? { @samples.min_by(it => (it.at - time).abs()) }

pub data Spell { health: Health, from: Millis, to: Millis }

// The stretches of time in which one service's health stayed the same, from the chart's start.
pub fn Trend.spells(self, lookup: Lookup, now: Millis) -> List<Spell> {
  var spells = List<Spell>()
  for i, turn in @turns {
    (health, to) = (turn.health.get(lookup), @turns.get(i + 1)?.at else now)
    if edit spells.last() is some(latest) and latest.health == health {
      latest.to = to
    } else {
      spells.push(Spell { health, from: max(turn.at, @start()), to })
    }
  }

  spells
}
