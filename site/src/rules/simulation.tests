import ./changes { Change, Settings, ticks_after_change }
import ./helpers { all_crawling, all_down, all_taking }
import ./lookups { Lookup }
import ./scenarios { Scenario }
import ./services { healthy }
import ./yardstick_model { plain_yardstick }

const exacting = Policy { tolerance: 0, referral_cost: 150, lost_customer_cost: 150 }

fn after(time: Millis, services: Services = healthy, policy: Policy = Policy {}) -> Simulation {
  var simulation = Simulation()
  simulation.run(time, services, policy)
  simulation
}

fn Simulation.open_count(self) -> Int { @lines.count(line => line.case.is_open()) }

test "someone arrives every two seconds, and the first at once" {
  expect after(100).arrivals == 1
  expect after(60_000).arrivals == 30
}

test "everyone who arrives is booked once, or is still on a line" (
  periods: [(Services, Policy); 3],
) {
  var simulation = Simulation()
  for (services, policy) in periods { simulation.run(10_000, services, policy) }

  open = simulation.lines.filter(line => line.case.is_open()).map(line => line.case.applicant.id)
  booked = simulation.journal.records.map(record => record.case.applicant.id)
  expect (open + booked).sorted() == List.filled_by(simulation.arrivals, i => i + 1)
  expect simulation.journal.totals.applicants() == booked.size
  expect simulation.journal.yardstick_totals.applicants() == booked.size
  expect simulation.journal.totals.cost()
    == simulation.journal.records.sum(record => record.tally.cost())
}

test "when every line is busy, the board grows, and nobody waits to get in" {
  var simulation = Simulation(), most_open = 0
  for _ in 0..1_200 {
    before = simulation.lines.size
    simulation.run(tick, all_crawling, exacting)
    most_open = max(most_open, simulation.open_count())
    expect simulation.arrivals == simulation.now.ceil_div(2_000)
    expect simulation.journal.totals.applicants() + simulation.open_count() == simulation.arrivals
    if simulation.lines.size > max(8, before) {
      expect simulation.lines.size == before + 1
      expect simulation.lines[..before].all(line => line.case.is_open())
    }
  }

  expect most_open > 8
}

test "a spare line stays long enough to be read, and then goes" {
  var simulation = after(60_000, services: all_crawling, policy: exacting)
  busy = simulation.open_count()

  // The outage ends every open case at 1:00.1.
  simulation.run(5_000, all_down, exacting)
  expect simulation.open_count() == 0 and simulation.lines.size >= busy > 8
  simulation.run(tick, all_down, exacting)
  expect simulation.lines.size == 8
}

test "ten minutes of severe trouble are counted in full, and then the board has eight lines again" {
  set_time_limit(120s)
  var simulation = after(600_000, services: all_crawling, policy: exacting)
  totals = simulation.journal.totals
  expect (totals.applicants(), totals.left, totals.referred) == (291, 192, 10)
  expect (totals.lost_business, totals.staff_cost, totals.fees) == (28_800, 1_500, 5_542)
  expect simulation.lines.size > 8

  simulation.run(120_000, healthy, exacting)
  expect simulation.lines.size == 8
}

test "old records are dropped, and stay in the totals" {
  simulation = after(500_000, services: all_down)
  expect simulation.journal.totals.applicants() == 250 and simulation.journal.records.size == 200
  expect simulation.find(50) is none and simulation.find(51) is not none
}

test "no record is dropped while buying every lookup is still waiting for that applicant" {
  // The console seldom waits for services this slow, so it's often the first to finish.
  var simulation = after(400_000, services: all_crawling), most_behind = 0
  for _ in 0..600 {
    simulation.run(tick, all_crawling, Policy {})
    records = simulation.journal.records
    if records.find_where(record => record.yardstick.shadow.is_open()) is some(oldest) {
      most_behind = max(most_behind, records.size - oldest)
    }
  }

  // Only those who were in during the 45 seconds can have finished since.
  expect 10 < most_behind <= 46
}

test "the console costs less than buying everything, whether services are quick or slow" {
  delay = each(1_000, 6_000, 20_000)
  simulation = after(300_000, services: all_taking(delay))
  expect simulation.journal.totals.cost() * 100 < simulation.journal.yardstick_totals.cost() * 80
}

test "a sample covers the latest twenty cases" {
  simulation = after(100_000)
  latest = simulation.journal.records.reversed()[..20]
  sample = simulation.trend.samples.last() else panic("there are samples")
  expect sample.at == 100_000 and sample.recent.applicants() == 20
  expect sample.recent.cost() == latest.sum(record => record.tally.cost())
  expect sample.yardstick_tally.cost() == latest.sum(record => record.yardstick.tally.cost())
}

fn plain_total(simulation: Simulation, latest: Int, history: [Settings]) -> Tally {
  records = simulation.journal.records
  var total = Tally {}
  for record in records[max(0, records.size - latest)..] {
    total.add(plain_yardstick(record.case, history).0)
  }

  total
}

test "buying every lookup matches a plain model, in the total and the chart, whatever is changed" (
  opening: Scenario,
  changes: [(Change, u8); 20],
) {
  set_time_limit(120s)
  var settings = Settings { services: opening.services(), policy: Policy {} }
  var simulation = Simulation(), history = List<Settings>(), drawn = List<Tally>()
  for (change, luck) in changes {
    settings.apply(change)
    for ticks in 0..ticks_after_change(luck) {
      simulation.run(tick, settings.services, settings.policy)
      history.push(settings)
      if ticks % 10 == 0 {
        expect simulation.journal.yardstick_totals == plain_total(simulation, 200, history)
      }

      if simulation.now % 2_000 == 0 { drawn.push(plain_total(simulation, 20, history)) }
    }
  }

  // Each point is still what was right when it was drawn.
  expect simulation.trend.samples.map(sample => sample.yardstick_tally) == drawn
}

test "the strips give each service's health at every tick, however briefly it lasted" (
  changes: [(Change, u8); 12],
) {
  set_time_limit(120s)

  // The chart begins to scroll at 5:00. With every service down, it's quick to get there.
  var settings = Settings { services: all_down, policy: Policy {} }
  var simulation = after(each(0, 295_000), services: settings.services)
  var history = List.filled(simulation.now / tick, settings.services)
  for (change, luck) in changes {
    settings.apply(change)
    for _ in 0..=luck % 25 {
      simulation.run(tick, settings.services, settings.policy)
      history.push(settings.services)
    }

    for lookup in Lookup.all {
      spells = simulation.trend.spells(lookup, simulation.now)
      shown = spells.flat_map(spell => List.filled((spell.to - spell.from) / tick, spell.health))
      expect shown == history[simulation.trend.start() / tick..].map(it => it.get(lookup).health())
      expect spells[0].from == simulation.trend.start() and spells.all(it => it.from < it.to)
      for i in 1..spells.size {
        expect spells[i].from == spells[i - 1].to and spells[i].health != spells[i - 1].health
      }
    }
  }
}
