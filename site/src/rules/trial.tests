import ./applicants { applicant }
import ./books { Tally }
import ./changes { Change, Settings, arrival, settings_at, ticks_after_change }
import ./differences { Verdict }
import ./helpers { switched_off }
import ./lookups { PerLookup, per_lookup }
import ./policy { LongestWait }
import ./scenarios { Scenario }
import ./services { Millis, tick }
import ./yardstick_model { plain_yardstick }

const slow = Scenario.brownout.services()

const without_building = Rival {
  tolerance: 20,
  does_without: PerLookup { flood: false, building: true, claims: false },
}

// A simulation with a trial that follows it, as on the page.
data Bench { simulation: Simulation, trial: Trial }

fn Bench.new(rivals: [Rival]) -> Bench {
  Bench { simulation: Simulation(), trial: Trial(rivals, Simulation()) }
}

fn Bench.run_to(edit self, time: Millis, services: Services = slow, policy: Policy = Policy {}) {
  while @simulation.now < time {
    @simulation.run(tick, services, policy)
    @trial.follow(@simulation, services, policy)
  }
}

fn Trial.scores(self) -> List<Score> {
  [@console] + @standings.map(it => it.score) + [@yardstick_score]
}

fn Trial.averages(self) -> List<Text> { @scores().map(it => it.totals.average_cost().to_fixed(2)) }

fn judged(score: Score) -> (Text, Text?, Verdict) {
  it = score.differences
  (it.average().to_fixed(2), it.margin()?.to_fixed(2), it.verdict())
}

fn listed(standing: Standing) -> List<Int> {
  standing.contrasts.largest.map(it => it.console.applicant.id)
}

test "twenty minutes tell three rivals apart, where two minutes don't" {
  set_time_limit(120s)
  var bench = Bench([Rival { tolerance: 5 }, Rival { tolerance: 50 }, without_building])
  bench.run_to(120_000)
  expect (bench.trial.counted(), bench.trial.waiting.size) == (55, 5)
  expect bench.trial.averages() == ["43.42", "42.65", "40.53", "43.89", "61.64"]
  expect bench.trial.standings.all(it => it.score.differences.verdict() == :unclear)

  bench.run_to(1_200_000)
  trial = bench.trial
  expect trial.counted() == 595 and trial.averages()[..4] == ["46.13", "47.92", "43.44", "52.21"]
  expect judged(trial.standings[0].score) == ("1.79", "1.76", :dearer)
  expect judged(trial.standings[1].score) == ("-2.69", "2.27", :cheaper)
  expect judged(trial.standings[2].score) == ("6.08", "3.09", :dearer)
  expect trial.standings[..2].map(it => it.score.largest_mispricing) == [26, 173]
  expect listed(trial.standings[2]) == [578, 44, 91, 505, 4]
}

test "a stopped trial finishes in order, at the costs in force when the console finished" {
  var bench = Bench([without_building])
  bench.run_to(8_000)
  bench.trial.stop()
  bench.run_to(15_000, policy: Policy { referral_cost: 150 })
  expect bench.trial.counted() == 2
  expect bench.trial.waiting.map(it => (it.id(), it.is_finished())) == [(3, false), (4, true)]

  bench.run_to(60_000, policy: Policy { referral_cost: 150 })
  expect (bench.trial.counted(), bench.trial.waiting.size) == (4, 0)
  expect bench.trial.averages() == ["69.00", "56.50", "71.00"]
}

test "moving the analyst's widest range affects only the console" {
  var bench = Bench([Rival { tolerance: 20 }, Rival { tolerance: 50 }])
  bench.run_to(30_000)
  bench.run_to(120_000, policy: Policy { tolerance: 50 })
  expect bench.trial.averages()[..3] == ["40.53", "43.42", "40.53"]
  expect bench.trial.standings.map(listed) == [[20, 50], []]
  expect bench.trial.console_tolerances.keys() == [20, 50]
}

test "a trial that's stopped before anyone arrives stays empty" {
  var bench = Bench([without_building])
  bench.trial.stop()
  bench.run_to(20_000)
  expect bench.trial.counted() == 0 and bench.trial.waiting.is_empty()
}

// The plain model below serves one applicant at a time from scratch, from the settings at each
// tick. With no rival, it's the console's case.
fn plain_case(id: Int, rival: Rival?, history: [Settings]) -> Case {
  first = as_seen_by(rival, settings_at(history, arrival(id)))
  var case = Case(applicant(id), first.services, first.policy)
  while case.is_open() {
    next = as_seen_by(rival, settings_at(history, arrival(id) + case.waited + 100))
    case.advance(next.services, next.policy)
  }

  case
}

fn as_seen_by(rival: Rival?, settings: Settings) -> Settings {
  own = rival else return settings
  Settings {
    services: per_lookup(it => if own.does_without.get(it) {
      switched_off
    } else {
      settings.services.get(it)
    }),
    policy: Policy { ..settings.policy, tolerance: own.tolerance },
  }
}

// One applicant's tally in each row, and the time by which every row has finished with them.
data Served { id: Int, tallies: List<Tally>, finished: Millis }

fn plain_rows(id: Int, rivals: [Rival], history: [Settings]) -> Served {
  console = plain_case(id, none, history)
  costs = settings_at(history, arrival(id) + console.waited).policy
  cases = [copy console] + rivals.map(rival => plain_case(id, rival, history))
  (yardstick, end) = plain_yardstick(console, history)
  longest = (cases.map(case => case.waited) + [end]).max() else panic("there are rows")
  tallies = cases.map(case => tally_of(case, costs)) + [yardstick]
  Served { id, tallies, finished: arrival(id) + longest }
}

fn expect_figures(trial: Trial, counted: [Served]) {
  expect trial.counted() == counted.size
  for row, score in trial.scores() {
    var total = Tally {}
    for it in counted { total.add(it.tallies[row]) }
    gaps = counted.map(it => (it.id, it.tallies[row].cost() - it.tallies[0].cost()))
    expect score.totals == total
    expect score.largest_mispricing
      == (counted.map(it => it.tallies[row].spent_on(:mispricing)).max() else 0)
    expect score.differences.sum == gaps.sum(it => it.1)
    expect score.differences.squares == gaps.sum(it => it.1 * it.1)
    if 1 <= row <= trial.rivals.size {
      ranked = gaps.filter(it => it.1 != 0).sorted_by(it => (-it.1.abs(), it.0)).map(it => it.0)
      expect listed(trial.standings[row - 1]) == ranked[..min(5, ranked.size)]
    }
  }
}

test "every row matches a plain model, whatever is changed, and whenever the trial runs" (
  opening: Scenario,
  rivals: [Rival; 2],
  changes: [(Change, u8); 12],
  start: u8,
  length: u8,
) {
  set_time_limit(120s)
  (started, stopped) = (Int(start) % 50 * tick, (Int(start) % 50 + 400 - Int(length)) * tick)
  var settings = Settings { services: opening.services(), policy: Policy {} }
  var history = List<Settings>()
  for (change, luck) in changes {
    settings.apply(change)
    history.grow_by(ticks_after_change(luck), settings)
  }

  served = List
    .filled_by(30, i => i + 1)
    .filter(id => started < arrival(id) <= stopped)
    .map(id => plain_rows(id, rivals, history))

  var bench = Bench(rivals)
  while bench.simulation.now < stopped + 45_100 {
    if bench.simulation.now == started { bench.trial = Trial(rivals, bench.simulation) }
    if bench.simulation.now == stopped { bench.trial.stop() }
    now = bench.simulation.now + tick
    bench.run_to(
      now,
      services: settings_at(history, now).services,
      policy: settings_at(history, now).policy,
    )
    if now > started {
      counted = served[..(served.find_where(it => it.finished > now) else served.size)]
      expect_figures(bench.trial, counted)
      expect bench.trial.waiting.size == served.count(it => arrival(it.id) <= now) - counted.size
    }
  }

  expect bench.trial.counted() == served.size > 0
}

test "a rival that's set as the console is has the console's figures, and those are the books'" (
  opening: Scenario,
  changes: [(Change, u8); 12],
  twin: Tolerance,
) {
  set_time_limit(120s)
  var bench = Bench([without_building, Rival { tolerance: twin }])
  var settings = Settings { services: opening.services(), policy: Policy {} }
  for (change, luck) in changes {
    settings.apply(change)
    time = bench.simulation.now + ticks_after_change(luck) * tick
    bench.run_to(time, services: settings.services, policy: Policy {
      ..settings.policy,
      tolerance: twin,
    })

    var booked = Tally {}
    for record in bench.simulation.journal.records {
      if record.case.applicant.id <= bench.trial.counted() { booked.add(record.tally) }
    }

    expect bench.trial.console.totals == booked and bench.trial.standings[1].score.totals == booked
    expect listed(bench.trial.standings[1]).is_empty()
  }
}

test "after any tick, nobody who has waited the longest wait is still being served, in any row" (
  opening: Scenario,
  rivals: [Rival; 2],
  changes: [(Change, LongestWait, u8); 8],
) {
  set_time_limit(120s)
  var bench = Bench(rivals)
  var settings = Settings { services: opening.services(), policy: Policy {} }
  for (change, seconds, luck) in changes {
    settings.apply(change)
    policy = Policy { ..settings.policy, longest_wait: seconds }
    for _ in 0..ticks_after_change(luck) {
      now = bench.simulation.now + tick
      bench.run_to(now, services: settings.services, policy: policy)
      cases = bench.simulation.lines.map(line => line.case)
        + bench.trial.waiting.flat_map(it => [it.console] + it.rivals.map(rival => rival.case))
      for case in cases {
        if case.is_open() { expect now - arrival(case.applicant.id) < seconds * 1_000 }
      }
    }
  }
}
