import ./applicants { Applicant, applicant }

fn run(edit request: Request, service: Service) -> (Reply, Millis) {
  var elapsed = 0
  loop {
    elapsed += tick
    reply = request.advance(service)
    if reply != :pending { return (reply, elapsed) }
  }
}

test "a call takes its share of the service's delay" {
  var request = Request(Luck { percent_of_delay: 120, roll: 0 })
  expect run(edit request, Service { delay: 3_000 }) == (Reply.answered, 3_600)
}

test "a call that's under way slows down with its service" {
  var request = Request(Luck { percent_of_delay: 100, roll: 0 })
  for _ in 0..10 { _ = request.advance(Service { delay: 2_000 }) }
  expect run(edit request, Service { delay: 10_000 }) == (Reply.answered, 5_000)
}

test "the quickest call ends when it's said to, whatever its service has slowed or sped up to" (
  first: Delay,
  then: Delay,
  ticks: u8,
) {
  var quickest = Request(Luck { percent_of_delay: 60, roll: 0 })
  for _ in 0..ticks {
    if quickest.advance(Service { delay: first }) != :pending { return }
  }

  said = Service { delay: then }.fastest_from(quickest.progress)
  (_, took) = run(edit quickest, Service { delay: then })

  // A reply comes on a tick, and goes by the nearest whole percent of the delay.
  expect said - then / 200 - 2 <= took <= said.ceil_div(tick) * tick
}

test "a call fails at its end if it's unlucky, and at once if the service is down" {
  luck = Luck { percent_of_delay: 100, roll: 29 }
  var unlucky = Request(luck), lucky = Request(luck), cut_off = Request(luck)
  expect run(edit unlucky, Service { delay: 1_000, failure_percent: 30 }) == (Reply.failed, 1_000)
  expect run(edit lucky, Service { delay: 1_000, failure_percent: 29 }) == (Reply.answered, 1_000)
  expect run(edit cut_off, Service { delay: 1_000, is_down: true }) == (Reply.failed, 100)
}

test "calls take the stated delay and fail at the stated rate, on average" {
  lucks = List.filled_by(2_000, id => luck_of(id, :flood, 0))
  expect 98 <= lucks.sum(luck => luck.percent_of_delay) / 2_000 <= 101
  expect 540 <= lucks.count(luck => luck.roll < 30) <= 660
}

test "a flood lookup fails as often for a grand home as for a modest one" {
  ids = List.filled_by(2_000, i => i + 1)
  grand = ids.filter(id => applicant(id).form.value >= 500)
  failed = grand.count(id => luck_of(id, :flood, 0).roll < 30)
  expect 25 <= failed * 100 / grand.size <= 35
}

// Each fact about an applicant, as a question that splits them into two large groups.
fn facts(one: Applicant) -> List<Bool> {
  [
    one.form.value >= 300, Int(one.form.setting) >= 2, Int(one.form.era) >= 2,
    Int(one.form.history) >= 2, one.truth.flood > 0, one.truth.building > 0, one.truth.claims > 0,
    one.patience >= 24_000,
  ]
}

fn is_as_stated(lucks: [Luck]) -> Bool {
  97 <= lucks.sum(luck => luck.percent_of_delay) / lucks.size <= 102
    and 25 <= lucks.count(luck => luck.roll < 30) * 100 / lucks.size <= 34
}

test "a call's luck has nothing to do with who it's for, or with how their other calls go" {
  ids = List.filled_by(4_000, i => i + 1)
  calls = Lookup.all.flat_map(lookup => List.filled_by(3, attempt => (lookup, attempt)))
  lucks = calls.map(((lookup, attempt)) => ids.map(id => luck_of(id, lookup, attempt)))
  people = ids.map(id => facts(applicant(id)))
  for call, its_lucks in lucks {
    var splits = List.filled_by(people[0].size, fact => people.map(answers => answers[fact]))
    for other in lucks[..call] {
      splits.push(other.map(luck => luck.roll < 50))
      splits.push(other.map(luck => luck.percent_of_delay < 100))
    }

    for split in splits {
      for side in [false, true] {
        group = ids.filter(id => split[id - 1] == side).map(id => its_lucks[id - 1])
        expect is_as_stated(group)
      }
    }
  }
}
