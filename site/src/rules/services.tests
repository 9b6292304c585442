import ./applicants { applicant }

fn run(edit request: Request, service: Service) -> (Reply, Millis) {
  var elapsed = 0
  loop {
    elapsed += tick
    reply = request.advance(service)
    if reply != :pending { return (reply, elapsed) }
  }
}

test "a call takes its share of the service's delay" {
  var request = Request(Luck { percent_of_delay: 120, roll: 0 })
  expect run(edit request, Service { delay: 3_000 }) == (Reply.answered, 3_600)
}

test "a call that's under way slows down with its service" {
  var request = Request(Luck { percent_of_delay: 100, roll: 0 })
  for _ in 0..10 { _ = request.advance(Service { delay: 2_000 }) }
  expect run(edit request, Service { delay: 10_000 }) == (Reply.answered, 5_000)
}

test "a call fails at its end if it's unlucky, and at once if the service is down" {
  luck = Luck { percent_of_delay: 100, roll: 29 }
  var unlucky = Request(luck), lucky = Request(luck), cut_off = Request(luck)
  expect run(edit unlucky, Service { delay: 1_000, failure_percent: 30 }) == (Reply.failed, 1_000)
  expect run(edit lucky, Service { delay: 1_000, failure_percent: 29 }) == (Reply.answered, 1_000)
  expect run(edit cut_off, Service { delay: 1_000, is_down: true }) == (Reply.failed, 100)
}

test "calls take the stated delay and fail at the stated rate, on average" {
  lucks = List.filled_by(2_000, id => luck_of(id, :flood, 0))
  expect 98 <= lucks.sum(luck => luck.percent_of_delay) / 2_000 <= 101
  expect 540 <= lucks.count(luck => luck.roll < 30) <= 660
}

test "a flood lookup fails as often for a grand home as for a modest one" {
  ids = List.filled_by(2_000, i => i + 1)
  grand = ids.filter(id => applicant(id).form.value >= 500)
  failed = grand.count(id => luck_of(id, :flood, 0).roll < 30)
  expect 25 <= failed * 100 / grand.size <= 35
}
