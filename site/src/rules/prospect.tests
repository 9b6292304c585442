import ./services { Delay, FailurePercent, Request, luck_of }

test "a call that takes 9 s on average ends within 6 s about one time in ten" {
  // It takes any whole percentage from 60 to 140, and 6 s is 67%.
  prospect = Prospect(:flood, Service { delay: 9_000 }, none, [53, 60, 126])
  expect prospect.answered.map(chance => (chance * 81.0).round_to(6)) == [0.0, 8.0, 81.0]
  expect prospect.fees == [8.0, 8.0, 8.0]
}

test "a call that's under way is paid for, and isn't one of those that would have ended by now" {
  prospect = Prospect(:flood, Service { delay: 10_000 }, 1.0, [0, 10, 40])
  expect prospect.answered.map(chance => chance.round_to(6)) == [0.0, 0.25, 1.0]
  expect prospect.fees == [0.0, 0.0, 0.0]
}

// Whether real calls would answer within so many ticks, and what they'd cost.
fn pursue(id: Int, service: Service, ticks: Int) -> (Bool, Int) {
  var request = Request(luck_of(id, :claims, 0)), calls = 1
  for at in 1..=ticks {
    reply = request.advance(service)
    if reply == :answered { return (true, calls * 6) }
    if reply == :failed {
      if (ticks - at) * 100 < service.delay * 6 / 10 { break }
      request = Request(luck_of(id, :claims, calls))
      calls += 1
    }
  }

  (false, calls * 6)
}

test "the chance of an answer and the fees are those of real calls, with their retries" {
  (delay, failure_percent, ticks): (Delay, FailurePercent, Int) =
    each((3_000, 60, 30), (3_000, 60, 75), (500, 90, 40), (14_000, 30, 300))
  service = Service { delay, failure_percent }
  real = List.filled_by(5_000, id => pursue(id, service, ticks))
  prospect = Prospect(:claims, service, none, [ticks])
  expect (prospect.answered[0] - F64(real.count(it => it.0)) / 5_000.0).abs() < 0.02
  expect (prospect.fees[0] * 5_000.0 / F64(real.sum(it => it.1)) - 1.0).abs() < 0.03
}
