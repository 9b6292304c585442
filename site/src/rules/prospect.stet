// How likely a lookup is to be answered in a given time, if it's bought again after each failure.
import ./lookups { Lookup }
import ./services { Service, tick }

// For each length of time that's allowed, the chance of an answer, and the fees that are expected.
pub data Prospect { answered: List<F64>, fees: List<F64> }

// `progress` is that of any call that's under way, and `lengths` are in ticks, from the shortest.
pub fn Prospect.new(lookup: Lookup, service: Service, progress: F64?, lengths: [Int]) -> Prospect {
  ended = calls_ended(service, progress else 0.0, lengths.last() else panic("there's a length"))
  failing = F64(service.failure_percent) / 100.0
  Prospect {
    answered: lengths.map(ticks => ended[ticks] * (1.0 - failing)),
    fees: lengths.map(ticks => {
      // A failure is only followed by another call while the quickest would still be in time.
      spare = ticks - service.fastest().ceil_div(tick)
      retries = if spare < 0 { 0.0 } else { ended[spare] * failing }
      F64(lookup.fee) * if progress is none { 1.0 + retries } else { retries }
    }),
  }
}

// How many calls are expected to have ended by each tick.
fn calls_ended(service: Service, progress: F64, ticks: Int) -> List<F64> {
  failing = F64(service.failure_percent) / 100.0
  retry = chances_of_ending(service, 0.0, min(ticks, service.slowest_from(0.0).ceil_div(tick)))
  shortest = retry.find_where(chance => chance > 0.0) else retry.size
  var ending = chances_of_ending(service, progress, ticks), ended = List<F64>(), so_far = 0.0
  for at in 0..=ticks {
    so_far += ending[at]
    ended.push(so_far)
    failures = ending[at] * failing
    if failures == 0.0 { continue }
    for length in shortest..min(retry.size, ticks - at + 1) {
      ending[at + length] += failures * retry[length]
    }
  }

  ended
}

// The chance that one call ends on each tick.
fn chances_of_ending(service: Service, progress: F64, ticks: Int) -> List<F64> {
  lasting = List.filled_by(ticks + 1, at => service.chance_of_outlasting(progress, at * tick))
  List.filled_by(ticks + 1, at => if at == 0 { 0.0 } else { lasting[at - 1] - lasting[at] })
}
