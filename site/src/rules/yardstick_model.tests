// A plain model of "buying every lookup". It works from scratch, one lookup at a time, from the
// history of the settings.
import ./applicants { Applicant }
import ./books { Tally }
import ./case { Case }
import ./changes { Settings, arrival, settings_at }
import ./lookups { Lookup }
import ./rating { is_eligible }
import ./services { Millis, Request, luck_of }

// When one lookup would be bought, and when it would answer or go off, if nothing else mattered.
data Chase { bought: List<Millis>, answered: Millis = 99_000, went_off: Millis = 99_000 }

fn chase(person: Applicant, lookup: Lookup, arrived: Millis, history: [Settings]) -> Chase {
  var bought: List<Millis> = [0], request = Request(luck_of(person.id, lookup, 0))
  for wait in 100..=45_000 by 100 {
    service = settings_at(history, arrived + wait).services.get(lookup)
    if service.is_down { return Chase { bought, went_off: wait } }
    reply = request.advance(service)
    if reply == :answered { return Chase { bought, answered: wait } }
    if reply == :failed {
      request = Request(luck_of(person.id, lookup, bought.size))
      bought.push(wait)
    }
  }

  Chase { bought }
}

// This also gives the wait by which it has ended.
pub fn plain_yardstick(case: Case, history: [Settings]) -> (Tally, Millis) {
  (person, arrived) = (case.applicant, arrival(case.applicant.id))
  policy = settings_at(history, arrived + case.waited).policy
  referred = Tally { referred: 1, staff_cost: policy.referral_cost }
  if Lookup.all.any(it => settings_at(history, arrived).services.get(it).is_down) {
    return (referred, 0)
  }

  chases = Lookup.all.map(lookup => chase(person, lookup, arrived, history))
  answered = chases.map(it => it.answered).max() else panic("there are three")
  went_off = chases.map(it => it.went_off).min() else panic("there are three")
  end = min(min(answered, went_off), person.patience + 1)
  var tally = if end > person.patience {
    Tally { left: 1, lost_business: policy.lost_customer_cost }
  } else if end == answered and is_eligible(person.truth) {
    Tally { quoted: 1 }
  } else {
    referred
  }

  for i, it in chases {
    calls = it.bought.count(wait => wait < end)
    tally.add(Tally { calls, fees: calls * [8, 12, 6][i] })
  }

  (tally, end)
}
