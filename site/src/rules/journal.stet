// The finished cases: the totals for all of them, and the latest ones in full.
import ./books { Entry, Tally, dollars, quote_error, tally_of }
import ./case { Case }
import ./policy { Policy }
import ./services { Services }
import ./shadow { Shadow }
import ./yardstick { Yardstick }

pub const records_kept = 200

pub data Record { case: Case, tally: Tally, yardstick: Yardstick }

pub type Journal {
  pub readonly records: List<Record> = [],
  pub readonly totals: Tally = Tally {},
  pub readonly yardstick_totals: Tally = Tally {},

  // Every case that was ever booked, and the records that have gone. Only claims can read these, so
  // they take no memory.
  pub readonly entries: ProofOnly<List<Entry>> = proof_only([]),
  dropped: ProofOnly<List<Record>> = proof_only([]),
}
  // The totals are just what the booked cases cost, including those whose records have gone.
  claim @totals.is_total_of(@entries)
  claim every entry in @entries { not entry.case.is_open() }
  // The records are the latest cases, each with its own costs.
  claim @dropped.size + @records.size == @entries.size
  claim every i, record in @dropped { record.is_of(@entries[i]) }
  claim @records.size == min(@entries.size, 200)
  claim every i, record in @records { record.is_of(@entries[@entries.size - @records.size + i]) }
  // The console and "buying every lookup" are averaged over the same number of applicants.
  claim @totals.quoted + @totals.referred + @totals.left == @entries.size
  claim @yardstick_totals.quoted + @yardstick_totals.referred + @yardstick_totals.left
    == @entries.size
  // "Buying every lookup" is the total for just those cases, with every correction so far.
  claim dollars(@yardstick_totals) == yardstick_dollars(@dropped) + yardstick_dollars(@records)

spec fn Record.is_of(self, entry: Entry) -> Bool {
  identical(@case, entry.case)
    and @tally.is_total_of([entry])
    and @yardstick.shadow.applicant == entry.case.applicant
    and @yardstick.policy == entry.policy
}

spec fn yardstick_dollars(records: [Record]) -> Int {
  records.sum(it => dollars(it.yardstick.tally))
}

// The yardstick for the case that was booked at this place in `entries`.
pub spec fn Journal.yardstick_at(self, place: Int) -> Yardstick {
  require 0 <= place < @entries.size

  (if place < @dropped.size { @dropped[place] } else { @records[place - @dropped.size] }).yardstick
}

pub fn Journal.new() -> Journal { Journal {} }

pub fn Journal.book(edit self, case: Case, shadow: Shadow, services: Services, policy: Policy) {
  proved require not case.is_open()
  proved require shadow.applicant == case.applicant
  claim identical(@entries, old @entries + [Entry { case, policy }])
  claim every i in 0..old @entries.size { identical(@yardstick_at(i), (old self).yardstick_at(i)) }
  claim identical(@yardstick_at(old @entries.size).shadow, shadow)

  // A mistake in one direction never hides one in the other.
  claim @totals.overcharged + @totals.undercharged
    == old @totals.overcharged + old @totals.undercharged + quote_error(case).abs()

  record = Record {
    case,
    tally: tally_of(case, policy),
    yardstick: Yardstick(shadow, services, policy),
  }

  @entries = proof_only(@entries + [Entry { case, policy }])
  @totals.add(record.tally)
  @yardstick_totals.add(record.yardstick.tally)
  @records.push(record)
  if @records.size > records_kept {
    @dropped = proof_only(@dropped + [@records[0]])
    _ = @records.remove(0)
  }
}

// Moves on by one tick wherever buying every lookup is still waiting. A record is kept for minutes,
// so that's over long before it's dropped.
pub fn Journal.advance(edit self, services: Services) {
  claim identical(@entries, old @entries)
  claim identical(@dropped, old @dropped) and @records.size == old @records.size
  claim every i, record in @records {
    record.yardstick.is_a_tick_after((old @records)[i].yardstick)
  }

  for edit record in @records {
    invariant dollars(@yardstick_totals)
      == yardstick_dollars(@dropped) + yardstick_dollars(@records)
    invariant @yardstick_totals.quoted + @yardstick_totals.referred + @yardstick_totals.left
      == @entries.size

    if not record.yardstick.shadow.is_open() { continue }
    @yardstick_totals.subtract(record.yardstick.tally)
    record.yardstick.advance(services)
    @yardstick_totals.add(record.yardstick.tally)
  }
}
