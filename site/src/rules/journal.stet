// The finished cases: the totals for all of them, and the latest ones in full.
import ./books { Entry, Tally, quote_error, tally_of }
import ./case { Case }
import ./policy { Policy }
import ./services { Services }
import ./shadow { Shadow }
import ./yardstick { Yardstick }

pub const records_kept = 200

pub data Record { case: Case, tally: Tally, yardstick: Yardstick }

pub type Journal {
  pub readonly records: List<Record> = [],
  pub readonly totals: Tally = Tally {},
  pub readonly yardstick: Tally = Tally {},

  // Every case that was ever booked. Only claims can read this, so it takes no memory.
  pub readonly entries: ProofOnly<List<Entry>> = proof_only([]),
}
  // The totals are just what the booked cases cost, including those whose records have gone.
  claim @totals.is_total_of(@entries)
  claim every entry in @entries { not entry.case.is_open() }
  // The records are the latest cases, each with its own costs.
  claim @records.size == min(@entries.size, 200)
  claim every i, record in @records { record.is_of(@entries[@entries.size - @records.size + i]) }
  // The console and "buying every lookup" are averaged over the same number of applicants.
  claim @totals.quoted + @totals.referred + @totals.left == @entries.size
  claim @yardstick.quoted + @yardstick.referred + @yardstick.left == @entries.size

spec fn Record.is_of(self, entry: Entry) -> Bool {
  identical(@case, entry.case) and @tally.is_total_of([entry])
}

pub fn Journal.new() -> Journal { Journal {} }

pub fn Journal.book(edit self, case: Case, shadow: Shadow, services: Services, policy: Policy) {
  proved require not case.is_open()
  claim identical(@entries, old @entries + [Entry { case, policy }])

  // A mistake in one direction never hides one in the other.
  claim @totals.overcharged + @totals.undercharged
    == old @totals.overcharged + old @totals.undercharged + quote_error(case).abs()

  record = Record {
    case,
    tally: tally_of(case, policy),
    yardstick: Yardstick(shadow, services, policy),
  }

  @entries = proof_only(@entries + [Entry { case, policy }])
  @totals.add(record.tally)
  @yardstick.add(record.yardstick.tally)
  @records.push(record)
  if @records.size > records_kept { _ = @records.remove(0) }
}

// Moves on by one tick wherever buying every lookup is still waiting. A record is kept for minutes,
// so that's over long before it's dropped.
pub fn Journal.advance(edit self, services: Services) {
  claim identical(@entries, old @entries)

  for edit record in @records {
    if not record.yardstick.shadow.is_open() { continue }
    @yardstick.subtract(record.yardstick.tally)
    record.yardstick.advance(services)
    @yardstick.add(record.yardstick.tally)
  }
}
