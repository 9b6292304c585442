// The specs that the simulation's claims use.
part of simulation

// The first applicant is due at 0.1 s, and another every two seconds.
spec fn due_at(id: Int) -> Int { 100 + (id - 1) * 2_000 }

spec fn keeps_up_with(shadow: Shadow, time: Int) -> Bool {
  not shadow.is_open() or due_at(shadow.applicant.id) + shadow.waited >= time
}

// An open case has waited for at least as long as its applicant has been in, and so has its shadow.
spec fn Line.keeps_up_with(self, time: Int) -> Bool {
  not @case.is_open()
    or (due_at(@case.applicant.id) + @case.waited >= time
      and @shadow.applicant == @case.applicant
      and keeps_up_with(@shadow, time))
}

spec fn books_keep_up_with(journal: Journal, time: Int) -> Bool {
  every record in journal.records { keeps_up_with(record.yardstick.shadow, time) }
}

// For anyone who had been in for over 45 seconds, buying every lookup still costs what it did.
spec fn Simulation.keeps_settled_costs_of(self, earlier: Simulation) -> Bool {
  @journal.entries.size >= earlier.journal.entries.size
    and every i, entry in earlier.journal.entries {
      if earlier.now > due_at(entry.case.applicant.id) + 45_000 {
        identical(@journal.yardstick_at(i), earlier.journal.yardstick_at(i))
      }
    }
}

// What was booked stays booked, and the cases since then are booked under this policy.
spec fn Simulation.adds_to_books_of(self, earlier: Simulation, policy: Policy) -> Bool {
  (before, after) = (earlier.journal.entries, @journal.entries)
  after.size >= before.size and every i, entry in after {
    if i < before.size { identical(entry, before[i]) } else { entry.policy == policy }
  }
}

// Booking more cases leaves the yardsticks of earlier ones alone.
spec fn Simulation.keeps_yardsticks_of(self, earlier: Simulation) -> Bool {
  @journal.entries.size >= earlier.journal.entries.size
    and every i in 0..earlier.journal.entries.size {
      identical(@journal.yardstick_at(i), earlier.journal.yardstick_at(i))
    }
}

spec fn all_lines_keep_longest_wait(lines: [Line], policy: Policy) -> Bool {
  every line in lines { line.case.keeps_longest_wait(policy) }
}

// Whether this case is on a line or in the books, with all of its calls and decisions so far.
spec fn Simulation.carries_on(self, case: Case) -> Bool {
  (any line in @lines { line.case.follows_from(case) })
    or (any entry in @journal.entries { entry.case.follows_from(case) })
}
