// The stream of applicants, the lines that they're served on, and the books so far.
import ./applicants { Applicant, applicant }
import ./books { Tally }
import ./case { Case }
import ./journal { Journal }
import ./lookups { per_lookup }
import ./policy { Policy }
import ./services { Millis, Services, tick }
import ./shadow { Shadow }
import ./trend { Sample, Trend, cases_per_sample, sample_interval }

part simulation_specs

// The board has more lines than this only if it ran out of free ones.
pub const least_lines = 8
pub const arrival_interval: Millis = 2_000

// How long it takes to read how a case ended.
pub const reading_time: Millis = 5_000

// A finished case stays on its line until that's needed, so that there's time to read it. Its
// shadow goes on in the journal.
pub data Line { case: Case, shadow: Shadow, arrived: Millis }

fn Line.new(newcomer: Applicant, now: Millis, services: Services, policy: Policy) -> Line {
  Line { case: Case(newcomer, services, policy), shadow: Shadow(newcomer, services), arrived: now }
}

fn Line.ended(self) -> Millis { @arrived + @case.waited }

fn Line.is_read(self, now: Millis) -> Bool {
  not @case.is_open() and now >= @ended() + reading_time
}

pub type Simulation {
  pub readonly now: Millis = 0,
  pub readonly lines: List<Line> = [],
  pub readonly journal: Journal = Journal(),
  pub readonly trend: Trend = Trend {},
  pub readonly arrivals: Int = 0,
}
  claim @now >= 0 and @now % tick == 0
  // Everyone who is due has arrived, and nobody else has.
  claim @arrivals >= 0 and due_at(@arrivals) <= @now < due_at(@arrivals + 1)
  // Everyone who has arrived is either being served or booked, and exactly once. Nobody else is.
  claim every id: Int {
    served = @lines.count(line => line.case.is_open() and line.case.applicant.id == id)
    booked = @journal.entries.count(entry => entry.case.applicant.id == id)
    served + booked == if 1 <= id <= @arrivals { 1 } else { 0 }
  }
  // A finished case that's still on the board is in the books just as it's shown.
  claim every line in @lines {
    line.case.is_open() or any entry in @journal.entries { identical(entry.case, line.case) }
  }
  // No case or shadow falls behind the clock.
  claim every line in @lines { line.keeps_up_with(@now) }
  claim books_keep_up_with(@journal, @now)
  // So anyone who has been in for over 45 seconds is booked.
  claim every line in @lines {
    if line.case.is_open() { @now <= due_at(line.case.applicant.id) + 45_000 }
  }
  // The board keeps its eight lines.
  claim @lines.size >= min(@arrivals, 8)

pub fn Simulation.new() -> Simulation { Simulation {} }

pub fn Simulation.run(edit self, time: Millis, services: Services, policy: Policy) {
  claim @adds_to_books_of(old self, policy)
  claim every line in old @lines { @carries_on(line.case) }
  claim @keeps_settled_costs_of(old self)

  // After any tick, no case that has waited the longest wait is still open. So by the clock too,
  // nobody who has been in for that long is still without an answer.
  claim if time >= tick { all_lines_keep_longest_wait(@lines, policy) }
  claim every line in @lines {
    if time >= tick and line.case.is_open() and policy.longest_wait is some(seconds) {
      @now < due_at(line.case.applicant.id) + seconds * 1_000
    }
  }

  // A case keeps the rules for whatever settings it's given, so those have to be the analyst's.
  claim before Case.new(_, its_services, its_policy) {
    its_services == services and its_policy == policy
  }

  claim before Case.advance(_, its_services, its_policy) {
    its_services == services and its_policy == policy
  }

  // "Buying every lookup" lives through the same services.
  claim before Shadow.new(_, its_services) { its_services == services }
  claim before Journal.advance(_, its_services) { its_services == services }
  claim before Journal.book(_, _, _, its_services, _) { its_services == services }
  claim before Shadow.advance(_, its_services) { its_services == services }

  for ticks in 0..time / tick {
    invariant every earlier in old @lines { @carries_on(earlier.case) }
    invariant @adds_to_books_of(old self, policy)
    invariant @now >= old @now and @keeps_settled_costs_of(old self)
    invariant ticks == 0 or all_lines_keep_longest_wait(@lines, policy)

    @journal.advance(services)
    for line in 0..@lines.size {
      invariant every earlier in old @lines { @carries_on(earlier.case) }
      invariant @adds_to_books_of(old self, policy)
      invariant @now >= old @now and @keeps_settled_costs_of(old self)
      invariant every served in @lines[..line] { served.keeps_up_with(@now + tick) }
      invariant books_keep_up_with(@journal, @now + tick)
      invariant all_lines_keep_longest_wait(@lines[..line], policy)

      @serve(line, services, policy)
    }

    @trend.note(@now, per_lookup(lookup => services.get(lookup).health()))
    @move_clock_and_admit(services, policy)
    @close_spare_lines()
    if @now % sample_interval == 0 { @trend.add(@sample()) }
  }
}

pub fn Simulation.find(self, id: Int) -> read Case? {
  if @lines.first_where(line => line.case.applicant.id == id) is some(line) { return line.case }
  @journal.records.first_where(record => record.case.applicant.id == id)?.case
}

// The newest case that's open, or else the newest of all.
pub fn Simulation.latest_case(self) -> read Case? {
  @lines.max_by(line => (line.case.is_open(), line.arrived))?.case
}

fn Simulation.serve(edit self, line: Int, services: Services, policy: Policy) {
  proved require books_keep_up_with(@journal, @now + tick)
  claim books_keep_up_with(@journal, @now + tick) and @lines[line].keeps_up_with(@now + tick)
  claim @lines[line].case.keeps_longest_wait(policy)
  claim @now == old @now and @lines.size == old @lines.size
  claim every i, other in old @lines { i == line or identical(@lines[i], other) }
  claim @adds_to_books_of(old self, policy) and @keeps_yardsticks_of(old self)
  claim every earlier: Case {
    if (old self).carries_on(earlier) { @carries_on(earlier) }
  }

  edit served = @lines[line]
  if not served.case.is_open() { return }
  served.case.advance(services, policy)
  served.shadow.advance(services)
  book_if_finished(edit @journal, served, services, policy)
}

// These are one step, since whoever is due by the clock has always arrived, however many cases are
// open.
fn Simulation.move_clock_and_admit(edit self, services: Services, policy: Policy) {
  proved require every line in @lines { line.keeps_up_with(@now + tick) }
  proved require books_keep_up_with(@journal, @now + tick)
  claim @now == old @now + tick
  claim if all_lines_keep_longest_wait(old @lines, policy) {
    all_lines_keep_longest_wait(@lines, policy)
  }

  claim @adds_to_books_of(old self, policy) and @keeps_yardsticks_of(old self)
  claim every earlier: Case {
    if (old self).carries_on(earlier) { @carries_on(earlier) }
  }

  // The board only grows past eight lines while all of them are busy.
  claim if @lines.size > max(old @lines.size, 8) {
    every line in old @lines { line.case.is_open() }
  }

  @now += tick
  if @now <= @arrivals * arrival_interval { return }
  @arrivals += 1
  newcomer = Line(applicant(@arrivals), @now, services, policy)
  book_if_finished(edit @journal, newcomer, services, policy)
  if line_to_reuse(@lines) is some(line) { @lines[line] = newcomer } else { @lines.push(newcomer) }
}

// A case can finish at any tick, including the one at which it opens.
fn book_if_finished(edit journal: Journal, line: Line, services: Services, policy: Policy) {
  proved require line.shadow.applicant == line.case.applicant

  if not line.case.is_open() { journal.book(line.case, line.shadow, services, policy) }
}

// The line whose case finished longest ago, unless one of the usual lines is still unused.
fn line_to_reuse(lines: [Line]) -> Int? {
  // Nobody loses their line while their case is open.
  claim if result is some(line) { not lines[line].case.is_open() }

  if lines.size < least_lines { return none }
  List
    .filled_by(lines.size, line => line)
    .filter(line => not lines[line].case.is_open())
    .min_by(line => lines[line].ended())
}

// The lowest go first, so that as few as possible have to move up.
fn Simulation.close_spare_lines(edit self) {
  claim @now == old @now and identical(@journal, old @journal)
  claim every policy: Policy {
    if all_lines_keep_longest_wait(old @lines, policy) {
      all_lines_keep_longest_wait(@lines, policy)
    }
  }

  claim every earlier: Case {
    if (old self).carries_on(earlier) { @carries_on(earlier) }
  }

  // The board has more than eight lines only while each is busy, or was in the last five seconds.
  claim @lines.size <= 8 or every line in @lines {
    line.case.is_open() or @now < line.arrived + line.case.waited + 5_000
  }

  for line in reverse 0..@lines.size {
    if @lines.size > least_lines and @lines[line].is_read(@now) { _ = @lines.remove(line) }
  }
}

fn Simulation.sample(self) -> Sample {
  var sample = Sample { at: @now, recent: Tally {}, yardstick_tally: Tally {} }
  for record in @journal.records[max(0, @journal.records.size - cases_per_sample)..] {
    sample.recent.add(record.tally)
    sample.yardstick_tally.add(record.yardstick.tally)
  }

  sample
}
