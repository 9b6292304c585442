// The applicants whose cost differs most between one rival and the console.
import ./case { Case }
import ./lookups { Dollars }
import ./rival { RivalCase }

pub const contrasts_kept = 5

// It has both cases in full, since they outlast the console's records.
pub data Contrast { console: Case, console_cost: Dollars, rival: RivalCase, rival_cost: Dollars }

fn Contrast.gap(self) -> Dollars { (@rival_cost - @console_cost).abs() }

pub type Contrasts {
  pub readonly largest: List<Contrast> = [],

  // Every applicant so far, in order of their numbers. Only claims can read this.
  pub readonly all: ProofOnly<List<Contrast>> = proof_only([]),
}
  // Up to five of the applicants are listed, in order, and none who cost the same.
  claim @largest.size <= 5
  claim every listed in @largest {
    listed.rival_cost != listed.console_cost
      and any contrast in @all { identical(contrast, listed) }
  }
  claim every later in 0..@largest.size {
    every earlier in 0..later { ranks_before(@largest[earlier], @largest[later]) }
  }
  // Anyone else who differs ranks after five who are listed.
  claim every contrast in @all {
    contrast.rival_cost == contrast.console_cost
      or (any listed in @largest { identical(contrast, listed) })
      or (@largest.size == 5 and ranks_before(@largest[4], contrast))
  }

// The largest difference comes first, in either direction, with ties to the lower number.
spec fn ranks_before(a: Contrast, b: Contrast) -> Bool {
  (first, second) = ((a.rival_cost - a.console_cost).abs(), (b.rival_cost - b.console_cost).abs())
  first > second or (first == second and a.console.applicant.id < b.console.applicant.id)
}

pub fn Contrasts.new() -> Contrasts { Contrasts {} }

pub fn Contrasts.add(edit self, contrast: Contrast) {
  proved require every earlier in @all {
    earlier.console.applicant.id < contrast.console.applicant.id
  }

  claim identical(@all, old @all + [contrast])

  @all = proof_only(@all + [contrast])
  if contrast.gap() == 0 { return }
  place = @largest.find_where(listed => listed.gap() < contrast.gap()) else @largest.size
  @largest.insert(place, contrast)
  if @largest.size > contrasts_kept { _ = @largest.pop() }
}
