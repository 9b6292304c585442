// A situation, and the lookups that can affect its outcome. The moves and their costs both start
// from this.
import ./lookups { Lookup, has_no_repeats }
import ./relevance { Position, can_affect_outcome }
import ./situation { Situation, is_position_in }

pub type Assessment {
  pub readonly situation: Situation,
  pub readonly position: Position,
  pub readonly useful: List<Lookup>,
}
  claim is_position_in(@position, @situation)
  // This ties the lookups that are weighed to rule 2.
  claim every lookup: Lookup { @useful.has(lookup) == can_affect_outcome(@position, lookup) }
  claim has_no_repeats(@useful)

pub fn Assessment.new(situation: Situation) -> Assessment {
  position = situation.position()
  useful = Lookup.all.filter(lookup => position.relevance(lookup) == :useful)
  Assessment { situation, position, useful }
}

// The useful lookups that are under way, and those that aren't.
pub fn Assessment.asked(self) -> List<Lookup> {
  @useful.filter(lookup => @situation.is_asked(lookup))
}

pub fn Assessment.unasked(self) -> List<Lookup> {
  @useful.filter(lookup => not @situation.is_asked(lookup))
}
