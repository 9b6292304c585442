// A batch is some lookups that are bought or waited for together. Every purchase is one of the
// batches listed here, so the proof of rule 2 rests on these claims.
import ./lookups { Lookup, has_no_repeats }

// Every set of one or more of these lookups.
pub fn batches_of(lookups: [Lookup]) -> List<List<Lookup>> {
  claim result.is_empty() == lookups.is_empty()
  claim every batch in result {
    not batch.is_empty() and every lookup in batch { lookups.has(lookup) }
  }

  claim if has_no_repeats(lookups) {
    every batch in result { has_no_repeats(batch) }
  }

  // The last has them all.
  claim every lookup in lookups { result.last() is some(batch) and batch.has(lookup) }

  var batches = List<List<Lookup>>()
  for lookup in lookups {
    larger = batches.map(batch => batch + [lookup])
    batches.push([lookup])
    batches.append(larger)
  }

  batches
}

// The same, with the empty set first.
pub fn subsets_of(lookups: [Lookup]) -> List<List<Lookup>> {
  [List<Lookup>()] + batches_of(lookups)
}
