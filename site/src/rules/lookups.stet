// The three paid lookups, and the answers that they can give.

pub type Dollars = Int

pub table Lookup | title: Str         | word: Str  | fee: Dollars {
  flood          | "Flood risk"       | "flood"    | 8
  building       | "Building details" | "building" | 12
  claims         | "Past claims"      | "claims"   | 6
}

pub spec fn has_no_repeats(lookups: [Lookup]) -> Bool {
  every later in 0..lookups.size {
    every earlier in 0..later { lookups[earlier] != lookups[later] }
  }
}

// Every lookup answers on the same scale, from 0 for the best news to 3 for the worst.
pub type Grade = Int where 0 <= it <= 3

pub const grades: List<Grade> = [0, 1, 2, 3]
pub const worst_grade: Grade = 3

pub table answer_name(lookup: Lookup, grade: Grade) -> Str {
  :flood    | 0 => "Minimal"
  :flood    | 1 => "Low"
  :flood    | 2 => "High"
  :flood    | _ => "Severe"
  :building | 0 => "Sound"
  :building | 1 => "Worn"
  :building | 2 => "Poor"
  :building | _ => "Unsafe"
  :claims   | 0 => "None"
  :claims   | 1 => "One"
  :claims   | 2 => "Two"
  :claims   | _ => "Three+"
}

// How common each grade is, relative to the others.
pub table frequency(grade: Grade) -> Int {
  0    => 8
  1    => 5
  2    => 3
  else => 2
}

pub data PerLookup<T> { flood: T, building: T, claims: T }

pub fn PerLookup.get<T: Copy>(self, lookup: Lookup) -> T {
  match lookup {
    :flood => @flood
    :building => @building
    :claims => @claims
  }
}

pub fn PerLookup.replacing<T: Copy>(self, lookup: Lookup, take value: T) -> PerLookup<T> {
  match lookup {
    :flood => PerLookup { ..self, flood: value }
    :building => PerLookup { ..self, building: value }
    :claims => PerLookup { ..self, claims: value }
  }
}

pub fn per_lookup<T>(value_of: fn(Lookup) -> T) -> PerLookup<T> {
  PerLookup { flood: value_of(:flood), building: value_of(:building), claims: value_of(:claims) }
}

// All three answers about one home, which is what "full information" means.
pub type Risk = PerLookup<Grade>
