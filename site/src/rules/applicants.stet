// The simulated applicants. What's on their forms is free, and rules some answers out.
import random { Rng }
import ./knowledge { Knowledge, Span }
import ./lookups { Grade, PerLookup, Risk, frequency }
import ./rating { HomeValue }
import ./services { Millis }

pub table Setting | label: Str     | span: Span {
  hilltop         | "on a hill"    | Span { best: 0, worst: 0 }
  suburb          | "in a suburb"  | Span { best: 0, worst: 1 }
  valley          | "in a valley"  | Span { best: 0, worst: 2 }
  riverside       | "by the river" | Span { best: 1, worst: 3 }
}

pub table Era | label: Str       | span: Span {
  new         | "New home"       | Span { best: 0, worst: 0 }
  modern      | "1990s home"     | Span { best: 0, worst: 1 }
  postwar     | "1950s home"     | Span { best: 0, worst: 2 }
  victorian   | "Victorian home" | Span { best: 0, worst: 3 }
}

pub table History | label: Str              | span: Span {
  renewing        | "renewing with us"      | Span { best: 0, worst: 0 }
  certified       | "no-claims certificate" | Span { best: 0, worst: 1 }
  switching       | "switching insurer"     | Span { best: 0, worst: 2 }
  unknown         | "no insurance record"   | Span { best: 0, worst: 3 }
}

pub data Form { value: HomeValue, setting: Setting, era: Era, history: History }

pub fn Form.knowledge(self) -> Knowledge {
  spans = PerLookup { flood: @setting.span, building: @era.span, claims: @history.span }
  Knowledge { value: @value, spans }
}

// Each customer leaves after a wait that's drawn evenly from between these two.
pub const least_patience: Millis = 3_000
pub const most_patience: Millis = 45_000
pub type Patience = Int where least_patience <= it <= most_patience

// The console's decisions never see `truth` or `patience`.
pub type Applicant {
  pub readonly id: Int,
  pub readonly name: Text,
  pub readonly form: Form,
  pub readonly truth: Risk,
  pub readonly patience: Patience,
}
  // The console's rules rest on forms being honest: none rules out its applicant's true answers.
  claim @form.knowledge().allows(@truth)

pub fn Applicant.new(id: Int, form: Form, truth: Risk, patience: Patience) -> Applicant {
  // The program's own calls are proved. The plain `require` is for the applicants that tests make.
  proved require form.knowledge().allows(truth)
  require form.knowledge().allows(truth)

  Applicant { id, name: name_for(id), form, truth, patience }
}

const given_names: List<Text> = [
  "Ada", "Amir", "Bea", "Carlos", "Chen", "Dara", "Elena", "Femi", "Grace", "Hugo", "Imani",
  "Jonas", "Keiko", "Leila", "Marco", "Nadia", "Omar", "Priya", "Rosa", "Sam", "Tomas", "Uma",
  "Wren",
]

const family_names: List<Text> = [
  "Abbott", "Baptiste", "Costa", "Dunne", "Eze", "Fischer", "Garcia", "Haddad", "Ito", "Jensen",
  "Kowalski", "Lindqvist", "Moreau", "Novak", "Okafor", "Patel", "Quinn", "Rossi", "Singh", "Tran",
]

// The same id always gives the same applicant, so that a run can be repeated with other settings.
pub fn applicant(id: Int) -> Applicant {
  claim result.id == id

  var rng = random.new(id)
  form = draw_form(edit rng)
  spans = form.knowledge().spans
  truth = Risk {
    flood: draw_grade(edit rng, spans.flood),
    building: draw_grade(edit rng, spans.building),
    claims: draw_grade(edit rng, spans.claims),
  }

  patience = rng.between(least_patience, most_patience)
  Applicant(id, form, truth, patience)
}

// The lists' sizes share no factor, so no name comes round again for hundreds of applicants.
fn name_for(id: Int) -> Text {
  given = given_names[id.floor_mod(given_names.size)]
  family = family_names[(id * 7).floor_mod(family_names.size)]
  "{given} {family}"
}

fn draw_form(edit rng: Rng) -> Form {
  // Multiplying two draws makes modest homes common and grand ones rare.
  value = 100 + 10 * (rng.between(1, 10) * rng.between(1, 8))
  Form {
    value,
    setting: Setting.all[draw_choice(edit rng)],
    era: Era.all[draw_choice(edit rng)],
    history: History.all[draw_choice(edit rng)],
  }
}

// Picks one of a form's four choices, which are listed from the safest to the riskiest.
fn draw_choice(edit rng: Rng) -> Int {
  rng.weighted([2.0, 4.0, 3.0, 1.0]) else panic("the weights are positive")
}

fn draw_grade(edit rng: Rng, span: Span) -> Grade {
  claim span.has(result)

  var total = 0
  for grade in span.best..=span.worst { total += frequency(grade) }
  var roll = rng.below(total)
  for grade in span.best..span.worst {
    roll -= frequency(grade)
    if roll < 0 { return grade }
  }

  span.worst
}
