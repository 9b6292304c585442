import ./rating { is_eligible }

test "an id always gives the same applicant" (id: u16) { expect applicant(id) == applicant(id) }

test "answers are as common as the console takes them to be" {
  var rng = random.new(1)
  drawn = List.filled_by(10_000, _ => draw_grade(edit rng, Span { best: 1, worst: 3 }))
  percents = [0, 1, 2, 3].map(grade => (drawn.count(it => it == grade) + 100) / 200 * 2)
  expect percents == [0, 50, 30, 20]
}

test "some applicants are ineligible, and most aren't" {
  refused = List.filled_by(1_000, id => applicant(id)).count(it => not is_eligible(it.truth))
  expect 30 <= refused <= 100
}

expect Set.of(List.filled_by(400, name_for)).size == 400
