import ./helpers { knowing }

test "the expected error weighs each answer by how common it is" {
  // (8 × 37 + 5 × 59) / 13
  expect expected_error(knowing(500, flood: (0, 1)), 1237).to_fixed(2) == "45.46"
}
