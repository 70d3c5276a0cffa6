import ./tests/helpers { is_number }

// Accepts any text but a number, and prefers one that starts with a capital.
fn doubt_of_name(text: Str) -> Doubt? {
  if is_number(text) { none } else if text.get(0) is some('A'..='Z') { 0 } else { 5 }
}

test "a yes or no test gives a perfect fit or a rejection" {
  age = Field.new("age", is_number)
  expect age.doubt_of("30") == 0 and age.doubt_of("Ann") is none
}

test "a graded test says how badly a value fits" {
  name = Field.graded("name", doubt_of_name)
  expect name.doubt_of("Ann") == 0 and name.doubt_of("ann") == 5 and name.doubt_of("30") is none
}

test "a field takes exactly one value unless it says otherwise" {
  age = Field.new("age", is_number)
  expect not age.is_optional and not age.is_repeatable
  expect age.optional().is_optional and not age.optional().is_repeatable
  expect age.repeatable().is_repeatable and not age.repeatable().is_optional
  expect age.optional().repeatable() == age.repeatable().optional()
}

test "`<` on penalties compares damage first" (doubt: Size) {
  expect Penalty { doubt } < Penalty { damage: 1 }
  expect Penalty { damage: 1, doubt } < Penalty { damage: 1, doubt }.plus(doubt: 1)
}

test "penalties are weighed exactly, even if their totals don't fit in an Int" (
  a: (Size, Size),
  b: (Size, Size),
  weight: Weight,
) {
  expect Penalty { damage: a.0, doubt: a.1 }.weighs_at_most(
    Penalty { damage: b.0, doubt: b.1 },
    weight,
  ) == ((i128(a.0) * weight + a.1, a.0) <= (i128(b.0) * weight + b.1, b.0))
}
